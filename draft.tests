import ./rebind { key }
import ./sample { brake, crouch, game, jump, pause, second_jump }

test "a draft starts at the defaults, where actions of different modes share an input" {
  draft = Draft.new(game())
  expect draft.bindings.size == 6
  expect draft.input(pause) == key("P") and draft.input(second_jump) is none
  expect draft.input(jump) == key("Space") and draft.input(brake) == key("Space")
  expect Draft.new([]).bindings.is_empty()
}

test "defaults that clash are refused" {
  modes: List<Text> = each([], ["walking"], ["flying", "walking"])
  chat = Action { name: "Chat", defaults: [key("C")], modes }
  expect Draft.new(game() + [chat]) fails :shared_input(
    Slot { action: "Crouch", .. },
    Slot { action: "Chat", .. },
  )
}

test "an essential action needs a default" {
  defaults: List<Input?> = each([], [none])
  expect Draft.new([
    Action { name: "Quit", defaults, is_essential: true },
  ]) fails :essential_unbound("Quit")
}

test "two actions can't have one name" {
  expect Draft.new(game() + [Action { name: "Jump", defaults: [] }]) fails :duplicate_action("Jump")
}

test "an input is free if only this slot, or an action of another mode, has it" {
  draft = Draft.new(game())
  expect draft.find_clash(crouch, key("X")) is none
  expect draft.find_clash(crouch, key("C")) is none
  expect draft.find_clash(brake, key("C")) is none
}

fn clash_over(draft: Draft, slot: Slot, key_name: Str) -> Clash {
  draft.find_clash(slot, key(key_name)) else panic("the test expects a clash")
}

test "two ordinary actions can swap or replace" {
  var draft = Draft.new(game())
  found = clash_over(draft, crouch, "Space")
  expect found.rivals == [jump] and found.choices() == [:swap, :replace, :cancel]

  leftover: Input? = each(key("C"), none)
  draft.assign(crouch, key("Space"), leftover)
  expect draft.input(crouch) == key("Space") and draft.input(jump) == leftover
  expect draft.input(brake) == key("Space")
}

test "an action of every mode clashes with the holder in each" {
  expect clash_over(Draft.new(game()), pause, "Space").rivals == [jump, brake]
}

test "an essential action's last input can be swapped, but not taken" {
  var draft = Draft.new(game())
  expect clash_over(draft, crouch, "P").choices() == [:swap, :cancel]
  expect draft.assign(crouch, key("P"), none) fails :essential_unbound("Pause")
  expect draft == Draft.new(game())

  draft.assign(Slot { ..pause, index: 1 }, :button("Start"), none)
  expect clash_over(draft, crouch, "P").choices() == [:swap, :replace, :cancel]
}

test "an empty slot has nothing to swap for an essential action's last input" {
  found = clash_over(Draft.new(game()), second_jump, "P")
  expect found.refusal(:swap) == :nothing_to_swap
  expect found.refusal(:replace) == :essential_unbound("Pause")
  expect found.choices() == [:cancel]
}

test "a swap isn't offered if it would cause a second clash" {
  // Pause would get Space, which Jump can share with Brake and Pause can't.
  expect clash_over(Draft.new(game()), jump, "P").refusal(:swap) == :shared_input(pause, brake)
}

test "an essential action's only input can move to its other slot" {
  found = clash_over(Draft.new(game()), Slot { ..pause, index: 1 }, "P")
  expect found.rivals == [pause] and found.choices() == [:replace, :cancel]
}

test "a slot can be cleared, unless it has an essential action's last input" {
  var draft = Draft.new(game())
  draft.clear(jump)
  expect draft.clear(pause) fails :essential_unbound("Pause")
  expect draft.clear(Slot { ..jump, index: each(-1, 2) }) fails :unknown_slot(_)
  expect draft.differences() == [Binding { slot: jump, input: none, default: key("Space") }]
}

test "a slot that goes back to its default is no longer a difference" {
  var draft = Draft.new(game())
  draft.assign(crouch, key("X"), none)
  expect draft.differences() == [Binding { slot: crouch, input: key("X"), default: key("C") }]
  if each(true, false) { draft.reset() } else { draft.assign(crouch, key("C"), none) }
  expect draft.differences().is_empty() and draft == Draft.new(game())
}

test "saved differences that break a rule are refused as a whole" {
  var draft = Draft.new(game())
  harmless = Binding { slot: brake, input: key("B"), default: none }
  expect draft.restore([harmless, Binding { ..harmless, slot: pause }]) fails :shared_input(_, _)
  expect draft.restore([
    harmless,
    Binding { ..harmless, slot: pause, input: none },
  ]) fails :essential_unbound("Pause")
  expect draft == Draft.new(game())
}

test "the last entry for a slot wins, and a saved default is ignored" {
  var draft = Draft.new(game())
  clashing = Binding { slot: crouch, input: key("P"), default: key("X") }
  draft.restore([clashing, Binding { ..clashing, input: key("X") }])
  expect draft.differences() == [Binding { slot: crouch, input: key("X"), default: key("C") }]
}
