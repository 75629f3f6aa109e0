import ./rebind { key, mouse }
import ./tests/game { actions, brake, fire, jump, pause, second_pause, third_jump }

// A draft in which P is Pause's last input.
fn without_start() -> Draft {
  var draft = Draft.new(actions())
  draft.clear(second_pause)
  draft
}

test "a draft starts at the defaults, where actions of different modes share an input" {
  draft = Draft.new(actions())
  expect draft.bindings.size == 10
  expect draft.input(pause) == key("P") and draft.input(third_jump) is none
  expect draft.input(jump) == key("Space") and draft.input(brake) == key("Space")
  expect Draft.new([]).bindings.is_empty()
}

test "defaults that clash are refused" {
  modes: List<Text> = each([], ["walking"], ["flying", "walking"])
  chat = Action { name: "Chat", defaults: [mouse("Left")], modes }
  expect Draft.new(actions() + [chat]) fails :shared_input(
    Slot { action: "Fire", .. },
    Slot { action: "Chat", .. },
  )
}

test "an essential action needs a default" {
  defaults: List<Input?> = each([], [none])
  expect Draft.new([
    Action { name: "Quit", defaults, is_essential: true },
  ]) fails :essential_unbound("Quit")
}

test "two actions can't have one name" {
  expect Draft.new(actions() + [Action { name: "Jump", defaults: [] }]) fails :duplicate_action(
    "Jump"
  )
}

test "an input is free if only this slot, or an action of another mode, has it" {
  draft = Draft.new(actions())
  expect draft.find_clash(fire, key("X")) is none
  expect draft.find_clash(fire, mouse("Left")) is none
  expect draft.find_clash(brake, mouse("Left")) is none
}

fn clash_over(draft: Draft, slot: Slot, key_name: Str) -> Clash {
  draft.find_clash(slot, key(key_name)) else panic("the test expects a clash")
}

test "two ordinary actions can swap or replace" {
  var draft = Draft.new(actions())
  found = clash_over(draft, fire, "Space")
  expect found.rivals == [jump] and found.choices() == [:swap, :replace, :cancel]

  leftover: Input? = each(mouse("Left"), none)
  draft.assign(fire, key("Space"), leftover)
  expect draft.input(fire) == key("Space") and draft.input(jump) == leftover
  expect draft.input(brake) == key("Space")
}

test "an action of every mode clashes with the holder in each" {
  expect clash_over(Draft.new(actions()), pause, "Space").rivals == [jump, brake]
}

test "an essential action's last input can be swapped, but not taken" {
  var draft = without_start()
  expect clash_over(draft, fire, "P").choices() == [:swap, :cancel]
  expect draft.assign(fire, key("P"), none) fails :essential_unbound("Pause")
  expect draft == without_start()

  draft.assign(second_pause, :button("Start"), none)
  expect clash_over(draft, fire, "P").choices() == [:swap, :replace, :cancel]
}

test "an empty slot has nothing to swap for an essential action's last input" {
  found = clash_over(without_start(), third_jump, "P")
  expect found.refusal(:swap) == :nothing_to_swap
  expect found.refusal(:replace) == :essential_unbound("Pause")
  expect found.choices() == [:cancel]
}

test "a swap isn't offered if it would cause a second clash" {
  // Pause would get Space, which Jump can share with Brake and Pause can't.
  expect clash_over(Draft.new(actions()), jump, "P").refusal(:swap) == :shared_input(pause, brake)
}

test "an essential action's only input can move to its other slot" {
  found = clash_over(without_start(), second_pause, "P")
  expect found.rivals == [pause] and found.choices() == [:replace, :cancel]
}

test "a slot can be cleared, unless it has an essential action's last input" {
  var draft = Draft.new(actions())
  draft.clear(jump)
  draft.clear(second_pause)
  expect draft.clear(pause) fails :essential_unbound("Pause")
  expect draft.clear(Slot { ..jump, index: each(-1, 3) }) fails :unknown_slot(_)
  expect draft.differences() == [
    Binding { slot: second_pause, input: none, default: :button("Start") },
    Binding { slot: jump, input: none, default: key("Space") },
  ]
}

test "a slot that goes back to its default is no longer a difference" {
  var draft = Draft.new(actions())
  draft.assign(fire, key("X"), none)
  expect draft.differences() == [Binding { slot: fire, input: key("X"), default: mouse("Left") }]
  if each(true, false) { draft.reset() } else { draft.assign(fire, mouse("Left"), none) }
  expect draft.differences().is_empty() and draft == Draft.new(actions())
}

test "saved differences that break a rule are refused as a whole" {
  var draft = Draft.new(actions())
  harmless = Binding { slot: brake, input: key("B"), default: none }
  expect draft.restore([harmless, Binding { ..harmless, slot: pause }]) fails :shared_input(_, _)
  expect draft.restore([
    harmless,
    Binding { ..harmless, slot: pause, input: none },
    Binding { ..harmless, slot: second_pause, input: none },
  ]) fails :essential_unbound("Pause")
  expect draft == Draft.new(actions())
}

test "the last entry for a slot wins, and a saved default is ignored" {
  var draft = Draft.new(actions())
  clashing = Binding { slot: fire, input: key("P"), default: key("X") }
  draft.restore([clashing, Binding { ..clashing, input: key("X") }])
  expect draft.differences() == [Binding { slot: fire, input: key("X"), default: mouse("Left") }]
}
