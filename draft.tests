import ./rebind { key }

const pause = Slot { action: "Pause" }
const jump = Slot { action: "Jump" }
const second_jump = Slot { action: "Jump", index: 1 }
const crouch = Slot { action: "Crouch" }
const brake = Slot { action: "Brake" }

fn game() -> List<Action> {
  [
    Action { name: "Pause", defaults: [key("P"), none], is_essential: true },
    Action { name: "Jump", defaults: [key("Space"), none], modes: ["walking"] },
    Action { name: "Crouch", defaults: [key("C")], modes: ["walking"] },
    Action { name: "Brake", defaults: [key("Space")], modes: ["driving"] },
  ]
}

test "a draft starts at the defaults, where actions of different modes share an input" {
  draft = Draft.new(game())
  expect draft.bindings.size == 6
  expect draft.input(pause) == key("P") and draft.input(second_jump) is none
  expect draft.input(jump) == key("Space") and draft.input(brake) == key("Space")
  expect Draft.new([]).bindings.is_empty()
}

test "defaults that clash are refused" {
  modes: List<Text> = each([], ["walking"], ["flying", "walking"])
  chat = Action { name: "Chat", defaults: [key("C")], modes }
  expect Draft.new(game() + [chat]) fails :shared_input(
    Slot { action: "Crouch", .. },
    Slot { action: "Chat", .. },
  )
}

test "an essential action needs a default" {
  defaults: List<Input?> = each([], [none])
  expect Draft.new([
    Action { name: "Quit", defaults, is_essential: true },
  ]) fails :essential_unbound("Quit")
}

test "two actions can't have one name" {
  expect Draft.new(game() + [Action { name: "Jump", defaults: [] }]) fails :duplicate_action("Jump")
}
