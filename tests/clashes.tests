// Inputs and modes that look alike, and don't clash.

import rebind { Action, Modifiers, Slot, key }
import ./game { game_session, third_jump, third_pause }
import ./helpers { expect_ignored }

test "modes are compared exactly, so a misspelled one has no clashes with the real one" {
  crouch = Action { name: "Crouch", defaults: [key("C")], modes: ["Walking"] }
  var session = game_session(more_actions: [crouch])
  session.open(Slot { action: "Crouch" }, opened_by: [])
  expect session.feed(:key("Space", :down)) == :bound(key("Space"))
}

test "a chord clashes with neither its modifier nor its key" {
  var session = game_session(lone_modifiers: :capture)
  session.open(third_jump, opened_by: [])
  expect_ignored(edit session, [:modifier(:left_shift, :down)])
  expect session.feed(:modifier(:left_shift, :up)) == :bound(:modifier(:left_shift))

  session.open(third_pause, opened_by: [])
  expect_ignored(edit session, [:modifier(:left_shift, :down)])
  expect session.feed(:key("Space", :down)) == :bound(key("Space", Modifiers { shift: true }))
}
