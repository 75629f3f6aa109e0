// Inputs and modes that look alike, and don't clash.

import rebind { Action, Modifiers, Session, Slot, key }
import ./gamepad { expect_ignored, full_session, third_jump, third_pause, widened_actions }

test "modes are compared exactly, so a misspelled one has no clashes with the real one" {
  crouch = Action { name: "Crouch", defaults: [key("C")], modes: ["Walking"] }
  var session = Session.new(widened_actions() + [crouch], columns: [:keyboard, :gamepad, :either])
  session.open(Slot { action: "Crouch" }, opened_by: [])
  expect session.feed(:key("Space", :down)) == :bound(key("Space"))
}

test "a chord clashes with neither its modifier nor its key" {
  var session = full_session(lone_modifiers: :capture, reserved: [])
  session.open(third_jump, opened_by: [])
  expect_ignored(edit session, [:modifier(:left_shift, :down)])
  expect session.feed(:modifier(:left_shift, :up)) == :bound(:modifier(:left_shift))

  session.open(third_pause, opened_by: [])
  expect_ignored(edit session, [:modifier(:left_shift, :down)])
  expect session.feed(:key("Space", :down)) == :bound(key("Space", Modifiers { shift: true }))
}
