// Saves that name slots which the game no longer has.

import rebind { Binding, Slot, key }
import ./gamepad { jump, new_session, pause, saved, third_jump }

const fly = Slot { action: "Fly" }

test "a slot that no longer exists is skipped, whatever its input" {
  var session = new_session()
  skipped = session.restore([
    saved(fly, key("F")),
    saved(jump, key("J")),
    saved(third_jump, key("P")),
    saved(fly, key("G")),
  ])
  expect skipped == [fly, third_jump]
  expect session.draft.differences()
    == [Binding { slot: jump, input: key("J"), default: key("Space") }]
}

test "a save with nothing left gives the defaults, and closes the prompt" {
  var session = new_session()
  expect session.restore([saved(jump, key("J"))]).is_empty()
  session.open(pause, opened_by: [])
  expect session.restore([saved(fly, key("F"))]) == [fly]
  expect session.stage == :idle and session.draft.differences().is_empty()
}

test "a skipped slot doesn't keep an essential action bound" {
  var session = new_session()
  session.restore([saved(jump, key("J"))])
  session.open(pause, opened_by: [])
  expect session.restore([
    saved(pause, none),
    saved(Slot { ..pause, index: 1 }, none),
    saved(Slot { ..pause, index: 2 }, key("O")),
  ]) fails :essential_unbound("Pause")
  expect session.stage == :listening(pause) and session.draft.input(jump) == key("J")
}
