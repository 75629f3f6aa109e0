// Saves that name slots which the game no longer has.

import rebind { Binding, Slot, key }
import ./game { game_session, jump, pause, second_pause }
import ./helpers { saved }

const fly = Slot { action: "Fly" }
const fourth_jump = Slot { ..jump, index: 3 }

test "a slot that no longer exists is skipped, whatever its input" {
  var session = game_session(columns: [])
  skipped = session.restore([
    saved(fly, key("F")),
    saved(jump, key("J")),
    saved(fourth_jump, key("P")),
    saved(fly, key("G")),
  ])
  expect skipped == [fly, fourth_jump]
  expect session.draft.differences()
    == [Binding { slot: jump, input: key("J"), default: key("Space") }]
}

test "a save with nothing left gives the defaults, and closes the prompt" {
  var session = game_session(columns: [])
  expect session.restore([saved(jump, key("J"))]).is_empty()
  session.open(pause, opened_by: [])
  expect session.restore([saved(fly, key("F"))]) == [fly]
  expect session.stage == :idle and session.draft.differences().is_empty()
}

test "a skipped slot doesn't keep an essential action bound" {
  var session = game_session(columns: [])
  session.restore([saved(jump, key("J"))])
  session.open(pause, opened_by: [])
  expect session.restore([
    saved(pause, none),
    saved(second_pause, none),
    saved(Slot { ..pause, index: 3 }, key("O")),
  ]) fails :essential_unbound("Pause")
  expect session.stage == :listening(pause) and session.draft.input(jump) == key("J")
}
