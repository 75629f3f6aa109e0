import ./tests/game { brake, fire, game_session, jump, pause, second_pause }
import ./tests/helpers { open_and_feed }

// A session with a clash open, since Jump's key has just been pressed at Fire's prompt.
fn clashing_over_space() -> Session {
  var session = game_session(columns: [])
  _ = open_and_feed(edit session, fire, :key("Space", :down))
  session
}

test "a prompt waits through noise, binds one input and closes" {
  var session = game_session(columns: [])
  session.set_axis(Axis { name: "X" })
  expect session.feed(:key("Q", :down)) == :ignored

  session.open(jump, opened_by: [:mouse("Left")])
  noise: List<Event> = [
    :mouse("Left", :down),
    :key("Q", :down),
    :axis("X", 0.1),
    :modifier(:left_alt, :down),
    :modifier(:left_alt, :up),
  ]
  for event in noise { expect session.feed(event) == :ignored }
  expect session.stage == :listening(jump)

  expect session.feed(:key("J", :down)) == :bound(key("J"))
  expect session.feed(:key("K", :down)) == :ignored
  expect session.draft.differences()
    == [Binding { slot: jump, input: key("J"), default: key("Space") }]
}

test "a clash changes nothing until it's resolved" {
  var session = clashing_over_space()
  expect session.feed(:key("Enter", :down)) == :ignored
  expect session.stage is :deciding(_) and session.draft.differences().is_empty()

  choice = each(Choice.all)
  session.resolve(choice)
  expected: (Input?, Input?) = match choice {
    :swap => (key("Space"), mouse("Left"))
    :replace => (key("Space"), none)
    :cancel => (mouse("Left"), key("Space"))
  }

  expect (session.draft.input(fire), session.draft.input(jump)) == expected
  expect session.resolve(choice) fails :no_clash
}

test "a choice that wasn't offered is refused, and another can still be made" {
  var session = game_session(columns: [])
  session.clear(second_pause)
  _ = open_and_feed(edit session, fire, :key("P", :down))
  expect session.resolve(:replace) fails :essential_unbound("Pause")
  session.resolve(:swap)
  expect session.draft.input(pause) == mouse("Left")
}

test "any other change closes a clash, so a stale offer can't be taken" {
  var session = clashing_over_space()
  match each(0..6) {
    0 => session.cancel()
    1 => session.clear(brake)
    2 => session.restore([])
    3 => session.reset()
    4 => _ = session.salvage([])
    else => session.open(jump, opened_by: [])
  }

  expect session.resolve(:swap) fails :no_clash
}

test "there's no prompt for a slot that doesn't exist" {
  var session = game_session(columns: [])
  expect session.open(Slot { action: "Fly" }, opened_by: []) fails :unknown_slot(_)
}
