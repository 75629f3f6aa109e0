// Pages that have a column for each device.

import rebind { Action, Binding, Clash, Column, Event, Input, Session, Slot, key, mouse }
import ./game {
  fire, game_session, jump, pause, second_brake, second_fire, second_jump, second_pause, t_pushed,
  third_jump, third_pause,
}
import ./helpers { open_and_feed, saved, shift }

fn clash_at(edit session: Session, slot: Slot, event: Event) -> Clash {
  :clash(clash) = open_and_feed(edit session, slot, event) else panic("the test expects a clash")
  clash
}

test "the page can ask for an input's device and a slot's column" {
  keyboard: List<Input> = [
    key("A"),
    key("A", shift),
    mouse("Left"),
    mouse("Left", shift),
    :modifier(:left_alt),
  ]
  gamepad: List<Input> = [:button("A"), t_pushed, :axis("Undeclared", :negative)]
  expect keyboard.all(input => input.device() == :keyboard)
  expect gamepad.all(input => input.device() == :gamepad)

  draft = game_session([:keyboard, :gamepad]).draft
  expect draft.column(jump) == :keyboard and draft.column(second_jump) == :gamepad
  expect draft.column(third_jump) == :either
  expect draft.column(Slot { action: "Fly" }) == :keyboard
  expect draft.column(Slot { ..jump, index: -1 }) == :either
}

test "an input of the wrong device is turned away, even if another slot has it" {
  var session = game_session()
  session.open(jump, opened_by: [:button("X")])
  expect session.feed(:button("X", :down)) == :ignored
  expect session.feed(:axis("T", -0.9)) == :ignored
  expect session.feed(:button("Start", :down))
    == :turned_away(:button("Start"), :wrong_device(jump))
  expect session.feed(:axis("T", 1.0)) == :turned_away(t_pushed, :wrong_device(jump))
  expect session.stage == :listening(jump)

  session.open(second_jump, opened_by: [])
  expect session.feed(:button("Start", :down)) == :ignored
  expect session.feed(:key("J", :down)) == :turned_away(key("J"), :wrong_device(second_jump))
  expect session.feed(:key("J", :down)) == :ignored
  expect session.feed(:button("Y", :down)) == :bound(:button("Y"))
  expect session.draft.differences()
    == [Binding { slot: second_jump, input: :button("Y"), default: :button("A") }]
}

// A prompt for a page that captures lone modifiers, at which Shift has just gone down.
fn holding_shift(column: Column) -> Session {
  var session = Session.new([Action { name: "Jump", defaults: [none] }], :capture, [column])
  expect open_and_feed(edit session, jump, :modifier(:left_shift, :down)) == :ignored
  session
}

test "a press that's turned away spoils a modifier's tap" {
  var session = holding_shift(:keyboard)
  expect session.feed(:button("Y", :down)) == :turned_away(:button("Y"), :wrong_device(jump))
  expect session.feed(:modifier(:left_shift, :up)) == :ignored
}

test "a gamepad slot turns away a tap or a chord" {
  var session = holding_shift(:gamepad)
  endings: List<(Event, Input)> = [
    (:modifier(:left_shift, :up), :modifier(:left_shift)),
    (:key("S", :down), key("S", shift)),
  ]
  (event, input) = each(endings)
  expect session.feed(event) == :turned_away(input, :wrong_device(jump))
}

test "a swap isn't offered if it would hand a key to a gamepad slot" {
  var session = game_session()
  expect open_and_feed(edit session, third_jump, :key("J", :down)) == :bound(key("J"))
  clash = clash_at(edit session, third_jump, :axis("T", 1.0))
  expect clash.rivals == [second_fire] and clash.choices() == [:replace, :cancel]
  expect clash.refusal(:swap) == :wrong_device(second_fire)
}

test "a swap can hand a button to a gamepad slot" {
  var session = game_session()
  expect open_and_feed(edit session, third_jump, :button("Y", :down)) == :bound(:button("Y"))
  expect clash_at(edit session, third_jump, :axis("T", 1.0)).choices() == [:swap, :replace, :cancel]
  session.resolve(:swap)
  expect session.draft.input(third_jump) == t_pushed
  expect session.draft.input(second_fire) == :button("Y")
}

test "a swap has to fit every rival's column, and not just the first" {
  var session = game_session()
  session.restore([saved(third_pause, key("O")), saved(third_jump, :button("B"))])
  clash = clash_at(edit session, third_pause, :button("B", :down))
  expect clash.rivals == [third_jump, second_brake]
  expect clash.refusal(:swap) == :wrong_device(second_brake)
}

test "defaults or a save that don't fit are refused, naming the slot" {
  expect game_session([:gamepad, :keyboard]) fails :wrong_device(Slot { action: "Pause", index: 0 })

  var session = game_session()
  expect session.restore([saved(pause, :button("A"))]) fails :wrong_device(Slot {
    action: "Pause",
    index: 0,
  })
}

test "with an empty list of columns, any input fits and any one keeps an essential action bound" {
  var session = game_session([])
  expect open_and_feed(edit session, jump, :button("Y", :down)) == :bound(:button("Y"))
  session.clear(second_pause)
  expect session.draft.input(second_pause) is none
}

test "an essential action keeps an input on each of its devices, in any of its slots" {
  var session = game_session()
  expect clash_at(edit session, fire, :key("P", :down)).choices() == [:swap, :cancel]
  expect session.resolve(:replace) fails :essential_device("Pause", :keyboard)
  expect session.clear(pause) fails :essential_device("Pause", :keyboard)

  expect open_and_feed(edit session, third_pause, :mouse("Right", :down)) == :bound(mouse("Right"))
  session.clear(pause)
  expect session.clear(third_pause) fails :essential_device("Pause", :keyboard)

  expect open_and_feed(edit session, third_pause, :button("Y", :down))
    == :turned_away(:button("Y"), :essential_device("Pause", :keyboard))
  expect session.draft.input(third_pause) == mouse("Right")
  expect session.feed(:key("O", :down)) == :bound(key("O"))
}

test "an input that fits and has a rival is a clash, even if only cancel is on offer" {
  var session = game_session()
  session.restore([saved(pause, none), saved(third_pause, key("O"))])
  expect clash_at(edit session, third_pause, :button("A", :down)).choices() == [:cancel]
}

test "any column protects both devices, and slots past the last take either" {
  var session = game_session([each(:keyboard, :either)])
  expect open_and_feed(edit session, second_jump, :key("J", :down)) == :bound(key("J"))
  expect session.clear(second_pause) fails :essential_device("Pause", :gamepad)
  expect session.restore([saved(pause, none), saved(second_pause, none)]) fails :essential_device(
    "Pause",
    :keyboard,
  )
}

test "an essential action needs only the devices that its defaults use, and at least one" {
  action = Action { name: "Pause", defaults: [key("P"), none], is_essential: true }
  var session = Session.new([action], columns: [:keyboard, :gamepad])
  expect open_and_feed(edit session, second_pause, :button("Y", :down)) == :bound(:button("Y"))
  session.clear(second_pause)
  expect session.clear(pause) fails :essential_device("Pause", :keyboard)

  unbound = Action { ..action, defaults: [none] }
  expect Session.new([unbound], columns: [:keyboard]) fails :essential_unbound("Pause")
}

test "a refusal names a wrong device first, then an essential action, and then a shared input" {
  var session = game_session()
  save = [saved(second_fire, :button("A")), saved(pause, none), saved(jump, :button("Y"))]
  expect session.restore(save) fails :wrong_device(Slot { action: "Jump", index: 0 })
  expect session.restore(save[..2]) fails :essential_device("Pause", :keyboard)
  expect session.restore(save[..1]) fails :shared_input(
    Slot { action: "Fire", index: 1 },
    Slot { action: "Jump", index: 1 },
  )
}
