// Resetting one action, or one column.

import rebind { Action, Binding, Column, Event, Input, Motion, Outcome, Session, Slot, key, mouse }
import ./gamepad { brake, fire, jump, pause, second_jump, third_jump }

fn new_session(columns: [Column] = [:keyboard, :gamepad, :either]) -> Session {
  actions = [
    Action { name: "Pause", defaults: [key("P"), :button("Start"), none], is_essential: true },
    Action { name: "Jump", defaults: [key("Space"), :button("A"), none], modes: ["walking"] },
    Action { name: "Fire", defaults: [mouse("Left"), :button("RT")], modes: ["walking"] },
    Action { name: "Brake", defaults: [key("Space"), :button("B")], modes: ["driving"] },
    Action { name: "Horn", defaults: [], modes: ["driving"] },
  ]
  Session.new(actions, columns: columns)
}

fn event_of(input: Input, motion: Motion) -> Event {
  match input {
    :key(name, _) => :key(name, motion)
    :mouse(name, _) => :mouse(name, motion)
    :button(name) => :button(name, motion)
    else => panic("these tests press only keys and buttons")
  }
}

// Opens a slot's prompt, and presses and releases an input.
fn answer(edit session: Session, slot: Slot, input: Input) -> Outcome {
  session.open(slot, opened_by: [])
  outcome = session.feed(event_of(input, :down))
  expect session.feed(event_of(input, :up)) == :ignored
  outcome
}

fn bind(edit session: Session, slot: Slot, input: Input) {
  expect answer(edit session, slot, input) == :bound(input)
}

fn swap_in(edit session: Session, slot: Slot, input: Input) {
  expect answer(edit session, slot, input) is :clash(_)
  session.resolve(:swap)
}

const fire_on_l = Binding { slot: fire, input: key("L"), default: mouse("Left") }

test "resetting an action reports its slots that changed, and leaves the others alone" {
  var session = new_session()
  bind(edit session, jump, key("J"))
  bind(edit session, third_jump, key("K"))
  bind(edit session, fire, key("L"))

  expect session.reset_action("Jump") == [jump, third_jump]
  expect session.draft.input(jump) == key("Space") and session.draft.input(third_jump) is none
  expect session.draft.differences() == [fire_on_l]
  expect session.reset_action("Jump").is_empty()
}

test "a reset of what doesn't exist is refused, but an action needs no slots" {
  var session = new_session()
  bind(edit session, jump, key("J"))
  session.open(fire, opened_by: [])

  expect session.reset_action("Fly") fails :unknown_action("Fly")
  expect session.stage == :listening(fire) and session.draft.input(jump) == key("J")

  expect session.reset_action("Horn").is_empty()
  expect session.stage == :idle and session.draft.input(jump) == key("J")
}

test "a reset that changes nothing closes a clash, and what's held is still held" {
  var session = new_session()
  session.open(fire, opened_by: [])
  expect session.feed(:key("P", :down)) is :clash(clash) and clash.rivals == [pause]

  expect session.reset_action("Brake").is_empty()
  expect session.stage == :idle

  session.open(jump, opened_by: [])
  expect session.feed(:key("P", :down)) == :ignored
  expect session.feed(:key("P", :up)) == :ignored
  expect session.feed(:key("P", :down)) is :clash(again) and again.rivals == [pause]
}

test "an action's slots go back together, so a swap between two of them is undone" {
  var session = new_session([])
  swap_in(edit session, jump, :button("A"))
  expect session.reset_action("Jump") == [jump, second_jump]
  expect session.draft.differences().is_empty()
}

test "an action can't take its default back from a rival, and a clash stays open" {
  var session = new_session()
  swap_in(edit session, jump, mouse("Left"))
  bind(edit session, third_jump, key("K"))
  before = session.draft.bindings
  :clash(clash) = answer(edit session, brake, key("P")) else panic("the test expects a clash")

  expect session.reset_action("Jump") fails :shared_input(
    Slot { action: "Jump", index: 0 },
    Slot { action: "Fire", index: 0 },
  )
  expect session.draft.bindings == before and session.stage == :deciding(clash)
}

test "an action gets its default back even if an action of another mode has it" {
  var session = new_session()
  bind(edit session, fire, key("L"))
  bind(edit session, brake, mouse("Left"))
  expect session.reset_action("Fire") == [fire]
  expect session.draft.input(fire) == mouse("Left") and session.draft.input(brake) == mouse("Left")
}
