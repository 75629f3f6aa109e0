// A small game that's played with a keyboard or a gamepad.

import rebind {
  Action, Axis, Binding, Column, Event, Input, LoneModifiers, Modifiers, Session, Slot, key, mouse,
}

pub const pause = Slot { action: "Pause" }
pub const second_pause = Slot { action: "Pause", index: 1 }
pub const third_pause = Slot { action: "Pause", index: 2 }
pub const jump = Slot { action: "Jump" }
pub const second_jump = Slot { action: "Jump", index: 1 }
pub const third_jump = Slot { action: "Jump", index: 2 }
pub const fire = Slot { action: "Fire" }
pub const second_fire = Slot { action: "Fire", index: 1 }
pub const brake = Slot { action: "Brake" }
pub const second_brake = Slot { action: "Brake", index: 1 }
pub const trigger = Axis { name: "T", rest: -1.0, drift: 0.5, push: 1.5 }
pub const right_trigger = Axis { ..trigger, button: "RT" }
pub const alt_tab = key("Tab", Modifiers { alt: true })
pub const guide = Input.button("Guide")

fn actions() -> List<Action> {
  [
    Action { name: "Pause", defaults: [key("P"), :button("Start")], is_essential: true },
    Action { name: "Jump", defaults: [key("Space"), :button("A")], modes: ["walking"] },
    Action { name: "Fire", defaults: [mouse("Left"), :axis("T", :positive)], modes: ["walking"] },
    Action { name: "Brake", defaults: [key("Space"), :button("B")], modes: ["driving"] },
  ]
}

pub fn new_session() -> Session {
  var session = Session.new(actions())
  session.set_axis(trigger)
  session
}

// The same game, with an empty third slot for Pause and for Jump.
pub fn widened_actions() -> List<Action> {
  var widened = actions()
  for edit action in widened[..2] { action.defaults.push(none) }
  widened
}

pub fn column_session(columns: [Column] = [:keyboard, :gamepad, :either]) -> Session {
  var session = Session.new(widened_actions(), columns: columns)
  session.set_axis(trigger)
  session
}

// The same, with reserved inputs, and two triggers that name their buttons.
pub fn full_session(
  lone_modifiers: LoneModifiers = :ignore,
  columns: [Column] = [:keyboard, :gamepad, :either],
  reserved: [Input] = [alt_tab, guide],
) -> Session {
  var session = Session.new(widened_actions(), lone_modifiers, columns, reserved)
  session.set_axis(right_trigger)
  session.set_axis(Axis { ..trigger, name: "L", button: "LT" })
  session
}

pub fn saved(slot: Slot, input: Input?) -> Binding { Binding { slot, input, default: none } }

pub fn expect_ignored(edit session: Session, events: [Event]) {
  for event in events { expect session.feed(event) == :ignored }
}
