// A small game that's played with a keyboard or a gamepad.

import rebind { Action, Axis, Binding, Column, Input, Session, Slot, key, mouse }

pub const pause = Slot { action: "Pause" }
pub const second_pause = Slot { action: "Pause", index: 1 }
pub const third_pause = Slot { action: "Pause", index: 2 }
pub const jump = Slot { action: "Jump" }
pub const second_jump = Slot { action: "Jump", index: 1 }
pub const third_jump = Slot { action: "Jump", index: 2 }
pub const fire = Slot { action: "Fire" }
pub const second_fire = Slot { action: "Fire", index: 1 }
pub const brake = Slot { action: "Brake" }
pub const second_brake = Slot { action: "Brake", index: 1 }
pub const trigger = Axis { name: "T", rest: -1.0, drift: 0.5, push: 1.5 }

fn actions() -> List<Action> {
  [
    Action { name: "Pause", defaults: [key("P"), :button("Start")], is_essential: true },
    Action { name: "Jump", defaults: [key("Space"), :button("A")], modes: ["walking"] },
    Action { name: "Fire", defaults: [mouse("Left"), :axis("T", :positive)], modes: ["walking"] },
    Action { name: "Brake", defaults: [key("Space"), :button("B")], modes: ["driving"] },
  ]
}

pub fn new_session() -> Session {
  var session = Session.new(actions())
  session.set_axis(trigger)
  session
}

// The same game with columns, and with an empty third slot for Pause and for Jump.
pub fn column_session(columns: [Column] = [:keyboard, :gamepad, :either]) -> Session {
  var widened = actions()
  for edit action in widened[..2] { action.defaults.push(none) }
  var session = Session.new(widened, columns: columns)
  session.set_axis(trigger)
  session
}

pub fn saved(slot: Slot, input: Input?) -> Binding { Binding { slot, input, default: none } }
