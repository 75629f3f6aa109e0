// A small game that's played with a keyboard or a gamepad.

import rebind { Action, Axis, Session, Slot, key, mouse }

pub const pause = Slot { action: "Pause" }
pub const jump = Slot { action: "Jump" }
pub const second_jump = Slot { action: "Jump", index: 1 }
pub const trigger = Axis { name: "T", rest: -1.0, drift: 0.5, push: 1.5 }

pub fn new_session() -> Session {
  var session = Session.new([
    Action { name: "Pause", defaults: [key("P"), :button("Start")], is_essential: true },
    Action { name: "Jump", defaults: [key("Space"), :button("A")], modes: ["walking"] },
    Action { name: "Fire", defaults: [mouse("Left"), :axis("T", :positive)], modes: ["walking"] },
    Action { name: "Brake", defaults: [key("Space"), :button("B")], modes: ["driving"] },
  ])
  session.set_axis(trigger)
  session
}
