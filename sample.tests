// The small game that the tests rebind.

import ./rebind { Action, Slot, key }

pub const pause = Slot { action: "Pause" }
pub const jump = Slot { action: "Jump" }
pub const second_jump = Slot { action: "Jump", index: 1 }
pub const crouch = Slot { action: "Crouch" }
pub const brake = Slot { action: "Brake" }

pub fn game() -> List<Action> {
  [
    Action { name: "Pause", defaults: [key("P"), none], is_essential: true },
    Action { name: "Jump", defaults: [key("Space"), none], modes: ["walking"] },
    Action { name: "Crouch", defaults: [key("C")], modes: ["walking"] },
    Action { name: "Brake", defaults: [key("Space")], modes: ["driving"] },
  ]
}
