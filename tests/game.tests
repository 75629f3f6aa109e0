// The small game that the tests rebind, which is played with a keyboard or a gamepad.

import rebind { Action, Axis, Column, Event, Input, LoneModifiers, Session, Slot, key, mouse }

pub fn actions() -> List<Action> {
  [
    Action { name: "Pause", defaults: [key("P"), :button("Start"), none], is_essential: true },
    Action { name: "Jump", defaults: [key("Space"), :button("A"), none], modes: ["walking"] },
    Action { name: "Fire", defaults: [mouse("Left"), t_pushed], modes: ["walking"] },
    Action { name: "Brake", defaults: [key("Space"), :button("B")], modes: ["driving"] },
  ]
}

pub const pause = Slot { action: "Pause" }
pub const second_pause = Slot { action: "Pause", index: 1 }
pub const third_pause = Slot { action: "Pause", index: 2 }
pub const jump = Slot { action: "Jump" }
pub const second_jump = Slot { action: "Jump", index: 1 }
pub const third_jump = Slot { action: "Jump", index: 2 }
pub const fire = Slot { action: "Fire" }
pub const second_fire = Slot { action: "Fire", index: 1 }
pub const brake = Slot { action: "Brake" }
pub const second_brake = Slot { action: "Brake", index: 1 }

// Two triggers, which report as the axes T and L, and also as the buttons RT and LT.
pub const trigger = Axis { name: "T", rest: -1.0, drift: 0.5, push: 1.5 }
pub const left_trigger = Axis { ..trigger, name: "L" }
pub const t_pushed = Input.axis("T", :positive)
pub const rt_down = Event.button("RT", :down)
pub const rt_up = Event.button("RT", :up)

// The same triggers, declared so that their axes name their buttons.
pub const triggers_naming_buttons: List<Axis> = [
  Axis { ..trigger, button: "RT" },
  Axis { ..left_trigger, button: "LT" },
]

// A session of the game. A test passes just what it wants to be different.
pub fn game_session(
  columns: [Column] = [:keyboard, :gamepad, :either],
  lone_modifiers: LoneModifiers = :ignore,
  reserved: [Input] = [],
  axes: [Axis] = [trigger, left_trigger],
  more_actions: [Action] = [],
) -> Session {
  var session = Session.new(actions() + more_actions, lone_modifiers, columns, reserved)
  for axis in axes { session.set_axis(axis) }
  session
}
