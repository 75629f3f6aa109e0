// What a page hears from its devices.

import ./inputs { ModifierKey }

// Something physical that can be held.
pub type Control = key(Text) | modifier(ModifierKey) | mouse(Text) | button(Text) | axis(Text)

pub type Motion = down | up

// After `focus_lost`, keys and buttons may come up without the host hearing of it.
pub type Event =
  | key(Text, Motion)
  | modifier(ModifierKey, Motion)
  | mouse(Text, Motion)
  | button(Text, Motion)
  | axis(Text, F64)
  | focus_lost

// Without this, a project that has added the package couldn't print an event. Each tuple shows its
// name in quotes, as in `key("W", down)`.
Event is Shown {
  fn text(self) -> Text {
    match self {
      :key(name, motion) => "key{(name, motion)}"
      :modifier(modifier, motion) => "modifier{(modifier, motion)}"
      :mouse(name, motion) => "mouse{(name, motion)}"
      :button(name, motion) => "button{(name, motion)}"
      :axis(name, reading) => "axis{(name, reading)}"
      :focus_lost => "focus_lost"
    }
  }
}
