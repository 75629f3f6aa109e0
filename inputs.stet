// What an action can be bound to. Keys, buttons and axes go by the host's own names, which are
// compared exactly.

import json { Json }

pub table ModifierKey | label: Str {
  left_control        | "Left Ctrl"
  right_control       | "Right Ctrl"
  left_alt            | "Left Alt"
  right_alt           | "Right Alt"
  left_shift          | "Left Shift"
  right_shift         | "Right Shift"
  left_meta           | "Left Meta"
  right_meta          | "Right Meta"
}

// The modifiers of a chord such as Ctrl+S, where the left and right keys mean the same.
pub data Modifiers {
  control: Bool = false,
  alt: Bool = false,
  shift: Bool = false,
  meta: Bool = false,
}

// Which way an axis has moved from its resting value.
pub type Direction = negative | positive

// A `button` is on a gamepad or a joystick, and a `modifier` is that key by itself.
pub type Input =
  | key(Text, Modifiers)
  | mouse(Text, Modifiers)
  | modifier(ModifierKey)
  | button(Text)
  | axis(Text, Direction)

pub Input is Json

// The mouse counts as part of the keyboard.
pub type Device = keyboard | gamepad

pub fn Input.device(self) -> Device {
  claim (result == :gamepad) == (self is :button(_) | :axis(_, _))

  match self {
    :key(_, _) | :mouse(_, _) | :modifier(_) => :keyboard
    :button(_) | :axis(_, _) => :gamepad
  }
}

Input is Shown {
  fn text(self) -> Text {
    match self {
      :key(name, modifiers) => "{modifiers.prefix()}{name}"
      :mouse(name, modifiers) => "{modifiers.prefix()}Mouse {name}"
      :modifier(modifier) => modifier.label
      :button(name) => "Button {name}"
      :axis(name, :negative) => "{name}-"
      :axis(name, :positive) => "{name}+"
    }
  }
}

fn Modifiers.prefix(self) -> Text {
  var prefix = ""
  if @control { prefix.add("Ctrl+") }
  if @alt { prefix.add("Alt+") }
  if @shift { prefix.add("Shift+") }
  if @meta { prefix.add("Meta+") }
  prefix
}
