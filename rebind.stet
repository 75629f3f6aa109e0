// Runs the press-a-key screen of a settings page. It picks the intended input out of raw events,
// and resolves clashes without leaving an essential action unbound.

pub module

import ./inputs

pub type Input = inputs.Input
pub type Modifiers = inputs.Modifiers
pub type ModifierKey = inputs.ModifierKey
pub type Direction = inputs.Direction

// A key, as in `key("W")` or `key("S", Modifiers { control: true })`.
pub fn key(name: Str, modifiers: Modifiers = Modifiers {}) -> Input { :key(name, modifiers) }

// A mouse button, as in `mouse("Left")`.
pub fn mouse(name: Str, modifiers: Modifiers = Modifiers {}) -> Input { :mouse(name, modifiers) }
