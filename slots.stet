// A game's actions, their slots, and what each slot is bound to.

import json { Json }
import ./inputs { Input }

pub data Action {
  name: Text,
  // One item for each of the action's slots, with none for a slot that starts empty.
  defaults: List<Input?>,
  // The app is in one mode at a time. An action that lists no modes is active in all of them.
  modes: List<Text> = [],
  is_essential: Bool = false,
}

// One cell of the settings page. An action's slots are counted from 0.
pub data Slot { action: Text, index: Int = 0 }

pub data Binding { slot: Slot, input: Input?, default: Input? }

// Which device's inputs the slots at one index take.
pub type Column = keyboard | gamepad | either

pub Slot is Json
pub Binding is Json

Slot is Shown {
  fn text(self) -> Text { "{@action}[{@index}]" }
}
