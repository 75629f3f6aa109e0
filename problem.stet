// Why a call is refused, a choice isn't offered or an input is turned away.

import ./inputs { Device, Input }
import ./slots { Slot }

pub type Problem =
  | duplicate_action(Text)
  | unknown_slot(Slot)
  | essential_unbound(Text)
  | shared_input(Slot, Slot)
  | nothing_to_swap
  | no_clash
  | wrong_device(Slot)
  | essential_device(Text, Device)
  | unknown_action(Text)
  | unknown_column(Int)
  | reserved(Input)
  | not_a_list

Problem is Shown {
  fn text(self) -> Text {
    match self {
      :duplicate_action(name) => "two actions are named {name}"
      :unknown_slot(slot) => "there is no slot {slot}"
      :essential_unbound(name) => "{name} is essential, and would have no input"
      :shared_input(a, b) => "{a} and {b} can be active together, and would share an input"
      :nothing_to_swap => "the slot is empty, so it has no input to give in a swap"
      :no_clash => "there is no clash to resolve"
      :wrong_device(slot) => "{slot} would have an input of the wrong device for its column"
      :essential_device(name, device) =>
        "{name} is essential, and would have no {device.name} input"
      :unknown_action(name) => "there is no action {name}"
      :unknown_column(index) => "no action has a slot in column {index}"
      :reserved(input) => "{input} is reserved"
      :not_a_list => "the save isn't a JSON list"
    }
  }
}
