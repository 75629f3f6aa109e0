// What a page offers when the input that was pressed is already in use.

import ./inputs { Input }
import ./problem { Problem }
import ./slots { Slot }

pub type Choice = swap | replace | cancel

// An input that's wanted for a slot, and the rival slots that have it now.
pub data Clash {
  slot: Slot,
  input: Input,
  rivals: List<Slot>,
  swap_refusal: Problem?,
  replace_refusal: Problem?,
}

// Says why a choice isn't offered, or returns none if it is.
pub fn Clash.refusal(self, choice: Choice) -> Problem? {
  match choice {
    :swap => @swap_refusal
    :replace => @replace_refusal
    :cancel => none
  }
}

// The choices to offer, which always include cancel.
pub fn Clash.choices(self) -> List<Choice> {
  claim every choice: Choice { result.has(choice) == (@refusal(choice) is none) }
  claim result.has(:cancel)

  Choice.all.filter(choice => @refusal(choice) is none)
}
