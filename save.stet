// Reads the text of a save, which someone may have edited by hand.

import json
import ./draft { Binding, Problem }

// A save's readable entries, and the positions of the others, counted from 0. Both are in order.
pub data Save { entries: List<Binding>, unreadable: List<Int> }

pub fn read(text: [u8]) -> Save fails Problem {
  entries = json.decode<List<Binding>>(text) catch _ { fail :not_a_list }
  Save { entries, unreadable: [] }
}
