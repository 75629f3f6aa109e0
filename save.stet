// Reads the text of a save, which someone may have edited by hand.

import json { Json, RawJson }
import ./inputs { Input }
import ./problem { Problem }
import ./slots { Binding, Slot }

// A save's readable entries, and the positions of the others, counted from 0. Both are in order.
pub data Save { entries: List<Binding>, unreadable: List<Int> }

// A saved Binding whose default is left unread, since loading a save goes by today's defaults.
data Entry is Json { slot: Slot, input: Input?, default: RawJson? }

pub fn read(text: [u8]) -> Save fails Problem {
  items = json.decode<List<RawJson>>(text) catch _ { fail :not_a_list }
  read_entries(items)
}

fn read_entries(items: [RawJson]) -> Save {
  // Each item is judged by itself, and is either returned or reported.
  claim result.entries == items.filter_map(item => read_entry(item))
  claim every at: Int {
    result.unreadable.has(at) == (0 <= at < items.size and read_entry(items[at]) is none)
  }

  var entries = List<Binding>(), unreadable = List<Int>()
  for at, item in items {
    if read_entry(item) is some(entry) { entries.push(entry) } else { unreadable.push(at) }
  }

  Save { entries, unreadable }
}

fn read_entry(item: RawJson) -> Binding? {
  entry = item.decode<Entry>() catch _ { return none }
  deny_unknown_fields(item) catch _ { return none }
  Binding { slot: entry.slot, input: entry.input, default: none }
}

// json.decode_strict would do this, but it also refuses entries whose meaning is plain, such as one
// with an index of 1.0, or with a repeated name inside its default.
fn deny_unknown_fields(item: RawJson) fails json.Error {
  options = json.Options { allow_duplicates: true, keep_deeper_raw: true }
  entry = json.parse_with(item.text(), options)
  entry.deny_unknown_names(["slot", "input", "default"])
  entry.at("slot").deny_unknown_names(["action", "index"])
  for kind in ["key", "mouse"] {
    chord = entry.at("input").get(kind) else continue
    chord.item(1).deny_unknown_names(["control", "alt", "shift", "meta"])
  }
}
