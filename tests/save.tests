// Reading the text of a save, which someone may have edited by hand.

import json
import rebind { Binding, Save, Slot, key, read_save }
import ./gamepad { brake, full_session, jump, saved, second_brake, second_jump }

const mistyped = `[{"slot":{"action":"Jump","index":0},"inptu":{"key":["J",{}]}},`
  + `{"slot":{"action":"Jump","idx":2},"input":{"key":["K",{}]}},`
  + `{"slot":{"action":"Fire","index":0},"input":{"key":["S",{"ctrl":true}]}},`
  + `{"slot":{"action":"Fire","index":1},"input":{"touch":"x"}},`
  + `{"slot":{"action":"Brake","index":0},"input":{"key":["B",{}]},"default":{"touch":"x"}},`
  + `{"slot":{"action":"Brake","index":1},"default":{"button":"B"}},`
  + `7]`

const cleared_brake = `{"slot":{"action":"Brake"}}`

// Reads an entry that stands between two good ones, and checks that those are unharmed.
fn read_one(entry: Str) -> Binding? {
  save = read_save("[{cleared_brake},{entry},{cleared_brake}]")
  good = saved(brake, none)
  if save == Save { entries: [good, good], unreadable: [1] } { return none }
  expect save == Save { entries: [good, save.entries[1], good], unreadable: [] }
  save.entries[1]
}

test "the mistyped entries are reported, and the others are restored or salvaged" {
  save = read_save(mistyped)
  expect save.unreadable == [0, 1, 2, 3, 6]

  var session = full_session()
  if each(true, false) {
    expect session.restore(save.entries).is_empty()
  } else {
    expect session.salvage(save.entries).put_back.is_empty()
  }

  expect session.draft.differences() == [
    Binding { slot: brake, input: key("B"), default: key("Space") },
    Binding { slot: second_brake, input: none, default: :button("B") },
  ]
}

test "an empty list has no entries, and text that isn't a JSON list is refused" {
  expect read_save("[]") == Save { entries: [], unreadable: [] }
  text: Str = each(`{}`, "", mistyped[..mistyped.size - 1], "null", "[] x", "[7,]", cleared_brake)
  expect read_save(text) fails :not_a_list
}

test "an entry with an unknown field is unreadable, whatever that field holds" {
  entry: Str = each(
    `{"slot":{"action":"Jump"},"inptu":{"key":["J",{}]}}`,
    `{"slot":{"action":"Jump"},"note":null}`,
    `{"slot":{"action":"Jump","default":1}}`,
    `{"slot":{"action":"Jump"},"input":{"mouse":["Left",{"ctrl":false}]}}`,
  )
  expect read_one(entry) is none
}

test "an entry that can't be decoded costs only itself" {
  entry: Str = each(
    "null",
    "[".repeat(20_000) + "]".repeat(20_000),
    `{}`,
    `{"slot":{"action":"Jump","index":"1"}}`,
    `{"slot":{"action":"Jump","index":1e99}}`,
    `{"slot":{"action":"Jump","action":"Fire"}}`,
    `{"slot":{"action":"Jump"},"input":{"button":"A"},"input":null}`,
    `{"slot":{"action":"Jump"},"default":null,"default":null}`,
    `{"slot":{"action":"Jump"},"input":{"key":["J",{},3]}}`,
    `{"slot":{"action":"Jump"},"input":{"axis":["T","up"]}}`,
  )
  expect read_one(entry) is none
}

test "whatever an entry's default holds is ignored" {
  default: Str = each(
    `{"key":["Space",{}]}`,
    `{"key":["Space",{"ctrl":true}]}`,
    `{"a":1,"a":2}`,
    `"\ud83d"`,
    "1e999",
    "[".repeat(20_000) + "]".repeat(20_000),
  )
  entry = `{"slot":{"action":"Jump"},"default":` + default + `,"input":{"button":"Y"}}`
  expect read_one(entry) == saved(jump, :button("Y"))
}

// Other programs write these, and json.decode has always read them.
test "an entry may leave out its index, or have a null, a 1.0 or half of a surrogate pair" {
  forms: List<(Text, Slot)> = [
    (`{"slot":{"action":"Jump"},"input":null}`, jump),
    (`{"slot":{"action":"Jump","index":1.0}}`, second_jump),
    (`{"slot":{"\u0061ction":"\ud83d"}}`, Slot { action: "\u{fffd}" }),
  ]
  (entry, slot) = each(forms)
  expect json.decode<Binding>(entry) == saved(slot, none)
  expect read_one(entry) == saved(slot, none)
}

test "a save may begin with a byte-order mark" {
  expect read_save("\u{feff}[{cleared_brake}]").entries == [saved(brake, none)]
}
