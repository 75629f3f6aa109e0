// Reading the text of a save, which someone may have edited by hand.

import json
import rebind { Binding, Input, PutBack, Save, Slot, key, read_save }
import ./game { brake, fire, game_session, jump, second_brake, second_jump, third_jump }
import ./helpers { open_press_and_release, saved }

const mistyped = `[{"slot":{"action":"Jump","index":0},"inptu":{"key":["J",{}]}},`
  + `{"slot":{"action":"Jump","idx":2},"input":{"key":["K",{}]}},`
  + `{"slot":{"action":"Fire","index":0},"input":{"key":["S",{"ctrl":true}]}},`
  + `{"slot":{"action":"Fire","index":1},"input":{"touch":"x"}},`
  + `{"slot":{"action":"Brake","index":0},"input":{"key":["B",{}]},"default":{"touch":"x"}},`
  + `{"slot":{"action":"Brake","index":1},"default":{"button":"B"}},`
  + `7]`

const cleared_brake = `{"slot":{"action":"Brake"}}`

// Reads an entry that stands between two good ones, and checks that those are unharmed.
fn read_one(entry: Str) -> Binding? {
  save = read_save("[{cleared_brake},{entry},{cleared_brake}]")
  good = saved(brake, none)
  if save == Save { entries: [good, good], unreadable: [1] } { return none }
  expect save == Save { entries: [good, save.entries[1], good], unreadable: [] }
  save.entries[1]
}

test "differences that were saved as JSON restore a swap and a cleared slot" {
  var session = game_session()
  expect open_press_and_release(edit session, fire, key("Space")) is :clash(_)
  session.resolve(:swap)
  session.clear(brake)
  text = json.encode(session.draft.differences())

  var later = game_session()
  expect open_press_and_release(edit later, third_jump, key("J")) == :bound(key("J"))
  later.restore(read_save(text).entries)
  expect later.draft.bindings == session.draft.bindings
}

// Players' settings files hold this format, so a renamed field or case would lose their bindings.
const players_save = `[{"slot":{"action":"Jump","index":2},"input":{"key":["J",{"shift":true}]}},`
  + `{"slot":{"action":"Brake","index":1},"input":{"axis":["Trigger","positive"]}}]`

test "the saved format stays readable" {
  var session = game_session()
  session.restore(read_save(players_save).entries)
  expect session.draft.input(third_jump)?.text() == "Shift+J"
  expect session.draft.input(second_brake) == :axis("Trigger", :positive)
}

test "a page from before read_save can still decode a save that has no mistakes" {
  entries = read_save(players_save).entries
  expect json.decode<List<Binding>>(players_save) == entries

  differences = entries.map(entry => Binding { ..entry, default: key("Space") })
  expect json.decode<List<Binding>>(json.encode(differences)) == differences
}

test "the mistyped entries are reported, and the others are restored or salvaged" {
  save = read_save(mistyped)
  expect save.unreadable == [0, 1, 2, 3, 6]

  var session = game_session()
  if each(true, false) {
    expect session.restore(save.entries).is_empty()
  } else {
    expect session.salvage(save.entries).put_back.is_empty()
  }

  expect session.draft.differences() == [
    Binding { slot: brake, input: key("B"), default: key("Space") },
    Binding { slot: second_brake, input: none, default: :button("B") },
  ]
}

test "if half of a swap is unreadable, the other half is refused or put back for its clash" {
  save = read_save(
    `[{"slot":{"action":"Jump"},"inptu":{"mouse":["Left",{}]}},`
      + `{"slot":{"action":"Fire"},"input":{"key":["Space",{}]}}]`
  )
  expect save.unreadable == [0]

  var session = game_session()
  expect session.restore(save.entries) fails :shared_input(
    Slot { action: "Fire", index: 0 },
    Slot { action: "Jump", index: 0 },
  )
  expect session.salvage(save.entries).put_back
    == [PutBack { slot: fire, lost: key("Space"), reason: :clash }]
  expect session.draft.differences().is_empty()
}

test "a misspelled action is skipped and isn't saved again, and a misspelled key is loaded" {
  save = read_save(
    `[{"slot":{"action":"Jmup"},"input":{"key":["J",{}]}},`
      + `{"slot":{"action":"Brake"},"input":{"key":["Spcae",{}]}}]`
  )
  expect save.unreadable.is_empty()

  var session = game_session()
  expect session.restore(save.entries) == [Slot { action: "Jmup" }]
  expect session.draft.differences()
    == [Binding { slot: brake, input: key("Spcae"), default: key("Space") }]
}

test "an empty list has no entries, and text that isn't a JSON list is refused" {
  expect read_save("[]") == Save { entries: [], unreadable: [] }
  text: Str = each(`{}`, "", mistyped[..mistyped.size - 1], "null", "[] x", "[7,]", cleared_brake)
  expect read_save(text) fails :not_a_list
}

test "an entry with an unknown field is unreadable, whatever that field holds" {
  entry: Str = each(
    `{"slot":{"action":"Jump"},"inptu":{"key":["J",{}]}}`,
    `{"slot":{"action":"Jump"},"note":null}`,
    `{"slot":{"action":"Jump","default":1}}`,
    `{"slot":{"action":"Jump"},"input":{"mouse":["Left",{"ctrl":false}]}}`,
  )
  expect read_one(entry) is none
}

test "an entry that can't be decoded costs only itself" {
  entry: Str = each(
    "null",
    "[".repeat(20_000) + "]".repeat(20_000),
    `{}`,
    `{"slot":{"action":"Jump","index":"1"}}`,
    `{"slot":{"action":"Jump","index":1e99}}`,
    `{"slot":{"action":"Jump","action":"Fire"}}`,
    `{"slot":{"action":"Jump"},"input":{"button":"A"},"input":null}`,
    `{"slot":{"action":"Jump"},"default":null,"default":null}`,
    `{"slot":{"action":"Jump"},"input":{"key":["J",{},3]}}`,
    `{"slot":{"action":"Jump"},"input":{"axis":["T","up"]}}`,
  )
  expect read_one(entry) is none
}

test "whatever an entry's default holds is ignored" {
  default: Str = each(
    `{"key":["Space",{}]}`,
    `{"key":["Space",{"ctrl":true}]}`,
    `{"a":1,"a":2}`,
    `"\ud83d"`,
    "1e999",
    "[".repeat(20_000) + "]".repeat(20_000),
  )
  entry = `{"slot":{"action":"Jump"},"default":` + default + `,"input":{"button":"Y"}}`
  expect read_one(entry) == saved(jump, :button("Y"))
}

// Other programs write these, and json.decode has always read them.
test "an entry may leave out its index, or have a null, a 1.0 or half of a surrogate pair" {
  forms: List<(Text, Slot)> = [
    (`{"slot":{"action":"Jump"},"input":null}`, jump),
    (`{"slot":{"action":"Jump","index":1.0}}`, second_jump),
    (`{"slot":{"\u0061ction":"\ud83d"}}`, Slot { action: "\u{fffd}" }),
  ]
  (entry, slot) = each(forms)
  expect json.decode<Binding>(entry) == saved(slot, none)
  expect read_one(entry) == saved(slot, none)
}

test "a save that isn't UTF-8 is refused" {
  expect read_save(concat([`[{"slot":{"action":"`, [0xe9], `"}}]`])) fails :not_a_list
}

test "a save may begin with a byte-order mark" {
  expect read_save("\u{feff}[{cleared_brake}]").entries == [saved(brake, none)]
}

// What can happen to one entry. A number picks one of its fields, to misspell or to add one beside.
type Edit =
  | intact
  | other_default(json.Sample)
  | extra_field(u8, json.Sample)
  | misspelled_field(u8)
  | not_an_object(List<json.Sample>)

data Field { holder: List<Text>, name: Text }

// Every field in a value, at any depth. This knows nothing of the saved form.
fn fields_in(node: json.Node, path: [Text]) -> List<Field> {
  var fields = List<Field>()
  for member in node.as_object() else json.no_members {
    fields.push(Field { holder: path, name: member.name })
    fields.append(fields_in(member.value, path + [member.name]))
  }

  for index, item in (node.as_list() else json.no_items).list() {
    fields.append(fields_in(item, path + ["{index}"]))
  }

  fields
}

fn steps(path: [Text]) -> List<Str> { path.map(step => step[..]) }

fn edited(binding: Binding, change: Edit) -> json.Tree {
  var tree = json.parse(json.encode(binding)).tree()
  fields = fields_in(tree.root(), [])
  match change {
    :intact => {}
    :other_default(value) => expect tree.put("default", value.tree())
    :extra_field(pick, value) => {
      field = fields[Int(pick) % fields.size]
      expect tree.put_at(steps(field.holder + ["extra"]), value.tree())
    }
    :misspelled_field(pick) => {
      field = fields[Int(pick) % fields.size]
      value = tree.remove_at(steps(field.holder + [field.name])) else panic("it was just listed")
      expect tree.put_at(steps(field.holder + [field.name[1..]]), value)
    }
    :not_an_object(items) => tree = json.Sample.list(items).tree()
  }

  tree
}

test "each damaged entry is reported, and each of the others is read as it was saved" (
  written: List<(Slot, Input?, Edit)>,
) {
  var items = List<json.Tree>(), expected = Save { entries: [], unreadable: [] }
  for at, (slot, input, change) in written {
    items.push(edited(saved(slot, input), change))
    if change is :intact | :other_default(_) {
      expected.entries.push(saved(slot, input))
    } else {
      expected.unreadable.push(at)
    }
  }

  expect read_save(json.Tree.list(items).json()) == expected
}
