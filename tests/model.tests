// Compares the package, as its users see it, with a plain model of the spec's rules for bindings.

import random
import rebind { Action, Binding, Choice, Input, Session, Slot, key }

// With so few keys and modes, most presses clash.
const key_names: List<Text> = ["A", "B", "C", "D", "E"]
const mode_names: List<Text> = ["walking", "driving", "menu"]

const removed_slots: List<Slot> = [
  Slot { action: "removed" },
  Slot { action: "action 0", index: 2 },
  Slot { action: "action 1", index: -1 },
]

data Cell { action: Action, index: Int, input: Input? }

fn Cell.slot(self) -> Slot { Slot { action: @action.name, index: @index } }

fn are_ever_together(a: Action, b: Action) -> Bool {
  mode_names.any(mode => [a, b].all(action => action.modes.is_empty() or action.modes.has(mode)))
}

fn rivals_of(cells: [Cell], at: Int) -> List<Int> {
  var rivals = List<Int>()
  for other, cell in cells {
    if other == at or cell.input is none or cell.input != cells[at].input { continue }
    if are_ever_together(cell.action, cells[at].action) { rivals.push(other) }
  }

  rivals
}

fn is_usable(cells: [Cell]) -> Bool {
  for at, cell in cells {
    is_bound = cells.any(other => other.action.name == cell.action.name and other.input is not none)
    if cell.action.is_essential and not is_bound { return false }
    if not rivals_of(cells, at).is_empty() { return false }
  }

  true
}

fn differences_of(cells: [Cell]) -> List<Binding> {
  rows = cells.map(cell => Binding {
    slot: cell.slot(),
    input: cell.input,
    default: cell.action.defaults[cell.index],
  })

  rows.filter(row => row.input != row.default)
}

fn default_cells(actions: [Action]) -> List<Cell> {
  var cells = List<Cell>()
  for action in actions {
    for index, input in action.defaults { cells.push(Cell { action, index, input }) }
  }

  cells
}

fn random_input(edit rng: random.Rng) -> Input? {
  key(try key_names.get(rng.below(key_names.size + 2)))
}

fn random_action(edit rng: random.Rng, name: Str) -> Action {
  slot_count = 1 + rng.below(2)
  defaults = List.filled_by(slot_count, _ => random_input(edit rng))
  modes = mode_names.filter(_ => rng.below(5) < 2)
  Action { name, defaults, modes, is_essential: rng.below(2) == 0 }
}

fn check_rebinding(
  edit session: Session,
  edit cells: List<Cell>,
  at: Int,
  name: Str,
  choice: Choice,
) {
  session.open(cells[at].slot(), opened_by: [])
  outcome = session.feed(:key(name, :down))
  expect session.feed(:key(name, :up)) == :ignored

  var replaced = copy cells
  replaced[at].input = key(name)
  rivals = rivals_of(replaced, at)
  if rivals.is_empty() {
    expect outcome == :bound(key(name))
    cells = replaced
    return
  }

  var swapped = copy replaced
  for rival in rivals {
    replaced[rival].input = none
    swapped[rival].input = cells[at].input
  }

  offered = Choice.all.filter(each => match each {
    :swap => cells[at].input is not none and is_usable(swapped)
    :replace => is_usable(replaced)
    :cancel => true
  })

  :clash(clash) = outcome else panic("the model has a clash, and the session doesn't")
  expect clash.rivals == rivals.map(rival => cells[rival].slot())
  expect clash.choices() == offered

  is_accepted = {
    session.resolve(choice)
    true
  } catch _ {
    false
  }

  expect is_accepted == offered.has(choice)
  if is_accepted and choice == :swap { cells = swapped }
  if is_accepted and choice == :replace { cells = replaced }
}

fn check_clearing(edit session: Session, edit cells: List<Cell>, at: Int) {
  var cleared = copy cells
  cleared[at].input = none
  is_accepted = {
    session.clear(cells[at].slot())
    true
  } catch _ {
    false
  }

  expect is_accepted == is_usable(cleared)
  if is_accepted { cells = cleared }
}

// Restores a saved file in which someone has edited one slot, and which may name removed ones.
fn check_restoring(edit session: Session, edit cells: List<Cell>, at: Int, edit rng: random.Rng) {
  var edited = copy cells
  edited[at].input = random_input(edit rng)

  var save = differences_of(edited)
  for _ in 0..rng.below(5) {
    slot = removed_slots[rng.below(removed_slots.size)]
    entry = Binding { slot, input: random_input(edit rng), default: none }
    save.insert(rng.below(save.size + 1), entry)
  }

  var skipped = List<Slot>()
  for entry in save {
    if removed_slots.has(entry.slot) { skipped.push_unique(entry.slot) }
  }

  is_accepted = {
    named = session.restore(save)
    expect named == skipped
    true
  } catch _ {
    false
  }

  expect is_accepted == is_usable(edited)
  if is_accepted { cells = edited }
}

test "a session agrees with the model, on random games and random changes" (seed: u64) {
  var rng = random.new(seed)
  for _ in 0..40 {
    actions = List.filled_by(4, number => random_action(edit rng, "action {number}"))
    var cells = default_cells(actions)
    var session = Session.new(actions) catch _ {
      expect not is_usable(cells)
      continue
    }

    for _ in 0..30 {
      expect is_usable(cells)
      at = rng.below(cells.size)
      match rng.below(12) {
        0 => {
          session.reset()
          cells = default_cells(actions)
        }
        1 => check_clearing(edit session, edit cells, at)
        2 => check_restoring(edit session, edit cells, at, edit rng)
        else => {
          name = key_names[rng.below(key_names.size)]
          check_rebinding(edit session, edit cells, at, name, Choice.all[rng.below(3)])
        }
      }

      expect session.draft.bindings.map(binding => binding.slot) == cells.map(cell => cell.slot())
      expect cells.all(cell => session.draft.input(cell.slot()) == cell.input)
      expect session.draft.differences() == differences_of(cells)
    }
  }
}
