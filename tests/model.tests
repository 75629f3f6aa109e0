// Compares the package, as its users see it, with a plain model of the spec's rules for bindings.

import random
import rebind {
  Action, Axis, Binding, Choice, Column, Device, Input, PutBack, Reason, Session, Slot, key,
}
import ./helpers { open_press_and_release }

// With so few inputs and modes, most presses clash.
const inputs: List<Input> = [key("A"), key("B"), key("C"), :button("A"), :button("B")]
const mode_names: List<Text> = ["walking", "driving", "menu"]

const removed_slots: List<Slot> = [
  Slot { action: "removed" },
  Slot { action: "action 0", index: 3 },
  Slot { action: "action 1", index: -1 },
]

data Cell { action: Action, index: Int, input: Input?, columns: List<Column> }

// What a prompt won't take. It has no bearing on defaults, swaps, resets or saves.
data OffLimits { reserved: List<Input> = [], trigger_button: Text? = none }

fn Cell.slot(self) -> Slot { Slot { action: @action.name, index: @index } }

fn device_of(input: Input?) -> Device? {
  if (try input) is :button(_) { :gamepad } else { :keyboard }
}

fn Cell.fits(self) -> Bool {
  column = @columns.get(@index) else return true
  device = device_of(@input) else return true
  column == :either or column.name == device.name
}

// The devices that a cell's action needs and lacks.
fn lost_devices(cells: [Cell], cell: Cell) -> List<Device> {
  if cell.columns.is_empty() or not cell.action.is_essential { return [] }
  own = cells.filter(other => other.action.name == cell.action.name)
  Device.all.filter(
    device => cell.action.defaults.any(input => device_of(input) == device)
      and not own.any(other => device_of(other.input) == device)
  )
}

fn is_stranded(cells: [Cell], action: Action) -> Bool {
  action.is_essential
    and not cells.any(cell => cell.action.name == action.name and cell.input is not none)
}

fn are_ever_together(a: Action, b: Action) -> Bool {
  mode_names.any(mode => [a, b].all(action => action.modes.is_empty() or action.modes.has(mode)))
}

fn rivals_of(cells: [Cell], at: Int) -> List<Int> {
  var rivals = List<Int>()
  for other, cell in cells {
    if other == at or cell.input is none or cell.input != cells[at].input { continue }
    if are_ever_together(cell.action, cells[at].action) { rivals.push(other) }
  }

  rivals
}

fn is_usable(cells: [Cell]) -> Bool {
  for at, cell in cells {
    if is_stranded(cells, cell.action) { return false }
    if not cell.fits() or not lost_devices(cells, cell).is_empty() { return false }
    if not rivals_of(cells, at).is_empty() { return false }
  }

  true
}

fn differences_of(cells: [Cell]) -> List<Binding> {
  rows = cells.map(cell => Binding {
    slot: cell.slot(),
    input: cell.input,
    default: cell.action.defaults[cell.index],
  })

  rows.filter(row => row.input != row.default)
}

fn default_cells(actions: [Action], columns: [Column]) -> List<Cell> {
  var cells = List<Cell>()
  for action in actions {
    for index, input in action.defaults { cells.push(Cell { action, index, input, columns }) }
  }

  cells
}

fn random_input(edit rng: random.Rng) -> Input? { inputs.get(rng.below(inputs.size + 2)) }

fn random_action(edit rng: random.Rng, name: Str, max_slots: Int) -> Action {
  slot_count = 1 + rng.below(max_slots)
  defaults = List.filled_by(slot_count, _ => random_input(edit rng))
  modes = mode_names.filter(_ => rng.below(5) < 2)
  Action { name, defaults, modes, is_essential: rng.below(2) == 0 }
}

// Few random games fit their columns, so this draws each action again until it can be added.
fn usable_game(edit rng: random.Rng, columns: [Column]) -> List<Action> {
  var actions = List<Action>()
  while actions.size < 4 {
    action = random_action(edit rng, "action {actions.size}", max_slots: 3)
    if is_usable(default_cells(actions + [action], columns)) { actions.push(action) }
  }

  actions
}

fn random_columns(edit rng: random.Rng) -> List<Column> {
  count = rng.below(4)
  List.filled_by(count, _ => Column.all[rng.below(3)])
}

fn check_rebinding(
  edit session: Session,
  edit cells: List<Cell>,
  at: Int,
  input: Input,
  choice: Choice,
  off_limits: OffLimits,
) {
  outcome = open_press_and_release(edit session, cells[at].slot(), input)

  if input is :button(name) and off_limits.trigger_button == name {
    expect outcome == :ignored
    return
  }

  if off_limits.reserved.has(input) {
    expect outcome == :turned_away(input, :reserved(input))
    return
  }

  var replaced = copy cells
  replaced[at].input = input
  if not replaced[at].fits() {
    expect outcome == :turned_away(input, :wrong_device(cells[at].slot()))
    return
  }

  rivals = rivals_of(replaced, at)
  if rivals.is_empty() {
    if lost_devices(replaced, replaced[at]) is [device] {
      expect outcome == :turned_away(input, :essential_device(cells[at].action.name, device))
      return
    }

    expect outcome == :bound(input)
    cells = replaced
    return
  }

  var swapped = copy replaced
  for rival in rivals {
    replaced[rival].input = none
    swapped[rival].input = cells[at].input
  }

  offered = Choice.all.filter(each => match each {
    :swap => cells[at].input is not none and is_usable(swapped)
    :replace => is_usable(replaced)
    :cancel => true
  })

  :clash(clash) = outcome else panic("the model has a clash, and the session doesn't")
  expect clash.rivals == rivals.map(rival => cells[rival].slot())
  expect clash.choices() == offered

  is_accepted = {
    session.resolve(choice)
    true
  } catch _ {
    false
  }

  expect is_accepted == offered.has(choice)
  if is_accepted and choice == :swap { cells = swapped }
  if is_accepted and choice == :replace { cells = replaced }
}

fn check_clearing(edit session: Session, edit cells: List<Cell>, at: Int) {
  var cleared = copy cells
  cleared[at].input = none
  is_accepted = {
    session.clear(cells[at].slot())
    true
  } catch _ {
    false
  }

  expect is_accepted == is_usable(cleared)
  if is_accepted { cells = cleared }
}

// The cells once the chosen ones are back at their defaults, and the slots that this changes.
fn after_reset(cells: [Cell], is_chosen: fn(Cell) -> Bool) -> (List<Cell>, List<Slot>) {
  var after = copy cells, changed = List<Slot>()
  for edit cell in after {
    default = cell.action.defaults[cell.index]
    if not is_chosen(cell) or cell.input == default { continue }
    cell.input = default
    changed.push(cell.slot())
  }

  (after, changed)
}

fn check_resetting_action(edit session: Session, edit cells: List<Cell>, name: Str) {
  (after, changed) = after_reset(cells, cell => cell.action.name == name)
  stage = session.stage
  reported: List<Slot>? = session.reset_action(name) catch _ { none }
  if cells.any(cell => cell.action.name == name) and is_usable(after) {
    expect reported == changed and session.stage == :idle
    cells = after
  } else {
    expect reported is none and session.stage == stage
  }
}

fn check_resetting_column(edit session: Session, edit cells: List<Cell>, index: Int) {
  (after, changed) = after_reset(cells, cell => cell.index == index)
  stage = session.stage
  reported: List<Slot>? = session.reset_column(index) catch _ { none }
  if cells.any(cell => cell.index == index) and is_usable(after) {
    expect reported == changed and session.stage == :idle
    cells = after
  } else {
    expect reported is none and session.stage == stage
  }
}

// Restores a saved file in which someone has edited one slot, and which may name removed ones.
fn check_restoring(edit session: Session, edit cells: List<Cell>, at: Int, edit rng: random.Rng) {
  var edited = copy cells
  edited[at].input = random_input(edit rng)

  var save = differences_of(edited)
  for _ in 0..rng.below(5) {
    slot = removed_slots[rng.below(removed_slots.size)]
    entry = Binding { slot, input: random_input(edit rng), default: none }
    save.insert(rng.below(save.size + 1), entry)
  }

  var skipped = List<Slot>()
  for entry in save {
    if removed_slots.has(entry.slot) { skipped.push_unique(entry.slot) }
  }

  is_accepted = {
    named = session.restore(save)
    expect named == skipped
    true
  } catch _ {
    false
  }

  expect is_accepted == is_usable(edited)
  if is_accepted { cells = edited }
}

// Why a round of a salvage puts a cell back, judged afresh from all of the cells.
fn fault_of(cells: [Cell], at: Int) -> Reason? {
  cell = cells[at]
  defaults = cell.action.defaults
  if cell.input != defaults[cell.index] and not rivals_of(cells, at).is_empty() { return :clash }

  is_needed = if cell.columns.is_empty() {
    is_stranded(cells, cell.action)
      and defaults.find_where(input => input is not none) == cell.index
  } else {
    lost_devices(cells, cell)
      .any(device => defaults.find_where(input => device_of(input) == device) == cell.index)
  }

  if is_needed { :essential } else { none }
}

// Salvages a random save, which may name a slot twice, or name removed ones.
fn check_salvaging(edit session: Session, edit cells: List<Cell>, edit rng: random.Rng) {
  slots = cells.map(cell => cell.slot()) + removed_slots
  var save = List<Binding>(), skipped = List<Slot>()
  for edit cell in cells { cell.input = cell.action.defaults[cell.index] }
  for _ in 0..rng.below(2 * slots.size) {
    at = rng.below(slots.size)
    input = random_input(edit rng)
    save.push(Binding { slot: slots[at], input, default: random_input(edit rng) })
    if at < cells.size { cells[at].input = input } else { skipped.push_unique(slots[at]) }
  }

  var put_back = List<PutBack>()
  var faults: List<Reason?> = cells.map(cell => if cell.fits() { none } else { :device })
  loop {
    for at, edit cell in cells {
      reason = faults[at] else continue
      put_back.push(PutBack { slot: cell.slot(), lost: cell.input, reason })
      cell.input = cell.action.defaults[cell.index]
    }

    faults = List.filled_by(cells.size, at => fault_of(cells, at))
    if faults.all(fault => fault is none) { break }
  }

  salvage = session.salvage(save)
  expect salvage.skipped == skipped
  expect salvage.put_back == slots.flat_map(slot => put_back.filter(entry => entry.slot == slot))
}

fn check_game(
  actions: [Action],
  columns: [Column],
  edit rng: random.Rng,
  off_limits: OffLimits = OffLimits {},
) {
  var cells = default_cells(actions, columns)
  var session = Session.new(actions, columns: columns, reserved: off_limits.reserved) catch _ {
    expect not is_usable(cells)
    return
  }

  session.set_axis(Axis { name: "T", button: off_limits.trigger_button })
  for _ in 0..40 {
    expect is_usable(cells)
    at = rng.below(cells.size)
    match rng.below(17) {
      0 => {
        session.reset()
        cells = default_cells(actions, columns)
      }
      1 => check_clearing(edit session, edit cells, at)
      2 => check_restoring(edit session, edit cells, at, edit rng)
      3 => check_salvaging(edit session, edit cells, edit rng)
      4 | 5 => check_resetting_action(edit session, edit cells, "action {rng.below(5)}")
      6 | 7 => check_resetting_column(edit session, edit cells, rng.below(5) - 1)
      else => {
        input = inputs[rng.below(inputs.size)]
        check_rebinding(edit session, edit cells, at, input, Choice.all[rng.below(3)], off_limits)
      }
    }

    expect session.draft.bindings.map(binding => binding.slot) == cells.map(cell => cell.slot())
    expect cells.all(cell => session.draft.input(cell.slot()) == cell.input)
    expect session.draft.differences() == differences_of(cells)
  }
}

test "a session agrees with the model, on random games and random changes" (seed: u64) {
  var rng = random.new(seed)
  for _ in 0..40 {
    actions = List.filled_by(4, number => random_action(edit rng, "action {number}", max_slots: 2))
    check_game(actions, [], edit rng)
  }
}

test "a session with columns agrees with the model" (seed: u64) {
  var rng = random.new(seed)
  for _ in 0..3 {
    columns = random_columns(edit rng)
    other_columns = random_columns(edit rng)
    actions = usable_game(edit rng, columns)
    check_game(actions, columns, edit rng)
    check_game(actions, other_columns, edit rng)
  }
}

test "a session with reserved inputs and a trigger's button agrees with the model" (seed: u64) {
  var rng = random.new(seed)
  for _ in 0..3 {
    columns = random_columns(edit rng)
    actions = usable_game(edit rng, columns)
    reserved = inputs.filter(_ => rng.below(4) == 0)
    trigger_button: Text? = if rng.below(2) == 0 { "A" } else { none }
    check_game(actions, columns, edit rng, OffLimits { reserved, trigger_button })
  }
}

test "a salvage agrees with the model, with columns or without" (seed: u64) {
  var rng = random.new(seed)
  for _ in 0..5 {
    columns = random_columns(edit rng)
    actions = usable_game(edit rng, columns)
    var cells = default_cells(actions, columns)
    var session = Session.new(actions, columns: columns)
    for _ in 0..10 {
      check_salvaging(edit session, edit cells, edit rng)
      expect is_usable(cells) and session.draft.differences() == differences_of(cells)
    }
  }
}
