// Compares the package, as its users see it, with a plain model of the spec's rules for bindings.

import random
import rebind {
  Action, Axis, Binding, Choice, Clash, Column, Device, Input, Outcome, Problem, PutBack, Reason,
  Session, Slot, key,
}
import ./helpers { open_press_and_release }

// With so few inputs and modes, most presses clash.
const inputs: List<Input> = [key("A"), key("B"), key("C"), :button("A"), :button("B")]
const mode_names: List<Text> = ["walking", "driving", "menu"]

const removed_slots: List<Slot> = [
  Slot { action: "removed" },
  Slot { action: "action 0", index: 3 },
  Slot { action: "action 1", index: -1 },
]

data Cell { action: Action, index: Int, input: Input? }

data Model { columns: List<Column>, cells: List<Cell> }

// What a prompt won't take. It has no bearing on defaults, swaps, resets or saves.
data OffLimits { reserved: List<Input> = [], trigger_button: Text? = none }

fn Model.new(actions: [Action], columns: [Column]) -> Model {
  var cells = List<Cell>()
  for action in actions {
    for index, input in action.defaults { cells.push(Cell { action, index, input }) }
  }

  Model { columns, cells }
}

fn Cell.slot(self) -> Slot { Slot { action: @action.name, index: @index } }

fn Cell.default(self) -> Input? { @action.defaults[@index] }

fn device_of(input: Input?) -> Device? {
  if (try input) is :button(_) { :gamepad } else { :keyboard }
}

fn Model.fits(self, cell: Cell) -> Bool {
  column = @columns.get(cell.index) else return true
  device = device_of(cell.input) else return true
  column == :either or column.name == device.name
}

// The devices that an action needs and lacks.
fn Model.lost_devices(self, action: Action) -> List<Device> {
  if @columns.is_empty() or not action.is_essential { return [] }
  own = @cells.filter(cell => cell.action.name == action.name)
  Device.all.filter(
    device => action.defaults.any(input => device_of(input) == device)
      and not own.any(cell => device_of(cell.input) == device)
  )
}

fn Model.is_stranded(self, action: Action) -> Bool {
  action.is_essential
    and not @cells.any(cell => cell.action.name == action.name and cell.input is not none)
}

fn are_ever_together(a: Action, b: Action) -> Bool {
  mode_names.any(mode => [a, b].all(action => action.modes.is_empty() or action.modes.has(mode)))
}

fn Model.rivals_of(self, at: Int) -> List<Int> {
  var rivals = List<Int>()
  for other, cell in @cells {
    if other == at or cell.input is none or cell.input != @cells[at].input { continue }
    if are_ever_together(cell.action, @cells[at].action) { rivals.push(other) }
  }

  rivals
}

fn Model.is_usable(self) -> Bool {
  for at, cell in @cells {
    if @is_stranded(cell.action) { return false }
    if not @fits(cell) or not @lost_devices(cell.action).is_empty() { return false }
    if not @rivals_of(at).is_empty() { return false }
  }

  true
}

fn Model.differences(self) -> List<Binding> {
  rows =
    @cells.map(cell => Binding { slot: cell.slot(), input: cell.input, default: cell.default() })
  rows.filter(row => row.input != row.default)
}

fn Model.with_input(self, at: Int, input: Input?) -> Model {
  var changed = copy self
  changed.cells[at].input = input
  changed
}

fn random_input(edit rng: random.Rng) -> Input? { inputs.get(rng.below(inputs.size + 2)) }

fn random_action(edit rng: random.Rng, name: Str, max_slots: Int) -> Action {
  slot_count = 1 + rng.below(max_slots)
  defaults = List.filled_by(slot_count, _ => random_input(edit rng))
  modes = mode_names.filter(_ => rng.below(5) < 2)
  Action { name, defaults, modes, is_essential: rng.below(2) == 0 }
}

// Few random games fit their columns, so this draws each action again until it can be added.
fn usable_game(edit rng: random.Rng, columns: [Column]) -> List<Action> {
  var actions = List<Action>()
  while actions.size < 4 {
    action = random_action(edit rng, "action {actions.size}", max_slots: 3)
    if Model.new(actions + [action], columns).is_usable() { actions.push(action) }
  }

  actions
}

fn random_columns(edit rng: random.Rng) -> List<Column> {
  count = rng.below(4)
  List.filled_by(count, _ => Column.all[rng.below(3)])
}

fn is_accepted(call: fn() fails Problem) -> Bool {
  call() catch _ { return false }
  true
}

// What has to come of pressing an input at a cell's prompt. Returns none if it has to be a clash.
fn Model.outcome_of_press(self, at: Int, input: Input, off_limits: OffLimits) -> Outcome? {
  if input is :button(name) and off_limits.trigger_button == name { return :ignored }
  if off_limits.reserved.has(input) { return :turned_away(input, :reserved(input)) }

  pressed = @with_input(at, input)
  cell = pressed.cells[at]
  if not @fits(cell) { return :turned_away(input, :wrong_device(cell.slot())) }
  if not pressed.rivals_of(at).is_empty() { return none }
  if pressed.lost_devices(cell.action) is [device] {
    return :turned_away(input, :essential_device(cell.action.name, device))
  }

  :bound(input)
}

// The model once a clash has been settled by a choice, or none if that choice isn't offered.
fn Model.after_choice(self, at: Int, input: Input, choice: Choice) -> Model? {
  leftover: Input? = match choice {
    :swap => try @cells[at].input
    :replace => none
    :cancel => return self
  }

  var after = @with_input(at, input)
  for rival in after.rivals_of(at) { after.cells[rival].input = leftover }
  if after.is_usable() { after } else { none }
}

// The choice is made only if the press clashes.
fn check_pressing(
  edit session: Session,
  edit model: Model,
  at: Int,
  input: Input,
  choice: Choice,
  off_limits: OffLimits,
) {
  outcome = open_press_and_release(edit session, model.cells[at].slot(), input)
  if model.outcome_of_press(at, input, off_limits) is some(expected) {
    expect outcome == expected
    if expected is :bound(_) { model = model.with_input(at, input) }
  } else {
    :clash(clash) = outcome else panic("the model has a clash, and the session doesn't")
    check_offer(model, at, input, clash)
    check_choosing(edit session, edit model, at, input, choice)
  }
}

fn check_offer(model: Model, at: Int, input: Input, clash: Clash) {
  rivals = model.with_input(at, input).rivals_of(at)
  expect clash.rivals == rivals.map(rival => model.cells[rival].slot())
  expect clash.choices()
    == Choice.all.filter(choice => model.after_choice(at, input, choice) is not none)
}

fn check_choosing(edit session: Session, edit model: Model, at: Int, input: Input, choice: Choice) {
  after = model.after_choice(at, input, choice)
  expect is_accepted(() => session.resolve(choice)) == (after is not none)
  if after is some(settled) { model = settled }
}

fn check_clearing(edit session: Session, edit model: Model, at: Int) {
  cleared = model.with_input(at, none)
  expect is_accepted(() => session.clear(model.cells[at].slot())) == cleared.is_usable()
  if cleared.is_usable() { model = cleared }
}

// What a reset puts back.
type Scope = action(Text) | column(Int)

fn Scope.covers(self, cell: Cell) -> Bool {
  match self {
    :action(name) => cell.action.name == name
    :column(index) => cell.index == index
  }
}

fn check_resetting(edit session: Session, edit model: Model, scope: Scope) {
  var after = copy model, changed = List<Slot>()
  for edit cell in after.cells {
    if not scope.covers(cell) or cell.input == cell.default() { continue }
    cell.input = cell.default()
    changed.push(cell.slot())
  }

  stage = session.stage
  reported: List<Slot>? = match scope {
    :action(name) => session.reset_action(name) catch _ { none }
    :column(index) => session.reset_column(index) catch _ { none }
  }

  if model.cells.any(cell => scope.covers(cell)) and after.is_usable() {
    expect reported == changed and session.stage == :idle
    model = after
  } else {
    expect reported is none and session.stage == stage
  }
}

// Restores a saved file in which someone has edited one slot, and which may name removed ones.
fn check_restoring(edit session: Session, edit model: Model, at: Int, edit rng: random.Rng) {
  edited = model.with_input(at, random_input(edit rng))

  var save = edited.differences()
  for _ in 0..rng.below(5) {
    slot = removed_slots[rng.below(removed_slots.size)]
    entry = Binding { slot, input: random_input(edit rng), default: none }
    save.insert(rng.below(save.size + 1), entry)
  }

  var skipped = List<Slot>()
  for entry in save {
    if removed_slots.has(entry.slot) { skipped.push_unique(entry.slot) }
  }

  reported: List<Slot>? = session.restore(save) catch _ { none }
  expect reported == if edited.is_usable() { skipped } else { none }
  if edited.is_usable() { model = edited }
}

// Why a round of a salvage puts a cell back, judged afresh from all of the cells.
fn Model.fault_of(self, at: Int) -> Reason? {
  cell = @cells[at]
  defaults = cell.action.defaults
  if cell.input != cell.default() and not @rivals_of(at).is_empty() { return :clash }

  is_needed = if @columns.is_empty() {
    @is_stranded(cell.action) and defaults.find_where(input => input is not none) == cell.index
  } else {
    @lost_devices(cell.action)
      .any(device => defaults.find_where(input => device_of(input) == device) == cell.index)
  }

  if is_needed { :essential } else { none }
}

// Salvages a random save, which may name a slot twice, or name removed ones.
fn check_salvaging(edit session: Session, edit model: Model, edit rng: random.Rng) {
  slots = model.cells.map(cell => cell.slot()) + removed_slots
  var save = List<Binding>(), skipped = List<Slot>()
  for edit cell in model.cells { cell.input = cell.default() }
  for _ in 0..rng.below(2 * slots.size) {
    at = rng.below(slots.size)
    input = random_input(edit rng)
    save.push(Binding { slot: slots[at], input, default: random_input(edit rng) })
    if at < model.cells.size {
      model.cells[at].input = input
    } else {
      skipped.push_unique(slots[at])
    }
  }

  var put_back = List<PutBack>()
  var faults: List<Reason?> = model.cells.map(cell => if model.fits(cell) { none } else { :device })
  loop {
    for at, edit cell in model.cells {
      reason = faults[at] else continue
      put_back.push(PutBack { slot: cell.slot(), lost: cell.input, reason })
      cell.input = cell.default()
    }

    faults = List.filled_by(model.cells.size, at => model.fault_of(at))
    if faults.all(fault => fault is none) { break }
  }

  salvage = session.salvage(save)
  expect salvage.skipped == skipped
  expect salvage.put_back == slots.flat_map(slot => put_back.filter(entry => entry.slot == slot))
}

fn check_game(
  actions: [Action],
  columns: [Column],
  edit rng: random.Rng,
  off_limits: OffLimits = OffLimits {},
) {
  var model = Model.new(actions, columns)
  var session = Session.new(actions, columns: columns, reserved: off_limits.reserved) catch _ {
    expect not model.is_usable()
    return
  }

  session.set_axis(Axis { name: "T", button: off_limits.trigger_button })
  for _ in 0..40 {
    expect model.is_usable()
    at = rng.below(model.cells.size)
    match rng.below(17) {
      0 => {
        session.reset()
        model = Model.new(actions, columns)
      }
      1 => check_clearing(edit session, edit model, at)
      2 => check_restoring(edit session, edit model, at, edit rng)
      3 => check_salvaging(edit session, edit model, edit rng)
      4 | 5 => check_resetting(edit session, edit model, :action("action {rng.below(5)}"))
      6 | 7 => check_resetting(edit session, edit model, :column(rng.below(5) - 1))
      else => {
        input = inputs[rng.below(inputs.size)]
        check_pressing(edit session, edit model, at, input, Choice.all[rng.below(3)], off_limits)
      }
    }

    expect session.draft.bindings.map(binding => binding.slot)
      == model.cells.map(cell => cell.slot())
    expect model.cells.all(cell => session.draft.input(cell.slot()) == cell.input)
    expect session.draft.differences() == model.differences()
  }
}

test "a session agrees with the model, on random games and random changes" (seed: u64) {
  var rng = random.new(seed)
  for _ in 0..40 {
    actions = List.filled_by(4, number => random_action(edit rng, "action {number}", max_slots: 2))
    check_game(actions, [], edit rng)
  }
}

test "a session with columns agrees with the model" (seed: u64) {
  var rng = random.new(seed)
  for _ in 0..3 {
    columns = random_columns(edit rng)
    other_columns = random_columns(edit rng)
    actions = usable_game(edit rng, columns)
    check_game(actions, columns, edit rng)
    check_game(actions, other_columns, edit rng)
  }
}

test "a session with reserved inputs and a trigger's button agrees with the model" (seed: u64) {
  var rng = random.new(seed)
  for _ in 0..3 {
    columns = random_columns(edit rng)
    actions = usable_game(edit rng, columns)
    reserved = inputs.filter(_ => rng.below(4) == 0)
    trigger_button: Text? = if rng.below(2) == 0 { "A" } else { none }
    check_game(actions, columns, edit rng, OffLimits { reserved, trigger_button })
  }
}

test "a salvage agrees with the model, with columns or without" (seed: u64) {
  var rng = random.new(seed)
  for _ in 0..5 {
    columns = random_columns(edit rng)
    actions = usable_game(edit rng, columns)
    var model = Model.new(actions, columns)
    var session = Session.new(actions, columns: columns)
    for _ in 0..10 {
      check_salvaging(edit session, edit model, edit rng)
      expect model.is_usable() and session.draft.differences() == model.differences()
    }
  }
}
