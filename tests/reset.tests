// Resetting one action, or one column.

import rebind { Action, Binding, Column, Input, Problem, Session, Slot, key, mouse }
import ./game {
  brake, fire, game_session, jump, pause, second_brake, second_jump, second_pause, third_jump,
  third_pause,
}
import ./helpers { open_press_and_release }

// The game, with an action that has no slots at all.
fn with_horn(columns: [Column] = [:keyboard, :gamepad, :either]) -> Session {
  game_session(columns, more_actions: [Action { name: "Horn", defaults: [], modes: ["driving"] }])
}

fn bind(edit session: Session, slot: Slot, input: Input) {
  expect open_press_and_release(edit session, slot, input) == :bound(input)
}

fn swap_in(edit session: Session, slot: Slot, input: Input) {
  expect open_press_and_release(edit session, slot, input) is :clash(_)
  session.resolve(:swap)
}

const fire_on_l = Binding { slot: fire, input: key("L"), default: mouse("Left") }

test "resetting an action reports its slots that changed, and leaves the others alone" {
  var session = with_horn()
  bind(edit session, jump, key("J"))
  bind(edit session, third_jump, key("K"))
  bind(edit session, fire, key("L"))

  expect session.reset_action("Jump") == [jump, third_jump]
  expect session.draft.input(jump) == key("Space") and session.draft.input(third_jump) is none
  expect session.draft.differences() == [fire_on_l]
  expect session.reset_action("Jump").is_empty()
}

test "a reset of what doesn't exist is refused, but an action needs no slots" {
  var session = with_horn()
  bind(edit session, jump, key("J"))
  session.open(fire, opened_by: [])

  expect session.reset_action("Fly") fails :unknown_action("Fly")
  expect session.reset_column(3) fails :unknown_column(3)
  expect session.reset_column(-1) fails :unknown_column(-1)
  expect session.stage == :listening(fire) and session.draft.input(jump) == key("J")

  expect session.reset_action("Horn").is_empty()
  expect session.stage == :idle and session.draft.input(jump) == key("J")
}

test "a reset that changes nothing closes a clash, and what's held is still held" {
  var session = with_horn()
  session.open(fire, opened_by: [])
  expect session.feed(:key("P", :down)) is :clash(clash) and clash.rivals == [pause]

  changed = if each(true, false) { session.reset_action("Brake") } else { session.reset_column(1) }
  expect changed.is_empty() and session.stage == :idle

  session.open(jump, opened_by: [])
  expect session.feed(:key("P", :down)) == :ignored
  expect session.feed(:key("P", :up)) == :ignored
  expect session.feed(:key("P", :down)) is :clash(again) and again.rivals == [pause]
}

test "an action's slots go back together, so a swap between two of them is undone" {
  var session = with_horn([])
  swap_in(edit session, jump, :button("A"))
  expect session.reset_action("Jump") == [jump, second_jump]
  expect session.draft.differences().is_empty()
}

test "an action can't take its default back from a rival, and a clash stays open" {
  var session = with_horn()
  swap_in(edit session, jump, mouse("Left"))
  bind(edit session, third_jump, key("K"))
  before = session.draft.bindings
  :clash(clash) =
    open_press_and_release(edit session, brake, key("P")) else panic("the test expects a clash")

  expect session.reset_action("Jump") fails :shared_input(
    Slot { action: "Jump", index: 0 },
    Slot { action: "Fire", index: 0 },
  )
  expect session.draft.bindings == before and session.stage == :deciding(clash)
}

test "the ways out of a refused reset are the column, another input for the rival, or a swap back" {
  var session = with_horn()
  swap_in(edit session, jump, mouse("Left"))
  expect session.reset_action("Jump") fails :shared_input(_, _)
  match each(0..3) {
    0 => session.reset_column(0)
    1 => bind(edit session, fire, key("L"))
    else => swap_in(edit session, jump, key("Space"))
  }

  session.reset_action("Jump")
  expect session.draft.input(jump) == key("Space")
}

test "an action gets its default back even if an action of another mode has it" {
  var session = with_horn()
  bind(edit session, fire, key("L"))
  bind(edit session, brake, mouse("Left"))
  expect session.reset_action("Fire") == [fire]
  expect session.draft.input(fire) == mouse("Left") and session.draft.input(brake) == mouse("Left")
}

test "resetting a column goes by the index, with columns or without" {
  var session = if each(true, false) { with_horn() } else { with_horn([]) }
  bind(edit session, second_brake, :button("Y"))
  session.clear(second_jump)
  bind(edit session, jump, key("J"))

  expect session.reset_column(1) == [second_jump, second_brake]
  expect session.draft.differences()
    == [Binding { slot: jump, input: key("J"), default: key("Space") }]
}

test "a column's slots go back together, so a swap between two of them is undone" {
  var session = with_horn()
  swap_in(edit session, jump, mouse("Left"))
  expect session.reset_column(0) == [jump, fire]
  expect session.draft.differences().is_empty()
}

test "resetting a column empties the slots with no default, and passes over shorter actions" {
  var session = with_horn()
  bind(edit session, third_pause, key("O"))
  bind(edit session, third_jump, :button("Y"))
  bind(edit session, fire, key("L"))

  expect session.reset_column(2) == [third_pause, third_jump]
  expect session.draft.input(third_pause) is none and session.draft.input(third_jump) is none
  expect session.draft.differences() == [fire_on_l]
}

test "a column can't take a default back from another column, until that one is reset" {
  var session = with_horn()
  bind(edit session, jump, key("J"))
  bind(edit session, third_jump, key("Space"))
  before = session.draft.bindings
  session.open(fire, opened_by: [])

  expect session.reset_column(0) fails :shared_input(
    Slot { action: "Jump", index: 0 },
    Slot { action: "Jump", index: 2 },
  )
  expect session.draft.bindings == before and session.stage == :listening(fire)
  expect session.reset_column(2) == [third_jump]
  expect session.reset_column(0) == [jump]
}

// Pause's only key is O, in the column whose defaults are empty.
fn pausing_on_o(columns: [Column]) -> Session {
  var session = with_horn(columns)
  bind(edit session, third_pause, key("O"))
  session.clear(pause)
  session
}

test "resetting a column can't cost an essential action a device" {
  var session = pausing_on_o([:keyboard, :gamepad, :either])
  expect session.reset_column(2) fails :essential_device("Pause", :keyboard)
  expect session.draft.input(third_pause) == key("O")
  expect session.reset_action("Pause") == [pause, third_pause]
}

test "with no columns, it can cost an essential action a device, but not its last input" {
  var session = pausing_on_o([])
  session.clear(second_pause)
  expect session.reset_column(2) fails :essential_unbound("Pause")
  expect session.draft.input(third_pause) == key("O")
  expect session.reset_column(1) == [second_pause]
  expect session.reset_column(2) == [third_pause]
}

test "a column that's declared doesn't exist unless an action has a slot in it" {
  var session = Session.new([Action { name: "Horn", defaults: [] }], columns: [:keyboard])
  expect session.reset_column(0) fails :unknown_column(0)
}

test "a refusal's message names the action or the index" {
  expect "{Problem.unknown_action("Fly")}" == "there is no action Fly"
  expect "{Problem.unknown_column(-1)}" == "no action has a slot in column -1"
}
