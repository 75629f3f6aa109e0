// Inputs that a prompt mustn't take.

import rebind { Column, Event, Input, Modifiers, Outcome, key, mouse }
import ./game {
  brake, fire, game_session, jump, pause, second_jump, third_pause, triggers_naming_buttons,
}
import ./helpers { expect_ignored, saved }

const alt_tab = key("Tab", Modifiers { alt: true })
const guide = Input.button("Guide")
const alt_down = Event.modifier(:left_alt, :down)
const alt_up = Event.modifier(:left_alt, :up)
const tab_down = Event.key("Tab", :down)

fn as_reserved(input: Input) -> Outcome { :turned_away(input, :reserved(input)) }

test "Alt+Tab and Guide are turned away, and Tab is bound, with columns or without" {
  columns: List<Column> = each([:keyboard, :gamepad, :either], [])
  var session = game_session(columns, :capture, reserved: [alt_tab, guide])
  session.open(pause, opened_by: [])
  expect_ignored(edit session, [alt_down])
  expect session.feed(tab_down) == as_reserved(alt_tab)
  expect_ignored(edit session, [tab_down, :key("Tab", :up), alt_up])
  expect session.feed(:button("Guide", :down)) == as_reserved(guide)
  expect session.stage == :listening(pause) and session.draft.differences().is_empty()
  expect session.feed(tab_down) == :bound(key("Tab"))
}

test "a default may be reserved, and its press doesn't clash or rebind its own slot" {
  var session = game_session(reserved: [alt_tab, guide, key("P")])
  session.open(each(jump, pause), opened_by: [])
  expect session.feed(:key("P", :down)) == as_reserved(key("P"))
}

test "an input is named as reserved before it's named for costing an essential action a device" {
  var session = game_session(reserved: [alt_tab, guide])
  session.restore([saved(pause, none), saved(third_pause, key("O"))])
  session.open(third_pause, opened_by: [])
  expect session.feed(:button("Guide", :down)) == as_reserved(guide)
}

test "a tap, a click and one direction of an axis can be reserved" {
  presses: List<(List<Event>, Event, Input)> = [
    ([alt_down], alt_up, :modifier(:left_alt)),
    ([], :mouse("Right", :down), mouse("Right")),
    ([], :axis("L", 1.0), :axis("L", :positive)),
  ]
  (earlier, event, input) = each(presses)
  var session = game_session(lone_modifiers: :capture, reserved: [input])
  session.open(third_pause, opened_by: [])
  expect_ignored(edit session, earlier)
  expect session.feed(event) == as_reserved(input)
}

test "the list is matched exactly" {
  var session = game_session(reserved: [alt_tab, :axis("L", :negative)])
  session.open(pause, opened_by: [])
  expect_ignored(edit session, [alt_down, :modifier(:left_shift, :down)])
  expect session.feed(tab_down) == :bound(key("Tab", Modifiers { alt: true, shift: true }))
  session.open(second_jump, opened_by: [])
  expect session.feed(:axis("L", 1.0)) == :bound(:axis("L", :positive))
}

test "a reserved input is only ignored if it wouldn't have answered anyway" {
  var session =
    game_session(reserved: [guide, :button("RT"), key("P")], axes: triggers_naming_buttons)
  expect_ignored(edit session, [:key("P", :down)])
  session.open(second_jump, opened_by: [:button("Guide")])
  expect_ignored(edit session, [:button("Guide", :down), :button("RT", :down), :key("P", :down)])
}

test "saves, swaps and resets ignore the list" {
  var session = game_session(reserved: [alt_tab, guide, key("P")])
  session.restore([saved(brake, alt_tab)])
  expect session.draft.input(brake) == alt_tab
  expect session.salvage([saved(brake, alt_tab)]).put_back.is_empty()

  session.open(pause, opened_by: [])
  expect session.feed(:mouse("Left", :down)) is :clash(_)
  session.resolve(:swap)
  expect session.draft.input(fire) == key("P")
  expect session.reset_column(0) == [pause, fire, brake]
}
