// What a prompt takes as its answer, through the calls that a settings page makes.

import rebind {
  Action, Axis, Control, Event, Input, LoneModifiers, ModifierKey, Session, key, mouse,
}
import ./game { fire }
import ./helpers { expect_ignored, readings, shift, tap }

// With one empty slot, no answer can clash.
fn one_slot_game() -> List<Action> { [Action { name: "Fire", defaults: [none] }] }

// A session with one stick axis, X, and no prompt open.
fn idle(lone_modifiers: LoneModifiers = :ignore) -> Session {
  var session = Session.new(one_slot_game(), lone_modifiers)
  session.set_axis(Axis { name: "X" })
  session
}

fn prompted(opened_by: [Control], lone_modifiers: LoneModifiers = :ignore) -> Session {
  var session = idle(lone_modifiers)
  session.open(fire, opened_by)
  session
}

// The last event binds the input, and the others are ignored.
fn expect_bound(edit session: Session, events: [Event], input: Input) {
  last = events.size - 1
  expect_ignored(edit session, events[..last])
  expect session.feed(events[last]) == :bound(input)
  expect session.draft.input(fire) == input
}

test "each kind of control answers a prompt" {
  answers: List<(Event, Input)> = [
    (:key("W", :down), key("W")),
    (:mouse("Right", :down), mouse("Right")),
    (:button("A", :down), :button("A")),
    (:axis("X", 0.75), :axis("X", :positive)),
    (:axis("X", -0.75), :axis("X", :negative)),
  ]
  (event, input) = each(answers)
  var session = prompted([])
  expect_bound(edit session, [event], input)
}

test "an axis's direction is from its resting value, and not from zero" {
  var session = prompted([])
  session.set_axis(Axis { name: "Pedal", rest: 255.0, drift: 10.0, push: 128.0 })
  expect_bound(edit session, readings("Pedal", [255.0, 128.0, 127.0]), :axis("Pedal", :negative))
}

test "a tap of a modifier is bound only if the page asked for that" {
  modifier = each(ModifierKey.all)
  var by_default = Session.new(one_slot_game()), capturing = prompted([], :capture)
  by_default.open(fire, opened_by: [])
  expect_ignored(edit by_default, tap(modifier))
  expect_bound(edit capturing, tap(modifier), :modifier(modifier))
}

test "a modifier that was already down makes a chord, unless it opened the prompt" {
  var session = idle()
  expect_ignored(edit session, [:modifier(:left_shift, :down)])
  if each(true, false) {
    session.open(fire, opened_by: [])
    expect_bound(edit session, [:key("S", :down)], key("S", shift))
  } else {
    session.open(fire, opened_by: [:modifier(:left_shift)])
    expect_bound(edit session, [:key("S", :down)], key("S"))
  }
}

test "recalibrating during the opening pull doesn't capture it" {
  var session = prompted([:axis("X")])
  pull = readings("X", [0.1, 0.5, 0.9, 1.0, 0.0])
  at = each(0..pull.size)
  expect_ignored(edit session, pull[..at])
  session.set_axis(Axis { name: "X", rest: 0.05 })
  expect_ignored(edit session, pull[at..])
  expect_bound(edit session, [:axis("X", 1.0)], :axis("X", :positive))
}

test "recalibrating doesn't release a stick that was already pushed" {
  var session = idle()
  expect_ignored(edit session, readings("X", [1.0, each(1.0, 0.5)]))
  session.open(fire, opened_by: [])
  session.set_axis(Axis { name: "X", rest: 0.05 })
  expect_bound(edit session, readings("X", [1.0, 0.0, 1.0]), :axis("X", :positive))
}

test "a second prompt still ignores the press that opened the first" {
  var session = prompted([:key("Enter")])
  if each(true, false) { session.cancel() }
  session.open(fire, opened_by: [:mouse("Left")])
  expect_ignored(edit session, [:key("Enter", :down), :key("Enter", :up)])
  expect_bound(edit session, [:key("Enter", :down)], key("Enter"))
}

test "a press from before the prompt is still ignored after the focus is lost" {
  controls: List<(Event, Event, Input)> = [
    (:key("W", :down), :key("W", :up), key("W")),
    (:mouse("Right", :down), :mouse("Right", :up), mouse("Right")),
    (:button("A", :down), :button("A", :up), :button("A")),
  ]
  (press, release, input) = each(controls)
  var session = idle()
  expect_ignored(edit session, [press])
  session.open(fire, opened_by: [])
  expect_ignored(edit session, [:focus_lost])
  if each(true, false) { session.open(fire, opened_by: []) }
  expect_bound(edit session, [press, press, release, press], input)
}

test "a modifier from before the prompt isn't a tap if it repeats after the focus is lost" {
  var session = idle(:capture)
  expect_ignored(edit session, [:modifier(:left_shift, :down)])
  session.open(fire, opened_by: [])
  expect_ignored(edit session, [:focus_lost])
  expect_ignored(edit session, tap(:left_shift))
  expect_bound(edit session, tap(:left_shift), :modifier(:left_shift))
}

test "after the focus is lost, a modifier makes a chord only if it's heard again" {
  var session = idle()
  expect_ignored(edit session, [:modifier(:left_shift, :down)])
  session.open(fire, opened_by: [])
  expect_ignored(edit session, [:focus_lost])
  if each(true, false) {
    expect_bound(edit session, [:modifier(:left_shift, :down), :key("S", :down)], key("S", shift))
  } else {
    expect_bound(edit session, [:key("S", :down)], key("S"))
  }
}

test "a modifier that opened an earlier prompt makes a chord, unless it has been down ever since" {
  var session = prompted([:modifier(:left_shift)])
  press = Event.modifier(:left_shift, :down)
  expect_ignored(edit session, [press])
  is_focus_lost = each(false, true)
  if is_focus_lost { expect_ignored(edit session, [:focus_lost]) }
  session.open(fire, opened_by: [:mouse("Left")])
  meant = if is_focus_lost { key("S", shift) } else { key("S") }
  expect_bound(edit session, [press, :key("S", :down)], meant)
}

test "a modifier that opened an earlier prompt isn't a tap until it has been released" {
  var session = prompted([:modifier(:left_shift)], :capture)
  expect_ignored(edit session, [:modifier(:left_shift, :down), :focus_lost])
  session.open(fire, opened_by: [])
  expect_bound(edit session, tap(:left_shift) + tap(:left_shift), :modifier(:left_shift))
}

test "a key counts as released if the focus was lost before the prompt opened" {
  var session = idle()
  expect_ignored(edit session, [:modifier(:left_alt, :down), :key("Tab", :down), :focus_lost])
  session.open(fire, opened_by: [])
  expect_bound(edit session, [:key("Tab", :down)], key("Tab"))
}

test "an axis that was pushed before it was declared has to come back first" {
  var session = idle()
  expect_ignored(edit session, readings("Y", [1.0, each(1.0, 0.5, 0.0 / 0.0)]))
  is_declared_first = each(true, false)
  if is_declared_first { session.set_axis(Axis { name: "Y" }) }
  session.open(fire, opened_by: [])
  if not is_declared_first { session.set_axis(Axis { name: "Y" }) }
  expect_bound(edit session, readings("Y", [0.99, 0.0, 0.99]), :axis("Y", :positive))
}

test "an axis that was at rest when it was declared is captured by its first push" {
  var session = prompted([])
  expect_ignored(edit session, readings("Trigger", [1.0, -1.0]))
  session.set_axis(Axis { name: "Trigger", rest: -1.0, drift: 0.5, push: 1.5 })
  expect_bound(edit session, [:axis("Trigger", 1.0)], :axis("Trigger", :positive))
}

test "an opening pull from before its axis was declared ends when it comes back" {
  var session = prompted([:axis("Y")])
  expect_ignored(edit session, [:axis("Y", 1.0)])
  session.set_axis(Axis { name: "Y" })
  expect_bound(edit session, readings("Y", [0.0, 1.0]), :axis("Y", :positive))
}

test "recalibrating doesn't capture an axis that hasn't moved" {
  var session = idle()
  expect_ignored(edit session, [:axis("X", 0.6)])
  session.open(fire, opened_by: [])
  session.set_axis(Axis { name: "X", push: 0.5 })
  expect_bound(edit session, readings("X", [0.6, 0.0, 0.6]), :axis("X", :positive))
}

test "recalibrating doesn't spoil a push that's on its way" {
  var session = prompted([])
  expect_ignored(edit session, [:axis("X", 0.5)])
  session.set_axis(Axis { name: "X", rest: 0.05 })
  expect_bound(edit session, [:axis("X", 1.0)], :axis("X", :positive))
}

test "a push from before a loss of focus isn't taken for the opening pull" {
  var session = idle()
  declared_at = each(0..3)
  if declared_at == 0 { session.set_axis(Axis { name: "Y" }) }
  expect_ignored(edit session, [:axis("Y", 1.0), :focus_lost])
  if declared_at == 1 { session.set_axis(Axis { name: "Y" }) }
  session.open(fire, opened_by: [:axis("Y")])
  if declared_at == 2 { session.set_axis(Axis { name: "Y" }) }
  expect_bound(edit session, readings("Y", [0.1, 1.0, 0.0, 1.0]), :axis("Y", :positive))
}

test "an earlier push that settled just short of rest isn't taken for the opening pull" {
  var session = idle()
  expect_ignored(edit session, readings("X", [1.0, 0.26]))
  session.open(fire, opened_by: [:axis("X")])
  expect_bound(edit session, readings("X", [0.24, 1.0, 0.0, 1.0]), :axis("X", :positive))
}

test "an idle reading that a wrong calibration made a push isn't taken for the opening pull" {
  // Some drivers report 0 until a trigger is first touched.
  (wrong_rest, idle_reading) = each((0.0, -1.0), (-1.0, 0.0))
  trigger = Axis { name: "R2", rest: -1.0, drift: 0.5, push: 1.5 }
  var session = idle()
  session.set_axis(Axis { name: "R2", rest: wrong_rest })
  expect_ignored(edit session, [:axis("R2", idle_reading)])
  is_corrected_first = each(true, false)
  if is_corrected_first { session.set_axis(trigger) }
  session.open(fire, opened_by: [:axis("R2")])
  if not is_corrected_first { session.set_axis(trigger) }
  expect_bound(edit session, readings("R2", [-0.9, 1.0, -1.0, 1.0]), :axis("R2", :positive))
}

test "letting go of the opening pull isn't captured if `rest` was put where it was held" {
  var session = prompted([:axis("X")])
  expect_ignored(edit session, [:axis("X", 1.0)])
  session.set_axis(Axis { name: "X", rest: 1.0 })
  expect_ignored(edit session, readings("X", [0.9, 0.5, 0.0]))
}

test "an opening pull that was fed before the prompt opened costs no extra pull" {
  var session = idle()
  expect_ignored(edit session, [:axis("X", 0.0), :focus_lost, :axis("X", 1.0)])
  session.open(fire, opened_by: [:axis("X")])
  expect_bound(edit session, readings("X", [0.0, 1.0]), :axis("X", :positive))
}

test "the opening pull still ends if the page recalibrates after every reading" {
  var session = prompted([:axis("X")])
  for event in readings("X", [0.1, 0.5, 1.0, 0.5, 0.1]) {
    expect_ignored(edit session, [event])
    session.set_axis(Axis { name: "X", rest: 0.05 })
  }

  expect_bound(edit session, [:axis("X", 1.0)], :axis("X", :positive))
}

test "a tap is spoiled by another press, or by a loss of focus" {
  var session = prompted([:key("Enter"), :mouse("Left"), :button("A"), :axis("X")], :capture)
  interruption: Event = each(
    :key("Enter", :down),
    :mouse("Left", :down),
    :button("A", :down),
    :axis("X", 1.0),
    :focus_lost,
  )
  expect_ignored(edit session, [
    :modifier(:left_alt, :down),
    interruption,
    :modifier(:left_alt, :up),
  ])
}

test "the opening key's repeats don't spoil a tap" {
  var session = prompted([:key("Enter")], :capture)
  repeat = Event.key("Enter", :down)
  expect_ignored(edit session, [repeat, :modifier(:left_alt, :down), repeat])
  expect_bound(edit session, [:modifier(:left_alt, :up)], :modifier(:left_alt))
}

test "a release with no press doesn't answer a prompt" {
  var session = prompted([])
  expect_ignored(edit session, [:key("W", :up), :mouse("Left", :up), :button("A", :up)])
}

test "a release with no press isn't a tap, and doesn't spoil one" {
  var session = prompted([], :capture)
  expect_ignored(edit session, [:modifier(:left_alt, :up), :modifier(:left_alt, :down)])
  expect_ignored(edit session, [:modifier(:right_alt, :up), :key("W", :up)])
  expect_bound(edit session, [:modifier(:left_alt, :up)], :modifier(:left_alt))
}

test "an opening stick that springs back through rest has made a new push" {
  var session = prompted([:axis("X")])
  expect_bound(edit session, readings("X", [1.0, 0.0, -0.8]), :axis("X", :negative))
}

test "a stick that's only partly pushed when the prompt opens isn't down" {
  var session = idle()
  expect_ignored(edit session, [:axis("X", 0.74)])
  session.open(fire, opened_by: [])
  expect_bound(edit session, [:axis("X", 0.75)], :axis("X", :positive))
}

test "a recalibration is trusted, even if it puts `rest` where the axis is held" {
  var session = idle()
  expect_ignored(edit session, [:axis("X", 1.0)])
  session.open(fire, opened_by: [])
  session.set_axis(Axis { name: "X", rest: 1.0 })
  expect_bound(edit session, readings("X", [0.9, 0.5, 0.0]), :axis("X", :negative))
}
