// Prompts that are opened by a trigger, which reports both as the button RT and as the axis T.

import rebind { Axis, Control, Event, Session, Slot }
import ./game { game_session, rt_down, rt_up, second_brake, second_jump, trigger }
import ./helpers { expect_ignored, readings }

const both: List<Control> = [:button("RT"), :axis("T")]

fn at(reading: F64) -> Event { :axis("T", reading) }

fn opened_after(events: [Event], opened_by: [Control] = both) -> Session {
  var session = game_session(columns: [])
  expect_ignored(edit session, events)
  session.open(second_jump, opened_by)
  session
}

test "a button that flickers during the opening pull isn't captured" {
  var session = opened_after([at(-0.4), rt_down])
  expect_ignored(edit session, [at(-0.42), rt_up, at(-0.38), rt_down, at(1.0)])
  expect session.stage == :listening(second_jump) and session.draft.differences().is_empty()
}

test "the next press counts if the button comes up, and then the axis comes to rest" {
  var session = opened_after([at(1.0), rt_down])
  expect_ignored(edit session, [at(-0.42), rt_up, at(-0.38), rt_down, rt_up, at(-0.5)])
  expect session.feed(rt_down) == :bound(:button("RT"))
}

test "the next press counts if a light pull comes to rest, and then the button comes up" {
  var session = opened_after([at(-0.4), rt_down])
  expect_ignored(edit session, [at(-1.0), rt_down, rt_up, at(-0.4)])
  expect session.feed(rt_down) == :bound(:button("RT"))
}

test "a loss of focus doesn't end the wait, and another button can answer meanwhile" {
  var session = opened_after([at(1.0), rt_down])
  expect_ignored(edit session, [rt_up, :focus_lost, rt_down])
  expect session.feed(:button("Y", :down)) == :bound(:button("Y"))
}

test "an axis that isn't listed, isn't declared or hasn't been read doesn't hold the button back" {
  var session = match each(0..3) {
    0 => opened_after([at(1.0), rt_down], [:button("RT")])
    1 => opened_after([:axis("Z", 1.0), rt_down], [:button("RT"), :axis("Z")])
    else => opened_after([rt_down])
  }

  expect_ignored(edit session, [rt_up])
  expect session.feed(rt_down) == :bound(:button("RT"))
}

test "the wait doesn't end at rest unless the button's latest event at this prompt is a release" {
  var session = opened_after([rt_up, at(-0.4)])
  events: List<Event> = each([], [rt_up, rt_down], [rt_up, rt_down, :focus_lost])
  expect_ignored(edit session, events + [at(-1.0), at(-0.4), rt_up, rt_down])
}

test "a recalibration doesn't end the wait, but the trigger's next event goes by it" {
  var session = opened_after([at(-0.4), rt_down])
  expect_ignored(edit session, [rt_up])
  session.set_axis(Axis { ..trigger, drift: 0.7 })
  expect_ignored(edit session, [:axis("Z", 0.0), :button("Y", :up), at(0.0 / 0.0)])
  if each(true, false) {
    expect_ignored(edit session, [rt_down])
  } else {
    expect_ignored(edit session, [each(rt_up, at(-0.4))])
    expect session.feed(rt_down) == :bound(:button("RT"))
  }
}

test "the button waits for all of its axes to be at rest together, even one that's declared late" {
  var session = opened_after([at(-0.4), :axis("Z", 0.5), rt_down], both + [:axis("Z")])
  session.set_axis(Axis { name: "Z" })
  expect_ignored(edit session, [rt_up, at(-1.0), at(-0.4), :axis("Z", 0.0), rt_down])
  expect_ignored(edit session, [rt_up, at(-1.0)])
  expect session.feed(rt_down) == :bound(:button("RT"))
}

test "each of two listed buttons has its own wait" {
  var session = opened_after([at(-0.4), rt_down], both + [:button("Y")])
  expect_ignored(edit session, [rt_up, at(-1.0), at(-0.4)])
  expect_ignored(edit session, [:button("Y", :up), :button("Y", :down)])
  expect session.feed(rt_down) == :bound(:button("RT"))
}

test "another prompt goes by its own list, unless it's refused" {
  var session = opened_after([at(-0.4), rt_down])
  expect session.open(Slot { action: "Fly" }, opened_by: []) fails :unknown_slot(_)
  expect_ignored(edit session, [rt_up, rt_down, rt_up])

  opened_by: List<Control> = each([], [:button("RT")], [:axis("T")], [:button("Y"), :axis("T")])
  session.open(second_jump, opened_by)
  expect_ignored(edit session, [rt_up])
  expect session.feed(rt_down) == :bound(:button("RT"))
}

test "a key or a mouse button doesn't wait for an axis that's listed with it" {
  var session = opened_after([at(1.0)], both + [:key("RT"), :mouse("RT")])
  expect_ignored(edit session, [:key("RT", :up), :mouse("RT", :up)])
  expect session.feed(each(:key("RT", :down), :mouse("RT", :down))) is :bound(_)
}

test "the axis doesn't wait for its button" {
  var session = opened_after([at(1.0), rt_down])
  expect_ignored(edit session, [at(-1.0)])
  expect session.feed(at(1.0)) is :clash(clash) and clash.input == :axis("T", :positive)
}

// Jump's gamepad prompt, which another trigger, L, has opened. These readings of L follow.
fn opened_by_left_trigger(values: [F64]) -> Session {
  var session = game_session()
  session.open(second_jump, opened_by: [:axis("L")])
  expect_ignored(edit session, readings("L", values))
  session
}

test "a worn trigger that opened the prompt is ignored until it comes back within its drift" {
  var session = opened_by_left_trigger([1.0, -0.45, 1.0, -0.45, 1.0, -0.5])
  expect session.feed(:axis("L", 1.0)) == :bound(:axis("L", :positive))
}

test "a light opening push costs a full one, even at a later prompt" {
  var session = opened_by_left_trigger([0.0, -1.0])
  session.cancel()
  session.open(second_brake, opened_by: [])
  expect_ignored(edit session, [:axis("L", 1.0), :axis("L", -1.0)])
  expect session.feed(:axis("L", 1.0)) == :bound(:axis("L", :positive))
}
