// Triggers whose axes name their gamepad buttons: T names RT, and L names LT.

import rebind { Axis, Control }
import ./game {
  game_session, jump, rt_down, rt_up, second_fire, second_jump, second_pause, t_pushed, trigger,
  triggers_naming_buttons,
}
import ./helpers { expect_ignored, saved }

test "a pull clashes with the action that has the trigger's axis" {
  var session = game_session(axes: triggers_naming_buttons)
  session.open(second_jump, opened_by: [])
  expect_ignored(edit session, [:axis("T", -0.4), rt_down])
  expect session.feed(:axis("T", 1.0)) is :clash(clash) and clash.rivals == [second_fire]
  session.resolve(:swap)
  expect session.draft.input(second_jump) == t_pushed
  expect session.draft.input(second_fire) == :button("A")
}

test "one pull doesn't answer two prompts in a row" {
  var session = game_session(axes: triggers_naming_buttons)
  session.open(second_jump, opened_by: [])
  expect_ignored(edit session, [:axis("L", -0.4), :button("LT", :down)])
  expect session.feed(:axis("L", 1.0)) == :bound(:axis("L", :positive))

  session.open(second_pause, opened_by: [])
  expect_ignored(edit session, [:axis("L", 0.9), :button("LT", :up), :button("LT", :down)])
  expect session.draft.differences().map(binding => binding.slot) == [second_jump]
  expect session.feed(:button("Y", :down)) == :bound(:button("Y"))
}

test "a trigger's button isn't turned away, and its press still counts as held" {
  var session = game_session(axes: triggers_naming_buttons)
  session.open(jump, opened_by: [])
  expect_ignored(edit session, [rt_down])

  session.open(second_jump, opened_by: [])
  session.set_axis(trigger)
  expect_ignored(edit session, [rt_down, rt_up])
  expect session.feed(rt_down) == :bound(:button("RT"))
}

test "a trigger's button still spoils a modifier's tap" {
  var session = game_session(lone_modifiers: :capture, axes: triggers_naming_buttons)
  session.open(jump, opened_by: [])
  expect_ignored(edit session, [:modifier(:left_alt, :down), rt_down, :modifier(:left_alt, :up)])
}

test "a trigger's button doesn't count after its wait has ended, and its axis does" {
  var session = game_session(axes: triggers_naming_buttons)
  opened_by: List<Control> = [:button("RT"), :axis("T")]
  session.open(second_jump, opened_by)
  expect_ignored(edit session, [rt_down, :axis("T", 1.0), rt_up, :axis("T", -1.0), rt_down])
  expect session.feed(:axis("T", 1.0)) is :clash(clash) and clash.input == t_pushed
}

test "a button that two axes name is ignored until neither does" {
  var session = game_session(axes: triggers_naming_buttons)
  session.set_axis(Axis { name: "Z", button: "RT" })
  session.set_axis(trigger)
  session.open(second_jump, opened_by: [])
  expect_ignored(edit session, [rt_down, rt_up])
  session.set_axis(Axis { name: "Z", button: "ZR" })
  expect session.feed(rt_down) == :bound(:button("RT"))
}

test "a key or a mouse button with the same name still answers" {
  var session = game_session(axes: triggers_naming_buttons)
  session.open(jump, opened_by: [])
  expect session.feed(each(:key("RT", :down), :mouse("RT", :down))) is :bound(_)
}

test "a save can still hold a trigger's button, whose press doesn't clash with it" {
  var session = game_session(axes: triggers_naming_buttons)
  session.restore([saved(second_jump, :button("RT"))])
  expect session.draft.input(second_jump) == :button("RT")
  expect session.draft.input(second_fire) == t_pushed
  session.open(second_pause, opened_by: [])
  expect_ignored(edit session, [rt_down])
}

test "naming a button leaves open a clash that it has already caused" {
  var session = game_session(axes: triggers_naming_buttons)
  session.restore([saved(second_jump, :button("RT"))])
  session.set_axis(trigger)
  session.open(second_pause, opened_by: [])
  expect session.feed(rt_down) is :clash(_)
  session.set_axis(Axis { ..trigger, button: "RT" })
  session.resolve(:swap)
  expect session.draft.input(second_pause) == :button("RT")
}
