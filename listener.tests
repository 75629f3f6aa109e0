import ./rebind { key, mouse }
import ./tests/helpers { tap }

fn prompted_listener(opened_by: [Control], lone_modifiers: LoneModifiers = :ignore) -> Listener {
  var listener = Listener.new(lone_modifiers)
  listener.set_axis(Axis { name: "X" })
  listener.set_axis(Axis { name: "Y" })
  listener.set_axis(Axis { name: "Trigger", rest: -1.0, drift: 0.5, push: 1.5 })
  listener.open_prompt(opened_by)
  listener
}

fn Listener.hear_all(edit self, events: [Event]) -> List<Input> {
  events.filter_map(event => @hear(event))
}

test "the opening click is ignored even if it arrives late, and the next click is captured" {
  var listener = prompted_listener([:mouse("Left")])
  expect listener.hear_all([:mouse("Left", :down), :mouse("Left", :up)]).is_empty()
  expect listener.hear(:mouse("Left", :down)) == mouse("Left")
}

test "the opening key is ignored while it repeats, and other keys aren't" {
  var listener = prompted_listener([:key("Enter")])
  repeat = Event.key("Enter", :down)
  expect listener.hear_all([repeat, repeat, :focus_lost, repeat]).is_empty()
  expect listener.hear(:key("W", :down)) == key("W")
}

test "a button that was down before the prompt has to be pressed again" {
  var listener = Listener.new(:ignore)
  _ = listener.hear(:button("B", :down))
  listener.open_prompt([])
  expect listener.hear_all([:button("B", :down), :button("B", :up)]).is_empty()
  expect listener.hear(:button("B", :down)) == :button("B")
}

test "a lone modifier is noise, unless the page asks for it" {
  modifier = each(ModifierKey.all)
  var ignoring = prompted_listener([]), capturing = prompted_listener([], :capture)
  expect ignoring.hear_all(tap(modifier) + [:key("S", :down)]) == [key("S")]
  expect capturing.hear_all([:modifier(modifier, :down), :modifier(modifier, :down)]).is_empty()
  expect capturing.hear(:modifier(modifier, :up)) == :modifier(modifier)
}

test "a modifier on either side makes a chord, and then isn't lone" {
  modifier = each(ModifierKey.all)
  var listener = prompted_listener([], :capture)
  heard = listener.hear_all([
    :modifier(modifier, :down),
    :key("S", :down),
    :mouse("Left", :down),
    :modifier(modifier, :up),
  ])
  name = modifier.label.trim_prefix("Left ").trim_prefix("Right ")
  expect heard.map(input => input.text()) == ["{name}+S", "{name}+Mouse Left"]
}

test "Shift stays down while either of its keys is" {
  var listener = prompted_listener([], :capture)
  _ = listener.hear(:modifier(:left_shift, :down))
  expect listener.hear_all(tap(:right_shift) + [:key("S", :down)])
    == [key("S", Modifiers { shift: true })]
}

test "two modifiers together are an abandoned chord" {
  var listener = prompted_listener([], :capture)
  _ = listener.hear(:modifier(:left_control, :down))
  expect listener.hear_all(tap(:left_alt) + [:modifier(:left_control, :up)]).is_empty()
}

test "a modifier of the opening press is neither captured nor part of a chord" {
  var listener = prompted_listener([:modifier(:left_shift), :key("Enter")], :capture)
  _ = listener.hear(:modifier(:left_shift, :down))
  if each(true, false) { expect listener.hear(:key("S", :down)) == key("S") }
  expect listener.hear(:modifier(:left_shift, :up)) is none
}

test "letting go of a modifier that was down before the prompt isn't a tap" {
  var listener = Listener.new(:capture)
  _ = listener.hear(:modifier(:left_shift, :down))
  listener.open_prompt([])
  expect listener.hear(:modifier(:left_shift, :up)) is none
}

test "Alt doesn't stick after a switch to another window" {
  var listener = prompted_listener([], :capture)
  expect listener.hear_all([:modifier(:left_alt, :down), :focus_lost, :key("S", :down)])
    == [key("S")]
}

fn Listener.sweep(edit self, axis: Str, readings: [F64]) -> List<Input> {
  readings.filter_map(reading => @hear(:axis(axis, reading)))
}

test "a stick is captured once, where it reaches its threshold" {
  var listener = prompted_listener([])
  expect listener.sweep("X", [0.1, -0.2, 0.25, 0.74]).is_empty()
  expect listener.sweep("X", [0.75]) == [:axis("X", :positive)]
  expect listener.sweep("X", [0.26, 1.0]).is_empty()
  expect listener.sweep("X", [0.25, -0.75]) == [:axis("X", :negative)]
}

test "a trigger that rests at -1 is measured from there" {
  var listener = prompted_listener([])

  // Some drivers report 0 until a trigger is first touched.
  expect listener.sweep("Trigger", [0.0, -1.0, -0.9, -1.00003]).is_empty()
  expect listener.sweep("Trigger", [0.6]) == [:axis("Trigger", :positive)]
}

test "a slanted push captures the axis that it favors" {
  var listener = prompted_listener([])
  expect listener.hear_all([:axis("X", 0.6), :axis("Y", -0.8)]) == [:axis("Y", :negative)]
}

test "the opening pull is ignored, even if it jitters or is also reported as a button" {
  var listener = prompted_listener([:button("R2"), :axis("Trigger")])
  expect listener.hear(:button("R2", :down)) is none
  expect listener.sweep("Trigger", [-0.9, -0.49, -0.51, 1.0, 0.0, 1.0, -1.0]).is_empty()
  expect listener.sweep("Trigger", [1.0]) == [:axis("Trigger", :positive)]
}

test "a stick that was pushed before the prompt has to come back first" {
  var listener = prompted_listener([])
  _ = listener.sweep("Y", [1.0])
  listener.open_prompt([])
  _ = listener.hear(:focus_lost)
  expect listener.sweep("Y", [0.9, -0.8, 0.0]).is_empty()
  expect listener.sweep("Y", [1.0]) == [:axis("Y", :positive)]
}

test "an undeclared axis and a reading that isn't finite are noise" {
  var listener = prompted_listener([])
  expect listener.sweep("Gyro", [0.0, 1.0]).is_empty()
  expect listener.sweep("X", [0.0 / 0.0, F64.infinity(), -F64.infinity()]).is_empty()
}

test "drift doesn't spoil the tap of a modifier" {
  var listener = prompted_listener([], :capture)
  _ = listener.hear_all([:modifier(:left_shift, :down), :axis("X", 0.1)])
  expect listener.hear(:modifier(:left_shift, :up)) == :modifier(:left_shift)
}
