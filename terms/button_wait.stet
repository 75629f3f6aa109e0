// The terms that claims about a button's wait are written in. They share no code with what they
// check.

part of button_wait

// Whether this is how the wait stands when these controls have just opened a prompt.
pub spec fn ButtonWait.starts_from(self, opened_by: [Control]) -> Bool {
  (every name: Text { @axis_names.has(name) == opened_by.has(:axis(name)) })
    and every button: Text { @buttons.get(button) == first_motion(opened_by, button) }
}

// A gamepad button that's listed with an axis starts its wait down. Any other has no wait.
pub spec fn first_motion(opened_by: [Control], button: Str) -> Motion? {
  has_axis = any control in opened_by { control is :axis(_) }
  if has_axis and opened_by.has(:button(button)) { :down } else { none }
}

// What an event does to one button's wait. `axes` is as the event leaves it.
pub spec fn ButtonWait.has_followed(
  self,
  before: ButtonWait,
  event: Event,
  axes: Axes,
  button: Str,
) -> Bool {
  opaque

  was = before.buttons.get(button) else return not @buttons.has(button)
  latest = if event is :button(name, motion) and name == button { motion } else { was }
  is_reading = event is :axis(name, reading) and @axis_names.has(name) and reading.is_finite()
  has_ended = (is_reading or event == :button(button, :up))
    and latest == :up
    and every name in @axis_names { not axes.is_away(name) }

  if has_ended { not @buttons.has(button) } else { @buttons.get(button) == latest }
}
