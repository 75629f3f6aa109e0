// The terms that the listener's claims are written in. They share no code with what they check.

part of listener

// Whether the control is the one that the input is named for, leaving aside a chord's modifiers.
pub spec fn involves(input: Input, control: Control) -> Bool {
  match input {
    :key(name, _) => control == :key(name)
    :mouse(name, _) => control == :mouse(name)
    :modifier(modifier) => control == :modifier(modifier)
    :button(name) => control == :button(name)
    :axis(name, _) => control == :axis(name)
  }
}

// Whether the event is a new press of the control, and not that of a button that's held back.
pub spec fn Listener.is_answer(self, event: Event, control: Control) -> Bool {
  is_press(event, control, @calibration(control))
    and not (@held.has(control) or @opening.has(control) or @stale.has(control))
    and not (control is :button(name) and (@wait.buttons.has(name) or @axes.names_button(name)))
}

pub spec fn Listener.is_chord(self, chord: Modifiers) -> Bool {
  chord.control == (@is_in_chord(:left_control) or @is_in_chord(:right_control))
    and chord.alt == (@is_in_chord(:left_alt) or @is_in_chord(:right_alt))
    and chord.shift == (@is_in_chord(:left_shift) or @is_in_chord(:right_shift))
    and chord.meta == (@is_in_chord(:left_meta) or @is_in_chord(:right_meta))
}

spec fn Listener.is_in_chord(self, modifier: ModifierKey) -> Bool {
  @held.has(:modifier(modifier)) and not @opening.has(:modifier(modifier))
}

// The next three say what a call does to the records of one control.
pub spec fn Listener.has_calibrated(self, before: Listener, axis: Axis, control: Control) -> Bool {
  latest = if control == :axis(axis.name) { before.axes.readings.get(axis.name) } else { none }
  is_current = before.axes.current.has(axis.name)
  is_down = latest is some(reading) and is_pushed(axis, reading) and is_current
  is_unsure = latest is some(reading)
    and (is_unclear(axis, before.axes.declared.get(axis.name), reading, is_current)
      or (is_near_rest(axis, reading) and before.held.has(control)))

  @held.has(control) == ((before.held.has(control) and not is_unsure) or is_down)
    and @opening.has(control) == before.opening.has(control)
    and @stale.has(control) == (before.stale.has(control) or is_unsure)
}

pub spec fn Listener.has_opened(
  self,
  before: Listener,
  opened_by: [Control],
  control: Control,
) -> Bool {
  is_unsure = opened_by.has(control)
    and control is :axis(name)
    and not shows_push(
      before.axes.declared.get(name),
      before.axes.readings.get(name),
      before.axes.current.has(name),
    )
  has_lapsed =
    control is :modifier(_) and before.opening.has(control) and not before.held.has(control)

  @held.has(control) == (before.held.has(control) and not is_unsure)
    and @opening.has(control)
      == ((before.opening.has(control) and not has_lapsed) or opened_by.has(control))
    and @stale.has(control) == (before.stale.has(control) or before.held.has(control) or has_lapsed)
}

pub spec fn Listener.has_heard(self, before: Listener, event: Event, control: Control) -> Bool {
  axis = before.calibration(control)
  was_held = before.held.has(control)
  is_up = is_release(event, control, axis)
  is_forgotten = event is :focus_lost and control is not :axis(_)
  ends_press = is_up and (was_held or control is not :axis(_))

  @held.has(control)
      == (is_press(event, control, axis) or (was_held and not is_up and not is_forgotten))
    and @opening.has(control) == (before.opening.has(control) and not ends_press)
    and @stale.has(control) == (before.stale.has(control) and not is_up)
}

pub spec fn Listener.calibration(self, control: Control) -> Axis? {
  if control is :axis(name) { @axes.declared.get(name) } else { none }
}

// Whether the event says that the control is down, given its calibration if it has one.
pub spec fn is_press(event: Event, control: Control, calibration: Axis?) -> Bool {
  if event is :axis(name, reading) {
    control == :axis(name) and calibration is some(axis) and is_pushed(axis, reading)
  } else {
    is_motion(event, control, :down)
  }
}

pub spec fn is_release(event: Event, control: Control, calibration: Axis?) -> Bool {
  if event is :axis(name, reading) {
    control == :axis(name)
      and calibration is some(axis)
      and reading.is_finite()
      and is_near_rest(axis, reading)
  } else {
    is_motion(event, control, :up)
  }
}

spec fn is_motion(event: Event, control: Control, motion: Motion) -> Bool {
  match control {
    :key(name) => event == :key(name, motion)
    :mouse(name) => event == :mouse(name, motion)
    :modifier(modifier) => event == :modifier(modifier, motion)
    :button(name) => event == :button(name, motion)
    :axis(_) => false
  }
}
