// The terms that claims about axes are written in. They share no code with what they check.

part of axes

pub spec fn is_near_rest(axis: Axis, reading: F64) -> Bool {
  (reading - axis.rest).abs() <= axis.drift
}

pub spec fn is_pushed(axis: Axis, reading: F64) -> Bool {
  reading.is_finite() and (reading - axis.rest).abs() >= axis.push
}

spec fn is_between(axis: Axis, reading: F64) -> Bool {
  not is_near_rest(axis, reading) and not is_pushed(axis, reading)
}

// Whether an axis is known to be pushed now. A reading is current until the focus is lost.
pub spec fn shows_push(calibration: Axis?, latest: F64?, is_current: Bool) -> Bool {
  is_current and calibration is some(axis) and latest is some(reading) and is_pushed(axis, reading)
}

// Whether a new calibration finds a reading away from rest, and can't tell if a push is under way.
pub spec fn is_unclear(axis: Axis, former: Axis?, reading: F64, is_current: Bool) -> Bool {
  was_short = former is some(earlier) and not is_pushed(earlier, reading)
  (is_pushed(axis, reading) and not is_current) or (is_between(axis, reading) and not was_short)
}

// Whether the axis is declared, and its latest reading isn't near rest.
pub spec fn Axes.is_away(self, name: Str) -> Bool {
  @declared.get(name) is some(axis)
    and @readings.get(name) is some(reading)
    and not is_near_rest(axis, reading)
}

// What an event does to one axis's latest reading.
pub spec fn Axes.has_heard(self, before: Axes, event: Event, name: Str) -> Bool {
  if event is :axis(moved, reading) and moved == name and reading.is_finite() {
    return identical(@readings.get(name), some(reading)) and @current.has(name)
  }

  identical(@readings.get(name), before.readings.get(name))
    and @current.has(name) == (before.current.has(name) and event is not :focus_lost)
}
