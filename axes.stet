// Where each stick and trigger is, by its latest calibration and its latest reading.

part terms/axes

import ./events { Event }

// One axis of a stick, or a trigger, in the host's own units. The defaults suit one that rests at 0
// and travels to 1 or -1.
pub data Axis {
  name: Text,
  rest: F64 = 0.0,
  // A reading within this distance of `rest` counts as released.
  drift: F64 = 0.25,
  // A reading at least this far from `rest` counts as pressed. A round stick's diagonal is 0.71 on
  // each axis, so only the axis that it favors can reach the default.
  push: F64 = 0.75,
  // The gamepad button that's the same trigger, if it reports as both. That button never answers
  // a prompt, so that the trigger has just one name to clash by.
  button: Text? = none,
} where rest.is_finite() and 0.0 <= drift < push

pub type Zone = resting | between | pushed

internal fn Axis.zone(self, reading: F64) -> Zone {
  distance = (reading - @rest).abs()
  if distance <= @drift { :resting } else if distance >= @push { :pushed } else { :between }
}

pub type Axes {
  pub readonly declared: Map<Text, Axis> = Map(),
  // Each axis's latest finite reading, even if it hasn't been declared yet.
  pub readonly readings: Map<Text, F64> = Map(),
  // The axes that have been read since the focus was last lost. Any other may have moved unheard.
  pub readonly current: Set<Text> = Set(),
}
  claim every _, reading in @readings { reading.is_finite() }

pub fn Axes.new() -> Axes { Axes {} }

pub fn Axes.declare(edit self, axis: Axis) { @declared[axis.name] = axis }

pub fn Axes.record(edit self, name: Str, reading: F64) {
  proved require reading.is_finite()

  @readings[name] = reading
  @current.add(name)
}

pub fn Axes.lose_focus(edit self) { @current.clear() }

// Returns none if the axis isn't declared, or hasn't been read.
pub fn Axes.latest_zone(self, name: Str) -> Zone? {
  (try @declared.get(name)).zone(try @readings.get(name))
}

// Whether an axis answers in this gamepad button's place.
pub fn Axes.names_button(self, button: Str) -> Bool {
  @declared.any((_, axis) => axis.button == button)
}
