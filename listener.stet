// Picks the input that someone meant out of raw events.

import ./inputs { Input, ModifierKey, Modifiers }

// Something physical that can be held.
pub type Control = key(Text) | modifier(ModifierKey) | mouse(Text) | button(Text) | axis(Text)

pub type Motion = down | up

// After `focus_lost`, keys and buttons may come up without the host hearing of it.
pub type Event =
  | key(Text, Motion)
  | modifier(ModifierKey, Motion)
  | mouse(Text, Motion)
  | button(Text, Motion)
  | axis(Text, F64)
  | focus_lost

// Without this, a project that has added the package couldn't print an event. Each tuple shows its
// name in quotes, as in `key("W", down)`.
Event is Shown {
  fn text(self) -> Text {
    match self {
      :key(name, motion) => "key{(name, motion)}"
      :modifier(modifier, motion) => "modifier{(modifier, motion)}"
      :mouse(name, motion) => "mouse{(name, motion)}"
      :button(name, motion) => "button{(name, motion)}"
      :axis(name, reading) => "axis{(name, reading)}"
      :focus_lost => "focus_lost"
    }
  }
}

// What to make of a modifier that's pressed and released by itself.
pub type LoneModifiers = ignore | capture

// One axis of a stick, or a trigger, in the host's own units. The defaults suit one that rests at 0
// and travels to 1 or -1.
pub data Axis {
  name: Text,
  rest: F64 = 0.0,
  // A reading within this distance of `rest` counts as released.
  drift: F64 = 0.25,
  // A reading at least this far from `rest` counts as pressed. A round stick's diagonal is 0.71 on
  // each axis, so only the axis that it favors can reach the default.
  push: F64 = 0.75,
  // The gamepad button that's the same trigger, if it reports as both. That button never answers
  // a prompt, so that the trigger has just one name to clash by.
  button: Text? = none,
} where rest.is_finite() and 0.0 <= drift < push

type Zone = resting | between | pushed

fn Axis.zone(self, reading: F64) -> Zone {
  distance = (reading - @rest).abs()
  if distance <= @drift { :resting } else if distance >= @push { :pushed } else { :between }
}

pub type Listener {
  pub readonly lone_modifiers: LoneModifiers,
  pub readonly axes: Map<Text, Axis> = Map(),
  // Each axis's latest finite reading, even if it hasn't been declared yet.
  pub readonly readings: Map<Text, F64> = Map(),
  // The axes that have been read since the focus was last lost. Any other may have moved unheard.
  pub readonly up_to_date: Set<Text> = Set(),
  pub readonly held: Set<Control> = Set(),
  // The controls that opened a prompt and haven't been released since. They needn't be in `held`,
  // because a host may deliver the opening press after it has opened the prompt.
  pub readonly openers: Set<Control> = Set(),
  // The controls that were down when a prompt opened, or may have been, and haven't been released
  // since. Unlike `held`, this outlasts a loss of focus.
  pub readonly stale: Set<Control> = Set(),
  // The latest prompt's list. Its gamepad buttons and its axes are one pull, as a trigger's are.
  pub readonly opened_by: List<Control> = [],
  // The gamepad buttons whose pull hasn't ended, each with its latest motion since the prompt
  // opened. One is down until it's heard to come up, even if the focus is lost.
  pub readonly pulling: Map<Text, Motion> = Map(),
  // The modifier that has been down by itself since it was pressed.
  pub readonly lone: ModifierKey? = none,
}
  claim if @lone is some(modifier) { not @openers.has(:modifier(modifier)) }
  claim if @lone is some(modifier) { not @stale.has(:modifier(modifier)) }
  claim every _, reading in @readings { reading.is_finite() }
  // Only an event releases anything.
  claim every pub method except [hear] {
    (every control in old @held { @held.has(control) or @stale.has(control) })
      and (every control in old @openers { @openers.has(control) or @stale.has(control) })
      and (every control in old @stale { @stale.has(control) })
  }

pub fn Listener.new(lone_modifiers: LoneModifiers) -> Listener { Listener { lone_modifiers } }

// A new calibration can show that an axis is already pushed, or cast doubt on that, but only a
// reading can release one.
pub fn Listener.set_axis(edit self, axis: Axis) {
  claim every control: Control { @has_calibrated(old self, axis, control) }

  if @readings.get(axis.name) is some(reading) {
    control = Control.axis(axis.name)
    match axis.zone(reading) {
      :pushed => if @up_to_date.has(axis.name) { @held.add(control) } else { @doubt(axis.name) }
      // An axis that's new may be on its way back from a push that couldn't be judged.
      :between => if @latest_zone(axis.name) is none | some(:pushed) { @doubt(axis.name) }
      :resting => if @held.has(control) { @doubt(axis.name) }
    }
  }

  @axes[axis.name] = axis
}

// An axis that may or may not be pushed can't answer until it has been read at rest, and that
// reading doesn't end an opening pull.
fn Listener.doubt(edit self, name: Str) {
  _ = @held.swap_remove(:axis(name))
  @stale.add(:axis(name))
}

fn Listener.latest_zone(self, name: Str) -> Zone? {
  (try @axes.get(name)).zone(try @readings.get(name))
}

pub fn Listener.open_prompt(edit self, opened_by: [Control]) {
  claim every control: Control { @has_opened(old self, opened_by, control) }
  claim @opened_by == opened_by
  claim every button: Text { @pulling.get(button) == first_motion(opened_by, button) }

  // A modifier that opened an earlier prompt and is no longer down can make a chord at this one.
  @stale.add_all(@openers.filter(control => control is :modifier(_)))
  @openers.retain(control => control is not :modifier(_) or @held.has(control))

  @openers.extend(opened_by)
  @stale.add_all(@held)
  @lone = none

  @opened_by = opened_by
  @pulling = pulled_buttons(opened_by)

  // If an earlier push passed for the opening pull, that pull's first reading would release it.
  @held = @held.filter(control => not (opened_by.has(control) and @may_have_eased(control)))
}

fn pulled_buttons(opened_by: [Control]) -> Map<Text, Motion> {
  claim every name: Text { result.get(name) == first_motion(opened_by, name) }

  var buttons = Map<Text, Motion>()
  if not opened_by.any(control => control is :axis(_)) { return buttons }
  for done, control in opened_by {
    invariant every name: Text { buttons.has(name) == opened_by[..done].has(:button(name)) }

    if control is :button(name) { buttons[name] = :down }
  }

  buttons
}

// Whether the control is an axis that isn't known to be fully pushed at this moment.
fn Listener.may_have_eased(self, control: Control) -> Bool {
  claim result
    == (control is :axis(name)
      and not shows_push(@axes.get(name), @readings.get(name), @up_to_date.has(name)))

  control is :axis(name) and not (@up_to_date.has(name) and @latest_zone(name) == :pushed)
}

// Follows an event, and returns the input that it completes, if it's a deliberate one.
pub fn Listener.hear(edit self, event: Event) -> Input? {
  claim identical(@axes, old @axes) and @opened_by == old @opened_by
  claim every control: Control { @has_heard(old self, event, control) }
  claim every button: Text { @has_followed_pull(old self, event, button) }
  claim if result is some(input) {
    every opener in old @openers { not involves(input, opener) }
  }

  claim if result is some(:button(name)) {
    not (old @pulling).has(name) and not @names_button(name)
  }

  claim if result is some(:axis(name, _)) {
    event is :axis(moved, reading)
      and moved == name
      and @axes.get(name) is some(axis)
      and not is_near_rest(axis, reading)
  }

  match event {
    :key(name, motion) => if @track(:key(name), motion) { return :key(name, @modifiers()) }
    :mouse(name, motion) => if @track(:mouse(name), motion) { return :mouse(name, @modifiers()) }
    :button(name, motion) => return @hear_button(name, motion)
    :modifier(modifier, motion) => return @hear_modifier(modifier, motion)
    :axis(name, reading) => return @hear_axis(name, reading)
    :focus_lost => {
      // Openers and stale controls stay, since one may still be repeating when the focus returns.
      @held.retain(control => control is :axis(_))
      @up_to_date.clear()
      @lone = none
    }
  }

  none
}

fn Listener.hear_button(edit self, name: Str, motion: Motion) -> Input? {
  is_new_press = @track(:button(name), motion)
  if @pulling.has(name) {
    @pulling[name] = motion
    if motion == :up and @is_pull_at_rest() { _ = @pulling.swap_remove(name) }
    return none
  }

  if is_new_press and not @names_button(name) { :button(name) } else { none }
}

// Whether an axis answers in this gamepad button's place.
pub fn Listener.names_button(self, button: Str) -> Bool {
  @axes.any((_, axis) => axis.button == button)
}

// An axis that isn't declared, or hasn't been read, doesn't hold a button back.
fn Listener.is_pull_at_rest(self) -> Bool {
  claim result == every control in @opened_by { not @is_away(control) }

  not @opened_by.any(
    control => control is :axis(name) and @latest_zone(name) is some(:between | :pushed)
  )
}

// A modifier is captured only on its release, since until then it may be the start of a chord.
fn Listener.hear_modifier(edit self, modifier: ModifierKey, motion: Motion) -> Input? {
  is_first = @modifiers() == Modifiers {}
  if @track(:modifier(modifier), motion) and is_first { @lone = modifier }
  if motion == :down or @lone != modifier { return none }

  @lone = none
  if @lone_modifiers == :capture { :modifier(modifier) } else { none }
}

fn Listener.hear_axis(edit self, name: Str, reading: F64) -> Input? {
  if not reading.is_finite() { return none }
  @readings[name] = reading
  @up_to_date.add(name)
  if not @pulling.is_empty() and @opened_by.has(:axis(name)) and @is_pull_at_rest() {
    @pulling.retain((_, motion) => motion == :down)
  }

  // Without a resting value, a trigger that's idle at -1 would look like a stick that's pushed.
  axis = try @axes.get(name)
  control = Control.axis(name)
  match axis.zone(reading) {
    // An opener is released only after it has been pushed, since its pull starts near rest too.
    :resting => if @held.has(control) {
      _ = @track(control, :up)
    } else {
      _ = @stale.swap_remove(control)
    }
    :between => {}
    :pushed => if @track(control, :down) {
      return :axis(name, if reading > axis.rest { :positive } else { :negative })
    }
  }

  none
}

// Records a press or a release. Returns true for a press that isn't a repeat, an opener or stale.
fn Listener.track(edit self, control: Control, motion: Motion) -> Bool {
  if motion == :up {
    _ = @held.swap_remove(control)
    _ = @openers.swap_remove(control)
    _ = @stale.swap_remove(control)
    return false
  }

  if @held.has(control) { return false }
  @held.add(control)
  @lone = none
  not @openers.has(control) and not @stale.has(control)
}

fn Listener.modifiers(self) -> Modifiers {
  Modifiers {
    control: @is_modifying(:left_control) or @is_modifying(:right_control),
    alt: @is_modifying(:left_alt) or @is_modifying(:right_alt),
    shift: @is_modifying(:left_shift) or @is_modifying(:right_shift),
    meta: @is_modifying(:left_meta) or @is_modifying(:right_meta),
  }
}

fn Listener.is_modifying(self, modifier: ModifierKey) -> Bool {
  @held.has(:modifier(modifier)) and not @openers.has(:modifier(modifier))
}

// The claims are written in these terms.

pub spec fn is_near_rest(axis: Axis, reading: F64) -> Bool {
  (reading - axis.rest).abs() <= axis.drift
}

pub spec fn is_pushed(axis: Axis, reading: F64) -> Bool {
  reading.is_finite() and (reading - axis.rest).abs() >= axis.push
}

spec fn is_between(axis: Axis, reading: F64) -> Bool {
  not is_near_rest(axis, reading) and not is_pushed(axis, reading)
}

// Whether an axis is known to be pushed now. A reading is current until the focus is lost.
pub spec fn shows_push(calibration: Axis?, latest: F64?, is_current: Bool) -> Bool {
  is_current and calibration is some(axis) and latest is some(reading) and is_pushed(axis, reading)
}

// Whether a new calibration finds a reading away from rest, and can't tell if a push is under way.
pub spec fn is_unclear(axis: Axis, former: Axis?, reading: F64, is_current: Bool) -> Bool {
  was_short = former is some(earlier) and not is_pushed(earlier, reading)
  (is_pushed(axis, reading) and not is_current) or (is_between(axis, reading) and not was_short)
}

// A gamepad button that's listed with an axis starts its pull down. Any other has no pull.
pub spec fn first_motion(opened_by: [Control], button: Str) -> Motion? {
  has_axis = any control in opened_by { control is :axis(_) }
  if has_axis and opened_by.has(:button(button)) { :down } else { none }
}

// Whether the control is the one that the input is named for, leaving aside a chord's modifiers.
pub spec fn involves(input: Input, control: Control) -> Bool {
  match input {
    :key(name, _) => control == :key(name)
    :mouse(name, _) => control == :mouse(name)
    :modifier(modifier) => control == :modifier(modifier)
    :button(name) => control == :button(name)
    :axis(name, _) => control == :axis(name)
  }
}

// The next three say what a call does to the records of one control.
pub spec fn Listener.has_calibrated(self, before: Listener, axis: Axis, control: Control) -> Bool {
  latest = if control == :axis(axis.name) { before.readings.get(axis.name) } else { none }
  is_current = before.up_to_date.has(axis.name)
  is_down = latest is some(reading) and is_pushed(axis, reading) and is_current
  is_unsure = latest is some(reading)
    and (is_unclear(axis, before.axes.get(axis.name), reading, is_current)
      or (is_near_rest(axis, reading) and before.held.has(control)))

  @held.has(control) == ((before.held.has(control) and not is_unsure) or is_down)
    and @openers.has(control) == before.openers.has(control)
    and @stale.has(control) == (before.stale.has(control) or is_unsure)
}

pub spec fn Listener.has_opened(
  self,
  before: Listener,
  opened_by: [Control],
  control: Control,
) -> Bool {
  is_unsure = opened_by.has(control)
    and control is :axis(name)
    and not shows_push(
      before.axes.get(name),
      before.readings.get(name),
      before.up_to_date.has(name),
    )
  has_lapsed =
    control is :modifier(_) and before.openers.has(control) and not before.held.has(control)

  @held.has(control) == (before.held.has(control) and not is_unsure)
    and @openers.has(control)
      == ((before.openers.has(control) and not has_lapsed) or opened_by.has(control))
    and @stale.has(control) == (before.stale.has(control) or before.held.has(control) or has_lapsed)
}

pub spec fn Listener.has_heard(self, before: Listener, event: Event, control: Control) -> Bool {
  axis = before.calibration(control)
  was_held = before.held.has(control)
  is_up = is_release(event, control, axis)
  is_forgotten = event is :focus_lost and control is not :axis(_)
  ends_press = is_up and (was_held or control is not :axis(_))

  @held.has(control)
      == (is_press(event, control, axis) or (was_held and not is_up and not is_forgotten))
    and @openers.has(control) == (before.openers.has(control) and not ends_press)
    and @stale.has(control) == (before.stale.has(control) and not is_up)
}

// What an event does to one button's part in the opening pull.
pub spec fn Listener.has_followed_pull(self, before: Listener, event: Event, button: Str) -> Bool {
  opaque

  was = before.pulling.get(button) else return not @pulling.has(button)
  latest = if event is :button(name, motion) and name == button { motion } else { was }
  is_reading = event is :axis(name, reading) and @opened_by.has(:axis(name)) and reading.is_finite()
  has_ended = (is_reading or event == :button(button, :up))
    and latest == :up
    and every control in @opened_by { not @is_away(control) }

  if has_ended { not @pulling.has(button) } else { @pulling.get(button) == latest }
}

// Whether the control is a declared axis whose latest reading isn't near rest.
pub spec fn Listener.is_away(self, control: Control) -> Bool {
  control is :axis(name)
    and @axes.get(name) is some(axis)
    and @readings.get(name) is some(reading)
    and not is_near_rest(axis, reading)
}

pub spec fn Listener.calibration(self, control: Control) -> Axis? {
  if control is :axis(name) { @axes.get(name) } else { none }
}

// Whether the event says that the control is down, given its calibration if it has one.
pub spec fn is_press(event: Event, control: Control, calibration: Axis?) -> Bool {
  if event is :axis(name, reading) {
    control == :axis(name) and calibration is some(axis) and is_pushed(axis, reading)
  } else {
    is_motion(event, control, :down)
  }
}

pub spec fn is_release(event: Event, control: Control, calibration: Axis?) -> Bool {
  if event is :axis(name, reading) {
    control == :axis(name)
      and calibration is some(axis)
      and reading.is_finite()
      and is_near_rest(axis, reading)
  } else {
    is_motion(event, control, :up)
  }
}

spec fn is_motion(event: Event, control: Control, motion: Motion) -> Bool {
  match control {
    :key(name) => event == :key(name, motion)
    :mouse(name) => event == :mouse(name, motion)
    :modifier(modifier) => event == :modifier(modifier, motion)
    :button(name) => event == :button(name, motion)
    :axis(_) => false
  }
}
