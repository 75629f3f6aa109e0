// Picks the input that someone meant out of raw events.

part terms/listener

import ./axes { Axes, Axis, is_near_rest, is_pushed, is_unclear, shows_push }
import ./button_wait { ButtonWait }
import ./events { Control, Event, Motion }
import ./inputs { Input, ModifierKey, Modifiers }

// What to make of a modifier that's pressed and released by itself.
pub type LoneModifiers = ignore | capture

// A press is new, and so can answer a prompt, only if its control is in none of three sets:
// - `held` tells a press from a repeat, and says which modifiers are down. It's what the events
//   show now, so a loss of focus drops all but the axes from it.
// - `opening` keeps out the press that opened a prompt. That press may be fed after the prompt has
//   opened, so its control needn't be held yet.
// - `stale` keeps out a press that began too early, even once `held` has dropped it.
//
// A release takes a control out of all three. An axis's release is a reading near rest, but its
// opening push starts near rest too, so it leaves `opening` only if it was held.
pub type Listener {
  pub readonly lone_modifiers: LoneModifiers,
  pub readonly axes: Axes,
  pub readonly held: Set<Control> = Set(),
  // The controls that opened this prompt or an earlier one. A modifier here makes no chord.
  pub readonly opening: Set<Control> = Set(),
  // The controls that were down, or may have been, when a prompt opened, and the axes whose push a
  // new calibration has left in doubt.
  pub readonly stale: Set<Control> = Set(),
  // A trigger's button can be held back for longer than those sets say, since it may flicker.
  pub readonly wait: ButtonWait,
  // The modifier that has been down by itself since it was pressed.
  pub readonly lone: ModifierKey? = none,
}
  claim if @lone is some(modifier) { not @opening.has(:modifier(modifier)) }
  claim if @lone is some(modifier) { not @stale.has(:modifier(modifier)) }
  // Only an event releases anything.
  claim every pub method except [hear] {
    (every control in old @held { @held.has(control) or @stale.has(control) })
      and (every control in old @opening { @opening.has(control) or @stale.has(control) })
      and (every control in old @stale { @stale.has(control) })
  }

pub fn Listener.new(lone_modifiers: LoneModifiers) -> Listener {
  Listener { lone_modifiers, axes: Axes.new(), wait: ButtonWait.new([]) }
}

// A new calibration can show that an axis is already pushed, or cast doubt on that, but only a
// reading can release one.
pub fn Listener.set_axis(edit self, axis: Axis) {
  claim every control: Control { @has_calibrated(old self, axis, control) }

  if @axes.readings.get(axis.name) is some(reading) {
    control = Control.axis(axis.name)
    match axis.zone(reading) {
      :pushed => if @axes.current.has(axis.name) { @held.add(control) } else { @doubt(axis.name) }
      // An axis that's new may be on its way back from a push that couldn't be judged.
      :between => if @axes.latest_zone(axis.name) is none | some(:pushed) { @doubt(axis.name) }
      :resting => if @held.has(control) { @doubt(axis.name) }
    }
  }

  @axes.declare(axis)
}

// An axis that may or may not be pushed can't answer until it has been read at rest, and that
// reading doesn't end an opening push.
fn Listener.doubt(edit self, name: Str) {
  _ = @held.swap_remove(:axis(name))
  @stale.add(:axis(name))
}

pub fn Listener.open_prompt(edit self, opened_by: [Control]) {
  claim every control: Control { @has_opened(old self, opened_by, control) }
  claim @wait.starts_from(opened_by)

  // A modifier that opened an earlier prompt and is no longer down can make a chord at this one.
  @stale.add_all(@opening.filter(control => control is :modifier(_)))
  @opening.retain(control => control is not :modifier(_) or @held.has(control))

  @opening.extend(opened_by)
  @stale.add_all(@held)
  @lone = none
  @wait = ButtonWait.new(opened_by)

  // If an earlier push passed for the opening one, the opening push's first reading would end it.
  @held = @held.filter(control => not (opened_by.has(control) and @may_have_eased(control)))
}

// Whether the control is an axis that isn't known to be fully pushed at this moment.
fn Listener.may_have_eased(self, control: Control) -> Bool {
  claim result
    == (control is :axis(name)
      and not shows_push(
        @axes.declared.get(name),
        @axes.readings.get(name),
        @axes.current.has(name),
      ))

  control is :axis(name) and not (@axes.current.has(name) and @axes.latest_zone(name) == :pushed)
}

// Follows an event, and returns the input that it completes, if it's a deliberate one.
pub fn Listener.hear(edit self, event: Event) -> Input? {
  claim identical(@axes.declared, old @axes.declared) and @wait.axis_names == old @wait.axis_names
  claim every name: Text { @axes.has_heard(old @axes, event, name) }
  claim every control: Control { @has_heard(old self, event, control) }
  claim every button: Text { @wait.has_followed(old @wait, event, @axes, button) }
  claim if result is some(input) {
    every control in old @opening { not involves(input, control) }
  }

  claim every control: Control {
    if control is not :modifier(_) {
      (result is some(input) and involves(input, control)) == (old self).is_answer(event, control)
    }
  }

  claim if result is some(:key(_, chord) | :mouse(_, chord)) { (old self).is_chord(chord) }
  claim if result is some(:button(name)) {
    not (old @wait).buttons.has(name) and not @axes.names_button(name)
  }

  claim if result is some(:axis(name, _)) {
    event is :axis(moved, reading)
      and moved == name
      and @axes.declared.get(name) is some(axis)
      and not is_near_rest(axis, reading)
  }

  input = @dispatch(event)
  @wait.hear(event, @axes)
  input
}

fn Listener.dispatch(edit self, event: Event) -> Input? {
  match event {
    :key(name, motion) => if @track(:key(name), motion) { return :key(name, @modifiers()) }
    :mouse(name, motion) => if @track(:mouse(name), motion) { return :mouse(name, @modifiers()) }
    :button(name, motion) => return @hear_button(name, motion)
    :modifier(modifier, motion) => return @hear_modifier(modifier, motion)
    :axis(name, reading) => return @hear_axis(name, reading)
    :focus_lost => {
      // `opening` and `stale` stay, since a key may still be repeating when the focus returns.
      @held.retain(control => control is :axis(_))
      @axes.lose_focus()
      @lone = none
    }
  }

  none
}

fn Listener.hear_button(edit self, name: Str, motion: Motion) -> Input? {
  is_new_press = @track(:button(name), motion)
  if not is_new_press or @wait.holds_back(name) or @axes.names_button(name) { return none }
  :button(name)
}

// A modifier is captured only on its release, since until then it may be the start of a chord.
fn Listener.hear_modifier(edit self, modifier: ModifierKey, motion: Motion) -> Input? {
  is_first = @modifiers() == Modifiers {}
  if @track(:modifier(modifier), motion) and is_first { @lone = modifier }
  if motion == :down or @lone != modifier { return none }

  @lone = none
  if @lone_modifiers == :capture { :modifier(modifier) } else { none }
}

fn Listener.hear_axis(edit self, name: Str, reading: F64) -> Input? {
  if not reading.is_finite() { return none }
  @axes.record(name, reading)

  // Without a resting value, a trigger that's idle at -1 would look like a stick that's pushed.
  axis = try @axes.declared.get(name)
  control = Control.axis(name)
  match axis.zone(reading) {
    // An axis that isn't held stays in `opening`, since its opening push may be yet to come.
    :resting => if @held.has(control) {
      _ = @track(control, :up)
    } else {
      _ = @stale.swap_remove(control)
    }
    :between => {}
    :pushed => if @track(control, :down) {
      return :axis(name, if reading > axis.rest { :positive } else { :negative })
    }
  }

  none
}

// Records a press or a release. Returns true for a new press.
fn Listener.track(edit self, control: Control, motion: Motion) -> Bool {
  if motion == :up {
    _ = @held.swap_remove(control)
    _ = @opening.swap_remove(control)
    _ = @stale.swap_remove(control)
    return false
  }

  if @held.has(control) { return false }
  @held.add(control)
  @lone = none
  not @opening.has(control) and not @stale.has(control)
}

fn Listener.modifiers(self) -> Modifiers {
  Modifiers {
    control: @is_modifying(:left_control) or @is_modifying(:right_control),
    alt: @is_modifying(:left_alt) or @is_modifying(:right_alt),
    shift: @is_modifying(:left_shift) or @is_modifying(:right_shift),
    meta: @is_modifying(:left_meta) or @is_modifying(:right_meta),
  }
}

fn Listener.is_modifying(self, modifier: ModifierKey) -> Bool {
  @held.has(:modifier(modifier)) and not @opening.has(:modifier(modifier))
}
