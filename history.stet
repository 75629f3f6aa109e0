// Says what's down, and what has been released, from a page's calls alone. The laws in proved.stet
// use these terms, so they don't trust the listener's own records. This file is only here for its
// proofs.

part proofs/history

import ./axes { is_near_rest, is_unclear, shows_push }
import ./button_wait { first_motion }
import ./draft as drafts { Draft, has_declared_slots, has_slot }
import ./listener { Listener, is_press, is_release }
import ./rebind {
  Action, Axis, Binding, Choice, Column, Control, Event, Input, LoneModifiers, Session, Slot,
}

pub type Call =
  | set_axis(Axis)
  | open(Slot, List<Control>)
  | feed(Event)
  | resolve(Choice)
  | cancel
  | clear(Slot)
  | restore(List<Binding>)
  | salvage(List<Binding>)
  | reset
  | reset_action(Text)
  | reset_column(Int)

pub fn make_call(edit session: Session, call: Call) {
  claim every slot: Slot { session.draft.has(slot) == (old session).draft.has(slot) }

  match call {
    :set_axis(axis) => session.set_axis(axis)
    :open(slot, opened_by) => session.open(slot, opened_by)
    :feed(event) => _ = session.feed(event)
    :resolve(choice) => session.resolve(choice)
    :cancel => session.cancel()
    :clear(slot) => session.clear(slot)
    :restore(differences) => session.restore(differences)
    :salvage(differences) => _ = session.salvage(differences)
    :reset => session.reset()
    :reset_action(name) => session.reset_action(name)
    :reset_column(index) => session.reset_column(index)
  }
}

// All that a page has done with a session. Below, `now` is a point in it: the number of calls that
// have been made, and so the position of the next.
pub data History {
  actions: List<Action>,
  lone_modifiers: LoneModifiers,
  columns: List<Column>,
  reserved: List<Input>,
  calls: List<Call>,
}

// Starts a session and makes the calls, whether they're accepted or refused.
pub fn History.replay(self) -> Session {
  claim if succeeds { @is_followed_by(@calls.size, result.listener) }
  claim if succeeds { result.reserved == @reserved }

  var session = Session.new(@actions, @lone_modifiers, @columns, @reserved)
  prove every slot: Slot { session.draft.has(slot) == @declares(slot) } by {
    slot_is_declared(self, session.draft, slot)
  }

  for now in 0..@calls.size {
    // The records agree with the history at every point, and not just at its end.
    invariant @is_followed_by(now, session.listener)

    @make_next_call(now, edit session)
  }

  session
}

// Whether the listener's records are just what the calls so far say they should be.
pub spec fn History.is_followed_by(self, now: Int, listener: Listener) -> Bool {
  @agrees_on_latest(now, listener)
    and (every button: Text { @agrees_on_wait(now, listener, button) })
    and every control: Control { @agrees_on(now, listener, control) }
}

spec fn History.agrees_on_latest(self, now: Int, listener: Listener) -> Bool {
  listener.lone_modifiers == @lone_modifiers
    and (every name: Text {
      listener.wait.axis_names.has(name) == @latest_opened_by(now).has(:axis(name))
    })
    and (every name: Text {
      identical(listener.axes.declared.get(name), @latest_axis(now, name))
    })
    and (every name: Text {
      identical(listener.axes.readings.get(name), @latest_reading(now, name))
    })
    and (every name: Text { listener.axes.current.has(name) == @is_current(now, name) })
}

spec fn History.agrees_on_wait(self, now: Int, listener: Listener, button: Str) -> Bool {
  motion = listener.wait.buttons.get(button) else return not @is_waiting(now, button)
  @is_waiting(now, button) and (motion == :up) == @is_up(now, button)
}

spec fn History.agrees_on(self, now: Int, listener: Listener, control: Control) -> Bool {
  listener.held.has(control) == @is_down(now, control)
    and listener.opening.has(control) == @is_opening(now, control)
    and listener.stale.has(control) == @is_stale(now, control)
}

// Whether the control opened a prompt, and that press hasn't ended.
pub spec fn History.is_opening(self, now: Int, control: Control) -> Bool {
  opaque

  any start in 0..now {
    @opens_by(start, control) and every at in start + 1..now { not @ends_press(at, control) }
  }
}

spec fn History.opens_by(self, at: Int, control: Control) -> Bool {
  @calls.get(at) is some(:open(slot, opened_by)) and @declares(slot) and opened_by.has(control)
}

spec fn History.ends_press(self, at: Int, control: Control) -> Bool {
  // A modifier that isn't down when the next prompt opens is only stale from then on.
  if @calls.get(at) is some(:open(slot, _)) {
    return @declares(slot) and control is :modifier(_) and not @is_down(at, control)
  }

  // A push starts near rest too, so such a reading ends it only if the axis has been fully pushed.
  @reports_up(at, control) and (control is not :axis(_) or @is_down(at, control))
}

// Whether the gamepad button opened the latest prompt along with an axis, and its wait hasn't
// ended.
pub spec fn History.is_waiting(self, now: Int, button: Str) -> Bool {
  if now <= 0 { return false }
  if @opened_by_at(now - 1) is some(opened_by) {
    return opened_by.has(:button(button)) and any control in opened_by { control is :axis(_) }
  }

  @is_waiting(now - 1, button) and not @ends_wait(now - 1, button)
}

// Whether a call is the button's release or a reading of a listed axis, and finds the button up and
// none of those axes away from rest.
spec fn History.ends_wait(self, at: Int, button: Str) -> Bool {
  opened_by = @latest_opened_by(at)
  is_reading = @calls.get(at) is some(:feed(:axis(name, reading)))
    and opened_by.has(:axis(name))
    and reading.is_finite()

  (is_reading or @reports_up(at, :button(button)))
    and @is_up(at + 1, button)
    and every control in opened_by { not @is_away(at + 1, control) }
}

// Whether the gamepad button's latest event since a prompt last opened is a release.
spec fn History.is_up(self, now: Int, button: Str) -> Bool {
  if now <= 0 or @opened_by_at(now - 1) is not none { return false }
  if @calls.get(now - 1) is some(:feed(:button(name, motion))) and name == button {
    return motion == :up
  }

  @is_up(now - 1, button)
}

// Whether the control is a declared axis whose latest reading isn't near rest.
spec fn History.is_away(self, now: Int, control: Control) -> Bool {
  control is :axis(name)
    and @latest_axis(now, name) is some(axis)
    and @latest_reading(now, name) is some(reading)
    and not is_near_rest(axis, reading)
}

spec fn History.latest_opened_by(self, now: Int) -> [Control] {
  if now <= 0 { return [] }
  @opened_by_at(now - 1) else @latest_opened_by(now - 1)
}

// A call's `opened_by`, if it opens a prompt.
spec fn History.opened_by_at(self, at: Int) -> [Control]? {
  some(:open(slot, opened_by)) = @calls.get(at) else return none
  if @declares(slot) { opened_by } else { none }
}

// Whether the control was down too early to be an answer, and hasn't come up since.
pub spec fn History.is_stale(self, now: Int, control: Control) -> Bool {
  opaque

  any start in 0..now {
    @finds_down(start, control) and every at in start + 1..now { not @reports_up(at, control) }
  }
}

// Whether a call opens a prompt, or calibrates the control, while it's down or may be.
spec fn History.finds_down(self, at: Int, control: Control) -> Bool {
  match @calls.get(at) {
    some(:open(slot, _)) => @declares(slot)
      and (@is_down(at, control) or (control is :modifier(_) and @is_opening(at, control)))
    some(:set_axis(axis)) => control == :axis(axis.name)
      and (@finds_unclear(at, axis) or (@finds_resting(at, axis) and @is_down(at, control)))
    else => false
  }
}

spec fn History.finds_unclear(self, at: Int, axis: Axis) -> Bool {
  @latest_reading(at, axis.name) is some(reading)
    and is_unclear(axis, @latest_axis(at, axis.name), reading, @is_current(at, axis.name))
}

spec fn History.finds_resting(self, at: Int, axis: Axis) -> Bool {
  @latest_reading(at, axis.name) is some(reading) and is_near_rest(axis, reading)
}

// Whether the control is down, as far as the events can tell.
pub spec fn History.is_down(self, now: Int, control: Control) -> Bool {
  opaque

  any start in 0..now {
    @puts_down(start, control) and every at in start + 1..now { not @lifts(at, control) }
  }
}

spec fn History.puts_down(self, at: Int, control: Control) -> Bool {
  match @calls.get(at) {
    some(:feed(event)) => is_press(event, control, @calibration(at, control))
    some(:set_axis(axis)) => control == :axis(axis.name)
      and shows_push(axis, @latest_reading(at, axis.name), @is_current(at, axis.name))
    else => false
  }
}

// Whether a call releases the control, or leaves it in doubt that it's down.
spec fn History.lifts(self, at: Int, control: Control) -> Bool {
  match @calls.get(at) {
    some(:feed(:focus_lost)) => control is not :axis(_)
    some(:open(_, _)) => @opens_by(at, control)
      and control is :axis(name)
      and not shows_push(@latest_axis(at, name), @latest_reading(at, name), @is_current(at, name))
    some(:set_axis(axis)) =>
      control == :axis(axis.name) and (@finds_unclear(at, axis) or @finds_resting(at, axis))
    else => @reports_up(at, control)
  }
}

spec fn History.reports_up(self, at: Int, control: Control) -> Bool {
  @calls.get(at) is some(:feed(event)) and is_release(event, control, @calibration(at, control))
}

// Whether some axis's latest declaration names the gamepad button as the same trigger.
pub spec fn History.names_button(self, now: Int, button: Str) -> Bool {
  any name: Text {
    @latest_axis(now, name) is some(axis) and axis.button == button
  }
}

pub spec fn History.calibration(self, now: Int, control: Control) -> Axis? {
  if control is :axis(name) { @latest_axis(now, name) } else { none }
}

spec fn History.latest_axis(self, now: Int, name: Str) -> Axis? {
  if now <= 0 { return none }
  if @calls.get(now - 1) is some(:set_axis(axis)) and axis.name == name { return axis }
  @latest_axis(now - 1, name)
}

spec fn History.latest_reading(self, now: Int, name: Str) -> F64? {
  if now <= 0 { return none }
  @reading_at(now - 1, name) else @latest_reading(now - 1, name)
}

// Whether the axis has been read since the focus was last lost.
spec fn History.is_current(self, now: Int, name: Str) -> Bool {
  if now <= 0 or @calls.get(now - 1) is some(:feed(:focus_lost)) { return false }
  @reading_at(now - 1, name) is not none or @is_current(now - 1, name)
}

spec fn History.reading_at(self, at: Int, name: Str) -> F64? {
  some(:feed(:axis(moved, reading))) = @calls.get(at) else return none
  if moved == name and reading.is_finite() { reading } else { none }
}

spec fn History.declares(self, slot: Slot) -> Bool {
  any action in @actions {
    action.name == slot.action and 0 <= slot.index < action.defaults.size
  }
}
