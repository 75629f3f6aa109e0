// Shows, one call at a time, that the listener's records agree with the history.

part of history

fn History.make_next_call(self, now: Int, edit session: Session) {
  proved require 0 <= now < @calls.size and @is_followed_by(now, session.listener)
  proved require every slot: Slot { session.draft.has(slot) == @declares(slot) }

  claim @is_followed_by(now + 1, session.listener)
  claim every slot: Slot { session.draft.has(slot) == @declares(slot) }
  claim session.reserved == old session.reserved

  call = @calls[now]
  spec before = session.listener
  make_call(edit session, call) catch _ {}

  // The listener's own claims say what the call did to each control.
  prove every control: Control { @has_taken(call, before, session.listener, control) }
  prove every control: Control { @agrees_on(now + 1, session.listener, control) } by {
    // A call changes the control's records in just the way that it changes the history's terms.
    call_is_step(self, now, before, session.listener, control)
  }

  // Only a prompt that opens changes which axes a button waits for.
  prove every name: Text {
    session.listener.wait.axis_names.has(name) == @latest_opened_by(now + 1).has(:axis(name))
  }

  // A button's wait goes by the latest readings, so those have to agree first.
  prove @agrees_on_latest(now + 1, session.listener)

  // The listener's own claims say what the call did to each wait.
  prove every button: Text { @has_taken_wait(call, before, session.listener, button) }

  prove every button: Text { @agrees_on_wait(now + 1, session.listener, button) } by {
    wait_stays_agreed(self, now, before, session.listener, button)
  }
}

spec fn History.has_taken(
  self,
  call: Call,
  before: Listener,
  after: Listener,
  control: Control,
) -> Bool {
  match call {
    :set_axis(axis) => after.has_calibrated(before, axis, control)
    :open(slot, opened_by) if @declares(slot) => after.has_opened(before, opened_by, control)
    :feed(event) => after.has_heard(before, event, control)
    else => identical(after, before)
  }
}

proof fn call_is_step(
  history: History,
  now: Int,
  before: Listener,
  after: Listener,
  control: Control,
) {
  require 0 <= now < history.calls.size, history.is_followed_by(now, before)
  require history.has_taken(history.calls[now], before, after, control)

  claim history.is_step(now, before, after, control)
}

// How one call changes what's recorded of a control.
spec fn History.is_step(
  self,
  now: Int,
  before: Listener,
  after: Listener,
  control: Control,
) -> Bool {
  stays_held = before.held.has(control) and not @lifts(now, control)
  stays_opening = before.opening.has(control) and not @ends_press(now, control)
  stays_stale = before.stale.has(control) and not @reports_up(now, control)

  after.held.has(control) == (stays_held or @puts_down(now, control))
    and after.opening.has(control) == (stays_opening or @opens_by(now, control))
    and after.stale.has(control) == (stays_stale or @finds_down(now, control))
}

spec fn History.has_taken_wait(
  self,
  call: Call,
  before: Listener,
  after: Listener,
  button: Str,
) -> Bool {
  match call {
    :open(slot, opened_by) if @declares(slot) =>
      after.wait.buttons.get(button) == first_motion(opened_by, button)
    :feed(event) => after.wait.has_followed(before.wait, event, after.axes, button)
    else => after.wait.buttons.get(button) == before.wait.buttons.get(button)
  }
}

proof fn wait_stays_agreed(
  history: History,
  now: Int,
  before: Listener,
  after: Listener,
  button: Str,
) {
  require 0 <= now < history.calls.size, history.agrees_on_wait(now, before, button)
  require history.agrees_on_latest(now + 1, after)
  require history.has_taken_wait(history.calls[now], before, after, button)

  claim history.agrees_on_wait(now + 1, after, button)

  // The wait keeps only the axes of the list that opened the prompt, and only they can be away.
  prove (every name in after.wait.axis_names { not after.axes.is_away(name) })
    == every control in history.latest_opened_by(now + 1) { not history.is_away(now + 1, control) }
}

proof fn slot_is_declared(history: History, draft: Draft, slot: Slot) {
  require has_declared_slots(draft.bindings, history.actions)

  claim draft.has(slot) == history.declares(slot)

  prove every action in history.actions {
    if 0 <= slot.index < action.defaults.size { has_slot(draft.bindings, action.name, slot.index) }
  }
}
