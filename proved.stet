// The spec's promises, stated about the calls that a settings page makes. This file is only here
// for its proofs.

import ./axes { is_near_rest, is_pushed }
import ./draft {
  has_declared_slots, has_device, is_bound, is_on, is_wrong_device, only_inputs_differ,
  share_no_mode, slots_stay_declared, with_saved,
}
import ./history { Call, History, make_call }
import ./listener { Listener, involves, is_press, is_release }
import ./rebind {
  Action, Axis, Binding, Column, Control, Device, Event, Input, LoneModifiers, ModifierKey, Outcome,
  Session, Slot, Stage,
}

// The input that the prompt picked out. One that's turned away counts, so a law that says a control
// isn't captured also says that it isn't turned away.
spec fn answer(outcome: Outcome) -> Input? {
  match outcome {
    :ignored => none
    :bound(input) | :turned_away(input, _) => input
    :clash(clash) => clash.input
  }
}

spec fn captures(outcome: Outcome, control: Control) -> Bool {
  answer(outcome) is some(input) and involves(input, control)
}

// After any calls, a control that opened a prompt isn't captured until that press has ended.
pub fn opening_press_is_ignored(history: History, event: Event) -> Outcome {
  claim if succeeds {
    every control: Control {
      if history.is_opening(history.calls.size, control) { not captures(result, control) }
    }
  }

  var session = history.replay()
  session.feed(event)
}

// The same for an axis, without History's terms. Whatever came before, the `latest` event leaves it
// possible that the opening push isn't full yet. However long the axis then wavers, before its full
// push or after, the prompt stays open until it has come back to rest.
pub fn opening_push_is_ignored(
  edit session: Session,
  latest: Event,
  axis: Axis,
  is_calibrated_first: Bool,
  slot: Slot,
  beginning: [F64],
  remainder: [F64],
) {
  proved require latest is :focus_lost or is_short_of_push(latest, axis)
  proved require every reading in beginning { not is_pushed(axis, reading) }
  proved require every reading in remainder { not is_near_rest(axis, reading) }

  claim if succeeds { session.stage == :listening(slot) }

  _ = session.feed(latest)
  if is_calibrated_first { session.set_axis(axis) }
  session.open(slot, opened_by: [:axis(axis.name)])
  if not is_calibrated_first { session.set_axis(axis) }
  for reading in beginning {
    invariant is_ignoring_axis(session, slot, axis)
      and not session.listener.held.has(:axis(axis.name))

    _ = session.feed(:axis(axis.name, reading))
  }

  for reading in remainder {
    invariant is_ignoring_axis(session, slot, axis)

    _ = session.feed(:axis(axis.name, reading))
  }
}

spec fn is_short_of_push(event: Event, axis: Axis) -> Bool {
  event is :axis(name, reading)
    and name == axis.name
    and reading.is_finite()
    and not is_pushed(axis, reading)
}

spec fn is_ignoring_axis(session: Session, slot: Slot, axis: Axis) -> Bool {
  session.stage == :listening(slot)
    and session.listener.opening.has(:axis(axis.name))
    and session.listener.axes.declared.get(axis.name) is some(known)
    and identical(known, axis)
}

// After any calls, a gamepad button that opened the prompt along with an axis isn't captured until
// its wait has ended.
pub fn waiting_button_is_ignored(history: History, event: Event) -> Outcome {
  claim if succeeds and answer(result) is some(:button(name)) {
    not history.is_waiting(history.calls.size, name)
  }

  var session = history.replay()
  session.feed(event)
}

// The same without History's terms. Whatever came before, and whatever is fed meanwhile, a trigger
// that stays away from rest doesn't answer the prompt that it opened, as a button or as an axis.
pub fn flickering_trigger_is_ignored(
  edit session: Session,
  axis: Axis,
  reading: F64,
  slot: Slot,
  opened_by: [Control],
  meanwhile: [Event],
  last: Event,
) -> Outcome {
  proved require reading.is_finite() and not is_near_rest(axis, reading)
  proved require opened_by.has(:axis(axis.name))
  proved require every event in meanwhile { not is_release(event, :axis(axis.name), axis) }

  claim if succeeds { not captures(result, :axis(axis.name)) }
  claim if succeeds and answer(result) is some(:button(name)) { not opened_by.has(:button(name)) }

  session.set_axis(axis)
  _ = session.feed(:axis(axis.name, reading))
  session.open(slot, opened_by)
  for event in meanwhile {
    invariant is_mid_pull(session.listener, axis, opened_by)

    spec before = session.listener
    _ = session.feed(event)
    proof wait_goes_on(before, session.listener, event, axis, opened_by)
  }

  session.feed(last)
}

spec fn is_mid_pull(listener: Listener, axis: Axis, opened_by: [Control]) -> Bool {
  identical(listener.axes.declared.get(axis.name), some(axis))
    and listener.axes.is_away(axis.name)
    and listener.opening.has(:axis(axis.name))
    and listener.wait.axis_names.has(axis.name)
    and every name: Text {
      listener.wait.buttons.has(name) == opened_by.has(:button(name))
    }
}

proof fn wait_goes_on(
  before: Listener,
  after: Listener,
  event: Event,
  axis: Axis,
  opened_by: [Control],
) {
  require is_mid_pull(before, axis, opened_by)
  require after.wait.axis_names == before.wait.axis_names, after.axes.is_away(axis.name)
  require every name: Text {
    after.wait.has_followed(before.wait, event, after.axes, name)
  }

  claim every name: Text {
    after.wait.buttons.has(name) == before.wait.buttons.has(name)
  }
}

// After any calls, a gamepad button that's named as an axis's trigger isn't captured.
pub fn named_button_is_ignored(history: History, event: Event) -> Outcome {
  claim if succeeds and answer(result) is some(:button(name)) {
    not history.names_button(history.calls.size, name)
  }

  var session = history.replay()
  session.feed(event)
}

// The harm that this prevents. Whatever came before, and whatever prompts open meanwhile, a trigger
// doesn't answer twice, as a button or as an axis, unless it comes back to rest in between.
pub fn one_pull_answers_once(
  edit session: Session,
  axis: Axis,
  first: Event,
  meanwhile: [Call],
  last: Event,
) -> (Outcome, Outcome) {
  proved require identical(session.listener.axes.declared.get(axis.name), some(axis))
  proved require every call in meanwhile { not interrupts_pull(call, axis) }

  claim not (captures_trigger(result.0, axis) and captures_trigger(result.1, axis))

  outcome = session.feed(first)
  for call in meanwhile {
    invariant identical(session.listener.axes.declared.get(axis.name), some(axis))
    invariant if captures_trigger(outcome, axis) {
      session.listener.held.has(:axis(axis.name)) or session.listener.stale.has(:axis(axis.name))
    }

    make_call(edit session, call) catch _ { continue }
  }

  (outcome, session.feed(last))
}

spec fn interrupts_pull(call: Call, axis: Axis) -> Bool {
  (call is :feed(event) and is_release(event, :axis(axis.name), axis))
    or (call is :set_axis(declared) and declared.name == axis.name)
}

spec fn captures_trigger(outcome: Outcome, axis: Axis) -> Bool {
  captures(outcome, :axis(axis.name))
    or (axis.button is some(name) and captures(outcome, :button(name)))
}

// A chord has just the modifiers that are down and aren't part of an opening press.
pub fn chord_leaves_out_openers(history: History, event: Event) -> Outcome {
  claim if succeeds and answer(result) is some(:key(_, chord) | :mouse(_, chord)) {
    chord.control == (modifies(history, :left_control) or modifies(history, :right_control))
      and chord.alt == (modifies(history, :left_alt) or modifies(history, :right_alt))
      and chord.shift == (modifies(history, :left_shift) or modifies(history, :right_shift))
      and chord.meta == (modifies(history, :left_meta) or modifies(history, :right_meta))
  }

  var session = history.replay()
  session.feed(event)
}

spec fn modifies(history: History, modifier: ModifierKey) -> Bool {
  now = history.calls.size
  history.is_down(now, :modifier(modifier)) and not history.is_opening(now, :modifier(modifier))
}

// Whatever opened earlier prompts, a chord never loses a modifier that was pressed at this one.
pub fn chord_keeps_new_modifier(
  history: History,
  slot: Slot,
  opened_by: [Control],
  modifier: ModifierKey,
  event: Event,
) -> Outcome {
  claim if succeeds
      and not history.is_down(history.calls.size, :modifier(modifier))
      and not opened_by.has(:modifier(modifier))
      and answer(result) is some(:key(_, chord) | :mouse(_, chord)) {
    match modifier {
      :left_control | :right_control => chord.control
      :left_alt | :right_alt => chord.alt
      :left_shift | :right_shift => chord.shift
      :left_meta | :right_meta => chord.meta
    }
  }

  var session = history.replay()
  session.open(slot, opened_by)
  _ = session.feed(:modifier(modifier, :down))

  // The new press is down and isn't an opening one, which is all that a chord asks of it.
  prove if not history.is_down(history.calls.size, :modifier(modifier))
      and not opened_by.has(:modifier(modifier)) {
    session.listener.held.has(:modifier(modifier))
      and not session.listener.opening.has(:modifier(modifier))
  }

  session.feed(event)
}

// A control that was already down when a prompt opened isn't captured until it has come up.
pub fn earlier_press_is_ignored(history: History, event: Event) -> Outcome {
  claim if succeeds {
    every control: Control {
      if history.is_stale(history.calls.size, control) { not captures(result, control) }
    }
  }

  // Nor is a repeat. A modifier is left out, since it's down until the release that captures it.
  claim if succeeds {
    every control: Control {
      if history.is_down(history.calls.size, control) and control is not :modifier(_) {
        not captures(result, control)
      }
    }
  }

  var session = history.replay()
  session.feed(event)
}

// An axis is captured only by a reading of its own that, by its latest calibration, isn't near its
// resting value and is a full push.
pub fn resting_axis_is_ignored(history: History, event: Event) -> Outcome {
  claim if succeeds and answer(result) is some(:axis(name, direction)) {
    event is :axis(moved, reading)
      and moved == name
      and history.calibration(history.calls.size, :axis(name)) is some(axis)
      and not is_near_rest(axis, reading)
      and is_pushed(axis, reading)
      and (direction == :positive) == (reading > axis.rest)
  }

  var session = history.replay()
  session.feed(event)
}

// Any other press of a key, a button or an axis answers the prompt, if one is open, and nothing
// else captures one. This returns the stage before the event, and what came of it.
pub fn new_press_is_captured(history: History, event: Event) -> (Stage, Outcome) {
  claim if succeeds {
    every control: Control {
      if control is not :modifier(_) {
        captures(result.1, control)
          == (is_new_press(history, event, control) and result.0 is :listening(_))
      }
    }
  }

  var session = history.replay()
  stage = session.stage
  (stage, session.feed(event))
}

spec fn is_new_press(history: History, event: Event, control: Control) -> Bool {
  now = history.calls.size
  is_press(event, control, history.calibration(now, control))
    and not history.is_down(now, control)
    and not history.is_opening(now, control)
    and not history.is_stale(now, control)
    and not (control is :button(name) and history.is_waiting(now, name))
    and not (control is :button(name) and history.names_button(now, name))
}

// Whatever came before, a key or a button that's released and then pressed answers the prompt,
// unless it's a gamepad button that an axis names, or one whose wait hasn't ended. The next
// law covers the second.
pub fn no_button_is_locked_out(edit session: Session, release: Event, press: Event) -> Outcome {
  claim every control: Control {
    if is_release(release, control, none)
        and is_press(press, control, none)
        and control is not :modifier(_)
        and not (control is :button(name) and (old session).listener.wait.buttons.has(name))
        and not (control is :button(name) and (old session).listener.axes.names_button(name)) {
      captures(result, control) == (old session.stage is :listening(_))
    }
  }

  _ = session.feed(release)
  session.feed(press)
}

// Whatever came before, a gamepad button's press answers the prompt once the button has come up and
// the axes that opened the prompt have been read at rest, in any order, unless an axis names it.
pub fn no_trigger_is_locked_out(
  edit session: Session,
  button: Str,
  letting_go: [Event],
) -> Outcome {
  proved require letting_go.has(:button(button, :up))
  proved require every name in session.listener.wait.axis_names {
    if session.listener.axes.is_away(name) {
      any event in letting_go {
        is_release(event, :axis(name), session.listener.axes.declared.get(name))
      }
    }
  }

  proved require every event in letting_go {
    event == :button(button, :up)
      or (event is :axis(name, _)
        and is_release(event, :axis(name), session.listener.axes.declared.get(name)))
  }

  claim captures(result, :button(button))
    == (old session.stage is :listening(_) and not (old session).listener.axes.names_button(button))

  spec before = session.listener
  for done, event in letting_go {
    invariant session.stage == old session.stage
    invariant identical(session.listener.axes.declared, before.axes.declared)
    invariant session.listener.wait.axis_names == before.wait.axis_names
    invariant every name in before.wait.axis_names {
      if session.listener.axes.is_away(name) {
        any at in done..letting_go.size {
          is_release(letting_go[at], :axis(name), before.axes.declared.get(name))
        }
      }
    }

    invariant is_let_go(session.listener, button)
      or any at in done..letting_go.size { letting_go[at] == :button(button, :up) }

    _ = session.feed(event)
  }

  session.feed(:button(button, :down))
}

// Whether the button is up, and only an axis that's away from rest can be holding it back.
spec fn is_let_go(listener: Listener, button: Str) -> Bool {
  not listener.held.has(:button(button))
    and not listener.opening.has(:button(button))
    and not listener.stale.has(:button(button))
    and if listener.wait.buttons.get(button) is some(motion) {
      motion == :up and any name in listener.wait.axis_names { listener.axes.is_away(name) }
    } else {
      true
    }
}

// Whatever came before, a declared axis answers the prompt by its second push, in either direction.
pub fn no_axis_is_locked_out(
  edit session: Session,
  name: Str,
  pushed: F64,
  resting: F64,
) -> (Outcome, Outcome) {
  claim if old session.stage is :listening(_)
      and (old session).listener.axes.declared.get(name) is some(axis)
      and is_pushed(axis, pushed)
      and resting.is_finite()
      and is_near_rest(axis, resting) {
    captures(result.0, :axis(name)) or captures(result.1, :axis(name))
  }

  first = session.feed(:axis(name, pushed))
  _ = session.feed(:axis(name, resting))
  (first, session.feed(:axis(name, pushed)))
}

// A modifier by itself is captured only on its release, and only if the page asked for that.
pub fn lone_modifier_is_noise(history: History, event: Event) -> Outcome {
  claim if succeeds and answer(result) is some(:modifier(modifier)) {
    history.lone_modifiers == :capture and event == :modifier(modifier, :up)
  }

  var session = history.replay()
  session.feed(event)
}

// If the page did ask, a new tap answers the prompt, as long as no other modifier is in use.
pub fn tap_is_captured(history: History, modifier: ModifierKey) -> (Stage, Outcome) {
  claim if succeeds
      and history.lone_modifiers == :capture
      and is_new_press(history, :modifier(modifier, :down), :modifier(modifier))
      and (every other: ModifierKey { not modifies(history, other) }) {
    captures(result.1, :modifier(modifier)) == (result.0 is :listening(_))
  }

  var session = history.replay()
  stage = session.stage
  _ = session.feed(:modifier(modifier, :down))
  prove session.stage == stage
  prove if is_new_press(history, :modifier(modifier, :down), :modifier(modifier))
      and (every other: ModifierKey { not modifies(history, other) }) {
    session.listener.lone == modifier
  }

  (stage, session.feed(:modifier(modifier, :up)))
}

// A modifier's release isn't a tap if something else was newly pressed, or the focus was lost,
// since it was last heard going down.
pub fn spoiled_tap_is_ignored(
  edit session: Session,
  modifier: ModifierKey,
  spoiler: Event,
  later: [Event],
) -> Outcome {
  proved require spoiler is :focus_lost or any control: Control {
    control != :modifier(modifier)
      and is_press(spoiler, control, session.listener.calibration(control))
      and not session.listener.held.has(control)
  }

  proved require every event in later { not is_press(event, :modifier(modifier), none) }

  claim not captures(result, :modifier(modifier))

  _ = session.feed(spoiler)
  for event in later {
    invariant session.listener.lone != modifier

    _ = session.feed(event)
  }

  session.feed(:modifier(modifier, :up))
}

// After any calls, a press of a reserved input is never bound or offered as a clash. If it answers
// the prompt at all, it's turned away as reserved, whatever else is wrong with it.
pub fn reserved_input_is_turned_away(history: History, event: Event) -> Outcome {
  claim if succeeds and answer(result) is some(input) and history.reserved.has(input) {
    result == :turned_away(input, :reserved(input))
  }

  var session = history.replay()
  session.feed(event)
}

// After any calls, accepted or refused, each essential action is bound, and slots have the same
// input only if their actions can't be active together. The slots and their defaults are still the
// ones that were declared.
pub fn bindings_stay_usable(
  actions: [Action],
  lone_modifiers: LoneModifiers,
  columns: [Column],
  reserved: [Input],
  calls: [Call],
) -> List<Binding> {
  claim if succeeds {
    every action in actions {
      if action.is_essential { is_bound(result, action.name) }
    }
  }

  claim if succeeds {
    every a in result {
      every b in result {
        if a.slot != b.slot and a.input is not none and a.input == b.input {
          are_declared_apart(actions, a.slot, b.slot)
        }
      }
    }
  }

  claim if succeeds { has_declared_slots(result, actions) }

  // No slot has an input of the wrong device.
  claim if succeeds {
    every binding in result {
      not is_wrong_device(columns, binding.slot.index, binding.input)
    }
  }

  // With columns, an essential action never loses a device that it came with.
  claim if succeeds and not columns.is_empty() {
    every action in actions {
      every device: Device {
        if action.is_essential and (any input in action.defaults { is_on(input, device) }) {
          has_device(result, action.name, device)
        }
      }
    }
  }

  var session = Session.new(actions, lone_modifiers, columns, reserved)
  spec first = session.draft.bindings
  for call in calls {
    invariant only_inputs_differ(first, session.draft.bindings)
    invariant every action in actions { session.draft.declares(action) }

    make_call(edit session, call) catch _ { continue }
  }

  // The calls change only inputs, so the slots are still those that the session started with.
  proof slots_stay_declared(first, session.draft.bindings, actions)
  session.draft.bindings
}

spec fn are_declared_apart(actions: [Action], a: Slot, b: Slot) -> Bool {
  every first in actions {
    every second in actions {
      if first.name == a.action and second.name == b.action { share_no_mode(first, second) }
    }
  }
}

// A clash never names an action that can't be active together with the one that's being rebound.
pub proof fn exclusive_actions_may_share(session: Session, a: Action, b: Action) {
  require session.draft.declares(a), session.draft.declares(b), share_no_mode(a, b)

  claim if session.stage is :deciding(clash) and clash.slot.action == a.name {
    clash.rivals.size > 0 and every rival in clash.rivals { rival.action != b.name }
  }
}

// Wherever it stands in a save, and whatever its input, a slot that doesn't exist changes nothing
// about what the rest gives. A restore's claims say that it goes by that alone.
pub proof fn missing_slot_changes_nothing(
  session: Session,
  before: [Binding],
  missing: Binding,
  after: [Binding],
) {
  require not session.draft.has(missing.slot)

  claim with_saved(session.draft.bindings, before + [missing] + after)
    == with_saved(session.draft.bindings, before + after)

  if not after.is_empty() {
    missing_slot_changes_nothing(session, before, missing, after[..after.size - 1])
  }
}
