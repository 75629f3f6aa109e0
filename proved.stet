// The spec's promises, stated about the calls that a settings page makes. This file is only here
// for its proofs.

import ./draft { has_declared_slots, is_bound, share_no_mode }
import ./history { Call, make_call }
import ./listener { involves, is_near_rest, is_release }
import ./rebind {
  Action, Axis, Binding, Control, Event, Input, LoneModifiers, Outcome, Session, Slot,
}

spec fn captures(outcome: Outcome, control: Control) -> Bool {
  match outcome {
    :ignored => false
    :bound(input) => involves(input, control)
    :clash(clash) => involves(clash.input, control)
  }
}

// A control that opened the prompt is captured only if an earlier event has released it.
pub fn opening_press_is_ignored(
  edit session: Session,
  slot: Slot,
  opened_by: [Control],
  earlier: [Event],
  last: Event,
) -> Outcome {
  claim if succeeds {
    every opener in opened_by {
      if captures(result, opener) {
        any event in earlier {
          is_release(event, opener, (old session).listener.calibration(opener))
        }
      }
    }
  }

  session.open(slot, opened_by)
  for event in earlier {
    invariant identical(session.listener.axes, (old session).listener.axes)
    invariant every opener in opened_by {
      session.listener.openers.has(opener) or any each in earlier {
        is_release(each, opener, (old session).listener.calibration(opener))
      }
    }

    _ = session.feed(event)
  }

  session.feed(last)
}

// An axis is captured only by a reading of its own that isn't near its resting value.
pub fn resting_axis_is_ignored(
  edit session: Session,
  axis: Axis,
  slot: Slot,
  opened_by: [Control],
  earlier: [Event],
  last: Event,
) -> Outcome {
  claim if succeeds and captures(result, :axis(axis.name)) {
    last is :axis(name, reading) and name == axis.name and not is_near_rest(axis, reading)
  }

  session.set_axis(axis)
  session.open(slot, opened_by)
  for event in earlier {
    invariant session.listener.axes.get(axis.name) is some(known) and identical(known, axis)

    _ = session.feed(event)
  }

  session.feed(last)
}

// Whatever came before, a key that's released and then pressed answers the prompt.
pub fn new_press_is_captured(edit session: Session, name: Str) -> Outcome {
  claim captures(result, :key(name)) == (old session.stage is :listening(_))

  _ = session.feed(:key(name, :up))
  session.feed(:key(name, :down))
}

// After any calls, accepted or refused, each essential action is bound, and slots have the same
// input only if their actions can't be active together. The slots and their defaults are still the
// ones that were declared.
pub fn bindings_stay_usable(
  actions: [Action],
  lone_modifiers: LoneModifiers,
  calls: [Call],
) -> List<Binding> {
  claim if succeeds {
    every action in actions {
      if action.is_essential { is_bound(result, action.name) }
    }
  }

  claim if succeeds {
    every a in result {
      every b in result {
        if a.slot != b.slot and a.input is not none and a.input == b.input {
          are_declared_apart(actions, a.slot, b.slot)
        }
      }
    }
  }

  claim if succeeds { has_declared_slots(result, actions) }

  var session = Session.new(actions, lone_modifiers)
  for call in calls {
    invariant has_declared_slots(session.draft.bindings, actions)
    invariant every action in actions { session.draft.declares(action) }

    make_call(edit session, call) catch _ { continue }
  }

  session.draft.bindings
}

spec fn are_declared_apart(actions: [Action], a: Slot, b: Slot) -> Bool {
  every first in actions {
    every second in actions {
      if first.name == a.action and second.name == b.action { share_no_mode(first, second) }
    }
  }
}

// A clash never names an action that can't be active together with the one that's being rebound.
pub proof fn exclusive_actions_may_share(session: Session, a: Action, b: Action) {
  require session.draft.declares(a), session.draft.declares(b), share_no_mode(a, b)

  claim if session.stage is :deciding(clash) and clash.slot.action == a.name {
    clash.rivals.size > 0 and every rival in clash.rivals { rival.action != b.name }
  }
}
