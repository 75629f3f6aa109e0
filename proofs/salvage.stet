// Shows, one round at a time, that a salvage ends with bindings that keep the rules.

part of draft

// Whether each binding fits its column, and is either as saved or was put back on good grounds.
spec fn Draft.is_progress(self, saved: [Binding], bindings: [Binding], reasons: [Reason?]) -> Bool {
  bindings.size == saved.size and reasons.size == saved.size and every at, was in saved {
    if reasons[at] is some(reason) {
      bindings[at] == Binding { ..was, input: was.default }
        and was.input != was.default
        and @is_justified(PutBack { slot: was.slot, lost: was.input, reason }, saved)
    } else {
      bindings[at] == was and not is_wrong_device(@columns, was.slot.index, was.input)
    }
  }
}

spec fn Draft.are_faults(self, bindings: [Binding], faults: [Reason?]) -> Bool {
  faults.size == bindings.size and every at, fault in faults { fault == @fault(bindings, at) }
}

spec fn are_put_back(before: [Binding], faults: [Reason?], after: [Binding]) -> Bool {
  after.size == before.size and faults.size == before.size and every at, was in before {
    after[at] == if faults[at] is none { was } else { Binding { ..was, input: was.default } }
  }
}

spec fn are_recorded(before: [Reason?], faults: [Reason?], after: [Reason?]) -> Bool {
  after.size == before.size
    and faults.size == before.size
    and every at, fault in faults { after[at] == (fault else before[at]) }
}

spec fn lists_changes(bindings: [Binding], faults: [Reason?], changed: [Binding]) -> Bool {
  faults.size == bindings.size
    and (every each in changed { bindings.has(each) })
    and every at, fault in faults { fault is none or changed.has(bindings[at]) }
}

proof fn round_makes_progress(
  draft: Draft,
  saved: [Binding],
  before: [Binding],
  earlier_reasons: [Reason?],
  faults: [Reason?],
  after: [Binding],
  reasons: [Reason?],
) {
  require draft.is_progress(saved, before, earlier_reasons), draft.are_faults(before, faults)
  require are_put_back(before, faults, after), are_recorded(earlier_reasons, faults, reasons)

  claim draft.is_progress(saved, after, reasons)
}

proof fn new_faults_involve_changes(
  draft: Draft,
  before: [Binding],
  faults: [Reason?],
  after: [Binding],
  changed: [Binding],
) {
  require draft.are_faults(before, faults), are_put_back(before, faults, after)
  require lists_changes(after, faults, changed)

  claim draft.covers_faults(after, changed)
}

proof fn usable_has_no_faults(draft: Draft, bindings: [Binding]) {
  require draft.allows(bindings)

  claim every at in 0..bindings.size { draft.fault(bindings, at) is none }
}

proof fn faultless_is_usable(draft: Draft, bindings: [Binding]) {
  require only_inputs_differ(draft.bindings, bindings), draft.covers_faults(bindings, [])

  claim binds_essentials(draft.actions, bindings)
  claim keeps_devices(draft.actions, draft.columns, bindings)
  claim has_no_clash(draft.actions, bindings)

  prove every binding in bindings {
    draft.is_served(bindings, binding, :keyboard) and draft.is_served(bindings, binding, :gamepad)
  } by {
    no_device_is_lacking(draft, bindings, binding, :keyboard)
    no_device_is_lacking(draft, bindings, binding, :gamepad)
  }
}

// Whether the binding's action has the device, if this default makes the action need it.
spec fn Draft.is_served(self, bindings: [Binding], binding: Binding, device: Device) -> Bool {
  not is_essential(@actions, binding.slot)
    or not @counts_for(binding.default, device)
    or any other in bindings {
      other.slot.action == binding.slot.action and @counts_for(other.input, device)
    }
}

proof fn no_device_is_lacking(draft: Draft, bindings: [Binding], binding: Binding, device: Device) {
  require bindings.has(binding)
  require every at in 0..bindings.size { not draft.is_needed(bindings, at, device) }

  claim draft.is_served(bindings, binding, device)
}

// Whether a slot is needed for a device exactly if it's the first to meet one of the unmet needs.
spec fn Draft.agrees_on_need(
  self,
  bindings: [Binding],
  at: Int,
  action: Str,
  unmet: [Need],
) -> Bool {
  binding = bindings.get(at) else return true
  (binding.slot.action == action
      and (@is_needed(bindings, at, :keyboard) or @is_needed(bindings, at, :gamepad)))
    == any need in unmet { is_first_to_meet(need, action, bindings, at) }
}

proof fn needed_slot_meets_a_need(
  draft: Draft,
  bindings: [Binding],
  at: Int,
  action: Str,
  unmet: [Need],
) {
  require 0 <= at < bindings.size,
    draft.actions.has(action),
    defaults_agree(draft.actions, bindings)
  require every need: Need {
    unmet.has(need) == is_unmet(need, draft.actions[action], draft.columns, bindings)
  }

  claim draft.agrees_on_need(bindings, at, action, unmet)

  if bindings[at].slot.action != action { return }
  prove if draft.is_needed(bindings, at, :keyboard) or draft.is_needed(bindings, at, :gamepad) {
    if draft.columns.is_empty() {
      unmet.has(:any_input) and is_first_to_meet(:any_input, action, bindings, at)
    } else if draft.is_needed(bindings, at, :keyboard) {
      unmet.has(:input_on(:keyboard))
        and is_first_to_meet(:input_on(:keyboard), action, bindings, at)
    } else {
      unmet.has(:input_on(:gamepad)) and is_first_to_meet(:input_on(:gamepad), action, bindings, at)
    }
  }
}
