// The terms that a salvage's claims are written in. They share no code with what they check.

part of draft

// Whether each slot has its saved input or its default, and the entries are for exactly those that
// lost their saved input.
pub spec fn is_salvage(saved: [Binding], bindings: [Binding], entries: [PutBack]) -> Bool {
  bindings.size == saved.size
    and (every at, was in saved {
      bindings[at].input == was.input
        or (bindings[at].input == was.default and any entry in entries { describes(entry, was) })
    })
    and every entry in entries {
      any at in 0..saved.size {
        describes(entry, saved[at]) and bindings[at].input != saved[at].input
      }
    }
}

spec fn describes(entry: PutBack, saved: Binding) -> Bool {
  entry.slot == saved.slot and entry.lost == saved.input
}

// Whether the save gives grounds for an entry's reason.
pub spec fn Draft.is_justified(self, entry: PutBack, saved: [Binding]) -> Bool {
  is_misfit = is_wrong_device(@columns, entry.slot.index, entry.lost)
  match entry.reason {
    :device => is_misfit
    :essential => not is_misfit and is_essential(@actions, entry.slot)
    :clash => not is_misfit and entry.lost is not none and any other in saved {
      other.slot != entry.slot
        and (other.input == entry.lost or other.default == entry.lost)
        and not never_together(@actions, other.slot.action, entry.slot.action)
    }
  }
}

// Why a round has to put a binding back, judged from all of the bindings.
spec fn Draft.fault(self, bindings: [Binding], at: Int) -> Reason? {
  binding = bindings.get(at) else return none
  if binding.input != binding.default
      and (any other in bindings { bindings_clash(@actions, other, binding) }) {
    return :clash
  }

  if @is_needed(bindings, at, :keyboard) or @is_needed(bindings, at, :gamepad) {
    :essential
  } else {
    none
  }
}

// Whether an essential action lacks the device, and this is its first slot whose default is on it.
spec fn Draft.is_needed(self, bindings: [Binding], at: Int, device: Device) -> Bool {
  binding = bindings.get(at) else return false
  action = binding.slot.action
  is_essential(@actions, binding.slot)
    and @counts_for(binding.default, device)
    and every i, other in bindings {
      if other.slot.action == action {
        not @counts_for(other.input, device) and (i >= at or not @counts_for(other.default, device))
      }
    }
}

// Whether this is the action's first slot whose default would meet the need.
spec fn is_first_to_meet(need: Need, action: Str, bindings: [Binding], at: Int) -> Bool {
  0 <= at < bindings.size and every i in 0..=at {
    would_meet = match need {
      :any_input => bindings[i].default is not none
      :input_on(device) => is_on(bindings[i].default, device)
    }

    (bindings[i].slot.action == action and would_meet) == (i == at)
  }
}

spec fn Draft.counts_for(self, input: Input?, device: Device) -> Bool {
  if @columns.is_empty() { input is not none } else { is_on(input, device) }
}

// Whether every fault involves one of the changed bindings.
spec fn Draft.covers_faults(self, bindings: [Binding], changed: [Binding]) -> Bool {
  (every each in changed { bindings.has(each) })
    and (every binding in bindings {
      every other in bindings {
        if binding.input != binding.default and bindings_clash(@actions, other, binding) {
          changed.has(other)
        }
      }
    })
    and every at, binding in bindings {
      if @is_needed(bindings, at, :keyboard) or @is_needed(bindings, at, :gamepad) {
        any each in changed { each.slot.action == binding.slot.action }
      }
    }
}
