// Loads a save that may break the rules, by putting the slots at fault back to their defaults.

part of draft

// Why a salvage put a slot back.
pub type Reason = device | clash | essential

// A slot that's back at its default, and the saved input that it lost.
pub data PutBack { slot: Slot, lost: Input?, reason: Reason }

// Returns the slots that were put back, in the order of the bindings.
internal fn Draft.salvage(edit self, differences: [Binding]) -> List<PutBack> {
  saved = @loaded(differences)
  var bindings = copy saved
  var reasons = List.filled<Reason?>(saved.size, none)
  for at, binding in saved {
    if fits(@columns, binding.slot, binding.input) { continue }
    bindings[at].input = binding.default
    reasons[at] = :device
  }

  // A new fault always involves a slot that the round before put back. Looking only there keeps a
  // long chain of rounds from comparing every pair of slots in each.
  var changed = copy bindings
  while not changed.is_empty() {
    faults = @find_faults(bindings, changed)
    changed.clear()
    for at, fault in faults {
      if fault is none { continue }
      bindings[at].input = bindings[at].default
      reasons[at] = fault
      changed.push(bindings[at])
    }
  }

  @bindings = bindings
  list_put_back(saved, reasons)
}

// Says for each binding why it has to be put back, if it does. It looks only for clashes with the
// changed bindings, and only at what their actions lack.
fn Draft.find_faults(self, bindings: [Binding], changed: [Binding]) -> List<Reason?> {
  var faults = List.filled<Reason?>(bindings.size, none)
  for binding in changed {
    for device in Device.all {
      at = @find_needed(bindings, binding.slot.action, device) else continue
      faults[at] = :essential
    }
  }

  for at, binding in bindings {
    input = binding.input else continue
    if input != binding.default
        and changed.any(other => is_rival(@actions, other, binding.slot, input)) {
      faults[at] = :clash
    }
  }

  faults
}

// If an action needs a device and lacks it, finds its first slot whose default is on that device.
fn Draft.find_needed(self, bindings: [Binding], action: Str, device: Device) -> Int? {
  if not @actions[action].is_essential
      or bindings.any(binding => binding.slot.action == action and @serves(binding.input, device)) {
    return none
  }

  bindings.find_where(binding => binding.slot.action == action and @serves(binding.default, device))
}

// With no columns, any input serves for either device.
fn Draft.serves(self, input: Input?, device: Device) -> Bool {
  input is some(bound) and (@columns.is_empty() or bound.device() == device)
}

fn list_put_back(saved: [Binding], reasons: [Reason?]) -> List<PutBack> {
  var put_back = List<PutBack>()
  for at, binding in saved {
    reason = reasons[at] else continue
    put_back.push(PutBack { slot: binding.slot, lost: binding.input, reason })
  }

  put_back
}
