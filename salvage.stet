// Loads a save that may break the rules, by putting the slots at fault back to their defaults.

part of draft

// Why a salvage put a slot back.
pub type Reason = device | clash | essential

// A slot that's back at its default, and the saved input that it lost.
pub data PutBack { slot: Slot, lost: Input?, reason: Reason }

// Returns the slots that were put back, in the order of the bindings.
internal fn Draft.salvage(edit self, differences: [Binding]) -> List<PutBack> {
  spec wanted = with_saved(old @bindings, differences)

  claim terminates
  claim never panics
  claim is_salvage(wanted, @bindings, result)
  claim every entry in result { @is_justified(entry, wanted) }
  claim if @allows(wanted) { @bindings == wanted }

  saved = @loaded(differences)
  var bindings = copy saved
  var reasons = List.filled<Reason?>(saved.size, none)
  _ = put_back(edit bindings, edit reasons, @find_misfits(saved))

  // A new fault always involves a slot that the round before put back. Looking only there keeps a
  // long chain of rounds from comparing every pair of slots in each.
  var changed = copy bindings
  while not changed.is_empty() {
    invariant @is_progress(saved, bindings, reasons)

    // This is why no fault is left once a round changes nothing.
    invariant @covers_faults(bindings, changed)
    decreases bindings.count(binding => binding.input != binding.default) + Int(changed.size > 0)

    faults = @find_faults(bindings, changed)
    spec before = bindings
    spec earlier_reasons = reasons
    changed = put_back(edit bindings, edit reasons, faults)
    proof round_makes_progress(self, saved, before, earlier_reasons, faults, bindings, reasons)
    proof new_faults_involve_changes(self, before, faults, bindings, changed)
    prove if @allows(saved) { bindings == saved } by { usable_has_no_faults(self, before) }
  }

  proof faultless_is_usable(self, bindings)
  @bindings = bindings
  list_put_back(saved, reasons)
}

// Puts back each binding that has a fault, records why, and returns those bindings.
fn put_back(
  edit bindings: List<Binding>,
  edit reasons: List<Reason?>,
  faults: [Reason?],
) -> List<Binding> {
  proved require bindings.size == faults.size and reasons.size == faults.size
  proved require every at, fault in faults {
    fault is none or bindings[at].input != bindings[at].default
  }

  claim are_put_back(old bindings, faults, bindings)
  claim are_recorded(old reasons, faults, reasons)
  claim lists_changes(bindings, faults, result)
  claim bindings.count(binding => binding.input != binding.default) + result.size
    == (old bindings).count(binding => binding.input != binding.default)

  var changed = List<Binding>()
  for at, fault in faults {
    if fault is none { continue }
    bindings[at].input = bindings[at].default
    reasons[at] = fault
    changed.push(bindings[at])
  }

  changed
}

fn Draft.find_misfits(self, bindings: [Binding]) -> List<Reason?> {
  bindings.map(binding => if fits(@columns, binding.slot, binding.input) { none } else { :device })
}

// Says for each binding why it has to be put back, if it does. It looks only for clashes with the
// changed bindings, and only at what their actions lack.
fn Draft.find_faults(self, bindings: [Binding], changed: [Binding]) -> List<Reason?> {
  proved require @covers_faults(bindings, changed)
  proved require every binding in bindings { @actions.has(binding.slot.action) }

  claim @are_faults(bindings, result)

  var faults = List.filled<Reason?>(bindings.size, none)
  for done, binding in changed {
    invariant every i, fault in faults {
      if (@is_needed(bindings, i, :keyboard) or @is_needed(bindings, i, :gamepad))
          and (any j in 0..done { changed[j].slot.action == bindings[i].slot.action }) {
        fault == :essential
      } else {
        fault is none
      }
    }

    for device in Device.all {
      at = @find_needed(bindings, binding.slot.action, device) else continue
      faults[at] = :essential
    }
  }

  spec needed = faults
  for at, binding in bindings {
    invariant every i in 0..at { faults[i] == @fault(bindings, i) }
    invariant every i in at..faults.size { faults[i] == needed[i] }

    input = binding.input else continue
    if input != binding.default
        and changed.any(other => is_rival(@actions, other, binding.slot, input)) {
      faults[at] = :clash
    }
  }

  faults
}

// If an action needs a device and lacks it, finds its first slot whose default is on that device.
fn Draft.find_needed(self, bindings: [Binding], action: Str, device: Device) -> Int? {
  claim if result is some(at) { 0 <= at < bindings.size }
  claim every at, binding in bindings {
    (result == at) == (binding.slot.action == action and @is_needed(bindings, at, device))
  }

  if not @actions[action].is_essential
      or bindings.any(binding => binding.slot.action == action and @serves(binding.input, device)) {
    return none
  }

  bindings.find_where(binding => binding.slot.action == action and @serves(binding.default, device))
}

// With no columns, any input serves for either device.
fn Draft.serves(self, input: Input?, device: Device) -> Bool {
  claim result == @counts_for(input, device)

  input is some(bound) and (@columns.is_empty() or bound.device() == device)
}

fn list_put_back(saved: [Binding], reasons: [Reason?]) -> List<PutBack> {
  proved require reasons.size == saved.size

  claim every entry: PutBack {
    result.has(entry)
      == any at in 0..saved.size { describes(entry, saved[at]) and reasons[at] == entry.reason }
  }

  var entries = List<PutBack>()
  for at, binding in saved {
    reason = reasons[at] else continue
    entries.push(PutBack { slot: binding.slot, lost: binding.input, reason })
  }

  entries
}

// The claims are written in these terms.

// Whether each slot has its saved input or its default, and the entries are for exactly those that
// lost their saved input.
pub spec fn is_salvage(saved: [Binding], bindings: [Binding], entries: [PutBack]) -> Bool {
  bindings.size == saved.size
    and (every at, was in saved {
      bindings[at].input == was.input
        or (bindings[at].input == was.default and any entry in entries { describes(entry, was) })
    })
    and every entry in entries {
      any at in 0..saved.size {
        describes(entry, saved[at]) and bindings[at].input != saved[at].input
      }
    }
}

spec fn describes(entry: PutBack, saved: Binding) -> Bool {
  entry.slot == saved.slot and entry.lost == saved.input
}

// Whether the save gives grounds for an entry's reason.
pub spec fn Draft.is_justified(self, entry: PutBack, saved: [Binding]) -> Bool {
  is_misfit = is_wrong_device(@columns, entry.slot.index, entry.lost)
  match entry.reason {
    :device => is_misfit
    :essential => not is_misfit and is_essential(@actions, entry.slot)
    :clash => not is_misfit and entry.lost is not none and any other in saved {
      other.slot != entry.slot
        and (other.input == entry.lost or other.default == entry.lost)
        and not never_together(@actions, other.slot.action, entry.slot.action)
    }
  }
}

// Why a round has to put a binding back, judged from all of the bindings.
spec fn Draft.fault(self, bindings: [Binding], at: Int) -> Reason? {
  binding = bindings.get(at) else return none
  if binding.input != binding.default
      and (any other in bindings { bindings_clash(@actions, other, binding) }) {
    return :clash
  }

  if @is_needed(bindings, at, :keyboard) or @is_needed(bindings, at, :gamepad) {
    :essential
  } else {
    none
  }
}

// Whether an essential action lacks the device, and this is its first slot whose default is on it.
spec fn Draft.is_needed(self, bindings: [Binding], at: Int, device: Device) -> Bool {
  binding = bindings.get(at) else return false
  action = binding.slot.action
  is_essential(@actions, binding.slot)
    and @counts_for(binding.default, device)
    and every i, other in bindings {
      if other.slot.action == action {
        not @counts_for(other.input, device) and (i >= at or not @counts_for(other.default, device))
      }
    }
}

spec fn Draft.counts_for(self, input: Input?, device: Device) -> Bool {
  if @columns.is_empty() { input is not none } else { is_on(input, device) }
}

// Whether every fault involves one of the changed bindings.
spec fn Draft.covers_faults(self, bindings: [Binding], changed: [Binding]) -> Bool {
  (every each in changed { bindings.has(each) })
    and (every binding in bindings {
      every other in bindings {
        if binding.input != binding.default and bindings_clash(@actions, other, binding) {
          changed.has(other)
        }
      }
    })
    and every at, binding in bindings {
      if @is_needed(bindings, at, :keyboard) or @is_needed(bindings, at, :gamepad) {
        any each in changed { each.slot.action == binding.slot.action }
      }
    }
}
