// Loads a save that may break the rules, by putting the slots at fault back to their defaults.

part of draft

// Why a salvage put a slot back.
pub type Reason = device | clash | essential

// A slot that's back at its default, and the saved input that it lost.
pub data PutBack { slot: Slot, lost: Input?, reason: Reason }

// Returns the slots that were put back, in the order of the bindings.
internal fn Draft.salvage(edit self, differences: [Binding]) -> List<PutBack> {
  spec wanted = with_saved(old @bindings, differences)

  claim terminates
  claim never panics
  claim is_salvage(wanted, @bindings, result)
  claim every entry in result { @is_justified(entry, wanted) }
  claim if @allows(wanted) { @bindings == wanted }

  saved = @loaded(differences)
  var bindings = copy saved
  var reasons = List.filled<Reason?>(saved.size, none)
  _ = put_back(edit bindings, edit reasons, @find_misfits(saved))

  // A new fault always involves a slot that the round before put back. Looking only there keeps a
  // long chain of rounds from comparing every pair of slots in each.
  var changed = copy bindings
  while not changed.is_empty() {
    invariant @is_progress(saved, bindings, reasons)

    // This is why no fault is left once a round changes nothing.
    invariant @covers_faults(bindings, changed)
    decreases bindings.count(binding => binding.input != binding.default) + Int(changed.size > 0)

    faults = @find_faults(bindings, changed)
    spec before = bindings
    spec earlier_reasons = reasons
    changed = put_back(edit bindings, edit reasons, faults)
    proof round_makes_progress(self, saved, before, earlier_reasons, faults, bindings, reasons)
    proof new_faults_involve_changes(self, before, faults, bindings, changed)
    prove if @allows(saved) { bindings == saved } by { usable_has_no_faults(self, before) }
  }

  proof faultless_is_usable(self, bindings)
  @bindings = bindings
  list_put_back(saved, reasons)
}

// Puts back each binding that has a fault, records why, and returns those bindings.
fn put_back(
  edit bindings: List<Binding>,
  edit reasons: List<Reason?>,
  faults: [Reason?],
) -> List<Binding> {
  proved require bindings.size == faults.size and reasons.size == faults.size
  proved require every at, fault in faults {
    fault is none or bindings[at].input != bindings[at].default
  }

  claim are_put_back(old bindings, faults, bindings)
  claim are_recorded(old reasons, faults, reasons)
  claim lists_changes(bindings, faults, result)
  claim bindings.count(binding => binding.input != binding.default) + result.size
    == (old bindings).count(binding => binding.input != binding.default)

  var changed = List<Binding>()
  for at, fault in faults {
    if fault is none { continue }
    bindings[at].input = bindings[at].default
    reasons[at] = fault
    changed.push(bindings[at])
  }

  changed
}

fn Draft.find_misfits(self, bindings: [Binding]) -> List<Reason?> {
  bindings.map(binding => if fits(@columns, binding.slot, binding.input) { none } else { :device })
}

// Says for each binding why it has to be put back, if it does. It looks only for clashes with the
// changed bindings, and only at what their actions lack.
fn Draft.find_faults(self, bindings: [Binding], changed: [Binding]) -> List<Reason?> {
  proved require @covers_faults(bindings, changed)
  proved require every binding in bindings { @actions.has(binding.slot.action) }
  proved require defaults_agree(@actions, bindings)

  claim @are_faults(bindings, result)

  var faults = List.filled<Reason?>(bindings.size, none)
  for done, binding in changed {
    invariant every i, fault in faults {
      if (@is_needed(bindings, i, :keyboard) or @is_needed(bindings, i, :gamepad))
          and (any j in 0..done { changed[j].slot.action == bindings[i].slot.action }) {
        fault == :essential
      } else {
        fault is none
      }
    }

    positions = @find_needed(bindings, binding.slot.action)
    spec before = faults
    for marked, at in positions {
      invariant every i, fault in faults {
        fault == if positions[..marked].has(i) { :essential } else { before[i] }
      }

      faults[at] = :essential
    }
  }

  spec needed = faults
  for at, binding in bindings {
    invariant every i in 0..at { faults[i] == @fault(bindings, i) }
    invariant every i in at..faults.size { faults[i] == needed[i] }

    input = binding.input else continue
    if input != binding.default
        and changed.any(other => is_rival(@actions, other, binding.slot, input)) {
      faults[at] = :clash
    }
  }

  faults
}

// For each of an action's unmet needs, finds its first slot whose default would meet it.
fn Draft.find_needed(self, bindings: [Binding], action: Str) -> List<Int> {
  proved require @actions.has(action) and defaults_agree(@actions, bindings)

  claim every at in result { 0 <= at < bindings.size }
  claim every at, binding in bindings {
    result.has(at)
      == (binding.slot.action == action
        and (@is_needed(bindings, at, :keyboard) or @is_needed(bindings, at, :gamepad)))
  }

  unmet = unmet_needs(@actions[action], @columns, bindings)
  prove every at in 0..bindings.size { @agrees_on_need(bindings, at, action, unmet) } by {
    needed_slot_meets_a_need(self, bindings, at, action, unmet)
  }

  unmet.filter_map(need => need.find_first_default(action, bindings))
}

fn Need.find_first_default(self, action: Str, bindings: [Binding]) -> Int? {
  claim if result is some(at) { 0 <= at < bindings.size }
  claim every at in 0..bindings.size {
    (result == at) == is_first_to_meet(self, action, bindings, at)
  }

  bindings.find_where(binding => binding.slot.action == action and @is_met_by(binding.default))
}

fn list_put_back(saved: [Binding], reasons: [Reason?]) -> List<PutBack> {
  proved require reasons.size == saved.size

  claim every entry: PutBack {
    result.has(entry)
      == any at in 0..saved.size { describes(entry, saved[at]) and reasons[at] == entry.reason }
  }

  var entries = List<PutBack>()
  for at, binding in saved {
    reason = reasons[at] else continue
    entries.push(PutBack { slot: binding.slot, lost: binding.input, reason })
  }

  entries
}
