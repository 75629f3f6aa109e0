// Checks bindings against the rules that a draft always keeps.

part of draft

// Returns a rule that the bindings break. It looks only for clashes that involve one of the changed
// bindings, so that a small change doesn't compare every pair.
fn find_problem(
  actions: Actions,
  columns: [Column],
  bindings: [Binding],
  changed: [Binding],
) -> Problem? {
  proved require defaults_agree(actions, bindings)

  claim (result is none)
    == (fits_columns(columns, bindings)
      and binds_essentials(actions, bindings)
      and keeps_devices(actions, columns, bindings)
      and every a in changed {
        every b in bindings { not bindings_clash(actions, a, b) }
      })

  find_wrong_device(columns, bindings)
    else find_unmet_need(actions, columns, bindings)
    else find_shared_input(actions, bindings, changed)
}

fn find_wrong_device(columns: [Column], bindings: [Binding]) -> Problem? {
  claim (result is none) == fits_columns(columns, bindings)

  if columns.is_empty() { return none }
  misfit = try bindings.first_where(binding => not fits(columns, binding.slot, binding.input))
  :wrong_device(misfit.slot)
}

fn column_of(columns: [Column], slot: Slot) -> Column { columns.get(slot.index) else :either }

// Whether a slot's column lets it hold this input. Any slot may be empty.
internal fn fits(columns: [Column], slot: Slot, input: Input?) -> Bool {
  claim result == not is_wrong_device(columns, slot.index, input)

  device = input?.device() else return true
  match column_of(columns, slot) {
    :keyboard => device == :keyboard
    :gamepad => device == :gamepad
    :either => true
  }
}

fn find_unmet_need(actions: Actions, columns: [Column], bindings: [Binding]) -> Problem? {
  proved require defaults_agree(actions, bindings)

  claim (result is none)
    == (binds_essentials(actions, bindings) and keeps_devices(actions, columns, bindings))

  for name, action in actions {
    invariant every known, earlier in actions {
      _rest.has(known) or meets_needs(earlier, columns, bindings)
    }

    need = unmet_needs(action, columns, bindings).first() else continue
    return match need {
      :any_input => :essential_unbound(name)
      :input_on(device) => :essential_device(name, device)
    }
  }

  none
}

// What an essential action has to have in one of its slots.
type Need = any_input | input_on(Device)

// An essential action needs an input. With columns, it needs one on each device that its defaults
// use, in their order. A change that leaves a need unmet is refused, and a salvage puts a slot back
// for it.
inline fn unmet_needs(action: Action, columns: [Column], bindings: [Binding]) -> List<Need> {
  claim every need: Need {
    result.has(need) == is_unmet(need, action, columns, bindings)
  }

  if not action.is_essential { return [] }
  if columns.is_empty() or action.defaults.all(input => input is none) {
    return if Need.any_input.is_met(action.name, bindings) { [] } else { [:any_input] }
  }

  var needs = List<Need>()
  for done, input in action.defaults {
    invariant every need: Need {
      needs.has(need)
        == (need is :input_on(device) and any at in 0..done { is_on(action.defaults[at], device) })
    }

    if input?.device() is some(device) { needs.push_unique(:input_on(device)) }
  }

  needs.filter(need => not need.is_met(action.name, bindings))
}

fn Need.is_met(self, action: Str, bindings: [Binding]) -> Bool {
  claim result == match self {
    :any_input => is_bound(bindings, action)
    :input_on(device) => has_device(bindings, action, device)
  }

  bindings.any(binding => binding.slot.action == action and @is_met_by(binding.input))
}

fn Need.is_met_by(self, input: Input?) -> Bool {
  match self {
    :any_input => input is not none
    :input_on(device) => input?.device() == device
  }
}

fn find_shared_input(actions: Actions, bindings: [Binding], changed: [Binding]) -> Problem? {
  claim (result is none) == every a in changed {
    every b in bindings { not bindings_clash(actions, a, b) }
  }

  for binding in changed {
    input = binding.input else continue
    if bindings.first_where(other => is_rival(actions, other, binding.slot, input)) is some(rival) {
      return :shared_input(binding.slot, rival.slot)
    }
  }

  none
}

// Whether another binding stands in the way of putting this input in this slot.
fn is_rival(actions: Actions, other: Binding, slot: Slot, input: Input) -> Bool {
  other.input == input
    and other.slot != slot
    and not are_exclusive(actions, other.slot.action, slot.action)
}

fn are_exclusive(actions: Actions, a: Str, b: Str) -> Bool {
  claim result == never_together(actions, a, b)

  ours = actions[a].modes
  theirs = actions[b].modes
  not ours.is_empty() and not theirs.is_empty() and not ours.any(mode => theirs.has(mode))
}
