// Checks bindings against the rules that a draft always keeps.

part of draft

// Returns a rule that the bindings break. It looks only for clashes that involve one of the changed
// bindings, so that a small change doesn't compare every pair.
fn find_problem(
  actions: Actions,
  columns: [Column],
  bindings: [Binding],
  changed: [Binding],
) -> Problem? {
  claim (result is none)
    == (fits_columns(columns, bindings)
      and binds_essentials(actions, bindings)
      and keeps_devices(actions, columns, bindings)
      and every a in changed {
        every b in bindings { not bindings_clash(actions, a, b) }
      })

  if find_device_problem(actions, columns, bindings) is some(problem) { return problem }

  for name, action in actions {
    if action.is_essential
        and not bindings.any(binding => binding.slot.action == name and binding.input is not none) {
      return :essential_unbound(name)
    }
  }

  for binding in changed {
    input = binding.input else continue
    if bindings.first_where(other => is_rival(actions, other, binding.slot, input)) is some(rival) {
      return :shared_input(binding.slot, rival.slot)
    }
  }

  none
}

// Returns a rule of columns that the bindings break.
fn find_device_problem(actions: Actions, columns: [Column], bindings: [Binding]) -> Problem? {
  claim (result is none)
    == (fits_columns(columns, bindings) and keeps_devices(actions, columns, bindings))

  if columns.is_empty() { return none }
  for binding in bindings {
    if not fits(columns, binding.slot, binding.input) { return :wrong_device(binding.slot) }
  }

  for binding in bindings {
    name = binding.slot.action
    device = binding.default?.device() else continue
    if actions[name].is_essential
        and not bindings.any(
          other => other.slot.action == name and other.input?.device() == device
        ) {
      return :essential_device(name, device)
    }
  }

  none
}

fn column_of(columns: [Column], slot: Slot) -> Column { columns.get(slot.index) else :either }

// Whether a slot's column lets it hold this input. Any slot may be empty.
internal fn fits(columns: [Column], slot: Slot, input: Input?) -> Bool {
  claim result == not is_wrong_device(columns, slot.index, input)

  device = input?.device() else return true
  match column_of(columns, slot) {
    :keyboard => device == :keyboard
    :gamepad => device == :gamepad
    :either => true
  }
}

// Whether another binding stands in the way of putting this input in this slot.
fn is_rival(actions: Actions, other: Binding, slot: Slot, input: Input) -> Bool {
  other.input == input
    and other.slot != slot
    and not are_exclusive(actions, other.slot.action, slot.action)
}

fn are_exclusive(actions: Actions, a: Str, b: Str) -> Bool {
  claim result == never_together(actions, a, b)

  ours = actions[a].modes
  theirs = actions[b].modes
  not ours.is_empty() and not theirs.is_empty() and not ours.any(mode => theirs.has(mode))
}
