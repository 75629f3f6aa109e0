// The terms that the draft's claims are written in. They share no code with what they check.

part of draft

pub spec fn Draft.declares(self, action: Action) -> Bool { @actions.get(action.name) == action }

pub spec fn Draft.has_action(self, name: Str) -> Bool { @actions.has(name) }

// Whether one of an action's defaults now belongs to another action that can be active with it.
pub spec fn Draft.has_lost_default(self, name: Str) -> Bool {
  any own in @bindings {
    own.slot.action == name and own.default is some(input) and any other in @bindings {
      other.slot.action != name and @competes(other, own.slot, input)
    }
  }
}

// Whether a binding has this input in another slot that can be active together with this one.
pub spec fn Draft.competes(self, other: Binding, slot: Slot, input: Input) -> Bool {
  other.slot != slot
    and other.input == input
    and not never_together(@actions, other.slot.action, slot.action)
}

// Whether the only changes since `before` are that the slot has the input and its rivals have the
// leftover.
pub spec fn Draft.is_assignment(
  self,
  before: Draft,
  slot: Slot,
  input: Input,
  leftover: Input?,
) -> Bool {
  identical(@actions, before.actions)
    and @columns == before.columns
    and @bindings.size == before.bindings.size
    and every at, was in before.bindings {
      @bindings[at].slot == was.slot
        and @bindings[at].default == was.default
        and if was.slot == slot {
          @bindings[at].input == input
        } else if before.competes(was, slot, input) {
          @bindings[at].input == leftover
        } else {
          @bindings[at].input == was.input
        }
    }
}

// The bindings as they would be if the slot had the input and its rivals had the leftover.
pub spec fn Draft.with_assigned(self, slot: Slot, input: Input, leftover: Input?) -> [Binding] {
  @bindings.map(was => Binding {
    ..was,
    input: if was.slot == slot {
      input
    } else if @competes(was, slot, input) {
      leftover
    } else {
      was.input
    },
  })
}

// Whether these bindings fit their columns, keep every essential action bound on the devices
// that it needs, and have no clash.
pub spec fn Draft.allows(self, bindings: [Binding]) -> Bool {
  fits_columns(@columns, bindings)
    and binds_essentials(@actions, bindings)
    and keeps_devices(@actions, @columns, bindings)
    and has_no_clash(@actions, bindings)
}

pub spec fn with_empty(bindings: [Binding], slot: Slot) -> [Binding] {
  bindings.map(was => Binding { ..was, input: if was.slot == slot { none } else { was.input } })
}

pub spec fn with_action_reset(bindings: [Binding], name: Str) -> [Binding] {
  bindings.map(was => Binding {
    ..was,
    input: if was.slot.action == name { was.default } else { was.input },
  })
}

pub spec fn with_column_reset(bindings: [Binding], index: Int) -> [Binding] {
  bindings.map(was => Binding {
    ..was,
    input: if was.slot.index == index { was.default } else { was.input },
  })
}

pub spec fn has_index(bindings: [Binding], index: Int) -> Bool {
  any binding in bindings { binding.slot.index == index }
}

// Whether these are just the slots whose inputs have changed.
pub spec fn are_changes(slots: [Slot], before: [Binding], after: [Binding]) -> Bool {
  after.size == before.size and every slot: Slot {
    slots.has(slot) == any at in 0..before.size {
      before[at].slot == slot and after[at].input != before[at].input
    }
  }
}

// The same slots, each with the input that was last saved for it, or else its default.
pub spec fn with_saved(bindings: [Binding], saved: [Binding]) -> [Binding] {
  bindings.map(binding => Binding { ..binding, input: saved_input(binding, saved) })
}

spec fn saved_input(binding: Binding, saved: [Binding]) -> Input? {
  last = saved.last() else return binding.default
  if last.slot == binding.slot { last.input } else { saved_input(binding, saved[..saved.size - 1]) }
}

// Whether these are just the saved slots that don't exist, with none of them twice.
pub spec fn Draft.are_missing(self, slots: [Slot], saved: [Binding]) -> Bool {
  (every i, a in slots {
    every j, b in slots { i == j or a != b }
  })
    and every slot: Slot {
      slots.has(slot)
        == (not has_slot(@bindings, slot.action, slot.index)
          and any entry in saved { entry.slot == slot })
    }
}

// Whether the actions have distinct names, and their defaults keep the rules.
pub spec fn are_usable(actions: [Action]) -> Bool {
  has_distinct_names(actions) and every a in actions {
    (not a.is_essential or any input in a.defaults { input is not none })
      and every b in actions { share_no_mode(a, b) or share_no_default(a, b) }
  }
}

pub spec fn defaults_fit(actions: [Action], columns: [Column]) -> Bool {
  every action in actions {
    every index, input in action.defaults { not is_wrong_device(columns, index, input) }
  }
}

spec fn has_distinct_names(actions: [Action]) -> Bool {
  every i, a in actions {
    every j, b in actions { i == j or a.name != b.name }
  }
}

spec fn share_no_default(a: Action, b: Action) -> Bool {
  every i, ours in a.defaults {
    every j, theirs in b.defaults {
      ours is none or ours != theirs or (a.name == b.name and i == j)
    }
  }
}

// Whether the slots and their defaults are just those that the actions declare.
pub spec fn has_declared_slots(bindings: [Binding], actions: [Action]) -> Bool {
  (every binding in bindings { is_declared(binding, actions) })
    and every action in actions { has_slots(bindings, action.name, action.defaults.size) }
}

spec fn is_declared(binding: Binding, actions: [Action]) -> Bool {
  any action in actions {
    action.name == binding.slot.action
      and 0 <= binding.slot.index < action.defaults.size
      and action.defaults[binding.slot.index] == binding.default
  }
}

spec fn has_slots(bindings: [Binding], action: Str, count: Int) -> Bool {
  every index in 0..count { has_slot(bindings, action, index) }
}

pub spec fn has_slot(bindings: [Binding], action: Str, index: Int) -> Bool {
  any binding in bindings {
    binding.slot.action == action and binding.slot.index == index
  }
}

spec fn has_distinct_slots(bindings: [Binding]) -> Bool {
  every i, a in bindings {
    every j, b in bindings { i == j or a.slot != b.slot }
  }
}

pub spec fn only_inputs_differ(before: [Binding], after: [Binding]) -> Bool {
  after.size == before.size and every at, was in before {
    after[at].slot == was.slot and after[at].default == was.default
  }
}

spec fn at_defaults(bindings: [Binding]) -> [Binding] {
  bindings.map(binding => Binding { ..binding, input: binding.default })
}

spec fn fits_columns(columns: [Column], bindings: [Binding]) -> Bool {
  every binding in bindings {
    not is_wrong_device(columns, binding.slot.index, binding.input)
  }
}

pub spec fn is_wrong_device(columns: [Column], index: Int, input: Input?) -> Bool {
  (columns.get(index) is some(:keyboard) and is_on(input, :gamepad))
    or (columns.get(index) is some(:gamepad) and is_on(input, :keyboard))
}

pub spec fn is_on(input: Input?, device: Device) -> Bool {
  match device {
    :keyboard => input is some(:key(_, _) | :mouse(_, _) | :modifier(_))
    :gamepad => input is some(:button(_) | :axis(_, _))
  }
}

spec fn binds_essentials(actions: Actions, bindings: [Binding]) -> Bool {
  every name, action in actions {
    if action.is_essential { is_bound(bindings, name) }
  }
}

pub spec fn is_bound(bindings: [Binding], action: Str) -> Bool {
  any binding in bindings { binding.slot.action == action and binding.input is not none }
}

// With any columns, an essential action has an input on each device that its defaults use.
spec fn keeps_devices(actions: Actions, columns: [Column], bindings: [Binding]) -> Bool {
  columns.is_empty() or every binding in bindings {
    every device: Device {
      if is_essential(actions, binding.slot) and is_on(binding.default, device) {
        has_device(bindings, binding.slot.action, device)
      }
    }
  }
}

spec fn is_essential(actions: Actions, slot: Slot) -> Bool {
  actions.get(slot.action) is some(action) and action.is_essential
}

pub spec fn has_device(bindings: [Binding], action: Str, device: Device) -> Bool {
  any binding in bindings {
    binding.slot.action == action and is_on(binding.input, device)
  }
}

// Whether an essential action has this need, and the bindings don't meet it.
spec fn is_unmet(need: Need, action: Action, columns: [Column], bindings: [Binding]) -> Bool {
  action.is_essential and match need {
    :any_input => not is_bound(bindings, action.name)
      and (columns.is_empty()
        or not (comes_with(action, :keyboard) or comes_with(action, :gamepad)))
    :input_on(device) => not has_device(bindings, action.name, device)
      and not columns.is_empty()
      and comes_with(action, device)
  }
}

spec fn meets_needs(action: Action, columns: [Column], bindings: [Binding]) -> Bool {
  not is_unmet(:any_input, action, columns, bindings)
    and not is_unmet(:input_on(:keyboard), action, columns, bindings)
    and not is_unmet(:input_on(:gamepad), action, columns, bindings)
}

spec fn comes_with(action: Action, device: Device) -> Bool {
  any input in action.defaults { is_on(input, device) }
}

// Whether each action is under its own name, and its bindings' defaults use just the devices that
// it comes with.
spec fn defaults_agree(actions: Actions, bindings: [Binding]) -> Bool {
  every name, action in actions {
    action.name == name and every device: Device {
      comes_with(action, device) == any binding in bindings {
        binding.slot.action == name and is_on(binding.default, device)
      }
    }
  }
}

spec fn has_no_clash(actions: Actions, bindings: [Binding]) -> Bool {
  every a in bindings {
    every b in bindings { not bindings_clash(actions, a, b) }
  }
}

spec fn bindings_clash(actions: Actions, a: Binding, b: Binding) -> Bool {
  a.slot != b.slot
    and a.input is not none
    and a.input == b.input
    and not never_together(actions, a.slot.action, b.slot.action)
}

spec fn never_together(actions: Actions, a: Str, b: Str) -> Bool {
  actions.get(a) is some(first) and actions.get(b) is some(second) and share_no_mode(first, second)
}

pub spec fn share_no_mode(a: Action, b: Action) -> Bool {
  a.modes.size > 0 and b.modes.size > 0 and every ours in a.modes {
    every theirs in b.modes { ours != theirs }
  }
}
