// The bindings that are being edited, and the changes that can be made to them. Each change is
// checked by rules.stet.

part rules, salvage, terms/draft, terms/salvage, proofs/draft, proofs/salvage

import ./clash { Clash }
import ./inputs { Device, Input }
import ./problem { Problem }
import ./slots { Action, Binding, Column, Slot }

type Actions = Map<Text, Action>

pub type Draft {
  actions: Actions,
  internal readonly columns: List<Column>,
  pub readonly bindings: List<Binding>,
}
  claim has_distinct_slots(@bindings)
  claim every binding in @bindings { @actions.has(binding.slot.action) }
  claim defaults_agree(@actions, @bindings)
  claim fits_columns(@columns, @bindings)
  claim binds_essentials(@actions, @bindings)
  claim keeps_devices(@actions, @columns, @bindings)
  claim has_no_clash(@actions, @bindings)
  claim fits_columns(@columns, at_defaults(@bindings))
  claim binds_essentials(@actions, at_defaults(@bindings))
  claim has_no_clash(@actions, at_defaults(@bindings))
  claim every method {
    identical(@actions, old @actions) and @columns == old @columns
  }
  claim every method { only_inputs_differ(old @bindings, @bindings) }

// Starts at the defaults, which have to keep the same rules as any other bindings.
pub fn Draft.new(declared: [Action], columns: [Column] = []) -> Draft fails Problem {
  claim succeeds == (are_usable(declared) and defaults_fit(declared, columns))
  claim if succeeds { result.columns == columns }
  claim if succeeds {
    every action in declared { result.declares(action) }
  }

  claim if succeeds {
    every name: Text {
      result.has_action(name) == any action in declared { action.name == name }
    }
  }

  claim if succeeds {
    every binding in result.bindings { binding.input == binding.default }
  }

  claim if succeeds { has_declared_slots(result.bindings, declared) }

  var actions = Actions(), bindings = List<Binding>()
  for done, action in declared {
    invariant every name, known in actions { known.name == name and declared[..done].has(known) }
    invariant has_distinct_slots(bindings)
    invariant every binding in bindings { actions.has(binding.slot.action) }

    if actions.has(action.name) { fail :duplicate_action(action.name) }
    actions[action.name] = action
    for index, input in action.defaults {
      invariant every binding in bindings {
        binding.slot.action != action.name or binding.slot.index < index
      }

      bindings.push(Binding { slot: Slot { action: action.name, index }, input, default: input })
    }
  }

  proof defaults_keep_the_same_rules(declared, actions, bindings)
  if find_problem(actions, columns, bindings, changed: bindings) is some(problem) { fail problem }
  Draft { actions, columns, bindings }
}

// Returns none if the slot is empty or doesn't exist.
pub fn Draft.input(self, slot: Slot) -> Input? {
  claim if @has(slot) {
    any binding in @bindings { binding.slot == slot and binding.input == result }
  } else {
    result is none
  }

  (try @bindings.first_where(binding => binding.slot == slot)).input
}

pub fn Draft.has(self, slot: Slot) -> Bool { @bindings.any(binding => binding.slot == slot) }

// A slot's column goes by its index alone, whether or not the slot exists.
pub fn Draft.column(self, slot: Slot) -> Column { column_of(@columns, slot) }

// The bindings that aren't at their defaults. They're all that an app has to save.
pub fn Draft.differences(self) -> List<Binding> {
  claim every binding: Binding {
    result.has(binding) == (@bindings.has(binding) and binding.input != binding.default)
  }

  @bindings.filter(binding => binding.input != binding.default)
}

// Returns what stands in the way of putting an input in a slot, or none if the input is free.
internal fn Draft.find_clash(self, slot: Slot, input: Input) -> Clash? {
  claim (result is none) == every other in @bindings { not @competes(other, slot, input) }
  claim if result is some(found) { found.slot == slot and found.input == input }
  claim if result is some(found) {
    every rival: Slot {
      found.rivals.has(rival)
        == any other in @bindings { other.slot == rival and @competes(other, slot, input) }
    }
  }

  // A choice is offered exactly if it's safe.
  claim if result is some(found) {
    (found.refusal(:replace) is none) == @allows(@with_assigned(slot, input, none))
  }

  claim if result is some(found) {
    (found.refusal(:swap) is none)
      == (@input(slot) is not none and @allows(@with_assigned(slot, input, @input(slot))))
  }

  rivals = @bindings.filter(other => is_rival(@actions, other, slot, input))
  if rivals.is_empty() { return none }

  former = @input(slot)
  Clash {
    slot,
    input,
    rivals: rivals.map(rival => rival.slot),
    swap_refusal: if former is none {
      :nothing_to_swap
    } else {
      @refusal(@reassigned(slot, input, former))
    },
    replace_refusal: @refusal(@reassigned(slot, input, none)),
  }
}

// Puts an input in a slot. Its rivals get `leftover`, which is the slot's former input in a swap.
internal fn Draft.assign(edit self, slot: Slot, input: Input, leftover: Input?) fails Problem {
  claim if fails {
    identical(self, old self)
  } else {
    @is_assignment(old self, slot, input, leftover)
  }

  claim succeeds == @allows((old self).with_assigned(slot, input, leftover))

  // With no columns, an input that's free is never refused.
  claim if @columns.is_empty()
      and (every other in old @bindings { not (old self).competes(other, slot, input) }) {
    succeeds
  }

  @accept(@reassigned(slot, input, leftover))
}

fn Draft.reassigned(self, slot: Slot, input: Input, leftover: Input?) -> List<Binding> {
  @bindings.map(binding => {
    if binding.slot == slot { return Binding { ..binding, input } }
    if is_rival(@actions, binding, slot, input) { return Binding { ..binding, input: leftover } }
    binding
  })
}

internal fn Draft.clear(edit self, slot: Slot) fails Problem {
  spec wanted = with_empty(old @bindings, slot)

  claim succeeds == ((old self).has(slot) and @allows(wanted))
  claim if fails { identical(self, old self) } else { @bindings == wanted }

  if not @has(slot) { fail :unknown_slot(slot) }
  @accept(@bindings.map(binding => if binding.slot == slot {
    Binding { ..binding, input: none }
  } else {
    binding
  }))
}

// Goes back to the defaults, and applies the differences whose slots exist. They're checked
// together, since the two halves of a swap would each clash on their own.
internal fn Draft.restore(edit self, differences: [Binding]) fails Problem {
  spec wanted = with_saved(old @bindings, differences)

  claim succeeds == @allows(wanted)
  claim if fails { identical(self, old self) } else { @bindings == wanted }

  @accept(@loaded(differences))
}

// The defaults, with the last saved input of each slot that exists.
fn Draft.loaded(self, differences: [Binding]) -> List<Binding> {
  claim result == with_saved(@bindings, differences)

  var restored = @bindings.map(binding => Binding { ..binding, input: binding.default })
  for done, saved in differences {
    invariant restored == with_saved(@bindings, differences[..done])

    at = restored.find_where(binding => binding.slot == saved.slot) else continue
    restored[at].input = saved.input
  }

  restored
}

// The slots that the differences name and that don't exist, each once, in the order first named.
internal fn Draft.missing_slots(self, differences: [Binding]) -> List<Slot> {
  claim @are_missing(result, differences)

  Set.of(differences.map(saved => saved.slot).filter(slot => not @has(slot))).keys()
}

internal fn Draft.reset(edit self) {
  claim @bindings == at_defaults(old @bindings)

  @bindings = @bindings.map(binding => Binding { ..binding, input: binding.default })
}

internal fn Draft.reset_action(edit self, name: Str) -> List<Slot> fails Problem {
  spec wanted = with_action_reset(old @bindings, name)

  claim succeeds == (@has_action(name) and @allows(wanted))
  claim if fails { identical(self, old self) } else { @bindings == wanted }
  claim if succeeds { are_changes(result, old @bindings, @bindings) }
  claim if fails and @has_action(name) { @has_lost_default(name) }

  proof only_rivals_block_a_reset(self, name)
  if not @actions.has(name) { fail :unknown_action(name) }
  @reset_where(slot => slot.action == name)
}

internal fn Draft.reset_column(edit self, index: Int) -> List<Slot> fails Problem {
  spec wanted = with_column_reset(old @bindings, index)

  claim succeeds == (has_index(wanted, index) and @allows(wanted))
  claim if fails { identical(self, old self) } else { @bindings == wanted }
  claim if succeeds { are_changes(result, old @bindings, @bindings) }

  if not @bindings.any(binding => binding.slot.index == index) { fail :unknown_column(index) }
  @reset_where(slot => slot.index == index)
}

// Puts the chosen slots back to their defaults, and returns those that changed. Unlike a full
// reset, this can break a rule, since the other slots stay as they are.
fn Draft.reset_where(edit self, is_chosen: pure fn(Slot) -> Bool) -> List<Slot> fails Problem {
  spec wanted = (old @bindings).map(was => Binding {
    ..was,
    input: if is_chosen(was.slot) { was.default } else { was.input },
  })

  claim succeeds == @allows(wanted)
  claim if fails { identical(self, old self) } else { @bindings == wanted }
  claim if succeeds { are_changes(result, old @bindings, @bindings) }

  changed = @differences().map(binding => binding.slot).filter(slot => is_chosen(slot))
  @accept(@bindings.map(binding => if is_chosen(binding.slot) {
    Binding { ..binding, input: binding.default }
  } else {
    binding
  }))

  changed
}

// A change is checked as a whole before it's made, so one that's refused changes nothing.
fn Draft.accept(edit self, take proposed: List<Binding>) fails Problem {
  proved require only_inputs_differ(@bindings, proposed)

  if @refusal(proposed) is some(problem) { fail problem }
  @bindings = proposed
}

fn Draft.refusal(self, proposed: [Binding]) -> Problem? {
  proved require only_inputs_differ(@bindings, proposed)

  claim (result is none) == @allows(proposed)

  var changed = List<Binding>()
  for at, binding in proposed {
    invariant every each in changed { proposed.has(each) }
    invariant every i in 0..at { proposed[i] == @bindings[i] or changed.has(proposed[i]) }

    if binding != @bindings[at] { changed.push(binding) }
  }

  find_problem(@actions, @columns, proposed, changed)
}
