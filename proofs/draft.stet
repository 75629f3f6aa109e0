// Lemmas about a draft's defaults.

part of draft

proof fn defaults_keep_the_same_rules(declared: [Action], actions: Actions, bindings: [Binding]) {
  require every name, action in actions { action.name == name and declared.has(action) }
  require every action in declared { actions.get(action.name) == action }
  require has_distinct_names(declared), has_declared_slots(bindings, declared)
  require every binding in bindings { binding.input == binding.default }

  claim are_usable(declared)
    == (binds_essentials(actions, bindings) and has_no_clash(actions, bindings))
}

pub proof fn slots_stay_declared(before: [Binding], after: [Binding], actions: [Action]) {
  require has_declared_slots(before, actions), only_inputs_differ(before, after)

  claim has_declared_slots(after, actions)
}

proof fn only_rivals_block_a_reset(draft: Draft, name: Str) {
  claim draft.has_lost_default(name) or draft.allows(with_action_reset(draft.bindings, name))

  if draft.has_lost_default(name) { return }
  wanted = with_action_reset(draft.bindings, name)
  prove fits_columns(draft.columns, wanted)
  prove binds_essentials(draft.actions, wanted)
  prove keeps_devices(draft.actions, draft.columns, wanted)
  prove has_no_clash(draft.actions, wanted)
}
