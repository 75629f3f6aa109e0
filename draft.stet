// The bindings that are being edited, and the rules that they always keep.

import ./inputs { Input }

pub data Action {
  name: Text,
  // One item for each of the action's slots, with none for a slot that starts empty.
  defaults: List<Input?>,
  // The app is in one mode at a time. An action that lists no modes is active in all of them.
  modes: List<Text> = [],
  is_essential: Bool = false,
}

// One cell of the settings page. An action's slots are counted from 0.
pub data Slot { action: Text, index: Int = 0 }

pub data Binding { slot: Slot, input: Input?, default: Input? }

pub type Problem = duplicate_action(Text) | essential_unbound(Text) | shared_input(Slot, Slot)

Slot is Shown {
  fn text(self) -> Text { "{@action}[{@index}]" }
}

Problem is Shown {
  fn text(self) -> Text {
    match self {
      :duplicate_action(name) => "two actions are named {name}"
      :essential_unbound(name) => "{name} is essential, and would have no input"
      :shared_input(a, b) => "{a} and {b} can be active together, and would share an input"
    }
  }
}

type Actions = Map<Text, Action>

pub type Draft { actions: Actions, pub readonly bindings: List<Binding> }
  claim binds_essentials(@actions, @bindings)
  claim has_no_clash(@actions, @bindings)

// Starts at the defaults, which have to keep the same rules as any other bindings.
pub fn Draft.new(declared: [Action]) -> Draft fails Problem {
  var actions = Actions(), bindings = List<Binding>()
  for action in declared {
    if actions.has(action.name) { fail :duplicate_action(action.name) }
    actions[action.name] = action
    for index, input in action.defaults {
      bindings.push(Binding { slot: Slot { action: action.name, index }, input, default: input })
    }
  }

  if find_problem(actions, bindings, changed: bindings) is some(problem) { fail problem }
  Draft { actions, bindings }
}

// Returns none if the slot is empty or doesn't exist.
pub fn Draft.input(self, slot: Slot) -> Input? {
  (try @bindings.first_where(binding => binding.slot == slot)).input
}

// Returns a rule that the bindings break. It looks only for clashes that involve one of the changed
// bindings, so that a small change doesn't compare every pair.
fn find_problem(actions: Actions, bindings: [Binding], changed: [Binding]) -> Problem? {
  claim (result is none)
    == (binds_essentials(actions, bindings) and every a in changed {
      every b in bindings { not clash(actions, a, b) }
    })

  for name, action in actions {
    if action.is_essential
        and not bindings.any(binding => binding.slot.action == name and binding.input is not none) {
      return :essential_unbound(name)
    }
  }

  for binding in changed {
    input = binding.input else continue
    if bindings.first_where(other => is_rival(actions, other, binding.slot, input)) is some(rival) {
      return :shared_input(binding.slot, rival.slot)
    }
  }

  none
}

// Whether another binding stands in the way of putting this input in this slot.
fn is_rival(actions: Actions, other: Binding, slot: Slot, input: Input) -> Bool {
  other.input == input
    and other.slot != slot
    and not are_exclusive(actions, other.slot.action, slot.action)
}

fn are_exclusive(actions: Actions, a: Str, b: Str) -> Bool {
  claim result == never_together(actions, a, b)

  ours = actions[a].modes
  theirs = actions[b].modes
  not ours.is_empty() and not theirs.is_empty() and not ours.any(mode => theirs.has(mode))
}

// The claims are written in these terms, which share no code with the checks above.

spec fn binds_essentials(actions: Actions, bindings: [Binding]) -> Bool {
  every name, action in actions {
    if action.is_essential { is_bound(bindings, name) }
  }
}

pub spec fn is_bound(bindings: [Binding], action: Str) -> Bool {
  any binding in bindings { binding.slot.action == action and binding.input is not none }
}

spec fn has_no_clash(actions: Actions, bindings: [Binding]) -> Bool {
  every a in bindings {
    every b in bindings { not clash(actions, a, b) }
  }
}

spec fn clash(actions: Actions, a: Binding, b: Binding) -> Bool {
  a.slot != b.slot
    and a.input is not none
    and a.input == b.input
    and not never_together(actions, a.slot.action, b.slot.action)
}

spec fn never_together(actions: Actions, a: Str, b: Str) -> Bool {
  actions.get(a) is some(first) and actions.get(b) is some(second) and share_no_mode(first, second)
}

pub spec fn share_no_mode(a: Action, b: Action) -> Bool {
  a.modes.size > 0 and b.modes.size > 0 and every ours in a.modes {
    every theirs in b.modes { ours != theirs }
  }
}
