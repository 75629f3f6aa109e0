// Runs the press-a-key screen of a settings page. It picks the intended input out of raw events,
// and resolves clashes without leaving an essential action unbound.

pub module

import ./axes
import ./clash as clashes
import ./draft as drafts
import ./events
import ./inputs
import ./listener as listening { Listener }
import ./problem as problems
import ./save
import ./slots

pub type Input = inputs.Input
pub type Modifiers = inputs.Modifiers
pub type ModifierKey = inputs.ModifierKey
pub type Direction = inputs.Direction
pub type Device = inputs.Device

pub type Action = slots.Action
pub type Slot = slots.Slot
pub type Column = slots.Column
pub type Binding = slots.Binding
pub type Draft = drafts.Draft
pub type Clash = clashes.Clash
pub type Choice = clashes.Choice
pub type Problem = problems.Problem
pub type PutBack = drafts.PutBack
pub type Reason = drafts.Reason
pub type Save = save.Save

pub type Event = events.Event
pub type Motion = events.Motion
pub type Control = events.Control
pub type Axis = axes.Axis
pub type LoneModifiers = listening.LoneModifiers

// A key, as in `key("W")` or `key("S", Modifiers { control: true })`.
pub fn key(name: Str, modifiers: Modifiers = Modifiers {}) -> Input { :key(name, modifiers) }

// A mouse button, as in `mouse("Left")`.
pub fn mouse(name: Str, modifiers: Modifiers = Modifiers {}) -> Input { :mouse(name, modifiers) }

// Reads differences that were saved as JSON, for a session to restore or salvage. An entry that's
// malformed or has an unknown field is left out and reported. Text that isn't a JSON list fails.
pub fn read_save(text: [u8]) -> Save fails Problem { save.read(text) }

// What the page should show: its list of bindings, the prompt, or the choices for a clash.
pub type Stage = idle | listening(Slot) | deciding(Clash)

// What came of an event. The prompt stays open after an input is turned away.
pub type Outcome = ignored | bound(Input) | clash(Clash) | turned_away(Input, Problem)

// What a salvage couldn't load: the slots that no longer exist, and those that it put back to their
// defaults.
pub data Salvage { skipped: List<Slot>, put_back: List<PutBack> }

pub type Session {
  pub readonly draft: Draft,
  pub readonly stage: Stage,
  internal readonly listener: Listener,
  internal readonly reserved: List<Input>,
}
  // The prompt is for a real slot, and a clash that's on offer is never out of date.
  claim if @stage is :listening(slot) { @draft.has(slot) }
  claim if @stage is :deciding(clash) {
    @draft.has(clash.slot) and @draft.find_clash(clash.slot, clash.input) == clash
  }
  // No choice can put a reserved input in the chosen slot.
  claim if @stage is :deciding(clash) { not @reserved.has(clash.input) }
  claim every method { @reserved == old @reserved }
  // Closing a prompt or changing the bindings doesn't forget what's held.
  claim every method except [set_axis, open, feed] { identical(@listener, old @listener) }

// Starts at the actions' defaults, and fails if those clash, leave an essential action unbound or
// don't fit their columns. There's a column for each slot index, and slots past the last take
// either device. A prompt turns away the `reserved` inputs, and nothing else looks at that list.
pub fn Session.new(
  actions: [Action],
  lone_modifiers: LoneModifiers = :ignore,
  columns: [Column] = [],
  reserved: [Input] = [],
) -> Session fails Problem {
  claim succeeds == (drafts.are_usable(actions) and drafts.defaults_fit(actions, columns))
  claim if succeeds {
    result.stage == :idle
      and result.draft.columns == columns
      and result.reserved == reserved
      and every binding in result.draft.bindings { binding.input == binding.default }
  }

  Session {
    draft: Draft.new(actions, columns),
    stage: :idle,
    listener: Listener.new(lone_modifiers),
    reserved,
  }
}

// Declares or recalibrates an axis, at any stage. One that isn't declared is never captured.
pub fn Session.set_axis(edit self, axis: Axis) {
  claim identical(@draft, old @draft) and @stage == old @stage

  @listener.set_axis(axis)
}

// Opens the prompt for a slot, in place of any prompt or clash that's open.
//
// `opened_by` lists the controls of the press that opened it, and each is ignored until its release
// has been fed. So leave out one whose release you've already fed, or its next press is ignored.
// A gamepad button that's listed with axes is ignored until it's up while they're near rest.
pub fn Session.open(edit self, slot: Slot, opened_by: [Control]) fails Problem {
  claim fails == not @draft.has(slot)
  claim if fails { identical(self, old self) } else { @stage == :listening(slot) }
  claim identical(@draft, old @draft)

  if not @draft.has(slot) { fail :unknown_slot(slot) }
  @listener.open_prompt(opened_by)
  @stage = :listening(slot)
}

// Takes a raw event. Feed every one, at every stage, so that the session knows what's held.
pub fn Session.feed(edit self, event: Event) -> Outcome {
  claim match result {
    :ignored => identical(@draft, old @draft) and @stage == old @stage
    :bound(input) => @stage == :idle
      and old @stage is :listening(slot)
      and (old @draft).find_clash(slot, input) is none
      and @draft.is_assignment(old @draft, slot, input, none)
    :clash(clash) => identical(@draft, old @draft)
      and old @stage == :listening(clash.slot)
      and @stage == :deciding(clash)
      and not drafts.is_wrong_device(@draft.columns, clash.slot.index, clash.input)
    :turned_away(input, problem) => identical(@draft, old @draft)
      and @stage == old @stage
      and @stage is :listening(slot)
      and if @reserved.has(input) {
        problem == :reserved(input)
      } else if drafts.is_wrong_device(@draft.columns, slot.index, input) {
        problem == :wrong_device(slot)
      } else {
        not @draft.columns.is_empty()
          and @draft.find_clash(slot, input) is none
          and not @draft.allows(@draft.with_assigned(slot, input, none))
      }
  }

  input = @listener.hear(event) else return :ignored
  :listening(slot) = @stage else return :ignored
  if @reserved.has(input) { return :turned_away(input, :reserved(input)) }
  if not drafts.fits(@draft.columns, slot, input) {
    return :turned_away(input, :wrong_device(slot))
  }

  if @draft.find_clash(slot, input) is some(clash) {
    @stage = :deciding(clash)
    return :clash(clash)
  }

  // An input that fits and is free can still cost an essential action a device.
  @draft.assign(slot, input, none) catch problem { return :turned_away(input, problem) }
  @stage = :idle
  :bound(input)
}

// Settles the open clash. A choice that wasn't offered fails, and leaves the clash open.
pub fn Session.resolve(edit self, choice: Choice) fails Problem {
  claim succeeds == (old @stage is :deciding(clash) and clash.refusal(choice) is none)
  claim if fails { identical(self, old self) } else { @stage == :idle }
  claim if succeeds and old @stage is :deciding(clash) {
    match choice {
      :swap =>
        @draft.is_assignment(old @draft, clash.slot, clash.input, (old @draft).input(clash.slot))
      :replace => @draft.is_assignment(old @draft, clash.slot, clash.input, none)
      :cancel => identical(@draft, old @draft)
    }
  }

  :deciding(clash) = @stage else fail :no_clash
  if clash.refusal(choice) is some(problem) { fail problem }
  match choice {
    :swap => @draft.assign(clash.slot, clash.input, @draft.input(clash.slot))
    :replace => @draft.assign(clash.slot, clash.input, none)
    :cancel => {}
  }

  @stage = :idle
}

// Closes the prompt or the clash, if one is open.
pub fn Session.cancel(edit self) {
  claim identical(@draft, old @draft) and @stage == :idle

  @stage = :idle
}

// Empties a slot, and closes any prompt or clash. It fails for an essential action's last input,
// or with columns, its last one on a device that its defaults use.
pub fn Session.clear(edit self, slot: Slot) fails Problem {
  spec wanted = drafts.with_empty(old @draft.bindings, slot)

  claim succeeds == ((old @draft).has(slot) and @draft.allows(wanted))
  claim if fails {
    identical(self, old self)
  } else {
    @draft.bindings == wanted and @stage == :idle
  }

  @draft.clear(slot)
  @stage = :idle
}

// Sets the draft to the defaults plus some saved differences, and closes any prompt or clash.
// Those whose slots no longer exist are skipped. If the rest break a rule, none of them is applied.
// Returns the skipped slots, each once, in the order that they're first named.
pub fn Session.restore(edit self, differences: [Binding]) -> ignorable List<Slot> fails Problem {
  spec wanted = drafts.with_saved(old @draft.bindings, differences)

  claim succeeds == @draft.allows(wanted)
  claim if fails {
    identical(self, old self)
  } else {
    @draft.bindings == wanted and @stage == :idle
  }

  claim if succeeds { (old @draft).are_missing(result, differences) }

  skipped = @draft.missing_slots(differences)
  @draft.restore(differences)
  @stage = :idle
  skipped
}

// Loads a save as `restore` does, but is never refused. Each slot that breaks a rule is put back to
// its default, until none does. Closes any prompt or clash.
pub fn Session.salvage(edit self, differences: [Binding]) -> Salvage {
  spec wanted = drafts.with_saved(old @draft.bindings, differences)

  claim terminates
  claim never panics
  claim drafts.is_salvage(wanted, @draft.bindings, result.put_back)
  claim every entry in result.put_back { @draft.is_justified(entry, wanted) }
  claim (old @draft).are_missing(result.skipped, differences)
  claim @stage == :idle

  // A save that can be restored salvages to just the same bindings.
  claim if @draft.allows(wanted) { @draft.bindings == wanted }

  skipped = @draft.missing_slots(differences)
  put_back = @draft.salvage(differences)
  @stage = :idle
  Salvage { skipped, put_back }
}

// Goes back to the defaults, and closes any prompt or clash.
pub fn Session.reset(edit self) {
  claim every binding in @draft.bindings { binding.input == binding.default }
  claim @stage == :idle

  @draft.reset()
  @stage = :idle
}

// Puts all of an action's slots back to their defaults, and closes any prompt or clash. It fails if
// there's no such action, or if one that can be active together with it now has one of those
// defaults. Returns the slots that changed, in the order of the bindings.
pub fn Session.reset_action(edit self, name: Str) -> ignorable List<Slot> fails Problem {
  spec wanted = drafts.with_action_reset(old @draft.bindings, name)

  claim succeeds == (@draft.has_action(name) and @draft.allows(wanted))
  claim if fails {
    identical(self, old self)
  } else {
    @draft.bindings == wanted and @stage == :idle
  }

  claim if succeeds {
    drafts.are_changes(result, old @draft.bindings, @draft.bindings)
  }

  // Only another action's slot can stand in the way.
  claim if fails and @draft.has_action(name) { @draft.has_lost_default(name) }

  changed = @draft.reset_action(name)
  @stage = :idle
  changed
}

// Does the same for every slot at an index, whether or not the session has columns. It fails if no
// action has such a slot, if a rival at another index has one of those defaults, or if an essential
// action would lose its last input, or with columns, its last one on a device that it came with.
pub fn Session.reset_column(edit self, index: Int) -> ignorable List<Slot> fails Problem {
  spec wanted = drafts.with_column_reset(old @draft.bindings, index)

  claim succeeds == (drafts.has_index(wanted, index) and @draft.allows(wanted))
  claim if fails {
    identical(self, old self)
  } else {
    @draft.bindings == wanted and @stage == :idle
  }

  claim if succeeds {
    drafts.are_changes(result, old @draft.bindings, @draft.bindings)
  }

  changed = @draft.reset_column(index)
  @stage = :idle
  changed
}
