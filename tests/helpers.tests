// Short ways to write events and saves, and to feed a session. They suit any game.

import rebind { Binding, Event, Input, ModifierKey, Modifiers, Motion, Outcome, Session, Slot }

pub const shift = Modifiers { shift: true }

pub fn saved(slot: Slot, input: Input?) -> Binding { Binding { slot, input, default: none } }

pub fn tap(modifier: ModifierKey) -> List<Event> {
  [:modifier(modifier, :down), :modifier(modifier, :up)]
}

pub fn readings(axis: Str, values: [F64]) -> List<Event> { values.map(value => :axis(axis, value)) }

pub fn expect_ignored(edit session: Session, events: [Event]) {
  for event in events { expect session.feed(event) == :ignored }
}

pub fn open_and_feed(edit session: Session, slot: Slot, event: Event) -> Outcome {
  session.open(slot, opened_by: [])
  session.feed(event)
}

// Returns what came of the press. The release has to be ignored.
pub fn open_press_and_release(edit session: Session, slot: Slot, input: Input) -> Outcome {
  outcome = open_and_feed(edit session, slot, event_of(input, :down))
  expect_ignored(edit session, [event_of(input, :up)])
  outcome
}

fn event_of(input: Input, motion: Motion) -> Event {
  match input {
    :key(name, _) => :key(name, motion)
    :mouse(name, _) => :mouse(name, motion)
    :button(name) => :button(name, motion)
    else => panic("only a key or a button has one event for its press")
  }
}
