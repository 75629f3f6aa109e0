// A settings page to copy. Call `click` for each left click, and `handle` for every other event.
// It prints what a real page would draw.

import rebind { Binding, Choice, Clash, Event, Input, Problem, Session, Slot, read_save }

// Where a click landed: on one of the page's own buttons, or away from them.
pub type Target = slot(Slot) | cancel | choice(Choice) | reset(Scope) | background

// The page has a reset button on each row, and one over each column.
pub type Scope = row(Text) | column(Int)

// Events don't say where a click landed, so the page has to deal with its prompt before it feeds
// the press. `count` is the host's own, which is 2 for the second half of a double click.
pub fn click(edit session: Session, target: Target, count: Int = 1) {
  // A clash takes no presses, and has to stay open for its own buttons to work.
  if session.stage is :listening(slot) {
    if count > 1 {
      session.open(slot, opened_by: [:mouse("Left")])
    } else if target != :background {
      session.cancel()
    }
  }

  if count == 1 { activate(edit session, target) }
  handle(edit session, :mouse("Left", :down))
  handle(edit session, :mouse("Left", :up))
}

// A real page calls this from its event loop, whether or not a prompt is open.
pub fn handle(edit session: Session, event: Event) {
  if event is :key("Escape", :down) | :focus_lost { session.cancel() }
  match session.feed(event) {
    :ignored => Console.print("  ignored {event}")
    :bound(input) => Console.print("  bound {input}")
    :clash(clash) => show_clash(clash)
    :turned_away(input, problem) =>
      Console.print("  turned away {input}: {advice(session, problem)}")
  }
}

fn activate(edit session: Session, target: Target) {
  match target {
    :slot(slot) => {
      Console.print("Press an input for {slot}")
      session.open(slot, opened_by: [:mouse("Left")])
    }
    :cancel => {
      Console.print("  The player cancels.")
      session.cancel()
    }
    :choice(choice) => {
      Console.print("  The player picks {choice.name}.")
      session.resolve(choice) catch problem { Console.print("  can't {choice.name}: {problem}") }
    }
    :reset(scope) => reset(edit session, scope)
    :background => {}
  }
}

pub fn reset(edit session: Session, scope: Scope) {
  changed = {
    match scope {
      :row(action) => {
        Console.print("Resetting {action}")
        session.reset_action(action)
      }
      :column(index) => {
        Console.print("Resetting column {index}")
        session.reset_column(index)
      }
    }
  } catch problem {
    Console.print("  can't reset: {problem}")
    return
  }

  for slot in changed {
    Console.print("  {slot} is back to {label(session.draft.input(slot))}")
  }
}

pub fn restore(edit session: Session, text: Str) {
  for slot in session.restore(readable_entries(text)) {
    Console.print("{slot} no longer exists, so it wasn't restored.")
  }
}

pub fn salvage(edit session: Session, text: Str) {
  report = session.salvage(readable_entries(text))
  for slot in report.skipped { Console.print("  {slot} no longer exists") }
  for entry in report.put_back {
    Console.print("  {entry.slot} lost {label(entry.lost)} ({entry.reason.name})")
  }
}

// Tells the player of what can't be read. The next save won't have it, so a real page should keep a
// copy of such a file.
pub fn readable_entries(text: Str) -> List<Binding> {
  save = read_save(text) catch problem {
    Console.print("  can't load: {problem}")
    return []
  }

  for position in save.unreadable { Console.print("  entry {position} can't be read") }
  save.entries
}

pub fn show_differences(session: Session) {
  Console.print("Differences from the defaults:")
  for binding in session.draft.differences() {
    Console.print("  {binding.slot}: {label(binding.default)} -> {label(binding.input)}")
  }
}

fn advice(session: Session, problem: Problem) -> Text {
  :wrong_device(slot) = problem else return problem.text()
  "use the {session.draft.column(slot).name}"
}

fn show_clash(clash: Clash) {
  Console.print("  {clash.input} is used by {clash.rivals.map(rival => rival.action).join(", ")}")
  for choice in Choice.all {
    if clash.refusal(choice) is some(problem) {
      Console.print("    can't {choice.name}: {problem}")
    } else {
      Console.print("    can {choice.name}")
    }
  }
}

fn label(input: Input?) -> Text { input?.text() else "nothing" }
