// A settings page for a small game. A script stands in for the player and the devices.

import json
import rebind {
  Action, Axis, Binding, Choice, Clash, Event, Input, Modifiers, Problem, Session, Slot, key, mouse,
  read_save,
}

fn actions() -> List<Action> {
  [
    Action { name: "Pause", defaults: [key("P"), :button("Start")], is_essential: true },
    Action { name: "Jump", defaults: [key("Space"), :button("A")], modes: ["walking"] },
    Action { name: "Fire", defaults: [mouse("Left"), none], modes: ["walking"] },
    Action { name: "Brake", defaults: [key("Space"), none], modes: ["driving"] },
  ]
}

fn new_session() -> Session {
  // The system takes these, so the game would never hear them.
  reserved: List<Input> = [key("Tab", Modifiers { alt: true }), :button("Guide")]
  Session.new(actions(), columns: [:keyboard, :gamepad], reserved: reserved)
}

fn main() {
  var session = new_session()
  session.set_axis(Axis { name: "LeftX" })
  session.set_axis(Axis { name: "Trigger", rest: -1.0, drift: 0.5, push: 1.5, button: "RT" })

  prompt(edit session, Slot { action: "Brake", index: 1 }, [
    :key("B", :down),
    :button("Guide", :down),
    :axis("LeftX", 0.12),
    :axis("Trigger", -1.0),
    :button("RT", :down),
    :axis("Trigger", 0.9),
  ])
  prompt(edit session, Slot { action: "Fire" }, [
    :modifier(:left_shift, :down),
    :modifier(:left_shift, :up),
    :key("P", :down),
  ])
  click(edit session, :choice(:swap))

  // The player double-clicks a slot, and then thinks better of it.
  click(edit session, :slot(Slot { action: "Brake" }))
  click(edit session, :slot(Slot { action: "Brake" }), count: 2)
  click(edit session, :cancel)

  // The app saves the differences, and restores them when it next starts.
  saved = json.encode(session.draft.differences())
  var later = new_session()
  skipped = later.restore(readable_entries(saved))
  for slot in skipped {
    Console.print("{slot} no longer exists, so it wasn't restored.")
  }

  show_differences(later)
  press_reset_buttons(edit later)
  salvage_old_save()
}

// The page has a reset button on each row, and one over each column.
fn press_reset_buttons(edit session: Session) {
  reset_row(edit session, "Brake")

  // Pause has Fire's default since the swap, so those two can only go back together.
  reset_row(edit session, "Fire")
  reset_column(edit session, 0)
}

fn reset_row(edit session: Session, action: Str) {
  Console.print("Resetting {action}")
  changed = session.reset_action(action) catch problem {
    Console.print("  can't reset: {problem}")
    return
  }

  highlight(session, changed)
}

fn reset_column(edit session: Session, index: Int) {
  Console.print("Resetting column {index}")
  changed = session.reset_column(index) catch problem {
    Console.print("  can't reset: {problem}")
    return
  }

  highlight(session, changed)
}

fn highlight(session: Session, changed: [Slot]) {
  for slot in changed {
    Console.print("  {slot} is back to {label(session.draft.input(slot))}")
  }
}

// Tells the player of what can't be read. The next save won't have it, so a real page should keep a
// copy of such a file.
fn readable_entries(text: Str) -> List<Binding> {
  save = read_save(text) catch problem {
    Console.print("  can't load: {problem}")
    return []
  }

  for position in save.unreadable { Console.print("  entry {position} can't be read") }
  save.entries
}

// This save is from before the game had columns, so restoring it would be refused. Its last entry
// has a typo.
const old_save = `[{"slot":{"action":"Fly","index":0},"input":{"key":["F",{}]}},`
  + `{"slot":{"action":"Jump","index":0},"input":{"button":"Y"}},`
  + `{"slot":{"action":"Fire","index":0},"input":{"key":["Space",{}]}},`
  + `{"slot":{"action":"Brake","index":0},"input":{"key":["B",{}]}},`
  + `{"slot":{"action":"Brake","idx":1},"input":{"button":"B"}}]`

fn salvage_old_save() {
  Console.print("Salvaging an old save")
  var session = new_session()
  salvage = session.salvage(readable_entries(old_save))
  for slot in salvage.skipped { Console.print("  {slot} no longer exists") }
  for entry in salvage.put_back {
    Console.print("  {entry.slot} lost {label(entry.lost)} ({entry.reason.name})")
  }

  show_differences(session)
}

fn show_differences(session: Session) {
  Console.print("Differences from the defaults:")
  for binding in session.draft.differences() {
    Console.print("  {binding.slot}: {label(binding.default)} -> {label(binding.input)}")
  }
}

// The player clicks a slot, and these events follow the click.
fn prompt(edit session: Session, slot: Slot, events: [Event]) {
  click(edit session, :slot(slot))
  for event in events { handle(edit session, event) }
}

// Where a click landed: on one of the page's own buttons, or away from them.
type Target =
  | slot(Slot)
  | cancel
  | choice(Choice)
  | row_reset(Text)
  | column_reset(Int)
  | background

// Events don't say where a click landed, so the page has to deal with its prompt before it feeds
// the press. `count` is the host's own, which is 2 for the second half of a double click.
fn click(edit session: Session, target: Target, count: Int = 1) {
  // A clash takes no presses, and has to stay open for its own buttons to work.
  if session.stage is :listening(slot) {
    if count > 1 {
      session.open(slot, opened_by: [:mouse("Left")])
    } else if target != :background {
      session.cancel()
    }
  }

  if count == 1 { activate(edit session, target) }
  handle(edit session, :mouse("Left", :down))
  handle(edit session, :mouse("Left", :up))
}

fn activate(edit session: Session, target: Target) {
  match target {
    :slot(slot) => {
      Console.print("Press an input for {slot}")
      session.open(slot, opened_by: [:mouse("Left")])
    }
    :cancel => {
      Console.print("  The player cancels.")
      session.cancel()
    }
    :choice(choice) => {
      Console.print("  The player picks {choice.name}.")
      session.resolve(choice) catch problem { Console.print("  can't {choice.name}: {problem}") }
    }
    :row_reset(action) => reset_row(edit session, action)
    :column_reset(index) => reset_column(edit session, index)
    :background => {}
  }
}

// A real page calls this from its event loop, whether or not a prompt is open.
fn handle(edit session: Session, event: Event) {
  if event is :key("Escape", :down) | :focus_lost { session.cancel() }
  match session.feed(event) {
    :ignored => Console.print("  ignored {event}")
    :bound(input) => Console.print("  bound {input}")
    :clash(clash) => show_clash(clash)
    :turned_away(input, problem) =>
      Console.print("  turned away {input}: {advice(session, problem)}")
  }
}

fn advice(session: Session, problem: Problem) -> Text {
  :wrong_device(slot) = problem else return problem.text()
  "use the {session.draft.column(slot).name}"
}

fn show_clash(clash: Clash) {
  Console.print("  {clash.input} is used by {clash.rivals.map(rival => rival.action).join(", ")}")
  for choice in Choice.all {
    if clash.refusal(choice) is some(problem) {
      Console.print("    can't {choice.name}: {problem}")
    } else {
      Console.print("    can {choice.name}")
    }
  }
}

fn label(input: Input?) -> Text { input?.text() else "nothing" }
