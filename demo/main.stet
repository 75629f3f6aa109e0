// A settings page for a small game. A script stands in for the player and the devices.

import json
import rebind { Action, Axis, Binding, Choice, Clash, Event, Input, Session, Slot, key, mouse }

fn actions() -> List<Action> {
  [
    Action { name: "Pause", defaults: [key("P")], is_essential: true },
    Action { name: "Jump", defaults: [key("Space"), none], modes: ["walking"] },
    Action { name: "Fire", defaults: [mouse("Left")], modes: ["walking"] },
    Action { name: "Brake", defaults: [key("Space")], modes: ["driving"] },
  ]
}

fn main() {
  var session = Session.new(actions())
  session.set_axis(Axis { name: "LeftX" })
  session.set_axis(Axis { name: "Trigger", rest: -1.0, drift: 0.5, push: 1.5 })

  prompt(edit session, "Brake", [
    :axis("LeftX", 0.12),
    :axis("Trigger", -1.0),
    :axis("Trigger", 0.9),
  ])
  prompt(edit session, "Fire", [
    :modifier(:left_shift, :down),
    :modifier(:left_shift, :up),
    :key("P", :down),
  ])
  Console.print("  The player picks swap.")
  session.resolve(:swap)

  // The app saves the differences, and restores them when it next starts.
  saved = json.encode(session.draft.differences())
  var later = Session.new(actions())
  skipped = later.restore(json.decode<List<Binding>>(saved))
  for slot in skipped {
    Console.print("{slot} no longer exists, so it wasn't restored.")
  }

  Console.print("Differences from the defaults:")
  for binding in later.draft.differences() {
    Console.print("  {binding.slot.action}: {label(binding.default)} -> {label(binding.input)}")
  }
}

// The player clicks an action's first slot, and these events follow the click.
fn prompt(edit session: Session, action: Str, events: [Event]) {
  Console.print("Press an input for {action}")
  session.open(Slot { action }, opened_by: [:mouse("Left")])
  handle(edit session, :mouse("Left", :down))
  handle(edit session, :mouse("Left", :up))
  for event in events { handle(edit session, event) }
}

// A real page calls this from its event loop, whether or not a prompt is open.
fn handle(edit session: Session, event: Event) {
  if event is :key("Escape", :down) | :focus_lost { session.cancel() }
  match session.feed(event) {
    :ignored => Console.print("  ignored {event}")
    :bound(input) => Console.print("  bound {input}")
    :clash(clash) => show_clash(clash)
    :turned_away(input, problem) => Console.print("  turned away {input}: {problem}")
  }
}

fn show_clash(clash: Clash) {
  Console.print("  {clash.input} is used by {clash.rivals.map(rival => rival.action).join(", ")}")
  for choice in Choice.all {
    if clash.refusal(choice) is some(problem) {
      Console.print("    can't {choice.name}: {problem}")
    } else {
      Console.print("    can {choice.name}")
    }
  }
}

fn label(input: Input?) -> Text { input?.text() else "nothing" }
