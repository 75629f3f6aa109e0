// A script that plays the page in page.stet, standing in for a player and the devices.

import json
import rebind { Action, Axis, Event, Input, Modifiers, Session, Slot, key, mouse }
import ./page { click, handle }

fn actions() -> List<Action> {
  [
    Action { name: "Pause", defaults: [key("P"), :button("Start")], is_essential: true },
    Action { name: "Jump", defaults: [key("Space"), :button("A")], modes: ["walking"] },
    Action { name: "Fire", defaults: [mouse("Left"), none], modes: ["walking"] },
    Action { name: "Brake", defaults: [key("Space"), none], modes: ["driving"] },
  ]
}

fn new_session() -> Session {
  // The system takes these, so the game would never hear them.
  reserved: List<Input> = [key("Tab", Modifiers { alt: true }), :button("Guide")]
  Session.new(actions(), columns: [:keyboard, :gamepad], reserved: reserved)
}

fn main() {
  var session = new_session()
  session.set_axis(Axis { name: "LeftX" })
  session.set_axis(Axis { name: "Trigger", rest: -1.0, drift: 0.5, push: 1.5, button: "RT" })
  play_rebinding(edit session)

  // The app saves the differences, and restores them when it next starts.
  var later = new_session()
  page.restore(edit later, json.encode(session.draft.differences()))
  page.show_differences(later)

  play_resets(edit later)
  play_old_save()
}

fn play_rebinding(edit session: Session) {
  play_prompt(edit session, Slot { action: "Brake", index: 1 }, [
    :key("B", :down),
    :button("Guide", :down),
    :axis("LeftX", 0.12),
    :axis("Trigger", -1.0),
    :button("RT", :down),
    :axis("Trigger", 0.9),
  ])
  play_prompt(edit session, Slot { action: "Fire" }, [
    :modifier(:left_shift, :down),
    :modifier(:left_shift, :up),
    :key("P", :down),
  ])
  click(edit session, :choice(:swap))

  // The player double-clicks a slot, and then thinks better of it.
  click(edit session, :slot(Slot { action: "Brake" }))
  click(edit session, :slot(Slot { action: "Brake" }), count: 2)
  click(edit session, :cancel)
}

// The player clicks a slot, and these events follow the click.
fn play_prompt(edit session: Session, slot: Slot, events: [Event]) {
  click(edit session, :slot(slot))
  for event in events { handle(edit session, event) }
}

// These are what the reset buttons do. No prompt is open, so the script leaves out their clicks.
fn play_resets(edit session: Session) {
  page.reset(edit session, :row("Brake"))

  // Pause has Fire's default since the swap, so those two can only go back together.
  page.reset(edit session, :row("Fire"))
  page.reset(edit session, :column(0))
}

// This save is from before the game had columns, so restoring it would be refused. Its last entry
// has a typo.
const old_save = `[{"slot":{"action":"Fly","index":0},"input":{"key":["F",{}]}},`
  + `{"slot":{"action":"Jump","index":0},"input":{"button":"Y"}},`
  + `{"slot":{"action":"Fire","index":0},"input":{"key":["Space",{}]}},`
  + `{"slot":{"action":"Brake","index":0},"input":{"key":["B",{}]}},`
  + `{"slot":{"action":"Brake","idx":1},"input":{"button":"B"}}]`

fn play_old_save() {
  Console.print("Salvaging an old save")
  var session = new_session()
  page.salvage(edit session, old_save)
  page.show_differences(session)
}
