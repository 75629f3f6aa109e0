import rebind { Choice }
import system { FakeLog, FakeStdout }
import ./page { Target, readable_entries }

test "the demo turns a key away, binds a trigger, swaps with Pause, resets and salvages a save" {
  var stdout = FakeStdout.new()
  code = with Console = edit stdout, Log = FakeLog.new() { main() }
  expect code == 0
  expect stdout.out.utf8_lossy().trim_end() == """
    Press an input for Brake[1]
      ignored mouse("Left", down)
      ignored mouse("Left", up)
      turned away B: use the gamepad
      turned away Button Guide: Button Guide is reserved
      ignored axis("LeftX", 0.12)
      ignored axis("Trigger", -1)
      ignored button("RT", down)
      bound Trigger+
    Press an input for Fire[0]
      ignored mouse("Left", down)
      ignored mouse("Left", up)
      ignored modifier(left_shift, down)
      ignored modifier(left_shift, up)
      P is used by Pause
        can swap
        can't replace: Pause is essential, and would have no keyboard input
        can cancel
      The player picks swap.
      ignored mouse("Left", down)
      ignored mouse("Left", up)
    Press an input for Brake[0]
      ignored mouse("Left", down)
      ignored mouse("Left", up)
      ignored mouse("Left", down)
      ignored mouse("Left", up)
      The player cancels.
      ignored mouse("Left", down)
      ignored mouse("Left", up)
    Differences from the defaults:
      Pause[0]: P -> Mouse Left
      Fire[0]: Mouse Left -> P
      Brake[1]: nothing -> Trigger+
    Resetting Brake
      Brake[1] is back to nothing
    Resetting Fire
      can't reset: Fire[0] and Pause[0] can be active together, and would share an input
    Resetting column 0
      Pause[0] is back to P
      Fire[0] is back to Mouse Left
    Salvaging an old save
      entry 4 can't be read
      Fly[0] no longer exists
      Jump[0] lost Button Y (device)
      Fire[0] lost Space (clash)
    Differences from the defaults:
      Brake[0]: Space -> B
    """
}

test "the demo cancels its prompt on Escape, or when the focus is lost" {
  var session = new_session()
  event: Event = each(:key("Escape", :down), :focus_lost)
  with Console = FakeStdout.new() { play_prompt(edit session, Slot { action: "Jump" }, [event]) }
  expect session.stage == :idle and session.draft.differences().is_empty()
}

test "the demo says so if a save isn't a JSON list" {
  var stdout = FakeStdout.new()
  entries = with Console = edit stdout { readable_entries("[") }
  expect entries.is_empty()
  expect stdout.out.utf8_lossy() == "  can't load: the save isn't a JSON list\n"
}

const brake = Slot { action: "Brake" }

test "a double click leaves the prompt open, Cancel closes it, and a click elsewhere answers" {
  var session = new_session()
  with Console = FakeStdout.new() {
    click(edit session, :slot(brake))
    click(edit session, :slot(brake), count: 2)
    expect session.stage == :listening(brake)

    click(edit session, :cancel)
    expect session.stage == :idle and session.draft.differences().is_empty()

    click(edit session, :slot(brake))
    click(edit session, :background)
    expect session.draft.input(brake) == mouse("Left")
  }
}

test "a click on another button doesn't answer the prompt, even if it's a reset that's refused" {
  var session = new_session()
  target: Target =
    each(:cancel, :reset(:row("Jump")), :reset(:row("Fly")), :slot(Slot { action: "Jump" }))
  with Console = FakeStdout.new() {
    click(edit session, :slot(brake))
    click(edit session, target)
  }

  expect session.stage != :listening(brake) and session.draft.differences().is_empty()
}

test "a click on Swap settles the clash" {
  var session = new_session()
  with Console = FakeStdout.new() {
    play_prompt(edit session, Slot { action: "Fire" }, [:key("Space", :down)])
    click(edit session, :choice(:swap))
  }

  expect session.draft.input(Slot { action: "Fire" }) == key("Space")
}

fn all_buttons(session: Session) -> List<Target> {
  var buttons: List<Target> = [:cancel, :reset(:row("Fly")), :reset(:column(0)), :reset(:column(9))]
  for binding in session.draft.bindings { buttons.push(:slot(binding.slot)) }
  for action in actions() { buttons.push(:reset(:row(action.name))) }
  for choice in Choice.all { buttons.push(:choice(choice)) }
  buttons
}

// The second half of a double click may land anywhere, since a prompt can open under the pointer.
test "no clicks or double clicks on the page's buttons answer a prompt" (clicks: List<(u8, u8?)>) {
  var session = new_session()
  buttons = all_buttons(session)
  places = buttons + [:background]
  with Console = FakeStdout.new() {
    for (first, second) in clicks {
      target = buttons[Int(first) % buttons.size]
      click(edit session, target)
      if second is some(pick) {
        click(edit session, places[Int(pick) % places.size], count: 2)
      }

      expect session.draft.differences().is_empty()
      expect session.stage == if target is :slot(slot) { :listening(slot) } else { :idle }
    }
  }
}
