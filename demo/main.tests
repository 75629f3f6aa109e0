import system { FakeLog, FakeStdout }

test "the demo binds a trigger, and swaps with Pause" {
  var stdout = FakeStdout.new()
  code = with Console = edit stdout, Log = FakeLog.new() { main() }
  expect code == 0
  expect stdout.out.utf8_lossy().trim_end() == """
    Press an input for Brake
      ignored mouse("Left", down)
      ignored mouse("Left", up)
      ignored axis("LeftX", 0.12)
      ignored axis("Trigger", -1)
      bound Trigger+
    Press an input for Fire
      ignored mouse("Left", down)
      ignored mouse("Left", up)
      ignored modifier(left_shift, down)
      ignored modifier(left_shift, up)
      P is used by Pause
        can swap
        can't replace: Pause is essential, and would have no input
        can cancel
      The player picks swap.
    Differences from the defaults:
      Pause: P -> Mouse Left
      Fire: Mouse Left -> P
      Brake: Space -> Trigger+
    """
}

test "the demo cancels its prompt on Escape, or when the focus is lost" {
  var session = Session.new(actions())
  event: Event = each(:key("Escape", :down), :focus_lost)
  with Console = FakeStdout.new() { prompt(edit session, "Jump", [event]) }
  expect session.stage == :idle and session.draft.differences().is_empty()
}
