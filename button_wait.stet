// A trigger may report as both a gamepad button and an axis, and its button can flicker while the
// trigger is held. So a button that opens a prompt along with axes waits: it can't answer until
// it's up while those axes are near rest. Each prompt starts a new wait, and ends the one before.

part terms/button_wait

import ./axes { Axes }
import ./events { Control, Event, Motion }

pub type ButtonWait {
  // The axes that opened the latest prompt.
  pub readonly axis_names: List<Text>,
  // The buttons that are still waiting, each with its latest motion since the prompt opened. One is
  // down until it's heard to come up, even if the focus is lost.
  pub readonly buttons: Map<Text, Motion>,
}

pub fn ButtonWait.new(opened_by: [Control]) -> ButtonWait {
  claim result.starts_from(opened_by)

  var axis_names = List<Text>(), buttons = Map<Text, Motion>()
  has_axis = opened_by.any(control => control is :axis(_))
  for done, control in opened_by {
    invariant every name: Text { axis_names.has(name) == opened_by[..done].has(:axis(name)) }
    invariant every name: Text {
      buttons.has(name) == (has_axis and opened_by[..done].has(:button(name)))
    }

    if control is :axis(name) { axis_names.push(name) }
    if control is :button(name) and has_axis { buttons[name] = :down }
  }

  ButtonWait { axis_names, buttons }
}

pub fn ButtonWait.holds_back(self, button: Str) -> Bool { @buttons.has(button) }

// Follows an event, which `axes` has already heard. Only a button's own release, or a reading of
// one of the axes that it waits for, can end its wait.
pub fn ButtonWait.hear(edit self, event: Event, axes: Axes) {
  claim @axis_names == old @axis_names
  claim every button: Text { @has_followed(old self, event, axes, button) }

  if @buttons.is_empty() { return }
  match event {
    :button(name, motion) if @buttons.has(name) => {
      @buttons[name] = motion
      if motion == :up and @is_at_rest(axes) { _ = @buttons.swap_remove(name) }
    }
    :axis(name, reading) if reading.is_finite() and @axis_names.has(name) => if @is_at_rest(axes) {
      @buttons.retain((_, motion) => motion == :down)
    }
    else => {}
  }
}

// An axis that isn't declared, or hasn't been read, doesn't hold a button back.
fn ButtonWait.is_at_rest(self, axes: Axes) -> Bool {
  claim result == every name in @axis_names { not axes.is_away(name) }

  not @axis_names.any(name => axes.latest_zone(name) is some(:between | :pushed))
}
