// Saves that can't be restored as they are.

import rebind { Action, Binding, PutBack, Salvage, Session, Slot, key }
import ./game {
  brake, fire, game_session, jump, pause, second_brake, second_fire, second_jump, second_pause,
}
import ./helpers { saved }

test "a save that restoring refuses is salvaged, which closes the prompt" {
  var session = game_session()
  session.open(pause, opened_by: [])
  fly = Slot { action: "Fly" }
  save = [
    saved(fly, key("F")),
    saved(fire, key("Space")),
    saved(jump, :button("Y")),
    saved(brake, key("B")),
  ]
  expect session.restore(save) fails :wrong_device(Slot { action: "Jump", index: 0 })
  expect session.stage == :listening(pause)

  expect session.salvage(save) == Salvage {
    skipped: [fly],
    put_back: [
      PutBack { slot: jump, lost: :button("Y"), reason: :device },
      PutBack { slot: fire, lost: key("Space"), reason: :clash },
    ],
  }

  expect session.stage == :idle
  expect session.draft.differences()
    == [Binding { slot: brake, input: key("B"), default: key("Space") }]
}

test "an essential action takes its key back, but only with columns" {
  save = [
    saved(pause, none),
    saved(jump, key("P")),
    saved(second_jump, :axis("T", :positive)),
    saved(second_fire, :button("A")),
  ]
  var session = game_session()
  expect session.salvage(save).put_back == [
    PutBack { slot: pause, lost: none, reason: :essential },
    PutBack { slot: jump, lost: key("P"), reason: :clash },
  ]
  expect save[2..].all(entry => session.draft.input(entry.slot) == entry.input)

  session = game_session([])
  expect session.salvage(save).put_back.is_empty()
  expect save.all(entry => session.draft.input(entry.slot) == entry.input)
}

test "both sides of a clash are put back, unless one is at its default" {
  var session = game_session([])
  salvage = session.salvage([
    saved(jump, key("K")),
    saved(fire, key("K")),
    saved(brake, key("K")),
    saved(second_pause, :button("Start")),
    saved(second_brake, :button("Start")),
  ])
  expect salvage.put_back == [
    PutBack { slot: jump, lost: key("K"), reason: :clash },
    PutBack { slot: fire, lost: key("K"), reason: :clash },
    PutBack { slot: second_brake, lost: :button("Start"), reason: :clash },
  ]
  expect session.draft.differences()
    == [Binding { slot: brake, input: key("K"), default: key("Space") }]
}

test "a slot that's needed and also clashes is put back for its clash" {
  var session = game_session([:either])
  expect session.salvage([saved(pause, :button("A"))]).put_back
    == [PutBack { slot: pause, lost: :button("A"), reason: :clash }]
}

test "putting back a clash can cost an essential action a device, which the next round returns" {
  var session = game_session([:either])
  expect session.salvage([saved(pause, :button("Y")), saved(second_pause, key("Space"))]).put_back
    == [
      PutBack { slot: pause, lost: :button("Y"), reason: :essential },
      PutBack { slot: second_pause, lost: key("Space"), reason: :clash },
    ]
}

test "a chain of 499 clashes is put back, one in each round" {
  is_essential = each(false, true)
  var session = Session.new(List.filled_by(500, at => Action {
    name: "A{at + 1}",
    defaults: [key("K{at + 1}")],
    is_essential,
  }))

  save = List.filled_by(499, at => saved(Slot { action: "A{at + 1}" }, key("K{at + 2}")))
  expect session.salvage(save).put_back
    == save.map(entry => PutBack { slot: entry.slot, lost: entry.input, reason: :clash })
  expect session.draft.differences().is_empty()
}

test "an emptied essential action needs both devices back with columns, and one input without" {
  actions = [Action { name: "Menu", defaults: [:button("Back"), key("M")], is_essential: true }]
  slots = [Slot { action: "Menu" }, Slot { action: "Menu", index: 1 }]
  save = slots.map(slot => saved(slot, none))
  both = slots.map(slot => PutBack { slot, lost: none, reason: :essential })

  var session = Session.new(actions, columns: [:either])
  expect session.restore(save) fails :essential_device("Menu", :gamepad)
  expect session.salvage(save).put_back == both

  session = Session.new(actions)
  expect session.restore(save) fails :essential_unbound("Menu")
  expect session.salvage(save).put_back == both[..1]
  expect session.draft.input(slots[1]) is none
}
