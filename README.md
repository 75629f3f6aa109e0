# rebind

This Stet package runs the press-a-key screen of a settings page. You feed it raw events, and it picks out the input that the player meant. It checks that input against the actions that can be active at the same time, and offers to swap, replace or cancel. It never leaves an essential action unbound. It draws nothing, and reads no devices or files.

## Rebinding a key

Add the package to your project with `stet add PATH/TO/THIS/FOLDER local/rebind`. Start a session with your game's actions, open a prompt when the player picks a slot, and feed the session every event.

```stet
import local/rebind { Action, Session, Slot, key }

fn main() {
  var session = Session.new([
    Action { name: "Pause", defaults: [key("P")], is_essential: true },
    Action { name: "Crouch", defaults: [key("C")] },
  ])

  // The player clicks Crouch's slot. That click isn't taken as the answer.
  session.open(Slot { action: "Crouch" }, opened_by: [:mouse("Left")])
  _ = session.feed(:mouse("Left", :down))
  _ = session.feed(:mouse("Left", :up))

  // The player presses P, which Pause has.
  if session.feed(:key("P", :down)) is :clash(clash) {
    Console.print("{clash.input} is taken. Choices: {clash.choices()}")
    session.resolve(:swap)
  }

  for binding in session.draft.differences() {
    if binding.input is some(input) { Console.print("{binding.slot}: {input}") }
  }
}
```

It prints this. Replace isn't offered, because it would leave Pause with no key.

```text
P is taken. Choices: [swap, cancel]
Pause[0]: C
Crouch[0]: P
```

## Where to go next

- [REFERENCE.md](REFERENCE.md) gives every call and its rules, including gamepads, columns, resets and saves, and how long the calls take.
- [demo/page.stet](demo/page.stet) is a fuller page to copy. It deals with Escape, double clicks, its own buttons and saves. To watch a script play it, run `stet build demo/main.stet -o tmp/demo`, and then `tmp/demo`.
- [NOTES.md](NOTES.md) has the rules that always hold, and those for rarer cases.

## Limits

- **A light opening push costs a real one, even at a later prompt.** If an axis opens a prompt and goes back to rest without a full push, its next full push is ignored, even after that prompt has been canceled. The same happens if the push had already eased when the prompt opened.
- **A worn or off-center axis may never be bound, and the page isn't told why.** If a trigger opens a prompt and never comes back within its `drift`, its button and its axis are ignored on every pull at that prompt. A stick with a `rest` of 0.3 and the default `push` never binds its positive side, even at 1.
- **A skipped slot's input is gone after the next save.** The differences have only slots that exist. So if an action is missing for a while, as when a mod is turned off, saving them loses its input.
- **A misspelled mode turns off an action's clashes.** Modes are compared exactly, so an action in `"Walking"` can take an input that another has in `"walking"`.

## What's proved

These hold after any calls in any order, with columns or without. A press *answers* a prompt if it's bound, clashes or is turned away. REFERENCE.md explains the other terms.

### What never answers a prompt
- The press that opened a prompt doesn't answer it, and its modifiers make no chord. A control that was already down doesn't answer until it has come up, and nor does an axis that was away from rest when it was first declared, or pushed when it was recalibrated.
- A button that opened a prompt along with axes doesn't answer it until it's up while they're near rest. So while a trigger's declared axis stays away from rest, neither that axis nor its flickering button answers the prompt that they opened.
- An axis answers only by a reading that's at least `push` from its latest `rest`, and so never by one within `drift`. It's bound in that reading's direction.
- A button that an axis names never answers. Once such a trigger has answered, it doesn't again until its axis has been read near rest or declared again.
- A lone modifier answers only if the page asked for that, and only on its release. It doesn't if something else was newly pressed, or the focus was lost, after its latest `:down`. Anything else answers only by a new press, and never by a release or a repeat.

### What always answers
- Any other new press of a key or a button, or new push of a declared axis, answers an open prompt. A chord has just the modifiers that are down and aren't part of an opening press.
- A key or a button works again once it's released, and an axis works by its second push. The exceptions are a button that an axis names, and one that opened the prompt along with axes, which works once it's up and they've been read at rest.
- If the page asked for lone modifiers, a new tap answers, provided that no other modifier is down and nothing comes between its press and its release.

### The bindings
- *The binding rules* always hold. Every essential action stays bound, and no two slots that can be active together have the same input. With columns, no slot has an input of the wrong device, and no essential action loses a device that it came with. Each change is checked against these rules as it's made.
- A new session is accepted exactly if its actions' names differ and its defaults keep those rules. It starts at the defaults, with no prompt open.
- A press never binds a reserved input, or offers it as a clash. Any other input is turned away exactly if it doesn't fit its column, or has no rival and would break the rules. That leaves the prompt open.
- Actions that can't be active together never clash. Replace and swap are offered exactly if they'd keep the rules, except that an empty slot can't swap. Cancel is always offered, and a choice is accepted exactly if it was offered.
- Clearing a slot, or resetting an action or a column, is accepted exactly if it exists and the result keeps the rules. Only another action's slot can block the reset of an action that exists.
- A change touches only the chosen slots and a clash's rivals. A reset puts each chosen slot at its default, and returns exactly those that changed.
- Canceling, a press that's turned away, and any refused call leave the bindings as they were.
- The slots and their defaults are always the ones declared. The differences are exactly the bindings that aren't at their defaults.

### Saves
- A restore gives each slot its last saved input, or else its default, and is accepted exactly if that keeps the rules. A saved slot that no longer exists has no effect on the rest, and an accepted restore returns just those slots, each once.
- A salvage always finishes without a refusal or a panic, and keeps the rules. Each slot ends with its last saved input or its default. The result names exactly the slots that were skipped, and those that lost their saved input, each with a reason that the save bears out.
- A save that can be restored salvages to just the same bindings.
- `read_save` judges each item of the list by its own text alone, and either returns it, in order, or reports its position.

### Where the proofs stop
"Down" and "released" mean what the events that you fed say, by the calibration at the time. So the proofs rely on you to feed every event, list every opener, and give each axis its true `rest`. These three limits matter most, and NOTES.md has the rest:
- When the focus is lost, a key or a button counts as released, unless it opened a prompt or was down when one opened. If it's really still held, its next repeat can answer, even at a prompt that opens later.
- An axis isn't down until it's fully pushed. If it's partway when a prompt opens, and isn't in `opened_by`, the rest of that push answers, even if that's a wobble from 0.74 to 0.75.
- The binding rules go by inputs' names. A trigger's button and its axis never clash, and an axis that isn't declared, or an input that's reserved, still keeps an essential action bound.

## What's only tested

- The order of every list of slots or bindings is compared with a plain model, in tests/model.tests. So is the rule that a reset or a salvage names no slot twice.
- The model also checks that a salvage puts back no more than it should, and whether it gives `:clash` or `:essential` as the reason.
- Tests check which `Problem` a refusal names. That's proved only for a press that's reserved or doesn't fit its column.
- They check that a modifier's tap is spoiled by another modifier that was already down, that drift and repeats don't spoil it, and that a release with no press isn't a tap.
- They check the saved JSON, which texts `read_save` refuses, how it splits the others, which entries it can read and what those say, and that its positions are in order.
- They check the labels of inputs and events, what `draft.column` returns, and that clicks on the demo's own buttons never answer its prompt.
- test/examples.sh runs the demo, and each example here and in REFERENCE.md, in a project that has added the package.

## Where the code is

rebind.stet has the public calls. listener.stet picks out the input, with the help of axes.stet and button_wait.stet. draft.stet changes the bindings, rules.stet checks them, and save.stet and salvage.stet load saves.

The claims are beside the code and in proved.stet. Their terms are in terms/ and history.stet, and their lemmas are in proofs/. The tests share the game in tests/game.tests, and the helpers in tests/helpers.tests.
