# rebind

This Stet package runs the press-a-key screen of a settings page. You feed it raw events, and it picks out the input that the player meant. It checks that input against the actions that can be active at the same time, and offers to swap, replace or cancel. It never leaves an essential action unbound. It draws nothing, and reads no devices or files.

## Rebinding a key

Add the package to your project with `stet add PATH/TO/THIS/FOLDER local/rebind`. Start a session with your game's actions, open a prompt when the player picks a slot, and feed the session every event.

```stet
import local/rebind { Action, Session, Slot, key }

fn main() {
  var session = Session.new([
    Action { name: "Pause", defaults: [key("P")], is_essential: true },
    Action { name: "Crouch", defaults: [key("C")] },
  ])

  // The player clicks Crouch's slot. That click isn't taken as the answer.
  session.open(Slot { action: "Crouch" }, opened_by: [:mouse("Left")])
  _ = session.feed(:mouse("Left", :down))
  _ = session.feed(:mouse("Left", :up))

  // The player presses P, which Pause has.
  if session.feed(:key("P", :down)) is :clash(clash) {
    Console.print("{clash.input} is taken. Choices: {clash.choices()}")
    session.resolve(:swap)
  }

  for binding in session.draft.differences() {
    if binding.input is some(input) { Console.print("{binding.slot}: {input}") }
  }
}
```

It prints this. Replace isn't offered, because it would leave Pause with no key.

```text
P is taken. Choices: [swap, cancel]
Pause[0]: C
Crouch[0]: P
```

## Where to go next

- [REFERENCE.md](REFERENCE.md) gives every call and its rules, including gamepads, columns, resets and saves, and how long the calls take.
- [demo/page.stet](demo/page.stet) is a fuller page to copy. It deals with Escape, double clicks, its own buttons and saves. To watch a script play it, run `stet build demo/main.stet -o tmp/demo`, and then `tmp/demo`.
- [NOTES.md](NOTES.md) has the rules that always hold, and those for rarer cases.

## Limits

- **A light opening push costs a real one, even at a later prompt.** If an axis opens a prompt and goes back to rest without a full push, its next full push is ignored, even after that prompt has been canceled. The same happens if the push had already eased when the prompt opened.
- **A worn or off-center axis may never be bound, and the page isn't told why.** If a trigger opens a prompt and never comes back within its `drift`, its button and its axis are ignored on every pull at that prompt. A stick with a `rest` of 0.3 and the default `push` never binds its positive side, even at 1.
- **A skipped slot's input is gone after the next save.** The differences have only slots that exist. So if an action is missing for a while, as when a mod is turned off, saving them loses its input.
- **A misspelled mode turns off an action's clashes.** Modes are compared exactly, so an action in `"Walking"` can take an input that another has in `"walking"`.

## What's proved

These hold after any calls in any order, with columns or without. A press is *captured*, or *answers* the prompt, if it's bound, clashes or is turned away. Anything else is ignored. The claims are in proved.stet and beside the code, and history.stet defines their terms.

**What isn't captured**
- A control in `opened_by` isn't captured until a later event has released it. For an axis, that's a reading near rest after a full push, so the first readings of the opening pull don't count. A push from before the prompt counts only if the axis's latest reading shows it, and the focus hasn't been lost since.
- A gamepad button that's listed with axes isn't captured until its pull has ended, as described above. So while a trigger's declared axis stays away from rest, neither that axis nor its flickering button answers the prompt that they opened. A later prompt that doesn't list them can capture the flicker, unless an axis names the button.
- A gamepad button isn't captured while any axis's latest declaration names it. Once such a trigger has answered a prompt, it answers no other, as a button or as an axis, until its axis has been read near rest or declared again.
- A modifier in `opened_by` makes no chord, even at later prompts, until it's released or a prompt opens while it isn't down.
- A control that was down when a prompt opened isn't captured until it has come up, even if the focus is lost. The same goes for an axis that's away from rest when it's first declared, or pushed when it's recalibrated.
- An axis is captured only by a reading that's at least `push` from its latest `rest`, and so never by one within `drift`. Its direction is the side of `rest` that the reading is on.
- A modifier by itself is captured only with `lone_modifiers: :capture`, and only on its release. It isn't captured if something else was newly pressed, or the focus was lost, after its latest `:down`.
- Anything else is captured only by a new press of its own, and never by a release.

**What is**
- Any other new press of a key, a mouse button or a gamepad button answers an open prompt, and so does a new push of a declared axis, in either direction.
- None of those can be locked out. Releasing a key or a button and pressing it again always works, and so does pushing an axis twice, with a return to rest between. The exceptions are a gamepad button that an axis names, and one whose opening pull hasn't ended. Once the second is up and its axes have been read at rest, in any order, a press always works.
- A chord has just the modifiers that are down and aren't part of an opening press. One that's pressed at a prompt counts, if it didn't open that prompt and wasn't down when it opened.
- With `lone_modifiers: :capture`, a modifier's new press and then its release answer the prompt, if no other modifier is down and nothing comes between them.

**The bindings**
- `Session.new` is accepted exactly if the actions' names differ, and their defaults bind every essential action, fit their columns and don't clash. It starts at the defaults, with no prompt open.
- *The binding rules* always hold. Every essential action stays bound, and no two slots that can be active together have the same input. With columns, no slot has an input of the wrong device, and no essential action loses a device that it came with. Each change is checked against these rules as it's made, and refused if it breaks one. A full reset and a salvage always keep them.
- A press never binds a reserved input, or offers it as a clash. If it's captured, it's turned away as reserved.
- Any other captured input is turned away exactly if it doesn't fit its column, or has no rival and would break the binding rules, which never happens with no columns. Turning an input away leaves the prompt open and the bindings as they were.
- Actions that can't be active together never clash.
- Replace is offered exactly if it would keep the binding rules. So is swap, except that it's never offered for an empty slot. Cancel is always offered. A choice is accepted exactly if it was offered.
- `clear` is accepted exactly if its slot exists and it keeps the binding rules.
- `restore` gives each slot its last saved input, or else its default, and is accepted exactly if that keeps the binding rules. A saved slot that no longer exists changes neither whether it's accepted nor what it loads. An accepted restore returns just those slots, each once.
- A binding, a swap or a replacement changes only the chosen slot and its rivals, as described above, and `clear` only its slot.
- Canceling, and any refused call, leave the bindings as they were.
- The slots and their defaults are always the ones declared. The differences are exactly the bindings that aren't at their defaults, and a full reset leaves none.

**Resetting an action or a column**
- It's accepted exactly if the action or column exists and the result keeps the binding rules. A column exists if some action has a slot at that index. An action that exists is refused only if another action that can be active with it has one of its defaults.
- Once it's accepted, each of the chosen slots is at its default, every other slot is as it was, and no prompt or clash is open. It returns exactly the slots that changed.
- One that's refused changes nothing, and leaves any prompt or clash open. Either way, what's held still counts as held.

**A salvage**
- It always finishes, without a refusal or a panic. It keeps the binding rules, and closes any prompt or clash.
- Each slot ends with its last saved input or its default. `put_back` names exactly the slots that lost their saved input, with that input, and `skipped` exactly those that don't exist.
- A save that can be restored salvages to just the same bindings. For any other save, that it keeps as much as described above is only tested.
- An entry's reason is `:device` exactly if its input doesn't fit. It's `:clash` only if a slot that can be active together with it has that input, in the save or as its default. It's `:essential` only if its action is essential.

**Reading a save**
- Each item of the list is judged by its own text alone, and is either returned, in order, or has its position reported. Splitting the text into items, and telling which are readable and what they say, are only tested.

**Where the proofs stop.** "Down" and "released" mean what the events that you fed say, by the calibration at the time. So the proofs rely on you to feed every event, list every opener, and give each axis its true `rest`. NOTES.md gives the limits in full, and these matter most:
- When the focus is lost, a key or a button counts as released, unless it opened a prompt or was down when one opened. If it's really still held, its next repeat can be captured, even at a prompt that opens later.
- An axis isn't down until it's fully pushed. If it's partway when a prompt opens, and isn't in `opened_by`, the rest of that push is captured.
- The binding rules go by inputs' names. A trigger's button and its axis never clash, even if the axis names the button, and an axis that isn't declared, or an input that's reserved, still keeps an essential action bound.

## What's only tested

- The order of the bindings, the differences, a clash's rivals and a restore's skipped slots. These are compared with a plain model, in tests/model.tests.
- That the slots that a reset returns are in order, with none twice. These are compared with the model too.
- That a salvage puts back no more than its rounds call for, which of `:clash` and `:essential` it gives, and that `put_back` is in order, with no slot twice. These are compared with the model too.
- What `draft.column` returns.
- That a modifier's tap is spoiled by another modifier that was already down, that drift and repeats don't spoil it, and that a release with no press isn't a tap.
- Which `Problem` a refusal names, other than for a press that's reserved or doesn't fit its column.
- That the demo's own buttons, and double clicks on them, never answer its prompt.
- That the examples here and in REFERENCE.md, and the demo, run in a project that has added the package, by test/examples.sh.
- Inputs' and events' labels, and saving differences as JSON and reading them back.
- Which texts `read_save` refuses, which entries it can read, and that their positions are in order. tests/save.tests draws saves, and misspells or adds a field at any depth.
