# rebind

A Stet package that runs the press-a-key screen of a settings page. You feed it raw events. It picks the input that was meant, checks it against the actions that can be active at the same time, and offers to swap, replace or cancel. It draws nothing, and reads no devices or files.

Add it to a project with `stet add PATH/TO/THIS/FOLDER local/rebind`.

```stet
import local/rebind { Action, Session, Slot, key, read_save }

fn main() {
  actions = [
    Action { name: "Pause", defaults: [key("P"), :button("Start")], is_essential: true },
    Action { name: "Jump", defaults: [key("Space"), :button("A")], modes: ["walking"] },
    Action { name: "Crouch", defaults: [key("C"), none], modes: ["walking"] },
    Action { name: "Brake", defaults: [key("Space"), none], modes: ["driving"] },
  ]
  var session = Session.new(actions, columns: [:keyboard, :gamepad])

  session.open(Slot { action: "Crouch" }, opened_by: [:mouse("Left")])
  _ = session.feed(:mouse("Left", :down))  // The opening click is ignored.
  _ = session.feed(:mouse("Left", :up))

  if session.feed(:button("Y", :down)) is :turned_away(input, :wrong_device(_)) {
    Console.print("Press a key, not {input}")  // The prompt stays open.
  }

  if session.feed(:key("P", :down)) is :clash(clash) {
    Console.print("{clash.choices()}")  // [swap, cancel], since replace would leave Pause no key.
    session.resolve(:swap)
  }

  for binding in session.draft.differences() {
    // Pause[0]: C, and then Crouch[0]: P
    if binding.input is some(input) { Console.print("{binding.slot}: {input}") }
  }

  // Pause has Crouch's default now, so Crouch can't go back alone. The whole column can.
  session.reset_action("Crouch") catch problem { Console.print("Can't reset: {problem}") }
  for slot in session.reset_column(0) {
    Console.print("{slot} was reset")  // Pause[0], and then Crouch[0]
  }

  // A save from before the game had columns can't be restored, but Brake's key can be salvaged.
  save = read_save(
    `[{"slot":{"action":"Jump","index":0},"input":{"button":"Y"}},`
      + `{"slot":{"action":"Crouch","index":0},"inptu":{"key":["X",{}]}},`
      + `{"slot":{"action":"Brake","index":0},"input":{"key":["B",{}]}}]`
  )
  for position in save.unreadable {
    Console.print("Entry {position} can't be read")  // Entry 1 can't be read
  }

  salvage = session.salvage(save.entries)
  for entry in salvage.put_back {
    Console.print("{entry.slot} was put back: {entry.reason}")  // Jump[0] was put back: device
  }
}
```

demo/page.stet is a fuller page to start from, with Escape and a button to cancel, double clicks, reset buttons, and saves. demo/main.stet is a script that plays it. Build that with `stet build demo/main.stet -o tmp/demo`, and run `tmp/demo`.

## The calls

| Call | What it does |
|-|-|
| `Session.new(actions, columns: …, reserved: …)` | Starts at the defaults. It fails if they clash, leave an essential action unbound or don't fit the columns. The columns and the reserved inputs are optional. |
| `set_axis(axis)` | Declares or recalibrates an axis. One that isn't declared is ignored. |
| `open(slot, opened_by)` | Opens the prompt for a slot. |
| `feed(event)` | Returns `:ignored`, `:bound(input)`, `:clash(clash)` or `:turned_away(input, problem)`. |
| `resolve(choice)` | Takes one of `clash.choices()`. `clash.refusal(choice)` says why another isn't offered. |
| `cancel()` | Closes the prompt or the clash. Call it for your own Cancel button, Escape key or timeout, and when the focus is lost. |
| `clear(slot)`, `reset()` | Empties one slot, or goes back to the defaults. |
| `reset_action(name)`, `reset_column(index)` | Puts an action's slots, or every slot at an index, back to their defaults. It returns the slots that changed, in the order of the bindings. |
| `restore(differences)` | Loads saved differences: all of them, or none if they break a rule. It first leaves out each one whose slot no longer exists. It returns those slots, each once, in the order that the save first names them. |
| `salvage(differences)` | Loads what it can of a save, and is never refused. It returns the `skipped` slots, as `restore` does, and the slots that it `put_back` to their defaults. |
| `stage` | Says what to show: `:idle`, `:listening(slot)` or `:deciding(clash)`. |
| `draft.bindings`, `draft.input(slot)` | The draft bindings. |
| `draft.column(slot)`, `input.device()` | A slot's column, and an input's device. |
| `draft.differences()` | The bindings that aren't at their defaults. Save them with `json.encode`. |
| `read_save(text)` | Reads that text back. It returns the readable `entries`, to restore or salvage, and the positions of the `unreadable` ones. |

A call that's refused fails with a `Problem`.

**Actions.** An action has a slot for each of its `defaults`, such as a primary and a secondary key. Your app is in one mode at a time, and an action lists the modes in which it's active, or none if it always is. For a mode on top of another, such as aiming while walking, list `"aiming"` on the walking actions that still work.

**Columns.** Give one for each slot index: `:keyboard`, `:gamepad` or `:either`. Slots past the list's end take either. Keys, mouse buttons, chords and lone modifiers are keyboard inputs, and gamepad buttons and axes are gamepad inputs. With any columns, every change keeps two more rules:
- A slot holds only an input that fits its column, or nothing. The refusal is `:wrong_device(slot)`.
- An essential action has an input on each device that its defaults use, in any of its slots. The refusal is `:essential_device(action, device)`.

**Reserved inputs.** List the inputs that your game would never hear, as in `reserved: [key("Tab", Modifiers { alt: true }), :button("Guide")]`. They're matched exactly, so that leaves Tab and Alt+Shift+Tab free. The list governs only what a prompt takes. Defaults, swaps, resets and saves ignore it, so a slot can still come to hold a reserved input, and that keeps an essential action bound.

**An input that's turned away.** A prompt turns a reserved input away as `:reserved(input)`, before any other reason or clash, with columns or without. It turns another away, with one of the columns' two problems, if it doesn't fit the column, or if it has no rival but would cost an essential action a device. The prompt stays open, and the bindings don't change. The press still counts as held. Any other input that has a rival is a clash, even if only cancel is on offer.

**Clashes.** A clash's `rivals` are the slots that have the input now. Replace empties them, and swap gives them the input that the chosen slot had.

**Resetting an action or a column.** The slots go back together, and no other slot changes. `reset_column` goes by the index alone, with columns or without, and passes over actions that have no such slot. An accepted reset closes any prompt or clash, even if no slot changed. Unlike `reset()`, these can be refused, which changes nothing, so be ready to show why:
- `:unknown_action(name)`, or `:unknown_column(index)` if no action has a slot there.
- `:shared_input(slot, rival)`, if a rival that isn't being reset now has that slot's default.
- `:essential_unbound(action)` or `:essential_device(action, device)`, if resetting a column would take an input that an essential action needs.

A reset never changes other slots to make room, so tell the player the ways out of a refusal:
- Reset the column, if the rival is in the same one.
- Rebind the rival, and then reset again.
- Open the slot, press its default and swap back. That needs a default that a prompt takes, so not a reserved input or a trigger's named button.

A full `reset()` always works.

**Reading a save.** Use `read_save`, and not `json.decode`, which passes over a misspelled field and fails the whole text for one bad entry. Text that isn't a JSON list is refused with `:not_a_list`. Otherwise both lists are in the text's order, and positions count from 0.
- An entry is unreadable if it can't be decoded as a `Binding`, or has an unknown field at any depth. But whatever its `default` holds is ignored, and each entry comes back with a `default` of none.
- An entry with no `input` is a cleared slot, and a slot with no `index` is the action's first.
- The rest load as if the unreadable entries weren't there. So if one was half of a swap, `restore` refuses the other half for its clash, and `salvage` puts that half back.
- Your next save won't have the unreadable entries, so tell the player, and keep a copy of the text.

**Salvage.** It begins as a restore does, and then puts slots back to their defaults. First go those that don't fit their columns, for the reason `:device`. Then it puts back all of these at once, again and again until there are none:
- `:clash`: each slot that isn't at its default and has a rival.
- `:essential`, unless it also clashes: for each device that an essential action needs and lacks, its first slot whose default is on that device. With no columns, it's the first slot that has a default, of an essential action with no input.

`put_back` is in the order of the bindings. Each entry has the `slot`, the saved input that it `lost`, and the `reason`.

**Events.** Feed every event while the page is showing, even with no prompt open, so that the session knows what's held. The names are your own. Send Shift, Ctrl, Alt and Meta as `:modifier`, and a turn of the wheel as a press and a release.

    :key("W", :down)     :modifier(:left_shift, :up)    :mouse("Left", :down)
    :button("A", :up)    :axis("LeftX", -0.9)           :focus_lost

**Clicks on your own buttons.** Events don't say where a click landed, so an open prompt takes any new click as its answer, and canceling afterward doesn't undo that. While `stage` is `:listening(slot)`, do as `click` does in the demo:
- Call `cancel()` before you feed a press on one of your own buttons, such as Cancel, a reset button or another slot. Don't do that for a clash, which takes no presses, and has to stay open for its choices.
- Call `open(slot, opened_by: [:mouse("Left")])` again before you feed the second half of a double click, wherever it lands.

**A loss of focus.** Cancel your prompt when the focus is lost, as well as feeding `:focus_lost`. Presses and releases go unheard while it's away, so a prompt that's left open can take a held key's repeat for its answer.

**The opening press.** Each control in `opened_by` is ignored until its release has been fed. If your prompt opens on a release that you've already fed, pass `[]`. The opening press may be fed before or after `open`, but feed all earlier events first, or an earlier release will pass for this one.

**Triggers.** If a trigger reports as both a button and an axis, name the button when you declare the axis, as in `Axis { name: "Trigger", rest: -1.0, drift: 0.5, push: 1.5, button: "RT" }`. While any axis's latest declaration names a button, that button is never bound, never clashes and is never turned away. The axis answers for both. The button's press still counts as held, and still spoils a modifier's tap.

This governs only what a prompt takes. Defaults and saves can still hold the button, and a swap can hand it on. It doesn't clash with its axis there, so one pull could run two actions. So if your game names a trigger's button, use the axis in your defaults.

**A trigger that opens a prompt.** List both its button and its axis in `opened_by`, even if the axis names the button. A gamepad button and the axes that are listed with it are one pull, until another prompt opens. The button can't be captured until its release, or a reading of one of those axes, finds it up and each of them near rest. Its next press then counts, even if the pull was a light one, unless an axis names it. A flicker within the axis's drift can't be told from a new press, and still counts as one. So set `drift` short of the point where the button goes down, and feed a frame's axes before its buttons.

**Modifiers.** A held modifier makes a chord with a key or a mouse button, and by itself is noise. To let a tap of Shift be bound, pass `lone_modifiers: :capture` to `Session.new`.

**Axes.** An axis is pressed once it's `push` away from its `rest`, and released once it's back within `drift`. `Axis { name: "LeftX" }` rests at 0, with a drift of 0.25 and a push of 0.75. For a trigger that runs from -1 to 1, use `Axis { name: "Trigger", rest: -1.0, drift: 0.5, push: 1.5 }`.

A new session takes about 3 ms for 500 actions, and 0.2 s for 5,000, since it compares every pair of slots. Restoring a change to every slot takes two or three times that, and each skipped entry costs one search of the slots. The worst case is one input that every action shares, each in its own mode. Then a new session, or a clash with all of them, takes about 15 ms for 500 actions and 1.5 s for 5,000. Resetting a column in which every slot has changed takes about as long as a new session. A salvage that puts back every slot, one in each round, takes under 10 ms for 500 actions and under a second for 5,000. Reading a save takes about 2 ms for each 1,000 entries, readable or not.

## Limits

- **A light opening push costs a real one, even at a later prompt.** If an axis opens a prompt and goes back to rest without a full push, its next full push is ignored, even after that prompt has been canceled. The same happens if the push had already eased when the prompt opened.
- **A worn or off-center axis may never be bound, and the page isn't told why.** If a trigger opens a prompt and never comes back within its `drift`, its button and its axis are ignored on every pull at that prompt. A stick with a `rest` of 0.3 and the default `push` never binds its positive side, even at 1.
- **A skipped slot's input is gone after the next save.** The differences have only slots that exist. So if an action is missing for a while, as when a mod is turned off, saving them loses its input.
- **A misspelled mode turns off an action's clashes.** Modes are compared exactly, so an action in `"Walking"` can take an input that another has in `"walking"`.

## What's proved

These hold after any calls in any order, with columns or without. A press is *captured*, or *answers* the prompt, if it's bound, clashes or is turned away. Anything else is ignored. The claims are in proved.stet and beside the code, and history.stet defines their terms.

**What isn't captured**
- A control in `opened_by` isn't captured until a later event has released it. For an axis, that's a reading near rest after a full push, so the first readings of the opening pull don't count. A push from before the prompt counts only if the axis's latest reading shows it, and the focus hasn't been lost since.
- A gamepad button that's listed with axes isn't captured until its pull has ended, as described above. So while a trigger's declared axis stays away from rest, neither that axis nor its flickering button answers the prompt that they opened. A later prompt that doesn't list them can capture the flicker, unless an axis names the button.
- A gamepad button isn't captured while any axis's latest declaration names it. Once such a trigger has answered a prompt, it answers no other, as a button or as an axis, until its axis has been read near rest or declared again.
- A modifier in `opened_by` makes no chord, even at later prompts, until it's released or a prompt opens while it isn't down.
- A control that was down when a prompt opened isn't captured until it has come up, even if the focus is lost. The same goes for an axis that's away from rest when it's first declared, or pushed when it's recalibrated.
- An axis is captured only by a reading that's at least `push` from its latest `rest`, and so never by one within `drift`. Its direction is the side of `rest` that the reading is on.
- A modifier by itself is captured only with `lone_modifiers: :capture`, and only on its release. It isn't captured if something else was newly pressed, or the focus was lost, after its latest `:down`.
- Anything else is captured only by a new press of its own, and never by a release.

**What is**
- Any other new press of a key, a mouse button or a gamepad button answers an open prompt, and so does a new push of a declared axis, in either direction.
- None of those can be locked out. Releasing a key or a button and pressing it again always works, and so does pushing an axis twice, with a return to rest between. The exceptions are a gamepad button that an axis names, and one whose opening pull hasn't ended. Once the second is up and its axes have been read at rest, in any order, a press always works.
- A chord has just the modifiers that are down and aren't part of an opening press. One that's pressed at a prompt counts, if it didn't open that prompt and wasn't down when it opened.
- With `lone_modifiers: :capture`, a modifier's new press and then its release answer the prompt, if no other modifier is down and nothing comes between them.

**The bindings**
- `Session.new` is accepted exactly if the actions' names differ, and their defaults bind every essential action, fit their columns and don't clash. It starts at the defaults, with no prompt open.
- *The binding rules* always hold. Every essential action stays bound, and no two slots that can be active together have the same input. With columns, no slot has an input of the wrong device, and no essential action loses a device that it came with. Each change is checked against these rules as it's made, and refused if it breaks one. A full reset and a salvage always keep them.
- A press never binds a reserved input, or offers it as a clash. If it's captured, it's turned away as reserved.
- Any other captured input is turned away exactly if it doesn't fit its column, or has no rival and would break the binding rules, which never happens with no columns. Turning an input away leaves the prompt open and the bindings as they were.
- Actions that can't be active together never clash.
- Replace is offered exactly if it would keep the binding rules. So is swap, except that it's never offered for an empty slot. Cancel is always offered. A choice is accepted exactly if it was offered.
- `clear` is accepted exactly if its slot exists and it keeps the binding rules.
- `restore` gives each slot its last saved input, or else its default, and is accepted exactly if that keeps the binding rules. A saved slot that no longer exists changes neither whether it's accepted nor what it loads. An accepted restore returns just those slots, each once.
- A binding, a swap or a replacement changes only the chosen slot and its rivals, as described above, and `clear` only its slot.
- Canceling, and any refused call, leave the bindings as they were.
- The slots and their defaults are always the ones declared. The differences are exactly the bindings that aren't at their defaults, and a full reset leaves none.

**Resetting an action or a column**
- It's accepted exactly if the action or column exists and the result keeps the binding rules. A column exists if some action has a slot at that index. An action that exists is refused only if another action that can be active with it has one of its defaults.
- Once it's accepted, each of the chosen slots is at its default, every other slot is as it was, and no prompt or clash is open. It returns exactly the slots that changed.
- One that's refused changes nothing, and leaves any prompt or clash open. Either way, what's held still counts as held.

**A salvage**
- It always finishes, without a refusal or a panic. It keeps the binding rules, and closes any prompt or clash.
- Each slot ends with its last saved input or its default. `put_back` names exactly the slots that lost their saved input, with that input, and `skipped` exactly those that don't exist.
- A save that can be restored salvages to just the same bindings. For any other save, that it keeps as much as described above is only tested.
- An entry's reason is `:device` exactly if its input doesn't fit. It's `:clash` only if a slot that can be active together with it has that input, in the save or as its default. It's `:essential` only if its action is essential.

**Reading a save**
- Each item of the list is judged by its own text alone, and is either returned, in order, or has its position reported. Splitting the text into items, and telling which are readable and what they say, are only tested.

**Where the proofs stop.** "Down" and "released" mean what the events that you fed say, by the calibration at the time. So the proofs rely on you to feed every event, list every opener, and give each axis its true `rest`. NOTES.md gives the limits in full, and these matter most:
- When the focus is lost, a key or a button counts as released, unless it opened a prompt or was down when one opened. If it's really still held, its next repeat can be captured, even at a prompt that opens later.
- An axis isn't down until it's fully pushed. If it's partway when a prompt opens, and isn't in `opened_by`, the rest of that push is captured.
- The binding rules go by inputs' names. A trigger's button and its axis never clash, even if the axis names the button, and an axis that isn't declared, or an input that's reserved, still keeps an essential action bound.

## What's only tested

- The order of the bindings, the differences, a clash's rivals and a restore's skipped slots. These are compared with a plain model, in tests/model.tests.
- That the slots that a reset returns are in order, with none twice. These are compared with the model too.
- That a salvage puts back no more than its rounds call for, which of `:clash` and `:essential` it gives, and that `put_back` is in order, with no slot twice. These are compared with the model too.
- What `draft.column` returns.
- That a modifier's tap is spoiled by another modifier that was already down, that drift and repeats don't spoil it, and that a release with no press isn't a tap.
- Which `Problem` a refusal names, other than for a press that's reserved or doesn't fit its column.
- That the demo's own buttons, and double clicks on them, never answer its prompt.
- That the example above and the demo run in a project that has added the package, by test/examples.sh.
- Inputs' and events' labels, and saving differences as JSON and reading them back.
- Which texts `read_save` refuses, which entries it can read, and that their positions are in order. tests/save.tests draws saves, and misspells or adds a field at any depth.

An `Axis` needs a finite `rest` and `0 <= drift < push`. That's checked at run time, and making one that breaks it panics.
