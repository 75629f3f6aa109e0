# Reference

[README.md](README.md) introduces the package, and gives its limits. [NOTES.md](NOTES.md) has the rules for rarer cases. Each example here is a whole program, followed by what it prints.

- [The calls](#the-calls)
- Setting up a game: [Actions](#actions), [The binding rules](#the-binding-rules), [Columns](#columns), [Reserved inputs](#reserved-inputs), [Axes](#axes), [Triggers](#triggers)
- Running a prompt: [Events](#events), [What answers a prompt](#what-answers-a-prompt), [The opening press](#the-opening-press), [A trigger that opens a prompt](#a-trigger-that-opens-a-prompt), [Modifiers](#modifiers), [Clicks on your own buttons](#clicks-on-your-own-buttons), [A loss of focus](#a-loss-of-focus), [An input that's turned away](#an-input-thats-turned-away), [Clashes](#clashes)
- Resets and saves: [Resetting an action or a column](#resetting-an-action-or-a-column), [Saving and restoring](#saving-and-restoring), [Reading a save](#reading-a-save), [Salvage](#salvage)
- [How long the calls take](#how-long-the-calls-take)

## The calls

| Call | What it does |
|-|-|
| `Session.new(actions, columns: …, reserved: …)` | Starts at the defaults. It fails if they clash, leave an essential action unbound or don't fit the columns. The columns and the reserved inputs are optional. |
| `set_axis(axis)` | Declares or recalibrates an axis. One that isn't declared is ignored. |
| `open(slot, opened_by)` | Opens the prompt for a slot. |
| `feed(event)` | Returns `:ignored`, `:bound(input)`, `:clash(clash)` or `:turned_away(input, problem)`. |
| `resolve(choice)` | Takes one of `clash.choices()`. `clash.refusal(choice)` says why another isn't offered. |
| `cancel()` | Closes the prompt or the clash. Call it for your own Cancel button, Escape key or timeout, and when the focus is lost. |
| `clear(slot)`, `reset()` | Empties one slot, or goes back to the defaults, which leaves no differences. |
| `reset_action(name)`, `reset_column(index)` | Puts an action's slots, or every slot at an index, back to their defaults. It returns the slots that changed, in the order of the bindings. |
| `restore(differences)` | Loads saved differences: all of them, or none if they break a rule. It first leaves out each one whose slot no longer exists. It returns those slots, each once, in the order that the save first names them. |
| `salvage(differences)` | Loads what it can of a save, and is never refused. It returns the `skipped` slots, as `restore` does, and the slots that it `put_back` to their defaults. |
| `stage` | Says what to show: `:idle`, `:listening(slot)` or `:deciding(clash)`. |
| `draft.bindings`, `draft.input(slot)` | The draft bindings. |
| `draft.column(slot)`, `input.device()` | A slot's column, and an input's device. |
| `draft.differences()` | The bindings that aren't at their defaults. Save them with `json.encode`. |
| `read_save(text)` | Reads that text back. It returns the readable `entries`, to restore or salvage, and the positions of the `unreadable` ones. |

A call that's refused fails with a `Problem`, and changes nothing. Opening a prompt, clearing, resetting, restoring and salvaging each close any prompt or clash that's open, unless they're refused. Either way, what's held still counts as held.

## Setting up a game

### Actions

An action has a slot for each of its `defaults`, such as a primary and a secondary key. Your app is in one mode at a time, and an action lists the modes in which it's active, or none if it always is. For a mode on top of another, such as aiming while walking, list `"aiming"` on the walking actions that still work.

### The binding rules

Every essential action stays bound, and no two slots that can be active together have the same input. [Columns](#columns) add two more rules. Each change is checked against these as it's made, and one that would break a rule is refused and changes nothing. A new session also needs its actions' names to differ.

### Columns

Give a column for each slot index: `:keyboard`, `:gamepad` or `:either`. Slots past the list's end take either. Keys, mouse buttons, chords and lone modifiers are keyboard inputs, and gamepad buttons and axes are gamepad inputs. With any columns, every change keeps two more rules:
- A slot holds only an input that fits its column, or nothing. The refusal is `:wrong_device(slot)`.
- An essential action has an input on each device that its defaults use, in any of its slots. The refusal is `:essential_device(action, device)`.

With no columns, any one input keeps an essential action bound, so Pause can lose its key while it keeps its gamepad button.

### Reserved inputs

List the inputs that your game would never hear, as in `reserved: [key("Tab", Modifiers { alt: true }), :button("Guide")]`. They're matched exactly, so that leaves Tab and Alt+Shift+Tab free. The list governs only what a prompt takes. Defaults, swaps, resets and saves ignore it, so a slot can still come to hold a reserved input, and that keeps an essential action bound.

### Axes

An axis is pressed once it's `push` away from its `rest`, and released once it's back within `drift`. `Axis { name: "LeftX" }` rests at 0, with a drift of 0.25 and a push of 0.75. For a trigger that runs from -1 to 1, use `Axis { name: "Trigger", rest: -1.0, drift: 0.5, push: 1.5 }`.

An `Axis` needs a finite `rest` and `0 <= drift < push`. Making one that breaks this panics, so check a calibration that you've measured before you use it.

### Triggers

If a trigger reports as both a button and an axis, name the button when you declare the axis, as in `Axis { name: "Trigger", rest: -1.0, drift: 0.5, push: 1.5, button: "RT" }`. While any axis's latest declaration names a button, that button is never bound, never clashes and is never turned away. The axis answers for both. The button's press still counts as held, and still spoils a modifier's tap.

This governs only what a prompt takes. Defaults and saves can still hold the button, and a swap can hand it on. It doesn't clash with its axis there, so one pull could run two actions. So if your game names a trigger's button, use the axis in your defaults.

## Running a prompt

### Events

Feed every event while the page is showing, even with no prompt open, so that the session knows what's held. The names are your own. Send Shift, Ctrl, Alt and Meta as `:modifier`, and a turn of the wheel as a press and a release.

    :key("W", :down)     :modifier(:left_shift, :up)    :mouse("Left", :down)
    :button("A", :up)    :axis("LeftX", -0.9)           :focus_lost

### What answers a prompt

A new press of a key, a mouse button or a gamepad button answers an open prompt, and so does a new push of a declared axis. A repeat doesn't. Whatever was down when the prompt opened has to come up first, even if the focus is lost meanwhile. So does an axis that's away from rest when it's first declared, or pushed when it's recalibrated.

### The opening press

Each control in `opened_by` is ignored until its release has been fed. If your prompt opens on a release that you've already fed, pass `[]`. The opening press may be fed before or after `open`, but feed all earlier events first, or an earlier release will pass for this one.

An axis's release is a reading near rest after a full push, so the first readings of the opening push don't count. A push from before the prompt counts only if the axis's latest reading shows it, and the focus hasn't been lost since.

### A trigger that opens a prompt

List both the trigger's button and its axis in `opened_by`, even if the axis names the button. A gamepad button waits for the axes that are listed with it, until another prompt opens. It can't be captured until its release, or a reading of one of those axes, finds it up and each of them near rest. Its next press then counts, even if the pull was a light one, unless an axis names it. A flicker within the axis's drift can't be told from a new press, and still counts as one. So set `drift` short of the point where the button goes down, and feed a frame's axes before its buttons. A later prompt that doesn't list the trigger can capture its flicker, unless an axis names the button.

### Modifiers

A held modifier makes a chord with a key or a mouse button, and by itself is noise. To let a tap of Shift be bound, pass `lone_modifiers: :capture` to `Session.new`. A tap answers on its release. It's spoiled if another modifier was already down, or if something else is newly pressed or the focus is lost before that release. Drift and repeats don't spoil it.

A modifier in `opened_by` makes no chord, even at later prompts, until it's released or a prompt opens while it isn't down. Any other that's down makes one, even if it was down before the prompt opened.

### Clicks on your own buttons

Events don't say where a click landed, so an open prompt takes any new click as its answer, and canceling afterward doesn't undo that. While `stage` is `:listening(slot)`, do as `click` does in the demo:
- Call `cancel()` before you feed a press on one of your own buttons, such as Cancel, a reset button or another slot. Don't do that for a clash, which takes no presses, and has to stay open for its choices.
- Call `open(slot, opened_by: [:mouse("Left")])` again before you feed the second half of a double click, wherever it lands.

### A loss of focus

Cancel your prompt when the focus is lost, as well as feeding `:focus_lost`. Presses and releases go unheard while it's away, so a prompt that's left open can take a held key's repeat for its answer.

### An input that's turned away

A prompt turns a reserved input away as `:reserved(input)`, before any other reason or clash, with columns or without. It turns another away, with one of the columns' two problems, if it doesn't fit the column, or if it has no rival but would cost an essential action a device. The prompt stays open, and the bindings don't change. The press still counts as held. Any other input that has a rival is a clash, even if only cancel is on offer.

```stet
import local/rebind { Action, Session, Slot, key }

fn main() {
  actions = [Action { name: "Jump", defaults: [key("Space"), :button("A")] }]
  var session = Session.new(actions, columns: [:keyboard, :gamepad])

  session.open(Slot { action: "Jump" }, opened_by: [])
  if session.feed(:button("Y", :down)) is :turned_away(input, :wrong_device(_)) {
    Console.print("Press a key, not {input}")
  }
}
```

```text
Press a key, not Button Y
```

### Clashes

A clash's `rivals` are the slots that have the input now. Replace empties them, and swap gives them the input that the chosen slot had. Each is offered only if it keeps the binding rules, so a swap isn't offered if it would cause a second clash. Nor is it offered for an empty slot. Cancel is always offered.

## Resets and saves

### Resetting an action or a column

The slots go back together, so inputs that were swapped among them go back too, and no other slot changes. `reset_column` goes by the index alone, with columns or without, and passes over actions that have no such slot. An accepted reset closes any prompt or clash, even if no slot changed. Unlike `reset()`, these can be refused, which changes nothing, so be ready to show why:
- `:unknown_action(name)`, or `:unknown_column(index)` if no action has a slot there.
- `:shared_input(slot, rival)`, if a rival that isn't being reset now has that slot's default.
- `:essential_unbound(action)` or `:essential_device(action, device)`, if resetting a column would take an input that an essential action needs.

A reset never changes other slots to make room, so tell the player the ways out of a refusal:
- Reset the column, if the rival is in the same one.
- Rebind the rival, and then reset again.
- Open the slot, press its default and swap back. That needs a default that a prompt takes, so not a reserved input or a trigger's named button.

A full `reset()` always works.

```stet
import local/rebind { Action, Session, Slot, key }

fn main() {
  var session = Session.new([
    Action { name: "Pause", defaults: [key("P")] },
    Action { name: "Crouch", defaults: [key("C")] },
  ])
  session.open(Slot { action: "Crouch" }, opened_by: [])
  _ = session.feed(:key("P", :down))
  session.resolve(:swap)

  // Pause has Crouch's default now, so Crouch can't go back alone. The whole column can.
  session.reset_action("Crouch") catch problem { Console.print("Can't reset: {problem}") }
  for slot in session.reset_column(0) { Console.print("{slot} was reset") }
}
```

```text
Can't reset: Crouch[0] and Pause[0] can be active together, and would share an input
Pause[0] was reset
Crouch[0] was reset
```

### Saving and restoring

Save `json.encode(session.draft.differences())`. To load it, pass the text to `read_save`, and its `entries` to `restore` or `salvage`. Each slot gets the last input that was saved for it, or else today's default. The defaults in the save are ignored.

### Reading a save

Use `read_save`, and not `json.decode`, which passes over a misspelled field and fails the whole text for one bad entry. Text that isn't a JSON list is refused with `:not_a_list`. Otherwise both lists are in the text's order, and positions count from 0.
- An entry is unreadable if it can't be decoded as a `Binding`, or has an unknown field at any depth. But whatever its `default` holds is ignored, and each entry comes back with a `default` of none.
- An entry with no `input` is a cleared slot, and a slot with no `index` is the action's first.
- The rest load as if the unreadable entries weren't there. So if one was half of a swap, `restore` refuses the other half for its clash, and `salvage` puts that half back.
- Your next save won't have the unreadable entries, so tell the player, and keep a copy of the text.

### Salvage

A salvage begins as a restore does, and then puts slots back to their defaults. First go those that don't fit their columns, for the reason `:device`. Then it puts back all of these at once, again and again until there are none:
- `:clash`: each slot that isn't at its default and has a rival.
- `:essential`, unless it also clashes: for each device that an essential action needs and lacks, its first slot whose default is on that device. With no columns, it's the first slot that has a default, of an essential action with no input.

`put_back` is in the order of the bindings. Each entry has the `slot`, the saved input that it `lost`, and the `reason`.

```stet
import local/rebind { Action, Session, key, read_save }

fn main() {
  actions = [
    Action { name: "Jump", defaults: [key("Space")] },
    Action { name: "Crouch", defaults: [key("C")] },
    Action { name: "Brake", defaults: [key("S")] },
  ]
  var session = Session.new(actions, columns: [:keyboard])

  // This save has a button in a keyboard slot, and a typo. Brake's key is still loaded.
  save = read_save(
    `[{"slot":{"action":"Jump","index":0},"input":{"button":"Y"}},`
      + `{"slot":{"action":"Crouch","index":0},"inptu":{"key":["X",{}]}},`
      + `{"slot":{"action":"Brake","index":0},"input":{"key":["B",{}]}}]`
  )
  for position in save.unreadable { Console.print("Entry {position} can't be read") }

  salvage = session.salvage(save.entries)
  for entry in salvage.put_back { Console.print("{entry.slot} was put back: {entry.reason}") }
}
```

```text
Entry 1 can't be read
Jump[0] was put back: device
```

## How long the calls take

These are rough times for a built program. They assume that each action has two filled slots and at most one mode, and that no two slots share an input, unless the row says otherwise. A new session compares every pair of slots, so twice as many slots take about four times as long.

| Job | 500 actions | 5,000 actions |
|-|-|-|
| A new session | 3 ms | 0.3 s |
| Restoring a change to every slot | 5 ms | 0.5 s |
| Resetting a column in which every slot has changed | 2 ms | 0.2 s |
| A salvage that puts back a whole column, one slot in each round | 5 ms | 0.5 s |
| A new session, or a clash with every action, if they all share one input and each has a mode of its own | 15 ms | 1.5 s |
| The same, if each has 20 modes of its own | 160 ms | 16 s |

The last row isn't a worst case. Two slots with the same input have their actions' modes compared in pairs, so more modes take longer still.

Each entry that a restore skips costs one search of the slots. Reading a save takes about 2 ms for each 1,000 entries, readable or not.
