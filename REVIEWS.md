# Reviews

## 2027-01-08, at c8f0fcc

I found no wrong answer, lost data or panic in the package, and one small bug in the demo.

**What I tried.** I read the code and its claims, and called the package from a separate project, added as README.md says.
- README.md's example, which prints what its comments say, and the demo.
- Readings at the edges of `drift` and `push`, infinite and huge ones, recalibration, and a loss of focus during a press, a tap and a pull.
- Resets after a swap, across columns, twice in a row, and with missing names and extreme indexes.
- Salvages with many ties and a slot named twice. Saves with empty, quoted and non-ASCII names, missing fields, an unknown kind of input, and JSON that's cut short.
- Games of 500 and 5,000 actions with three slots each, including all essential and all sharing one key. No call took over 30 ms for 500, or 4 s for 5,000. README.md's times are up to about four times lower than mine, and don't say how many slots they assume.

### Bugs

**1. The demo doesn't compile in a project that imports the package (minor).**
- Input: in a new project, run `stet add PATH local/rebind`, copy in demo/main.stet, change its `import rebind` to `import local/rebind`, and run `stet check`.
- Right answer: it compiles, since README.md offers it as a "page to start from", and the package is for other programs to import.
- What happened: ``not-printable: A `local/rebind.Event` can't be interpolated``, at line 124, `"  ignored {event}"`. Without that one interpolation it runs. Inside this repository it builds as it is.

### Gaps for the owner to decide

I saw each of these. They follow README.md and NOTES.md, and the owner has already accepted some, but each could hurt a player. A trigger here rests at -1, with a drift of 0.5 and a push of 1.5.

1. **One pull can answer two prompts in a row.** A page that goes through its slots opens each with `opened_by: []`. At Jump[1], axis L -0.4 and button LT down bind Button LT. The page opens Pause[1], and the same pull's L 1 binds L+ there, in place of Start. A partly pushed axis isn't down, and README.md doesn't tell such a page to list the last answer's axis.
2. **One trigger can run two actions, with no clash.** Fire has T+. At a prompt for Jump or Pause, T -0.4 and then the same trigger's button RT bind Button RT. Only equal inputs clash, and a page can't say that the two are one control.
3. **An essential action can be left with an input that nobody can press.** Pause[1] = an axis that isn't declared, as from another gamepad, is salvaged with nothing put back, and counts as Pause's gamepad input.
4. **A row's reset can be refused both ways.** After Jump[0] and Fire[0] swap, resetting either action is refused. With Pause[0] empty, Pause[2] = Q and Jump[2] = P, resetting column 0 and column 2 are both refused. This is NOTES.md's open question.
5. **A key that's held through a loss of focus is bound at a later prompt.** W down, focus lost, open by a click, and W's repeat binds W. Canceling on a loss of focus doesn't help, since no prompt was open then. With `lone_modifiers: :capture`, an Alt+Tab back to a prompt that was left open binds Left Alt.
6. **A chord can lose its modifier at a later prompt too.** Shift opens a prompt, and is still down when a second opens. The focus is lost, and its release goes unheard. Shift down and S down then bind plain S.
7. **A control that never came back to rest can be bound.** A stick that's at 0.74 when the prompt opens is bound at 0.75. So is a flicker of a held trigger's button, if that trigger didn't open the latest prompt.
8. **The end of a movement can be bound.** An opening stick that reads 1, 0.1 and -0.8 binds X-. An opening trigger's button that flickers at -0.6 is bound. A stick that's recalibrated while it's held at 1 binds X- when it's let go.
9. **A light opening push costs a real one, even at a later prompt.** X opens a prompt at 0.5 and returns to 0, and that prompt is canceled. At the next, which X didn't open, the first full push is ignored.
10. **A mistake in a settings file can empty a slot without warning.** An entry whose `input` field is missing or misspelled reads as a cleared slot. One entry with an unknown kind of input fails the whole `json.decode`, so it never reaches a salvage.
11. **A bad calibration panics.** `Axis { name: "X", drift: 0.8 }` ends the program, so a page that measures a worn stick's drift has to check it first.

## 2027-01-08, at a2eb80a

I found no new bug. The code is the same as in the review above, so its bug and its gaps are still open.

**What I tried,** from separate projects that import the package.
- 6,000 random games of 40 changes each, against a model that I wrote apart from the project's. It compared what isn't proved too: which `Problem` a refusal names, the order of each list, and just which slots a salvage puts back and why. Every answer agreed.
- 30,000 prompts whose answer was known beforehand, opened by a click, a key, a chord, a button or a full pull, amid repeats, flicker, drift and losses of focus. The axes were a stick, a trigger, a pedal that rests at 1, and one in raw units up to 65,535. Each prompt bound the intended input, and nothing sooner.
- A web page that binds, swaps, saves, restores, resets and salvages, in a page test. `stet release` passes for that page and for a command.
- Changing a session's draft or stage from outside, which doesn't compile. Slots and inputs work as a Map's keys. `Stage`, `Outcome` and `PutBack` can't be interpolated there, like `Event` in the bug above.
- Saving and restoring names with a NUL, a line separator, a combining accent or 100,000 bytes.
- Times for many modes, for one action with 5,000 slots, and for 100,000 skipped entries. No call took over 3 s. README.md's "worst case" is for one mode each: with 20 each, 500 actions take 150 ms, and not 15.

### More gaps for the owner to decide

I saw each of these, and none breaks a rule in README.md or NOTES.md. They're numbered on from the list above, worst first. The game is TICKET.md's, with the same trigger as above.

12. **A click on the page's own Cancel or reset button answers the prompt.** Open Brake[0] by a click, and release it. The next Mouse Left down binds Mouse Left in place of Space, and a `cancel()` or `reset_action("Jump")` after it leaves that binding. The second half of a double click does the same. README.md says to feed every event, and doesn't warn that the page has to cancel before it feeds such a click.
13. **An essential action's only key can become one that the system takes.** At Pause[0], Left Alt down and Tab down bind Alt+Tab, and canceling on the loss of focus that follows is too late. A page can't list inputs that mustn't be bound.
14. **A skipped slot's input is gone after the next save.** Restore Fly[0] = F and Jump[0] = J while Fly is absent, as when a mod is turned off. `differences()` has only Jump[0], so saving it, as README.md says to, loses F for when Fly returns.
15. **One new default can cost a player several bindings.** The save is Pause[1] = Button Y, Jump[1] = Button Start and Fire[1] = Button A. An update adds an action that's always active, whose default is Button Y. A salvage puts back all three, and says so. Two saved inputs that clash are both lost too, which leaves that input unused.
16. **A worn or off-center axis can't be bound, and the page isn't told why.** A trigger that opened the prompt and then only returns to -0.45 has its button and its axis ignored on every pull at that prompt. A stick that's declared with `rest: 0.3` and the default `push` never binds X+, even at 1.
17. **A lone modifier doesn't clash with a chord that needs it.** Sprint has Left Shift and Jump has Space, and Shift+Space is bound to Pause with no clash. So jumping during a sprint presses Pause's chord.
18. **A misspelled mode turns off an action's clashes.** An action whose mode is `"Walking"` takes Space with no clash, though Jump has it in `"walking"`.
19. **A mistake in a settings file can change another slot.** This goes further than gap 10. An entry for Jump[2] with `idx` for `index` overwrites Jump[0], and one with `ctrl` for `control` binds the plain key. An unknown kind of input in an entry's `default`, which a restore ignores, also fails the whole `json.decode`.
