# Reviews

## 2027-01-08, at c8f0fcc

I found no wrong answer, lost data or panic in the package, and one small bug in the demo.

**What I tried.** I read the code and its claims, and called the package from a separate project, added as README.md says.
- README.md's example, which prints what its comments say, and the demo.
- Readings at the edges of `drift` and `push`, infinite and huge ones, recalibration, and a loss of focus during a press, a tap and a pull.
- Resets after a swap, across columns, twice in a row, and with missing names and extreme indexes.
- Salvages with many ties and a slot named twice. Saves with empty, quoted and non-ASCII names, missing fields, an unknown kind of input, and JSON that's cut short.
- Games of 500 and 5,000 actions with three slots each, including all essential and all sharing one key. No call took over 30 ms for 500, or 4 s for 5,000. README.md's times are up to about four times lower than mine, and don't say how many slots they assume.

### Bugs

**1. The demo doesn't compile in a project that imports the package (minor).**
- Input: in a new project, run `stet add PATH local/rebind`, copy in demo/main.stet, change its `import rebind` to `import local/rebind`, and run `stet check`.
- Right answer: it compiles, since README.md offers it as a "page to start from", and the package is for other programs to import.
- What happened: ``not-printable: A `local/rebind.Event` can't be interpolated``, at line 124, `"  ignored {event}"`. Without that one interpolation it runs. Inside this repository it builds as it is.

### Gaps for the owner to decide

I saw each of these. They follow README.md and NOTES.md, and the owner has already accepted some, but each could hurt a player. A trigger here rests at -1, with a drift of 0.5 and a push of 1.5.

1. **One pull can answer two prompts in a row.** A page that goes through its slots opens each with `opened_by: []`. At Jump[1], axis L -0.4 and button LT down bind Button LT. The page opens Pause[1], and the same pull's L 1 binds L+ there, in place of Start. A partly pushed axis isn't down, and README.md doesn't tell such a page to list the last answer's axis.
2. **One trigger can run two actions, with no clash.** Fire has T+. At a prompt for Jump or Pause, T -0.4 and then the same trigger's button RT bind Button RT. Only equal inputs clash, and a page can't say that the two are one control.
3. **An essential action can be left with an input that nobody can press.** Pause[1] = an axis that isn't declared, as from another gamepad, is salvaged with nothing put back, and counts as Pause's gamepad input.
4. **A row's reset can be refused both ways.** After Jump[0] and Fire[0] swap, resetting either action is refused. With Pause[0] empty, Pause[2] = Q and Jump[2] = P, resetting column 0 and column 2 are both refused. This is NOTES.md's open question.
5. **A key that's held through a loss of focus is bound at a later prompt.** W down, focus lost, open by a click, and W's repeat binds W. Canceling on a loss of focus doesn't help, since no prompt was open then. With `lone_modifiers: :capture`, an Alt+Tab back to a prompt that was left open binds Left Alt.
6. **A chord can lose its modifier at a later prompt too.** Shift opens a prompt, and is still down when a second opens. The focus is lost, and its release goes unheard. Shift down and S down then bind plain S.
7. **A control that never came back to rest can be bound.** A stick that's at 0.74 when the prompt opens is bound at 0.75. So is a flicker of a held trigger's button, if that trigger didn't open the latest prompt.
8. **The end of a movement can be bound.** An opening stick that reads 1, 0.1 and -0.8 binds X-. An opening trigger's button that flickers at -0.6 is bound. A stick that's recalibrated while it's held at 1 binds X- when it's let go.
9. **A light opening push costs a real one, even at a later prompt.** X opens a prompt at 0.5 and returns to 0, and that prompt is canceled. At the next, which X didn't open, the first full push is ignored.
10. **A mistake in a settings file can empty a slot without warning.** An entry whose `input` field is missing or misspelled reads as a cleared slot. One entry with an unknown kind of input fails the whole `json.decode`, so it never reaches a salvage.
11. **A bad calibration panics.** `Axis { name: "X", drift: 0.8 }` ends the program, so a page that measures a worn stick's drift has to check it first.
