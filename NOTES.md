# Notes

## Open questions
None.

## Rules that always hold
1. The press that opened the prompt is never taken as my answer.
2. A stick or a trigger that stays near its resting value is never taken as my answer.
3. No accepted change leaves an essential action unbound.
4. One input never belongs to two actions that can be active together, and actions that can't be may share one.
5. If I cancel, or my change is refused, my bindings stay as they were.
6. A change touches only the slot that I chose and the slots that I was told it clashes with.
7. The differences are exactly the slots that aren't at their defaults.
8. The pull that opened my prompt is never my answer, however its button flickers while the trigger is away from rest.
9. Once I've let the trigger go, my next press of its button counts, unless an axis names that button.
10. A saved slot that no longer exists never changes what becomes of the rest of my save.
11. With columns, a slot never holds an input of the wrong device.
12. With columns, an essential action never loses a device that it came with.
13. A salvage always works. Each slot ends with my saved input or its default, and I'm told of exactly those that lost my saved input.
14. A save that can be restored salvages to just the same bindings.
15. After an accepted reset, every slot of the action or column that I chose is at its default.
16. That reset leaves all my other slots as they were, and I'm told of exactly those that changed.
17. A button that's named as an axis's trigger is never my answer.
18. A reserved input is never bound or offered as a clash by my press.
19. An unreadable entry is always reported, and never changes what becomes of the rest of my save.

## Other rules
- With no columns, any one input keeps an essential action bound, so Pause can lose its key while it keeps its gamepad button. Any list of columns that isn't empty protects both, even if every column is `either`.
- A slot's column goes by its index alone, so a page can ask for the column of a slot that doesn't exist.
- If a change breaks several rules, its refusal names a wrong device first, then an essential action, and then a shared input. If that action would lack both devices, it names the device of the action's first default.
- A press that's turned away is reported once, and its repeats are ignored. A lone modifier's tap is turned away on its release.
- A reserved input is turned away even at the slot that has it. But a press that wouldn't have answered anyway, such as an opening press or a trigger's named button, is only ignored.
- A lone modifier is noise, unless the page opts in. If it does, and leaves its prompt open when the focus is lost, the Alt of an Alt+Tab back can be bound.
- Whatever is already down when a prompt opens has to be released before it can be captured, even if the focus is lost meanwhile. A modifier that's already down still makes a chord, unless it opened the prompt.
- After a loss of focus, the events can't tell a repeat from a new press. A key or button that opened a prompt, or was down when one opened, still waits for its release, so if that went unheard, the player has to press twice. Any other counts as released, so if it was really held all along, its next repeat is captured. A modifier makes no chord until it's heard again.
- A modifier that opened a prompt makes no chord until it's released, or until a later prompt opens while it isn't down. So if its release went unheard, Shift+S at that same prompt binds plain S.
- An axis that opened a prompt is ignored until it has been fully pushed and has come back to rest. A push from before the prompt counts only if the axis's latest reading shows it, and the focus hasn't been lost since. After a light opening pull, or one that had already eased when the prompt opened, the player has to pull twice.
- A gamepad button that's listed with axes is up only if its latest event since the prompt opened is a release. Neither a loss of focus nor a recalibration ends its wait. Each axis is judged by its latest reading and its latest calibration, and one that isn't declared, or hasn't been read, doesn't hold the button back.
- A button is judged by the declarations at the time of its press. So naming it doesn't close a clash that it has already caused, and a swap or a replacement then binds it.
- A pull that presses a named button but stops short of its axis's `push` answers nothing.
- An axis that's away from rest when it's first declared, or that a recalibration shows to be pushed, has to come back to rest before it can be captured. If a recalibration shows that a push was none, the axis still waits for a reading at rest, and an opening pull waits for a real push too.
- A recalibration is trusted, even while its axis is pushed. So if it puts `rest` where an axis is being held, letting go is a push, and is bound unless that axis opened the prompt.
- The session knows only what it's fed. If a control was already down when the page began to feed events, and isn't in `opened_by`, its first repeat or pushed reading counts as a new press.
- A stick that flips from one end to the other, with no reading near rest, is still on its first push. But events carry no times, so one that springs back through rest to a full push the other way has made a new push.
- A stick that's only partly pushed when a prompt opens isn't down. So unless it opened the prompt, one that's held at 0.74 and wobbles to 0.75 is bound.
- If two inputs are pressed at once, the first one fed wins.
- A reading that isn't a finite number is ignored.
- Inputs clash only if they're equal, so S, Shift+S and Left Shift are three inputs. Left and right modifiers are the same in a chord, and differ by themselves.
- Two slots of one action clash like any others, which lets a player move an input between them.
- A swap isn't offered from an empty slot, or if it would cause a second clash.
- Opening another prompt, clearing, restoring, salvaging and resetting each close an open prompt or clash, unless they're refused.
- A reset of one action or one column is judged as a whole, so inputs that were swapped within it go back. One that would break rule 3, 4 or 12 is refused. If it's refused for a shared input, the refusal names the first slot that can't go back, and then the first that has its default.
- Restoring and salvaging use today's defaults, and ignore the saved ones. If a save names a slot twice, the last one wins. If it names no slot that still exists, it gives the defaults.
- An entry that repeats a field, even `default`, is unreadable. A broken quote or comma, or bytes that aren't UTF-8, refuse the whole text, since it's no longer JSON.
- A typo in an action's or a key's name leaves its entry readable. The first is skipped as a slot that doesn't exist, and the second is loaded as written.
- A salvage picks no winner: two saved inputs that clash are both put back. A slot that's put back stays at its default, even if a later round frees its saved input.
