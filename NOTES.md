# Notes

## Rules that always hold
1. The press that opened my prompt is never my answer, however a trigger's button flickers while the trigger is away from rest.
2. A stick or a trigger that stays near its resting value is never my answer.
3. A button that an axis names as its trigger is never my answer. Any other trigger's button counts again once I've let the trigger go.
4. A reserved input is never bound or offered as a clash by my press.
5. No accepted change leaves an essential action unbound, or with columns, without a device that it came with.
6. One input never belongs to two actions that can be active together, and actions that can't be may share one.
7. With columns, a slot never holds an input of the wrong device.
8. If I cancel, or my change is refused, my bindings stay as they were.
9. A change touches only the slots that I chose, and those that I was told it clashes with.
10. After an accepted reset, every slot of the action or column that I chose is at its default, and I'm told of exactly those that changed.
11. The differences are exactly the slots that aren't at their defaults.
12. A saved slot that no longer exists, or an entry that can't be read, never changes what becomes of the rest of my save. An unreadable entry is always reported.
13. A salvage always works, and gives just what a restore would if that would be accepted. Each slot ends with my saved input or its default, and I'm told of exactly those that lost my saved input.

## Other rules
These are in neither SPEC.md, README.md nor its reference, REFERENCE.md.
- A slot's column goes by its index alone, so a page can ask for the column of a slot that doesn't exist.
- If a change breaks several rules, its refusal names a wrong device first, then an essential action, and then a shared input. If that action would lack both devices, it names the device of the action's first default.
- A press that's turned away is reported once, and its repeats are ignored. A lone modifier's tap is turned away on its release.
- A reserved input is turned away even at the slot that has it. But a press that wouldn't have answered anyway, such as an opening press or a trigger's named button, is only ignored.
- If a page captures lone modifiers, and leaves its prompt open when the focus is lost, the Alt of an Alt+Tab back can be bound.
- If a key or a button has to be released before it can answer, and its release goes unheard while the focus is away, the player has to press it twice.
- After a loss of focus, a modifier makes no chord until it's heard again. If it opened the prompt and its release went unheard, Shift+S at that same prompt binds plain S.
- A gamepad button that's listed with axes is up only if its latest event since the prompt opened is a release. Neither a loss of focus nor a recalibration ends its wait. Each axis is judged by its latest reading and its latest calibration, and one that isn't declared, or hasn't been read, doesn't hold the button back.
- A button is judged by the declarations at the time of its press. So naming it doesn't close a clash that it has already caused, and a swap or a replacement then binds it.
- A pull that presses a named button but stops short of its axis's `push` answers nothing.
- If a recalibration shows that a push was none, the axis still waits for a reading at rest. If it opened a prompt, it waits for a real push too.
- A recalibration is trusted, even while its axis is pushed. So if it puts `rest` where an axis is being held, letting go is a push, and is bound unless that axis opened the prompt.
- The session knows only what it's fed. If a control was already down when the page began to feed events, and isn't in `opened_by`, its first repeat or pushed reading counts as a new press.
- A stick that flips from one end to the other, with no reading near rest, is still on its first push. But events carry no times, so one that springs back through rest to a full push the other way has made a new push.
- If two inputs are pressed at once, the first one fed wins.
- A reading that isn't a finite number is ignored.
- Inputs clash only if they're equal, so S, Shift+S and Left Shift are three inputs. Left and right modifiers are the same in a chord, and differ by themselves.
- Two slots of one action clash like any others, which lets a player move an input between them.
- If a reset is refused for a shared input, the refusal names the first slot that can't go back, and then the first that has its default.
- An entry that repeats a field, even `default`, is unreadable. A broken quote or comma, or bytes that aren't UTF-8, refuse the whole text, since it's no longer JSON.
- A typo in an action's or a key's name leaves its entry readable. The first is skipped as a slot that doesn't exist, and the second is loaded as written.
- A salvage picks no winner: two saved inputs that clash are both put back. A slot that's put back stays at its default, even if a later round frees its saved input.
