# Notes

## Open questions
None.

## Rules that always hold
1. The press that opened the prompt is never taken as my answer.
2. A stick or a trigger that stays near its resting value is never taken as my answer.
3. No accepted change leaves an essential action unbound.
4. One input never belongs to two actions that can be active together, and actions that can't be may share one.
5. If I cancel, or my change is refused, my bindings stay as they were.
6. A change touches only the slot that I chose and the slots that I was told it clashes with.
7. The differences are exactly the slots that aren't at their defaults.
8. The pull that opened my prompt is never my answer, however its button flickers while the trigger is away from rest.
9. Once I've let the trigger go, my next press of its button counts.
10. A saved slot that no longer exists never changes what becomes of the rest of my save.

## Other rules
- Any one input keeps an essential action bound, so Pause can lose its key while it keeps its gamepad button. A page that wants both protected declares one essential action for each device.
- A lone modifier is noise, unless the page opts in. If it does, and leaves its prompt open when the focus is lost, the Alt of an Alt+Tab back can be bound.
- Whatever is already down when a prompt opens has to be released before it can be captured, even if the focus is lost meanwhile. A modifier that's already down still makes a chord, unless it opened the prompt.
- After a loss of focus, the events can't tell a repeat from a new press. A key or button that opened a prompt, or was down when one opened, still waits for its release, so if that went unheard, the player has to press twice. Any other counts as released, so if it was really held all along, its next repeat is captured. A modifier makes no chord until it's heard again.
- A modifier that opened a prompt makes no chord until it's released, or until a later prompt opens while it isn't down. So if its release went unheard, Shift+S at that same prompt binds plain S.
- An axis that opened a prompt is ignored until it has been fully pushed and has come back to rest. A push from before the prompt counts only if the axis's latest reading shows it, and the focus hasn't been lost since. After a light opening pull, or one that had already eased when the prompt opened, the player has to pull twice.
- A gamepad button that's listed with axes is up only if its latest event since the prompt opened is a release. Neither a loss of focus nor a recalibration ends its wait. Each axis is judged by its latest reading and its latest calibration, and one that isn't declared, or hasn't been read, doesn't hold the button back.
- An axis that's away from rest when it's first declared, or that a recalibration shows to be pushed, has to come back to rest before it can be captured. If a recalibration shows that a push was none, the axis still waits for a reading at rest, and an opening pull waits for a real push too.
- A recalibration is trusted, even while its axis is pushed. So if it puts `rest` where an axis is being held, letting go is a push, and is bound unless that axis opened the prompt.
- The session knows only what it's fed. If a control was already down when the page began to feed events, and isn't in `opened_by`, its first repeat or pushed reading counts as a new press.
- A stick that flips from one end to the other, with no reading near rest, is still on its first push. But events carry no times, so one that springs back through rest to a full push the other way has made a new push.
- A stick that's only partly pushed when a prompt opens isn't down. So unless it opened the prompt, one that's held at 0.74 and wobbles to 0.75 is bound.
- If two inputs are pressed at once, the first one fed wins.
- A reading that isn't a finite number is ignored.
- Inputs clash only if they're equal, so S, Shift+S and Left Shift are three inputs. Left and right modifiers are the same in a chord, and differ by themselves.
- Two slots of one action clash like any others, which lets a player move an input between them.
- A swap isn't offered from an empty slot, or if it would cause a second clash.
- Opening another prompt, clearing, restoring and resetting each close an open prompt or clash, unless they're refused.
- Restoring uses today's defaults, and ignores the saved ones. If it names a slot twice, the last one wins. If it names no slot that still exists, it gives the defaults.
