# Notes

## Open questions
- **Must an essential action stay bound on each device?** The spec only says "unbound", so any one input counts. Pause can lose its key while it keeps its gamepad button. A page that wants both protected declares one essential action for each device.
- **Can a lone modifier ever be meant?** The spec lists it as noise, so it's ignored. But games put Sprint on Shift, so a page can opt in to binding a modifier that's tapped alone.

## Rules that always hold
1. The press that opened the prompt is never taken as my answer.
2. A stick or a trigger that stays near its resting value is never taken as my answer.
3. No accepted change leaves an essential action unbound.
4. One input never belongs to two actions that can be active together, and actions that can't be may share one.
5. If I cancel, or my change is refused, my bindings stay as they were.
6. A change touches only the slot that I chose and the slots that I was told it clashes with.
7. The differences are exactly the slots that aren't at their defaults.
