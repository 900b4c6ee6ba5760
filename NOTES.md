# Notes

## Open questions about the spec
- **Does "nearby" mean in time, or on the screen too?** It's taken to mean in time, since one late
  change often disturbs distant parts of a screen.
- **Is a jump that follows a press or a key unexpected?** It's taken to be the screen's answer, so
  it's listed apart and joins no episode. It can still make a later press go wrong.
- **Does an animation excuse the neighbors that it pushes?** It's taken to cover only its element
  and what's inside that. Declare one for each neighbor that's meant to move, or a free one for
  their container.
- **Is a target that moved, but was still hit, worth listing?** It's taken not to be. Its jump is
  reported like any other.

## Rules that must always hold
1. Movement that my scrolling or my declared animations fully explain is never called a shift.
2. A visible jump that nothing explains is never missed, even in the middle of a scroll.
3. A disturbed area is an exact count of pixels on the screen, and no pixel counts twice.
4. A child that only moves with its parent is never named as a cause.
5. Every unexpected shift is in exactly one episode, and every episode names a cause.
6. A press is never called wrong when the screen only scrolled, or moved as I declared.
7. A recording that contradicts itself is refused with the reason, and never half audited.
