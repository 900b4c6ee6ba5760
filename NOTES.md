# Notes

## Rules that must always hold

### Shifts
1. Movement that my scrolling or my declared animations fully explain is never called a shift. That
   holds when it's rounded within the tolerance, however slow or long the animations are. An
   animation explains a move inside the parent, never the parent's jump.
2. A visible jump that nothing explains is never missed, even in the middle of a scroll, and however
   sticky boxes are nested. The only exception is a wrapper's own move, by README.md's rule. A
   feed's corner that moves out of view, on a screen that's kept in place, is no visible jump.
3. An eased or steady animation never excuses more than its distance, apart from one frame's
   allowance for rounding.
4. A disturbed area is an exact count of pixels on the screen, and no pixel counts twice.
5. A child that only moves with its parent is never named as a cause, and every episode names one.

### Presses
6. A press is never called wrong when the screen only scrolled, or moved, grew or shrank as I
   declared, even if something was added where nobody could see it.
7. A declared animation never hides a press that an undeclared change sent to the wrong element.
   A change that a running animation could itself have made is the animation's.

### Screens that are kept in place
8. Where the audit takes the screen to have been kept in place, the change above it neither hides
   nor invents a shift, flash or wrong press. This rule has three gaps, which README.md gives as
   limits: a push on a sticky box that passes for sticking, a wrapper that moves as its rows are
   kept in place, and a box that collapses during its own slide or zoom. An unseen jump that later
   scrolls in can still make a press wrong.

### Waivers and drafts
9. No finding is lost or changed by waivers. Every unexpected shift is either waived or in exactly
   one episode, every flash is listed once, and no response or wrong press is waived.
10. No waiver is overdrawn, and the waived shifts' longest jumps never add up to more than the
    pixels used.
11. A drafted list is just enough. A recording that it was drafted from has no episode and no
    unwaived flash with it, and no limit is higher than some recording needs.
12. A drafted list depends on which recordings are given, and not on how. Their order and repeats
    don't matter, and a list of just one gives that recording's own draft.

### Refusals
13. A recording that contradicts itself, or a list of waivers that names an element twice, is
    refused with the reason, and never half audited.
14. Drafting never replaces a file that holds anything but a list of waivers, and a draft that fails
    changes no file.

## Other rules that a user would notice

### Recordings
- A recording has one viewport size. Record again after a rotation or a resize.
- An animation may name an element that's in no frame.
- If both the waivers and the recording are at fault, the reason given is the waivers'.

### Jumps
- An element's position is its top left corner. One that only grows right or down hasn't jumped, and
  one that was empty has if it's filled somewhere else.
- Along an axis, what stays still on the screen hasn't jumped, and nor has what stays still in a
  parent that didn't, whatever the scroll positions say. A move within the tolerance counts as
  staying still, unless it adds up with others.
- Boxes may be transparent, so one that's behind another still counts as visible.
- An element that changes its parent is measured against the new one. A new parent hasn't scrolled.
- Shifts are nearby if they're close in time, however far apart they are on the screen.

### Fixed and sticky boxes
- A fixed element is measured against the screen, unless it went along with its parent. One whose
  placement changes between two frames counts as sticky for that step.
- A sticky element only sticks against scrolling. If it stops partway through its parent's declared
  slide, that's a jump. If it stops partway through its parent's jump, it counts as carried.
- What an ancestor has undone of a scroll, by sticking or by staying still, isn't allowed again, and
  a move beyond the rest is a jump by the excess. The ancestor is taken to have undone the least
  that its animations allow.
- If a push passes for sticking in a sticky box that it reaches, one inside may jump and be blamed.

### Wrappers
- For the rule on wrappers, a child is in view if it is in either frame. One that's free decides
  nothing, and nor does one that the tolerance or its own slides let fit both the scrolling and its
  parent. The scrolling around a box leaves out what's around a fixed ancestor, and what a sticky
  one has undone.
- A child that doesn't count for that rule, and goes along with the wrapper, shares the jump that
  the wrapper was let off. If that's seen, the wrapper may be named as its cause.
- A wrapper that spans the view is expected at the size that it takes.

### Screens that are kept in place
- During a scroll, a container's contents were kept in place if, of its children in view and in the
  flow that no animation covers, one stayed still against its move or scroll, and none of an
  unchanged size went with that. A child that then doesn't go with it is measured against the
  screen, and one that goes missing would have stayed still.
- A box stretches if it moves and changes size as a scroll reaches it, and starts out of view in
  either frame. It's taken to have changed size at its start if something inside it stayed still.
  So is one among contents that were kept in place, if it ends up starting out of view, unless an
  animation of its own could move it that way. Its end is then expected to stay still, and what's in
  it and around it was kept in place, unless a child went along.
- Such a box hasn't jumped if it starts out of view in both frames, and either something inside it
  or its end stayed still.
- A box that spans the view in both frames of a scroll, and takes no child along, is expected to
  keep its end still if it does.

### Animations
- An animation doesn't cover the neighbors that its element pushes. Declare one for each neighbor
  that's meant to move, or a free one for their container.
- An animated element is carried by the whole of an ancestor's jump if its move inside its parent
  fits its animations. It isn't if it stayed still, or is sticky and could have sat that jump out.
  Nor is it if only its move from where the parent should have been fits them.
- A move uses up the least of an eased animation that it can have taken. Staying still uses none,
  unless it cancels the element's own steady one, or the element is in the flow and a sibling went
  with the scroll. That sibling has to be in view, in the flow and of an unchanged size, with no
  animation of its own.
- An element that's fixed, or among contents that were kept in place, may fit both the screen and
  its parent. It's then charged the smaller of the two.

### Small moves during an animation
- Rounding errors within the tolerance don't add up against an eased animation. One that may have
  gone backward is put back, but only once until it's used again.
- Small moves add up along both axes and in both directions. One frame is allowed the tolerance, and
  a steady animation's rounding at each of its ends. A steady animation that stands still is only
  behind by its rounding.
- Their sum is only reported in a frame in which the element moves, on the screen and in its parent.
  It carries the descendants that move with it, however little that is.
- The count then starts again. It also does after a frame in which no eased or steady animation of
  the element runs, or the element is free or missing.
- The first push in a count may be reported with a rounding error in it, and undoing that adds
  nothing.

### Missing elements
- A missing element follows its own steady animations. An eased one takes it the rest of its
  distance as it ends, and no sooner.

### Causes
- A cause's distance is the larger of its two axes' in a shift, and the sum of those in an episode.
- Leaving the flow, or changing parent, isn't a cause of its own. What that moves is blamed instead.
- Of the siblings that jump by the same distance with nothing to explain it, only the first is
  blamed.

### Flashes
- A flash has to begin and end in view, and an empty box counts as missing. What flashes with an
  ancestor isn't listed again. What's in the first frame didn't appear there.
- A sticky element that goes during a scroll is taken to have been stuck if it's soon back in view.
- An element hasn't flashed if both its coming and its going were declared. Its own animation covers
  either, from the time that it starts. An ancestor's free one covers its box's filling or emptying.

### Presses
- The frontmost box at a point takes a press, and passes it up to its nearest pressable ancestor.
  If that box overflows the ancestor, a wrong press's reason is what happened to the box.
- An input at a frame's own time lands on that frame, and isn't what that frame responds to. A press
  before the first frame isn't judged, and one after the last lands on the last.
- A target that moved but was still hit isn't a wrong press. If nothing pressable was at a point, a
  press there is wrong only if an element jumped under it.
- A shift that's a response can still make a later press go wrong.
- A press expects what stays still to have stayed still, even if a push canceled its animation.
- A press allows for a free animation between any two frames in which that runs, even from or to an
  empty box. Its growth counts in pixels, so an undeclared change of size before it still counts in
  full after it.

### Presses on what's added out of view
- What's added out of view is expected behind whatever was listed after it. That covers an empty
  box, a row that was dropped and is added again, and a child of a surprise.
- It takes the place of what has moved away or gone where nobody could see, such as a list's spacer.
  It doesn't take the place of what went in view, unless it was listed in front of that.
- If it passes a press up to an ancestor, it only counts if that ancestor is pressable, and placed,
  as the press expected.

### Waivers and drafts
- An empty box is still listed, so a flash that ends as one goes by its ancestors in that frame.
- A flash that isn't listed, because it came and went with an ancestor, uses no waiver.
- Waiving a shift can split an episode, or start it later so that it takes in more and scores worse.
- A drafted list is sorted by the bytes of its ids, so `Z` comes before `a`, and `a10` before `a2`.
- An element that a draft adds takes all its own causes and flashes, and those inside it that have
  no nearer waiver, even at times when a waiver that was given would have covered them. It does so
  in every recording, and not just the one that it was added for.

### The demo
- It reads all its recordings before it judges any, so a file that can't be read is named ahead of a
  repeated waiver or an earlier recording that contradicts itself.
- It looks at the file that it drafts to last, so any other fault is named ahead of that one. A list
  that names an element twice may be replaced. One with an unknown field, or a file of only white
  space, may not.
