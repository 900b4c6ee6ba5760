// What the scrolling alone says of each element, and which parents are only wrappers.

import ./animations { Range, up_to }
import ./motion { Motion }
import ./views { spans_view, view_of }

// How far some scrolling takes an element, and what it may undo of that if it's sticky.
pub spec data Drift { distance: Int = 0, sticking: Range = Range {} }

// The scrolling of a container's contents.
pub spec fn drift_in(motion: Motion, container: Int?) -> Drift {
  claim result.sticking.has(0, 0)
  claim result.sticking.is_within(motion.undoing(container))
  claim motion.frames.scrolls_in(container, motion.axis) or result == Drift {}
  decreases (container else -1) + 1

  scrolled = motion.scrolled(container)
  own = Drift { distance: scrolled, sticking: up_to(-scrolled) }
  index = container else return own
  if index < 0 { return own }

  outer = placed(motion, index, drift_in(motion, motion.parent(index)))
  Drift { distance: outer.distance + scrolled, sticking: outer.sticking.plus(own.sticking) }
}

// The scrolling around an element.
pub spec fn drift_of(motion: Motion, index: Int) -> Drift {
  placed(motion, index, drift_in(motion, motion.parent(index)))
}

// No scrolling reaches a fixed element, and a sticky one has undone as much as it was seen to.
pub spec fn placed(motion: Motion, index: Int, drift: Drift) -> Drift {
  if motion.placement(index) == :fixed { return Drift {} }
  if motion.placement(index) != :sticky { return drift }

  moved = motion.moved(index) else return drift
  off = moved - drift.distance
  Drift {
    distance: drift.distance + off - drift.sticking.excess(off),
    sticking: drift.sticking.less(off),
  }
}

pub spec fn is_wrapper(motion: Motion, index: Int) -> Bool {
  motion.placement(index) == :in_flow
    and ((motion.stays_on_screen(index) and drift_of(motion, index).distance != 0)
      or spans_both_views(motion, index))
    and is_unfollowed(motion, index)
}

pub spec fn spans_both_views(motion: Motion, index: Int) -> Bool {
  old_index = motion.frames.old_index(index) else return false
  spans_view(motion.frames.before, motion.viewport, old_index, motion.axis)
    and spans_view(motion.frames.after, motion.viewport, index, motion.axis)
}

// Says whether a child did only what the scrolling says, and none went along with the parent.
pub spec fn is_unfollowed(motion: Motion, parent: Int) -> Bool {
  size = motion.frames.after.elements.size
  (any child in 0..size {
    motion.parent(child) == parent and follows_scrolling(motion, child)
  })
    and not any child in 0..size {
      motion.parent(child) == parent and follows_box(motion, child)
    }
}

// A child does neither of these if the tolerance or its own animations let it have done both.
pub spec fn follows_scrolling(motion: Motion, child: Int) -> Bool {
  moved = motion.moved(child) else return false
  inside = move_in_box(motion, child) else return false
  is_telling(motion, child)
    and (moved - drift_of(motion, child).distance).abs() <= motion.tolerance
    and not motion.reach(child).has(inside, motion.tolerance)
}

pub spec fn follows_box(motion: Motion, child: Int) -> Bool {
  moved = motion.moved(child) else return false
  inside = move_in_box(motion, child) else return false
  is_telling(motion, child)
    and motion.reach(child).has(inside, motion.tolerance)
    and not motion.reach(child).has(moved - drift_of(motion, child).distance, motion.tolerance)
}

// Says whether a child is in the flow, isn't free, and is in view in either frame.
pub spec fn is_telling(motion: Motion, child: Int) -> Bool {
  old_index = motion.frames.old_index(child) else return false
  motion.placement(child) == :in_flow
    and not motion.is_free(child)
    and (view_of(motion.frames.before, motion.viewport).is_in_view(old_index)
      or view_of(motion.frames.after, motion.viewport).is_in_view(child))
}

// How far a child moved against its parent's box, apart from the parent's own scrolling.
pub spec fn move_in_box(motion: Motion, child: Int) -> Int? {
  parent = try motion.parent(child)
  try motion.moved(child) - try motion.moved(parent) - motion.scrolled(parent)
}

// Says whether an element is measured against the scrolling and not against its parent. That's so
// in a wrapper, unless it went along with that.
pub spec fn is_unwrapped(motion: Motion, index: Int) -> Bool {
  parent = motion.parent(index) else return false
  goes_along = move_in_box(motion, index) is some(inside)
    and min(inside.abs(), (inside + motion.scrolled(parent)).abs()) <= motion.tolerance
  is_wrapper(motion, parent) and not goes_along
}
