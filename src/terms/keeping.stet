// Where a browser may have kept the screen in place, by scrolling as far as a change above pushed
// it.

import ./animations { Range }
import ./motion { Motion }
import ./views { starts_out_of_view }
import ./wrapping { drift_of }

// Says whether a container's contents may have been kept in place, as something around them
// scrolled.
pub spec fn may_be_kept_in_a_scroll(motion: Motion, container: Int?) -> Bool {
  motion.undoing(container) != Range {} and may_be_kept(motion, container)
}

// Says whether something stayed still in a container, or around one that was stretched.
pub spec fn may_be_kept(motion: Motion, container: Int?) -> Bool {
  decreases (container else -1) + 1

  leaves_a_child_behind(motion, container)
    or has_something_still(motion, container)
    or (container is some(index)
      and index >= 0
      and is_stretched(motion, index)
      and may_be_kept(motion, motion.parent(index)))
}

// Says whether a child in the flow stays still, though its container's move or scroll was due to
// carry it.
pub spec fn leaves_a_child_behind(motion: Motion, container: Int?) -> Bool {
  any index in 0..motion.frames.after.elements.size {
    motion.parent(index) == container and is_left_behind(motion, index)
  }
}

pub spec fn is_left_behind(motion: Motion, index: Int) -> Bool {
  motion.placement(index) == :in_flow
    and motion.stays_on_screen(index)
    and motion.carried(index) is some(carried)
    and (carried + motion.scrolled(motion.parent(index))).abs() > motion.tolerance
}

// Says whether a descendant stays still through the scrolling, by a line of boxes in the flow.
pub spec fn has_something_still(motion: Motion, container: Int?) -> Bool {
  decreases motion.frames.after.elements.size - (container else -1)

  any index in max((container else -1) + 1, 0)..motion.frames.after.elements.size {
    motion.parent(index) == container
      and motion.placement(index) == :in_flow
      and (sits_out_scroll(motion, index) or has_something_still(motion, index))
  }
}

pub spec fn sits_out_scroll(motion: Motion, index: Int) -> Bool {
  motion.stays_on_screen(index) and drift_of(motion, index).distance.abs() > motion.tolerance
}

// A box is stretched if it changed size as a scroll reached it.
pub spec fn is_stretched(motion: Motion, index: Int) -> Bool {
  drift_of(motion, index).distance != 0
    and motion.frames.growth(index, motion.axis) is some(growth)
    and growth.abs() > motion.tolerance
}

// Says whether a box's move may only be a change of size before the start of the view. It has to
// have something still inside, or keep its end still among contents that were kept in place.
pub spec fn may_stretch_unseen(motion: Motion, index: Int) -> Bool {
  old_index = motion.frames.old_index(index) else return false
  end_moved = (motion.moved(index) else 0) + (motion.frames.growth(index, motion.axis) else 0)
  is_stretched(motion, index)
    and starts_out_of_view(motion.frames.before, motion.viewport, old_index, motion.axis)
    and starts_out_of_view(motion.frames.after, motion.viewport, index, motion.axis)
    and (has_something_still(motion, index)
      or (end_moved.abs() <= motion.tolerance and may_be_kept(motion, motion.parent(index))))
}
