// What a step has to make of each element's movement, given what it made of the parent's.

import ../geometry { Axis, Viewport }
import ../timeline { Timeline }
import ../travel { Travel }
import ./animations { Range, up_to }
import ./disturbance { may_resize_unseen }
import ./frames { Pair, index_of }
import ./keeping { may_stretch_unseen }
import ./motion { Motion, Slack }
import ./wrapping { drift_in, is_wrapper }

// An element only has a jump of its own if it didn't just go along with its parent. Any other
// jump is passed down from its holder.
pub spec fn are_sound(travels: [Travel], frames: Pair, axis: Axis) -> Bool {
  every index, travel in travels {
    travel.moved == (frames.distance(index, axis) else 0)
      and if travel.own_jump != 0 {
        frames.moves_by_itself(index, axis)
      } else {
        travel.jump == 0 or (frames.holder(index) is some(holder) and travels[holder].jump != 0)
      }
  }
}

pub spec fn are_sized(travels: [Travel], frames: Pair, viewport: Viewport, axis: Axis) -> Bool {
  every index, travel in travels { is_sized(travel, frames, viewport, index, axis) }
}

// A box's end only parts from its start if it may have changed size out of view.
pub spec fn is_sized(
  travel: Travel,
  frames: Pair,
  viewport: Viewport,
  index: Int,
  axis: Axis,
) -> Bool {
  (travel.far_edge == :follows or may_resize_unseen(frames, viewport, index, axis))
    and if travel.far_edge is :grows(growth) {
      travel.is_let_off and growth == frames.growth(index, axis)
    }
}

pub spec fn are_judged(travels: [Travel], motion: Motion, timeline: Timeline) -> Bool {
  travels.size <= motion.frames.after.elements.size and every index, travel in travels {
    is_judged(
      travel,
      carrier_of(travels, motion, index),
      motion,
      index,
      slack_of(travels, motion, timeline, index),
    )
  }
}

// The travel of the parent that an element is measured against.
pub spec fn carrier_of(travels: [Travel], motion: Motion, index: Int) -> Travel {
  if motion.carrier(index) is some(at) and travels.get(at) is some(parent) {
    parent
  } else {
    Travel {}
  }
}

pub spec fn slack_of(travels: [Travel], motion: Motion, timeline: Timeline, index: Int) -> Slack {
  id = motion.frames.after.elements.get(index)?.id else ""
  Slack {
    eased: motion.span().eased(timeline.remainders(id, motion.axis)),
    sticking: sticking_of(travels, motion, index),
  }
}

// What's left for an element to undo, if it's sticky.
pub spec fn sticking_of(travels: [Travel], motion: Motion, index: Int) -> Range {
  if motion.carrier(index) is some(at) and travels.get(at) is some(parent) {
    parent.sticking.range()
  } else {
    drift_in(motion, motion.parent(index)).sticking
  }
}

// `slack` has what the element's eased animations and its ancestors still allow.
pub spec fn is_judged(
  travel: Travel,
  parent: Travel,
  motion: Motion,
  index: Int,
  slack: Slack,
) -> Bool {
  (if motion.adds_nothing(index, slack) {
    (if motion.is_excused(index, slack) { travel.jump == 0 })
      and (if parent.jump == 0 and motion.follows_parent(index, slack) { travel.jump == 0 })
      and if motion.is_unbound(index) { travel.own_jump == 0 }
  })
    and (if parent.jump == 0 and motion.strays(index, slack) { travel.jump != 0 })
    and is_foreseen_fairly(travel, parent, motion, index, slack)
    and leaves_the_rest(travel, parent, motion, index, slack)
    and is_let_off_fairly(travel, motion, index)
}

// What an element undoes of the scrolling isn't left for its children, and the rest is.
pub spec fn leaves_the_rest(
  travel: Travel,
  parent: Travel,
  motion: Motion,
  index: Int,
  slack: Slack,
) -> Bool {
  (left, own) = (travel.sticking.range(), up_to(-motion.scrolled(index)))
  own.is_within(left)
    and left.is_within(motion.undoing(index))
    and if parent.jump == 0
        and travel.jump == 0
        and motion.undone(index, slack.eased) is some(undone) {
          motion.least_after(index, slack.sticking, undone).plus(own).is_within(left)
            and left.is_within(motion.most_after(slack.sticking, undone).plus(own))
        }
}

// A wrapper's jump is never seen, and any other is unless it may be a change of size out of view.
pub spec fn is_let_off_fairly(travel: Travel, motion: Motion, index: Int) -> Bool {
  if is_wrapper(motion, index) {
    travel.is_let_off
  } else {
    not travel.is_let_off or may_stretch_unseen(motion, index)
  }
}

// An animation never makes a parent's jump foreseeable, though sticking may, and small moves can
// only add to it. Only a free animation makes growth foreseeable, beyond the tolerance.
pub spec fn is_foreseen_fairly(
  travel: Travel,
  parent: Travel,
  motion: Motion,
  index: Int,
  slack: Slack,
) -> Bool {
  growth = motion.frames.growth(index, motion.axis) else 0
  may_sit_out = motion.may_sit_out(index, parent.jump)
  (if motion.is_only_animated(index, slack) {
    if motion.adds_nothing(index, slack) {
      travel.jump == parent.jump or (may_sit_out and travel.jump == 0)
    } else {
      may_sit_out or up_to(travel.jump).has(parent.jump, 0)
    }
  })
    and travel.foreseen_growth
      == (if motion.is_free(index) or growth.abs() <= motion.tolerance { growth } else { 0 })
    and (travel.foreseen_growth != growth or travel.far_edge == :follows)
}

// Says whether a timeline has been charged for no more than the moves of a frame's first few
// elements.
pub spec fn is_spent(was: Timeline, now: Timeline, motion: Motion, size: Int) -> Bool {
  every id: Text {
    (before, after) = (was.remainders(id, motion.axis), now.remainders(id, motion.axis))
    if index_of(motion.frames.after, id) is some(index) and index < size {
      motion.span().spares(before, after, motion.eased_move(index))
    } else {
      after == before
    }
  }
}
