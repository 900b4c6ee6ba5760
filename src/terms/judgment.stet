// What a step has to make of each element's movement, given what it made of the parent's.

import ../timeline { Timeline }
import ../travel { Travel }
import ./animations { Range, up_to }
import ./frames { index_of }
import ./motion { Motion, Slack }

pub spec fn are_judged(travels: [Travel], motion: Motion, timeline: Timeline) -> Bool {
  travels.size <= motion.frames.after.elements.size and every index, travel in travels {
    id = motion.frames.after.elements[index].id
    parent = if motion.parent(index) is some(at) { travels[at] } else { Travel {} }
    is_judged(
      travel,
      parent,
      motion,
      index,
      motion.span().eased(timeline.remainders(id, motion.axis)),
    )
  }
}

// `eased` is what the element's eased animations still allow.
pub spec fn is_judged(
  travel: Travel,
  parent: Travel,
  motion: Motion,
  index: Int,
  eased: Range,
) -> Bool {
  least = Slack { eased, past_fixed: false }
  most = Slack { eased, past_fixed: true }
  (if motion.adds_nothing(index, least) {
    (if motion.is_excused(index, least) { travel.jump == 0 })
      and (if parent.jump == 0 and motion.follows_parent(index, least) { travel.jump == 0 })
      and if motion.is_unbound(index) { travel.own_jump == 0 }
  })
    and (if parent.jump == 0 and motion.strays(index, most) { travel.jump != 0 })
    and is_foreseen_fairly(travel, parent, motion, index, least)
}

// An animation never makes a parent's jump foreseeable, though sticking may, and small moves can
// only add to it. Only a free animation makes growth foreseeable, beyond the tolerance.
pub spec fn is_foreseen_fairly(
  travel: Travel,
  parent: Travel,
  motion: Motion,
  index: Int,
  slack: Slack,
) -> Bool {
  growth = motion.frames.growth(index, motion.axis) else 0
  may_sit_out = motion.may_sit_out(index, parent.jump)
  (if motion.is_only_animated(index, slack) {
    if motion.adds_nothing(index, slack) {
      travel.jump == parent.jump or (may_sit_out and travel.jump == 0)
    } else {
      may_sit_out or up_to(travel.jump).has(parent.jump, 0)
    }
  })
    and travel.foreseen_growth
      == if motion.is_free(index) or growth.abs() <= motion.tolerance { growth } else { 0 }
}

// Says whether a timeline has been charged for no more than the moves of a frame's first few
// elements.
pub spec fn is_spent(was: Timeline, now: Timeline, motion: Motion, size: Int) -> Bool {
  every id: Text {
    (before, after) = (was.remainders(id, motion.axis), now.remainders(id, motion.axis))
    if index_of(motion.frames.after, id) is some(index) and index < size {
      motion.span().spares(before, after, motion.eased_move(index))
    } else {
      after == before
    }
  }
}
