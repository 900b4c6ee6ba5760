// Takes what's proved of each step to what can be said from the recording alone.

import ../geometry { Axis }
import ../recording { Recording }
import ../shifts { Shift, is_told_by }
import ../step { Step }
import ../terms/animations { Range, distance_of, up_to }
import ../terms/explanation { Reading, least_left }
import ../terms/judgment {
  are_judged, are_sound, carrier_of, is_judged, is_let_off_fairly, is_spent, leaves_the_rest,
  slack_of, sticking_of,
}
import ../terms/motion { Motion, Slack }
import ../terms/reports {
  has_nothing_explained, has_nothing_explained_in, miss_nothing, miss_nothing_in,
}
import ../timeline { Timeline }
import ../travel { Travel }

// Says whether a timeline has at least what's surely left by the frame whose index is `at`.
pub spec fn has_enough_left(
  timeline: Timeline,
  recording: Recording,
  tolerance: Int,
  at: Int,
  axis: Axis,
) -> Bool {
  timeline.declared == recording.animations and every id: Text {
    every each in timeline.remainders(id, axis) {
      up_to(each.left).has(least_left(each.animation, recording, tolerance, at, axis), 0)
    }
  }
}

// Says whether a step is the one to the frame whose index is `at`, and agrees with the recording.
pub spec fn is_read_right(step: Step, recording: Recording, at: Int) -> Bool {
  1 <= at < recording.frames.size
    and step.before.frame == recording.frames[at - 1]
    and step.after.frame == recording.frames[at]
    and step.after.viewport == recording.viewport
    and every axis: Axis {
      every index in 0..step.after.frame.elements.size {
        agrees_with(
          step.travels_along(axis),
          Reading { recording, tolerance: step.tolerance, at, axis },
          index,
        )
      }
    }
}

pub proof fn step_is_read_right(
  step: Step,
  was: Timeline,
  now: Timeline,
  recording: Recording,
  at: Int,
) {
  require 1 <= at < recording.frames.size and step.after.viewport == recording.viewport
  require step.before.frame == recording.frames[at - 1] and step.after.frame == recording.frames[at]
  require every axis: Axis {
    has_enough_left(was, recording, step.tolerance, at - 1, axis)
  },
    step.is_made_from(was, now)
  claim is_read_right(step, recording, at)
  claim every axis: Axis { has_enough_left(now, recording, step.tolerance, at, axis) } by {
    keeps_enough_left(was, now, Reading { recording, tolerance: step.tolerance, at, axis })
  }

  prove every axis: Axis {
    every index in 0..step.after.frame.elements.size {
      agrees_with(
        step.travels_along(axis),
        Reading { recording, tolerance: step.tolerance, at, axis },
        index,
      )
    }
  } by {
    jumps_agree(
      step.travels_along(axis),
      was,
      Reading { recording, tolerance: step.tolerance, at, axis },
      index,
    )
  }
}

// Once a step's shift is added to those before it, still no explained move is a shift, and no
// unexplained jump is missed.
pub proof fn shift_is_told(
  step: Step,
  found: Shift?,
  earlier: [Shift],
  shifts: [Shift],
  recording: Recording,
  at: Int,
) {
  require is_read_right(step, recording, at), is_told_by(step, found)
  require miss_nothing(earlier, recording, step.tolerance, at)
  require every shift in earlier {
    any kept in shifts { identical(kept, shift) }
  }

  require if found is some(shift) {
    any kept in shifts { identical(kept, shift) }
  }

  claim miss_nothing(shifts, recording, step.tolerance, at + 1)
  claim if found is some(shift) { has_nothing_explained(shift, recording, step.tolerance) }

  prove every axis: Axis {
    miss_nothing_in(shifts, Reading { recording, tolerance: step.tolerance, at, axis })
  }

  prove if found is some(shift) {
    every axis: Axis {
      has_nothing_explained_in(shift, Reading { recording, tolerance: step.tolerance, at, axis })
    }
  }
}

pub proof fn keeps_enough_left(was: Timeline, now: Timeline, reading: Reading) {
  require has_enough_left(was, reading.recording, reading.tolerance, reading.at - 1, reading.axis)
  require now.declared == was.declared
  require is_spent(was, now, reading.motion(), reading.motion().frames.after.elements.size)
  claim has_enough_left(now, reading.recording, reading.tolerance, reading.at, reading.axis)

  prove every id: Text {
    every each in now.remainders(id, reading.axis) {
      up_to(each.left).has(
        least_left(each.animation, reading.recording, reading.tolerance, reading.at, reading.axis),
        0,
      )
    }
  } by {
    was.has_declared(id, reading.axis)
  }
}

pub spec fn agrees_with(travels: [Travel], reading: Reading, index: Int) -> Bool {
  travels.get(index) is some(travel)
    and (if reading.is_explained(index) { travel.jump == 0 })
    and (if reading.is_unexplained(index) { travel.jump != 0 })
    and is_let_off_fairly(travel, reading.motion(), index)
}

pub proof fn jumps_agree(travels: [Travel], timeline: Timeline, reading: Reading, index: Int) {
  require has_enough_left(
    timeline,
    reading.recording,
    reading.tolerance,
    reading.at - 1,
    reading.axis,
  )
  require are_judged(travels, reading.motion(), timeline),
    are_sound(travels, reading.motion().frames, reading.axis),
    0 <= index < travels.size,
    reading.tolerance >= 0
  decreases index
  claim agrees_with(travels, reading, index)
  claim sticks_between(travels, reading, index)

  motion = reading.motion()
  if motion.frames.holder(index) is some(holder) { jumps_agree(travels, timeline, reading, holder) }
  if motion.parent(index) is some(parent) {
    jumps_agree(travels, timeline, reading, parent)
    slack_is_between(timeline, reading, parent)
    if motion.parent(parent) is some(outer) { jumps_agree(travels, timeline, reading, outer) }
  }

  sticking_is_between(travels, timeline, reading, index)
  slack_is_between(timeline, reading, index)
  judged_agrees(travels, reading, index, slack_of(travels, motion, timeline, index))
}

// Says whether what was left for an element to undo is within the recording's bounds.
spec fn sticks_between(travels: [Travel], reading: Reading, index: Int) -> Bool {
  sticking = sticking_of(travels, reading.motion(), index)
  reading.least_sticking(index).is_within(sticking)
    and sticking.is_within(reading.most_sticking(index))
}

spec fn eases_between(eased: Range, reading: Reading, index: Int) -> Bool {
  reading.least_eased(index).is_within(eased) and eased.is_within(reading.most_eased(index))
}

proof fn sticking_is_between(travels: [Travel], timeline: Timeline, reading: Reading, index: Int) {
  spec motion = reading.motion()

  require are_judged(travels, motion, timeline), 0 <= index < travels.size, reading.tolerance >= 0
  require if motion.carrier(index) is some(parent) {
    sticks_between(travels, reading, parent)
      and eases_between(slack_of(travels, motion, timeline, parent).eased, reading, parent)
      and if reading.is_settled(parent) {
        travels[parent].jump == 0 and carrier_of(travels, motion, parent).jump == 0
      }
  }

  claim sticks_between(travels, reading, index)

  if motion.carrier(index) is some(parent) {
    slack = slack_of(travels, motion, timeline, parent)
    prove leaves_the_rest(
      travels[parent],
      carrier_of(travels, motion, parent),
      motion,
      parent,
      slack,
    )
    more_slack_leaves_more(motion, parent, reading.least_slack(parent), slack)
    more_slack_leaves_more(motion, parent, slack, reading.most_slack(parent))
  }
}

proof fn more_slack_leaves_more(motion: Motion, index: Int, less: Slack, more: Slack) {
  require motion.tolerance >= 0, less.sticking.has(0, 0)
  require less.eased.has(0, 0),
    less.eased.is_within(more.eased),
    less.sticking.is_within(more.sticking)
  claim (motion.undone(index, less.eased) is none) == (motion.undone(index, more.eased) is none)
  claim if motion.undone(index, less.eased) is some(much)
      and motion.undone(index, more.eased) is some(little) {
    motion.least_after(index, less.sticking, much)
        .is_within(motion.least_after(index, more.sticking, little))
      and motion.most_after(less.sticking, much).is_within(motion.most_after(more.sticking, little))
  }
}

proof fn judged_agrees(travels: [Travel], reading: Reading, index: Int, slack: Slack) {
  spec motion = reading.motion()

  require 0 <= index < travels.size,
    reading.tolerance >= 0,
    are_sound(travels, motion.frames, reading.axis)
  require is_judged(travels[index], carrier_of(travels, motion, index), motion, index, slack)
  require eases_between(slack.eased, reading, index), slack.eased.has(0, 0)
  require sticks_between(travels, reading, index),
    slack.sticking == sticking_of(travels, motion, index)
  require if motion.parent(index) is some(parent) { agrees_with(travels, reading, parent) }
  require if motion.frames.holder(index) is some(holder) { agrees_with(travels, reading, holder) }

  claim agrees_with(travels, reading, index)
}

proof fn slack_is_between(timeline: Timeline, reading: Reading, index: Int) {
  spec motion = reading.motion()

  require has_enough_left(
    timeline,
    reading.recording,
    reading.tolerance,
    reading.at - 1,
    reading.axis,
  )
  require 0 <= index < motion.frames.after.elements.size

  spec id = motion.frames.after.elements[index].id
  spec remainders = timeline.remainders(id, reading.axis)
  claim reading.least_eased(index).is_within(motion.span().eased(remainders))
  claim motion.span().eased(remainders).is_within(reading.most_eased(index))
  claim motion.span().eased(remainders).has(0, 0)

  span = motion.span()
  own = motion.own_animations(index)
  running = remainders.map(each => each.animation)
  timeline.has_declared(id, reading.axis)
  permutation_sum(running, own, a => span.eased_part(a, distance_of(a, reading.axis)).low)
  permutation_sum(running, own, a => span.eased_part(a, distance_of(a, reading.axis)).high)
  permutation_sum(
    running,
    own,
    a => span.eased_part(
      a,
      least_left(a, reading.recording, reading.tolerance, reading.at - 1, reading.axis),
    ).low,
  )
  permutation_sum(
    running,
    own,
    a => span.eased_part(
      a,
      least_left(a, reading.recording, reading.tolerance, reading.at - 1, reading.axis),
    ).high,
  )
}
