// Takes what's proved of each step to what can be said from the recording alone.

import ../geometry { Axis }
import ../recording { Recording }
import ../shifts { Shift, is_told_by }
import ../step { Step, are_sound }
import ../terms/animations { distance_of, up_to }
import ../terms/explanation { Reading, least_left }
import ../terms/judgment { are_judged, is_spent }
import ../terms/reports {
  has_nothing_explained, has_nothing_explained_in, miss_nothing, miss_nothing_in,
}
import ../timeline { Timeline }
import ../travel { Travel }

// Says whether a timeline has at least what's surely left by the frame whose index is `at`.
pub spec fn has_enough_left(
  timeline: Timeline,
  recording: Recording,
  tolerance: Int,
  at: Int,
  axis: Axis,
) -> Bool {
  timeline.declared == recording.animations and every id: Text {
    every each in timeline.remainders(id, axis) {
      up_to(each.left).has(least_left(each.animation, recording, tolerance, at, axis), 0)
    }
  }
}

// Says whether a step is the one to the frame whose index is `at`, and agrees with the recording.
pub spec fn is_read_right(step: Step, recording: Recording, at: Int) -> Bool {
  1 <= at < recording.frames.size
    and step.before.frame == recording.frames[at - 1]
    and step.after.frame == recording.frames[at]
    and step.after.viewport == recording.viewport
    and every axis: Axis {
      every index in 0..step.after.frame.elements.size {
        agrees_with(
          step.travels_along(axis),
          Reading { recording, tolerance: step.tolerance, at, axis },
          index,
        )
      }
    }
}

pub proof fn step_is_read_right(
  step: Step,
  was: Timeline,
  now: Timeline,
  recording: Recording,
  at: Int,
) {
  require 1 <= at < recording.frames.size and step.after.viewport == recording.viewport
  require step.before.frame == recording.frames[at - 1] and step.after.frame == recording.frames[at]
  require every axis: Axis {
    has_enough_left(was, recording, step.tolerance, at - 1, axis)
  },
    step.is_made_from(was, now)
  claim is_read_right(step, recording, at)
  claim every axis: Axis { has_enough_left(now, recording, step.tolerance, at, axis) } by {
    keeps_enough_left(was, now, Reading { recording, tolerance: step.tolerance, at, axis })
  }

  prove every axis: Axis {
    every index in 0..step.after.frame.elements.size {
      agrees_with(
        step.travels_along(axis),
        Reading { recording, tolerance: step.tolerance, at, axis },
        index,
      )
    }
  } by {
    jumps_agree(
      step.travels_along(axis),
      was,
      Reading { recording, tolerance: step.tolerance, at, axis },
      index,
    )
  }
}

// Adding a step's shift to those before it keeps rules 1 and 2.
pub proof fn shift_is_told(
  step: Step,
  found: Shift?,
  earlier: [Shift],
  shifts: [Shift],
  recording: Recording,
  at: Int,
) {
  require is_read_right(step, recording, at), is_told_by(step, found)
  require miss_nothing(earlier, recording, step.tolerance, at)
  require every shift in earlier {
    any kept in shifts { identical(kept, shift) }
  }

  require if found is some(shift) {
    any kept in shifts { identical(kept, shift) }
  }

  claim miss_nothing(shifts, recording, step.tolerance, at + 1)
  claim if found is some(shift) { has_nothing_explained(shift, recording, step.tolerance) }

  prove every axis: Axis {
    miss_nothing_in(shifts, Reading { recording, tolerance: step.tolerance, at, axis })
  }

  prove if found is some(shift) {
    every axis: Axis {
      has_nothing_explained_in(shift, Reading { recording, tolerance: step.tolerance, at, axis })
    }
  }
}

pub proof fn keeps_enough_left(was: Timeline, now: Timeline, reading: Reading) {
  require has_enough_left(was, reading.recording, reading.tolerance, reading.at - 1, reading.axis)
  require now.declared == was.declared
  require is_spent(was, now, reading.motion(), reading.motion().frames.after.elements.size)
  claim has_enough_left(now, reading.recording, reading.tolerance, reading.at, reading.axis)

  prove every id: Text {
    every each in now.remainders(id, reading.axis) {
      up_to(each.left).has(
        least_left(each.animation, reading.recording, reading.tolerance, reading.at, reading.axis),
        0,
      )
    }
  } by {
    was.has_declared(id, reading.axis)
  }
}

pub spec fn agrees_with(travels: [Travel], reading: Reading, index: Int) -> Bool {
  travels.get(index) is some(travel)
    and (if reading.is_explained(index) { travel.jump == 0 })
    and if reading.is_unexplained(index) { travel.jump != 0 }
}

pub proof fn jumps_agree(travels: [Travel], timeline: Timeline, reading: Reading, index: Int) {
  require has_enough_left(
    timeline,
    reading.recording,
    reading.tolerance,
    reading.at - 1,
    reading.axis,
  )
  require are_judged(travels, reading.motion(), timeline),
    are_sound(travels, reading.motion().frames, reading.axis),
    0 <= index < travels.size,
    reading.tolerance >= 0
  decreases index
  claim agrees_with(travels, reading, index)

  if reading.motion().parent(index) is some(parent) {
    jumps_agree(travels, timeline, reading, parent)
  }

  if reading.motion().frames.holder(index) is some(holder) {
    jumps_agree(travels, timeline, reading, holder)
  }

  slack_is_between(timeline, reading, index)
}

proof fn slack_is_between(timeline: Timeline, reading: Reading, index: Int) {
  spec motion = reading.motion()

  require has_enough_left(
    timeline,
    reading.recording,
    reading.tolerance,
    reading.at - 1,
    reading.axis,
  )
  require 0 <= index < motion.frames.after.elements.size

  spec id = motion.frames.after.elements[index].id
  spec remainders = timeline.remainders(id, reading.axis)
  claim reading.least_slack(index).eased.is_within(motion.span().eased(remainders))
  claim motion.span().eased(remainders).is_within(reading.most_slack(index).eased)
  claim motion.span().eased(remainders).has(0, 0)

  span = motion.span()
  own = motion.own_animations(index)
  running = remainders.map(each => each.animation)
  timeline.has_declared(id, reading.axis)
  permutation_sum(running, own, a => span.eased_part(a, distance_of(a, reading.axis)).low)
  permutation_sum(running, own, a => span.eased_part(a, distance_of(a, reading.axis)).high)
  permutation_sum(
    running,
    own,
    a => span.eased_part(
      a,
      least_left(a, reading.recording, reading.tolerance, reading.at - 1, reading.axis),
    ).low,
  )
  permutation_sum(
    running,
    own,
    a => span.eased_part(
      a,
      least_left(a, reading.recording, reading.tolerance, reading.at - 1, reading.axis),
    ).high,
  )
}
