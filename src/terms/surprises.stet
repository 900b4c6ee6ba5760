// What has to have happened before a press can be called wrong.

import ../geometry { Axis }
import ../presses { WrongPress }
import ../recording { Frame, Recording }
import ./explanation { Reading }

// Says whether two frames differ only in their times, scroll positions and boxes.
pub spec fn are_alike(frame: Frame, other: Frame) -> Bool {
  frame.elements.size == other.elements.size and every index, a in frame.elements {
    b = other.elements[index]
    a.id == b.id
      and a.parent == b.parent
      and a.placement == b.placement
      and a.is_pressable == b.is_pressable
      and a.clips == b.clips
  }
}

// Says whether the screen only scrolled, or moved, grew or shrank as declared, in the step to the
// frame whose index is `at`.
pub spec fn is_as_declared(recording: Recording, tolerance: Int, at: Int) -> Bool {
  1 <= at < recording.frames.size
    and are_alike(recording.frames[at - 1], recording.frames[at])
    and every axis: Axis {
      every index in 0..recording.frames[at].elements.size {
        is_element_as_declared(Reading { recording, tolerance, at, axis }, index)
      }
    }
}

pub spec fn is_element_as_declared(reading: Reading, index: Int) -> Bool {
  motion = reading.motion()
  keeps_size =
    motion.frames.growth(index, motion.axis) is some(growth) and growth.abs() <= reading.tolerance
  reading.is_explained(index) and (keeps_size or motion.is_free(index))
}

// Says whether the frame at a time brought anything else.
pub spec fn is_surprise(time: Int, recording: Recording, tolerance: Int) -> Bool {
  any at in 1..recording.frames.size {
    recording.frames[at].at == time and not is_as_declared(recording, tolerance, at)
  }
}

// Says whether a surprise came between a press's being aimed and its landing.
pub spec fn follows_surprise(
  press: WrongPress,
  recording: Recording,
  tolerance: Int,
  reaction_time: Int,
) -> Bool {
  any time in press.at - reaction_time + 1..=press.at { is_surprise(time, recording, tolerance) }
}
