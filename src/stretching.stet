// Finds the boxes that may have changed size at their starts, where nobody could see. That's what a
// feed does as older rows load above the screen.

import ./geometry { Axis }
import ./recording { Animation }
import ./scrolling { Scrolling, are_drifts }
import ./step { Step }
import ./terms/keeping { is_stretched }
import ./terms/motion { Motion }
import ./terms/views { starts_out_of_view }
import ./windows { Start, Windows }

pub data Stretch {
  start: Start where it != :stays_in_view,
  // Whether it spans the view in both frames, and some of that is left.
  spans: Bool,
  // Whether its end stayed still on the screen.
  keeps_its_end: Bool,
}

pub spec fn Stretch.is_that_of(self, index: Int, motion: Motion) -> Bool {
  old_index = motion.frames.old_index(index) else return false
  end_moved = (motion.moved(index) else 0) + (motion.frames.growth(index, motion.axis) else 0)
  was_out = starts_out_of_view(motion.frames.before, motion.viewport, old_index, motion.axis)
  is_out = starts_out_of_view(motion.frames.after, motion.viewport, index, motion.axis)
  is_stretched(motion, index)
    and (was_out or is_out)
    and was_out == (@start is :comes_into_view | :stays_out_of_view)
    and is_out == (@start is :goes_out_of_view | :stays_out_of_view)
    and @keeps_its_end == (end_moved.abs() <= motion.tolerance)
}

// Returns the elements that both moved and changed size as a scroll reached them, and start out of
// view in either frame. Parents come before their children.
pub fn find_stretches(
  step: Step,
  scrolling: [Scrolling],
  axis: Axis,
  declared: ProofOnly<List<Animation>>,
) -> Map<Int, Stretch> {
  spec motion = step.motion(declared, axis)
  proved require are_drifts(scrolling, motion)
  claim every index, stretch in result { stretch.is_that_of(index, motion) }

  var stretches = Map<Int, Stretch>()
  is_rigid = every index, around in scrolling { not may_stretch(step, index, around, axis) }
  if is_rigid { return stretches }

  windows = Windows(step, axis)
  for index, old_index in step.old_indexes {
    at = old_index else continue
    if not may_stretch(step, index, scrolling[index], axis) { continue }

    start = windows.start_of(index)
    if start == :stays_in_view { continue }

    end_moved = step.after.extent(index, axis).end - step.before.extent(at, axis).end
    stretches[index] = Stretch {
      start,
      spans: windows.are_spanned_by(index) and step.after.is_in_view(index),
      keeps_its_end: end_moved.abs() <= step.tolerance,
    }
  }

  stretches
}

fn may_stretch(step: Step, index: Int, around: Scrolling, axis: Axis) -> Bool {
  around.distance != 0
    and step.growth(index, axis) is some(growth)
    and growth.abs() > step.tolerance
    and step.moved(index, axis) is some(moved)
    and moved.abs() > step.tolerance
}
