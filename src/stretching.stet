// Finds the boxes that may have changed size at their starts, where nobody could see. That's what a
// feed does as older rows load above the screen.

import ./geometry { Axis }
import ./recording { Animation }
import ./scrolling { find_scrolling }
import ./step { Step }
import ./terms/keeping { is_reshaped }
import ./terms/motion { Motion }
import ./terms/views { starts_out_of_view }

pub data Stretch {
  // Whether its start is at or past that of the view, in the earlier frame and in the later one.
  started_out_of_view: Bool,
  starts_out_of_view: Bool,
  // Whether it spans the view in both, and some of that is left.
  spans: Bool,
  // Whether its end stayed still on the screen.
  keeps_its_end: Bool,
}

pub spec fn Stretch.is_that_of(self, index: Int, motion: Motion) -> Bool {
  old_index = motion.frames.old_index(index) else return false
  end_moved = (motion.moved(index) else 0) + (motion.frames.growth(index, motion.axis) else 0)
  is_reshaped(motion, index)
    and @started_out_of_view
      == starts_out_of_view(motion.frames.before, motion.viewport, old_index, motion.axis)
    and @starts_out_of_view
      == starts_out_of_view(motion.frames.after, motion.viewport, index, motion.axis)
    and (@started_out_of_view or @starts_out_of_view)
    and @keeps_its_end == (end_moved.abs() <= motion.tolerance)
}

// Returns the elements that both moved and changed size as a scroll reached them, and start out of
// view in either frame. Parents come before their children.
pub fn find_stretches(
  step: Step,
  axis: Axis,
  declared: ProofOnly<List<Animation>>,
) -> Map<Int, Stretch> {
  claim every index, stretch in result { stretch.is_that_of(index, step.motion(declared, axis)) }

  var stretches = Map<Int, Stretch>()
  is_rigid = every index in 0..step.after.size() { not is_moved_and_resized(step, index, axis) }
  if is_rigid { return stretches }

  scrolling = find_scrolling(step, axis, declared)
  if scrolling.all(around => around.distance == 0) { return stretches }

  (old_windows, windows) = (step.before.windows(axis), step.after.windows(axis))
  for index, old_index in step.old_indexes {
    at = old_index else continue
    if scrolling[index].distance == 0 or not is_moved_and_resized(step, index, axis) { continue }

    (was, old_window) = (step.before.extent(at, axis), old_windows[at])
    (now, window) = (step.after.extent(index, axis), windows[index])
    stretch = Stretch {
      started_out_of_view: was.start <= old_window.start,
      starts_out_of_view: now.start <= window.start,
      spans: was.spans(old_window) and now.spans(window) and step.after.is_in_view(index),
      keeps_its_end: (now.end - was.end).abs() <= step.tolerance,
    }

    if stretch.started_out_of_view or stretch.starts_out_of_view { stretches[index] = stretch }
  }

  stretches
}

fn is_moved_and_resized(step: Step, index: Int, axis: Axis) -> Bool {
  step.growth(index, axis) is some(growth)
    and growth.abs() > step.tolerance
    and step.moved(index, axis) is some(moved)
    and moved.abs() > step.tolerance
}
