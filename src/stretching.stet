// Finds the boxes that may have changed size at their starts, where nobody could see. That's what a
// feed does as older rows load above the screen.

import ./geometry { Axis }
import ./scrolling { find_scrolling }
import ./step { Step }

pub data Stretch {
  // Whether its start is at or past that of the view, in the earlier frame and in the later one.
  started_out_of_view: Bool,
  starts_out_of_view: Bool,
  // Whether it spans the view in both.
  spans: Bool,
  // Whether its end stayed still on the screen.
  keeps_its_end: Bool,
}

// Returns the elements in the flow that both moved and changed size during a scroll, and start out
// of view in either frame. Parents come before their children.
pub fn find_stretches(step: Step, axis: Axis) -> Map<Int, Stretch> {
  var stretches = Map<Int, Stretch>()
  is_rigid = every index in 0..step.after.size() { not is_reshaped(step, index, axis) }
  if is_rigid { return stretches }

  scrolling = find_scrolling(step, axis)
  (old_windows, windows) = (step.before.windows(), step.after.windows())
  for index, old_index in step.old_indexes {
    at = old_index else continue
    if scrolling[index].distance == 0 or not is_reshaped(step, index, axis) { continue }

    (was, old_window) = (step.before.extent(at, axis), old_windows[at].along(axis))
    (now, window) = (step.after.extent(index, axis), windows[index].along(axis))
    stretch = Stretch {
      started_out_of_view: was.start <= old_window.start,
      starts_out_of_view: now.start <= window.start,
      spans: was.spans(old_window) and now.spans(window),
      keeps_its_end: (now.end - was.end).abs() <= step.tolerance,
    }

    if stretch.started_out_of_view or stretch.starts_out_of_view { stretches[index] = stretch }
  }

  stretches
}

fn is_reshaped(step: Step, index: Int, axis: Axis) -> Bool {
  was = step.before.extent(step.old_indexes[index] else return false, axis)
  now = step.after.extent(index, axis)
  (now.size() - was.size()).abs() > step.tolerance
    and (now.start - was.start).abs() > step.tolerance
    and step.placement(index) == :in_flow
}
