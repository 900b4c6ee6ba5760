// Says where boxes are against the view, along one axis and in both frames of a step. An element's
// window is what its ancestors' clipping leaves of the screen.

import ./geometry { Axis, Extent, Viewport }
import ./recording { Frame }
import ./step { Step }
import ./terms/views { window_of }

pub type Windows {
  pub readonly step: read Step,
  pub readonly axis: Axis,
  before: List<Extent>,
  after: List<Extent>,
}
  claim are_windows(@before, @step.before.frame, @step.before.viewport, @axis)
  claim are_windows(@after, @step.after.frame, @step.after.viewport, @axis)

spec fn are_windows(windows: [Extent], frame: Frame, viewport: Viewport, axis: Axis) -> Bool {
  windows.size == frame.elements.size
    and every index, window in windows { window.range() == window_of(frame, viewport, index, axis) }
}

pub fn Windows.new(step: Step, axis: Axis) -> Windows {
  claim identical(result.step, step) and result.axis == axis

  Windows { step, axis, before: step.before.windows(axis), after: step.after.windows(axis) }
}

// Says whether an element reaches both ends of its window, in both frames.
pub fn Windows.are_spanned_by(self, index: Int) -> Bool {
  at = @step.old_indexes[index] else return false
  @step.before.extent(at, @axis).spans(@before[at])
    and @step.after.extent(index, @axis).spans(@after[index])
}

// What a box's top or left edge does in a step. It's out of view if it's at or before the window's.
pub type Start = stays_in_view | comes_into_view | goes_out_of_view | stays_out_of_view

pub fn Windows.start_of(self, index: Int) -> Start {
  at = @step.old_indexes[index] else panic("it's only asked of what's in both frames")
  was_in_view = @step.before.extent(at, @axis).start > @before[at].start
  if @step.after.extent(index, @axis).start > @after[index].start {
    if was_in_view { :stays_in_view } else { :comes_into_view }
  } else {
    if was_in_view { :goes_out_of_view } else { :stays_out_of_view }
  }
}
