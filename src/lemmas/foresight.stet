// Shows that a step that went as declared leaves a press's target where it was foreseen.

import ../carrying { are_carried_forward }
import ../geometry { Axis, Region }
import ../recording { Frame, Recording }
import ../step { Step }
import ../terms/explanation { Reading }
import ../terms/frames { index_of, parent_of }
import ../terms/surprises { are_alike, is_as_declared, is_element_as_declared }
import ../terms/views { Pixel, View, pressable_around, view_of }
import ../timeline { Timeline }
import ./jumps { agrees_with, is_read_right }

// Says whether all that happened in a step was foreseen.
pub spec fn is_foreseen(step: Step) -> Bool {
  are_alike(step.before.frame, step.after.frame) and every axis: Axis {
    every index in 0..step.after.frame.elements.size {
      step.travels_along(axis).get(index) is some(travel)
        and travel.jump == 0
        and travel.foreseen_growth == step.frames().growth(index, axis)
        and travel.far_edge == :follows
    }
  }
}

pub proof fn declared_is_foreseen(
  step: Step,
  was: Timeline,
  now: Timeline,
  recording: Recording,
  at: Int,
) {
  require is_read_right(step, recording, at),
    step.is_made_from(was, now),
    was.declared == recording.animations
  claim if is_as_declared(recording, step.tolerance, at) { is_foreseen(step) }

  if is_as_declared(recording, step.tolerance, at) {
    prove every axis: Axis {
      every index in 0..step.after.frame.elements.size {
        step.travels_along(axis).get(index) is some(travel)
          and travel.jump == 0
          and travel.foreseen_growth == step.frames().growth(index, axis)
          and travel.far_edge == :follows
      }
    } by {
      reading = Reading { recording, tolerance: step.tolerance, at, axis }
      prove every each in 0..step.after.frame.elements.size {
        is_element_as_declared(reading, each)
          and agrees_with(step.travels_along(axis), reading, each)
      }
    }
  }
}

pub proof fn same_indexes(frame: Frame, other: Frame) {
  require are_alike(frame, other)
  claim every id: Text { index_of(frame, id) == index_of(other, id) }
  claim every index in 0..frame.elements.size { parent_of(frame, index) == parent_of(other, index) }
}

// Says whether a view has just the elements and the boxes of a frame.
pub spec fn is_up_to_date(view: View, frame: Frame) -> Bool {
  are_alike(view.frame, frame) and view.boxes == view_of(frame, view.viewport).boxes
}

pub proof fn stays_up_to_date(step: Step, view: View, boxes: [Region]) {
  require are_carried_forward(step, view.frame, view.boxes, boxes)
  claim if is_foreseen(step) and is_up_to_date(view, step.before.frame) {
    is_up_to_date(View { ..view, boxes }, step.after.frame)
  }
}

pub proof fn same_target(view: View, frame: Frame, pixel: Pixel) {
  spec real = view_of(frame, view.viewport)
  claim if is_up_to_date(view, frame) { view.target(pixel) == real.target(pixel) }

  if is_up_to_date(view, frame) {
    prove every index in 0..frame.elements.size {
      view.shows(index, pixel) == real.shows(index, pixel)
        and pressable_around(view.frame, index) == pressable_around(frame, index)
    } by {
      same_ancestors(view, frame, pixel, index)
    }
  }
}

proof fn same_ancestors(view: View, frame: Frame, pixel: Pixel, index: Int) {
  require is_up_to_date(view, frame), 0 <= index < frame.elements.size
  decreases index
  claim view.is_unclipped(index, pixel) == view_of(frame, view.viewport).is_unclipped(index, pixel)
  claim pressable_around(view.frame, index) == pressable_around(frame, index)

  same_indexes(view.frame, frame)
  if parent_of(frame, index) is some(parent) { same_ancestors(view, frame, pixel, parent) }
}
