// What it means for a recording to contradict itself.

import ../recording { Animation, Frame, InvalidRecording, Recording }

pub spec fn is_consistent(recording: Recording) -> Bool {
  frames = recording.frames
  (every index in 1..frames.size { frames[index - 1].at < frames[index].at })
    and (every frame in frames { is_a_tree(frame) })
    and every animation in recording.animations { animation.start <= animation.end }
}

pub spec fn is_a_tree(frame: Frame) -> Bool {
  every index in 0..frame.elements.size { is_in_place(frame, index) }
}

// An element's id isn't a repeat, and its parent comes before it.
pub spec fn is_in_place(frame: Frame, index: Int) -> Bool {
  frame.elements.get(index) is some(element)
    and not is_listed_before(frame, element.id, index)
    and if element.parent is some(parent) { is_listed_before(frame, parent, index) }
}

pub spec fn is_listed_before(frame: Frame, id: Str, index: Int) -> Bool {
  any earlier, element in frame.elements { earlier < index and element.id == id }
}

// Says whether a reason for refusing a recording is true of it.
pub spec fn has_fault(recording: Recording, fault: InvalidRecording) -> Bool {
  frames = recording.frames
  if fault is :frame_out_of_order(at, previous) {
    return at <= previous and any index in 1..frames.size {
      frames[index].at == at and frames[index - 1].at == previous
    }
  }

  (any frame in frames { is_fault_in_frame(frame, fault) })
    or any animation in recording.animations { is_fault_in_animation(animation, fault) }
}

pub spec fn is_fault_in_frame(frame: Frame, fault: InvalidRecording) -> Bool {
  any index, element in frame.elements {
    match fault {
      :duplicate_id(at, id) =>
        at == frame.at and id == element.id and is_listed_before(frame, id, index)
      :parent_not_listed_first(at, id, parent) => at == frame.at
        and id == element.id
        and parent == element.parent
        and not is_listed_before(frame, parent, index)
      else => false
    }
  }
}

pub spec fn is_fault_in_animation(animation: Animation, fault: InvalidRecording) -> Bool {
  fault is :animation_ends_before_start(element, start, end)
    and (element, start, end) == (animation.element, animation.start, animation.end)
    and end < start
}
