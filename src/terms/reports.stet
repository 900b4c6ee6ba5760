// What a report's parts have to do with the recording.

import ../area { pixels_in }
import ../episodes { Episode }
import ../geometry { Axis, Region, Viewport }
import ../recording { Frame, Recording }
import ../report { Report }
import ../shifts { Disturbance, Jump, Shift }
import ./blame { are_among, have_happened }
import ./disturbance { is_measured }
import ./explanation { Reading }
import ./frames { Pair }
import ./keeping { may_stretch_unseen }
import ./timing { unexpected_in }
import ./views { view_of }
import ./wrapping { is_wrapper }

pub spec fn all_shifts(report: Report) -> [Shift] {
  unexpected_in(report) + report.waived_shifts + report.responses
}

// The frame at an index, and the one before it.
pub spec fn pair_at(recording: Recording, index: Int) -> Pair {
  require 1 <= index < recording.frames.size

  Pair { before: recording.frames[index - 1], after: recording.frames[index] }
}

// Says whether a jump is that of one of a frame's elements, and goes along an axis.
pub spec fn is_jump_of(jump: Jump, reading: Reading, index: Int) -> Bool {
  reading.recording.frames[reading.at].elements.get(index)?.id == jump.element
    and (if reading.axis == :across { jump.by.x } else { jump.by.y }) != 0
}

// Says whether a shift has jumps, and none is along an axis on which its element's move is
// explained, or its element is a wrapper.
pub spec fn has_nothing_explained(shift: Shift, recording: Recording, tolerance: Int) -> Bool {
  any at in 1..recording.frames.size {
    recording.frames[at].at == shift.at
      and has_jumps_in(shift, recording.frames[at])
      and every axis: Axis {
        has_nothing_explained_in(shift, Reading { recording, tolerance, at, axis })
      }
  }
}

pub spec fn has_jumps_in(shift: Shift, frame: Frame) -> Bool {
  not shift.jumps.is_empty() and every jump in shift.jumps {
    (jump.by.x != 0 or jump.by.y != 0)
      and any element in frame.elements { element.id == jump.element }
  }
}

pub spec fn has_nothing_explained_in(shift: Shift, reading: Reading) -> Bool {
  every jump in shift.jumps {
    every index in 0..reading.recording.frames[reading.at].elements.size {
      if is_jump_of(jump, reading, index) {
        not reading.is_explained(index) and not is_wrapper(reading.motion(), index)
      }
    }
  }
}

// Says whether some shifts have every unexplained jump that ends in view, in the first few frames.
// That leaves out a wrapper's own, and one that may only be a change of size out of view.
pub spec fn miss_nothing(
  shifts: [Shift],
  recording: Recording,
  tolerance: Int,
  frames: Int,
) -> Bool {
  frames <= recording.frames.size and every at in 1..frames {
    every axis: Axis {
      miss_nothing_in(shifts, Reading { recording, tolerance, at, axis })
    }
  }
}

pub spec fn miss_nothing_in(shifts: [Shift], reading: Reading) -> Bool {
  frame = reading.recording.frames[reading.at]
  every index in 0..frame.elements.size {
    if reading.is_unexplained(index)
        and not is_wrapper(reading.motion(), index)
        and not may_stretch_unseen(reading.motion(), index)
        and view_of(frame, reading.recording.viewport).is_in_view(index) {
      any shift in shifts {
        shift.at == frame.at and any jump in shift.jumps { is_jump_of(jump, reading, index) }
      }
    }
  }
}

pub spec fn has_true_causes(shift: Shift, recording: Recording) -> Bool {
  not shift.causes.is_empty() and any index in 1..recording.frames.size {
    recording.frames[index].at == shift.at
      and have_happened(pair_at(recording, index), shift.causes)
  }
}

pub spec fn has_true_area(shift: Shift, recording: Recording) -> Bool {
  any regions: List<Region> { disturbs_just(shift, regions, recording) }
}

pub spec fn disturbs_just(shift: Shift, regions: [Region], recording: Recording) -> Bool {
  any index in 1..recording.frames.size {
    recording.frames[index].at == shift.at
      and is_measured(shift, regions, pair_at(recording, index), recording.viewport)
  }
}

// An episode's area counts each pixel that any of its shifts disturbs, once.
pub spec fn has_its_shifts_area(episode: Episode, recording: Recording) -> Bool {
  any parts: List<Disturbance> {
    is_made_of(episode, parts, recording.viewport)
      and every part in parts { disturbs_just(part.shift, part.regions, recording) }
  }
}

pub spec fn is_made_of(episode: Episode, parts: [Disturbance], viewport: Viewport) -> Bool {
  identical(episode.shifts, parts.map(part => part.shift))
    and episode.area
      == pixels_in(parts.flat_map(part => part.regions), 0, viewport.width, viewport.height)
}

// An episode names the causes of its shifts, and no others.
pub spec fn has_its_shifts_causes(episode: Episode) -> Bool {
  causes = episode.shifts.flat_map(shift => shift.causes)
  are_among(episode.causes, causes) and are_among(causes, episode.causes)
}
