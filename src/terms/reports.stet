// What a report's parts have to do with the recording.

import ../area { pixels_in }
import ../episodes { Episode }
import ../geometry { Region, Viewport }
import ../recording { Recording }
import ../shifts { Disturbance, Shift }
import ./blame { are_among, have_happened }
import ./disturbance { is_measured }
import ./frames { Pair }

// The frame at an index, and the one before it.
pub spec fn pair_at(recording: Recording, index: Int) -> Pair {
  require 1 <= index < recording.frames.size

  Pair { before: recording.frames[index - 1], after: recording.frames[index] }
}

pub spec fn has_true_causes(shift: Shift, recording: Recording) -> Bool {
  not shift.causes.is_empty() and any index in 1..recording.frames.size {
    recording.frames[index].at == shift.at
      and have_happened(pair_at(recording, index), shift.causes)
  }
}

pub spec fn has_true_area(shift: Shift, recording: Recording) -> Bool {
  any regions: List<Region> { disturbs_just(shift, regions, recording) }
}

pub spec fn disturbs_just(shift: Shift, regions: [Region], recording: Recording) -> Bool {
  any index in 1..recording.frames.size {
    recording.frames[index].at == shift.at
      and is_measured(shift, regions, pair_at(recording, index), recording.viewport)
  }
}

// An episode's area counts each pixel that any of its shifts disturbs, once.
pub spec fn has_its_shifts_area(episode: Episode, recording: Recording) -> Bool {
  any parts: List<Disturbance> {
    is_made_of(episode, parts, recording.viewport)
      and every part in parts { disturbs_just(part.shift, part.regions, recording) }
  }
}

pub spec fn is_made_of(episode: Episode, parts: [Disturbance], viewport: Viewport) -> Bool {
  identical(episode.shifts, parts.map(part => part.shift))
    and episode.area
      == pixels_in(parts.flat_map(part => part.regions), 0, viewport.width, viewport.height)
}

// An episode names the causes of its shifts, and no others.
pub spec fn has_its_shifts_causes(episode: Episode) -> Bool {
  causes = episode.shifts.flat_map(shift => shift.causes)
  are_among(episode.causes, causes) and are_among(causes, episode.causes)
}
