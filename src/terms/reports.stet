// What a report's parts have to do with the recording.

import ../episodes { Episode }
import ../recording { Recording }
import ../shifts { Shift }
import ./blame { are_among, have_happened }
import ./disturbance { is_measured }
import ./frames { Pair }

// The frame at an index, and the one before it.
pub spec fn pair_at(recording: Recording, index: Int) -> Pair {
  require 1 <= index < recording.frames.size

  Pair { before: recording.frames[index - 1], after: recording.frames[index] }
}

pub spec fn has_true_causes(shift: Shift, recording: Recording) -> Bool {
  not shift.causes.is_empty() and any index in 1..recording.frames.size {
    recording.frames[index].at == shift.at
      and have_happened(pair_at(recording, index), shift.causes)
  }
}

pub spec fn has_true_area(shift: Shift, recording: Recording) -> Bool {
  any index in 1..recording.frames.size {
    recording.frames[index].at == shift.at
      and is_measured(shift, pair_at(recording, index), recording.viewport)
  }
}

// An episode names the causes of its shifts, and no others.
pub spec fn has_its_shifts_causes(episode: Episode) -> Bool {
  causes = episode.shifts.flat_map(shift => shift.causes)
  are_among(episode.causes, causes) and are_among(causes, episode.causes)
}
