// What it takes for a cause to be fairly named.

import ../causes { Cause, Change }
import ./frames { Pair, index_of }

// Says whether an element really changed in this way. One that only moved with its parent didn't.
pub spec fn has_changed(frames: Pair, id: Str, change: Change) -> Bool {
  index = index_of(frames.after, id)
    else return change == :removed and index_of(frames.before, id) is not none

  if frames.old_index(index) is none { return change == :inserted }

  match change {
    :inserted | :removed => false
    :resized => frames.growth(index, :across) != 0 or frames.growth(index, :down) != 0
    :moved => frames.moves_by_itself(index, :across) or frames.moves_by_itself(index, :down)
  }
}

pub spec fn have_happened(frames: Pair, causes: [Cause]) -> Bool {
  every cause in causes { has_changed(frames, cause.element, cause.change) }
}

// Says whether each of some causes is among some others, whatever their distances.
pub spec fn are_among(causes: [Cause], others: [Cause]) -> Bool {
  every cause in causes {
    any other in others {
      other.element == cause.element and other.change == cause.change
    }
  }
}
