// Works out which waiver each element goes to, as elements come, go and change their parents. A
// waiver is known by the id of its element.

import ./recording { Frame, Millis }

pub type Coverage {
  // For each element that has ever had a waiver, each time that it changed, in order.
  changes: Map<Str, List<Cover>> = Map(),
}

type Cover { since: Millis, waiver: Str? }

// The frames have to be those of a consistent recording.
pub fn Coverage.new(waived: Set<Str>, frames: [Frame]) -> Coverage {
  var coverage = Coverage {}
  if waived.is_empty() { return coverage }

  for frame in frames {
    for element in frame.elements {
      waiver: Str? = if waived.has(element.id) {
        element.id
      } else if element.parent is some(parent) {
        coverage.waiver_for(parent, frame.at)
      } else {
        none
      }

      if waiver != coverage.waiver_for(element.id, frame.at) {
        coverage.changes.get_or_insert(element.id, []).push(Cover { since: frame.at, waiver })
      }
    }
  }

  coverage
}

// Returns an element's own waiver, or else its nearest ancestor's, in the last frame that lists it
// up to a time.
pub fn Coverage.waiver_for(self, id: Str, at: Millis) -> Str? {
  covers = try @changes.get(id)
  begun = covers.partition_point(cover => cover.since <= at)
  if begun == 0 { none } else { covers[begun - 1].waiver }
}
