// Works out which waiver each element goes to, as elements come, go and change their parents. A
// waiver is known by the id of its element.

import ./recording { Millis, Recording }
import ./terms/consistency { is_consistent }
import ./terms/frames { index_of }
import ./terms/waiving { waiver_in, waiver_of }

pub type Coverage {
  // For each element that has ever had a waiver, each time that it changed, in order.
  changes: Map<Str, List<Cover>> = Map(),
}
  claim every _, covers in @changes {
    every later in 0..covers.size {
      every earlier in 0..later { covers[earlier].since <= covers[later].since }
    }
  }

type Cover { since: Millis, waiver: Str? }

pub fn Coverage.new(waived: Set<Str>, recording: Recording) -> Coverage {
  spec frames = recording.frames
  proved require is_consistent(recording)
  claim every id: Text {
    every at: Millis {
      result.waiver_for(id, at) == waiver_of(id, at, waived, frames)
    }
  }

  var coverage = Coverage {}
  if waived.is_empty() { return coverage }

  for done, frame in recording.frames {
    invariant done == 0 or coverage.ends_by(frames[done - 1].at)
    invariant done > 0 or coverage.changes.is_empty()
    invariant every id: Text {
      every at: Millis {
        coverage.waiver_for(id, at) == waiver_of(id, at, waived, frames[..done])
      }
    }

    for listed, element in frame.elements {
      invariant coverage.ends_by(frame.at)
      invariant every id: Text {
        every at: Millis {
          coverage.waiver_for(id, at)
            == if frame.at <= at and index_of(frame, id) is some(index) and index < listed {
              waiver_in(frame, index, waived)
            } else {
              waiver_of(id, at, waived, frames[..done])
            }
        }
      }

      waiver: Str? = if waived.has(element.id) {
        element.id
      } else if element.parent is some(parent) {
        coverage.waiver_for(parent, frame.at)
      } else {
        none
      }

      coverage.note(element.id, Cover { since: frame.at, waiver })
    }
  }

  coverage
}

spec fn Coverage.ends_by(self, at: Int) -> Bool {
  every _, covers in @changes {
    every cover in covers { cover.since <= at }
  }
}

fn Coverage.note(edit self, take id: Str, take cover: Cover) {
  proved require @ends_by(cover.since)
  claim @ends_by((old cover).since)
  claim every other: Text {
    every at: Millis {
      @waiver_for(other, at)
        == if other == old id and at >= (old cover).since {
          (old cover).waiver
        } else {
          (old self).waiver_for(other, at)
        }
    }
  }

  if cover.waiver != @waiver_for(id, cover.since) { @changes.get_or_insert(id, []).push(cover) }
}

// Returns an element's own waiver, or else its nearest ancestor's, in the last frame that lists it
// up to a time.
pub fn Coverage.waiver_for(self, id: Str, at: Millis) -> Str? {
  covers = try @changes.get(id)
  begun = covers.partition_point(cover => cover.since <= at)
  if begun == 0 { none } else { covers[begun - 1].waiver }
}
