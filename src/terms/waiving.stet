// What waivers may let off, and what they have to pay for it.

import ../recording { Frame }
import ../shifts { Jump, Shift }
import ../waivers { Waiver, WaiverUse }
import ./frames { index_of, parent_of }

pub spec fn are_distinct(waivers: [Waiver]) -> Bool {
  every later in 0..waivers.size {
    every earlier in 0..later { waivers[earlier].element != waivers[later].element }
  }
}

pub spec fn name_twice(waivers: [Waiver], id: Str) -> Bool {
  any later in 0..waivers.size {
    waivers[later].element == id and any earlier in 0..later { waivers[earlier].element == id }
  }
}

// The nearest of an element and its ancestors that's among some ids, in the last frame that lists
// it up to a time.
pub spec fn waiver_of(id: Str, at: Int, waived: Set<Str>, frames: [Frame]) -> Str? {
  claim if result is some(waiver) { waived.has(waiver) }

  last = try frames.last()
  if last.at <= at and index_of(last, id) is some(index) { return waiver_in(last, index, waived) }
  waiver_of(id, at, waived, frames[..frames.size - 1])
}

pub spec fn waiver_in(frame: Frame, index: Int, waived: Set<Str>) -> Str? {
  claim if result is some(waiver) { waived.has(waiver) }
  decreases index

  id = (try frame.elements.get(index)).id
  if waived.has(id) { id } else { waiver_in(frame, try parent_of(frame, index), waived) }
}

// Says whether two lists have just the items of a third between them, each as often as it does.
pub spec fn are_parts_of<T: Exact>(counted: [T], waived: [T], all: [T]) -> Bool {
  is_permutation(counted + waived, all)
}

pub spec fn is_within_limits(used: WaiverUse) -> Bool {
  used.distance <= used.waiver.distance and used.flashes <= used.waiver.flashes
}

// The furthest that any of some jumps goes along either axis.
pub spec fn longest_of(jumps: [Jump]) -> Int {
  claim every jump in jumps {
    -result <= jump.by.x <= result and -result <= jump.by.y <= result
  }

  last = jumps.last() else return 0
  max(longest_of(jumps[..jumps.size - 1]), max(last.by.x.abs(), last.by.y.abs()))
}

pub spec fn total_jumped(shifts: [Shift]) -> Int { shifts.sum(shift => longest_of(shift.jumps)) }
