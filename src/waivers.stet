// Known problems that a tester lets off, and how much of each allowance a recording has used.

import json { Json }
import ./terms/waiving { are_distinct, name_twice }

pub type Amount = Int where it >= 0

// Lets off the shifts that an element or anything inside it causes, and their flashes. Both limits
// are totals for the whole recording.
pub data Waiver {
  element: Text,
  // In pixels.
  distance: Amount = 0,
  flashes: Amount = 0,
}

Waiver is Json

// The pixels and flashes that a recording took from a waiver.
pub data WaiverUse { waiver: Waiver, distance: Amount = 0, flashes: Amount = 0 }

pub data DuplicateWaiver { element: Text }

DuplicateWaiver is Shown {
  fn text(self) -> Text { "the waivers name {@element} twice" }
}

pub fn elements_of(waivers: [Waiver]) -> Set<Str> {
  claim every id: Text {
    result.has(id) == any waiver in waivers { waiver.element == id }
  }

  var ids = Set<Str>()
  for waiver in waivers { ids.add(waiver.element) }
  ids
}

pub fn refuse_duplicates(waivers: [Waiver]) fails DuplicateWaiver {
  claim succeeds == are_distinct(waivers)
  claim if fails DuplicateWaiver(fault) { name_twice(waivers, fault.element) }

  var seen = Set<Str>()
  for at, waiver in waivers {
    invariant every id in seen {
      any earlier in 0..at { waivers[earlier].element == id }
    }

    if seen.has(waiver.element) { fail DuplicateWaiver { element: waiver.element } }
    seen.add(waiver.element)
  }
}
