// Known problems that a tester lets off, and how much of each allowance a recording has used.

import json { Json }

pub type Amount = Int where it >= 0

// Lets off the shifts that an element or anything inside it causes, and their flashes. Both limits
// are totals for the whole recording.
pub data Waiver {
  element: Text,
  // In pixels.
  distance: Amount = 0,
  flashes: Amount = 0,
}

Waiver is Json

// The pixels and flashes that a recording took from a waiver.
pub data WaiverUse { waiver: Waiver, distance: Amount = 0, flashes: Amount = 0 }

pub data DuplicateWaiver { element: Text }

DuplicateWaiver is Shown {
  fn text(self) -> Text { "the waivers name {@element} twice" }
}

pub fn elements_of(waivers: [Waiver]) -> Set<Str> {
  var ids = Set<Str>()
  for waiver in waivers { ids.add(waiver.element) }
  ids
}

pub fn refuse_duplicates(waivers: [Waiver]) fails DuplicateWaiver {
  var seen = Set<Str>()
  for waiver in waivers {
    if seen.has(waiver.element) { fail DuplicateWaiver { element: waiver.element } }
    seen.add(waiver.element)
  }
}
