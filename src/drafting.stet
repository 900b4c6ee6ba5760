// Drafts the list of waivers that just covers what was found in each of some recordings.

import ./costs { bill_for }
import ./coverage { Coverage }
import ./recording { Recording }
import ./survey { Survey }
import ./terms/consistency { is_consistent }
import ./waivers { Waiver }

// A recording, and what was found in it.
pub type Surveyed { recording: read Recording, survey: Survey }
  claim is_consistent(@recording)

pub fn Surveyed.new(recording: Recording, take survey: Survey) -> Surveyed {
  proved require is_consistent(recording)

  Surveyed { recording, survey }
}

// `given` has the ids of the waivers to start from.
pub fn draft_for(all: [Surveyed], given: Set<Str>) -> List<Waiver> {
  // An element that's added can be nearer to a cause than the waiver that covered it before, even
  // in another recording. So nothing is charged until all of them are known.
  var ids = copy given
  for surveyed in all { surveyed.add_uncovered(edit ids, given) }

  most_needed(all, ids).values().sorted_by(waiver => waiver.element[..])
}

// Each limit is enough for every recording, and is what one of them needs.
fn most_needed(all: [Surveyed], ids: Set<Str>) -> Map<Text, Waiver> {
  claim every id: Text {
    every surveyed in all {
      pixels_in(result, id) >= pixels_in(surveyed.needs(ids), id)
        and flashes_in(result, id) >= flashes_in(surveyed.needs(ids), id)
    }
  }

  claim every id: Text {
    if result.has(id) {
      (any surveyed in all { pixels_in(result, id) == pixels_in(surveyed.needs(ids), id) })
        and any surveyed in all {
          flashes_in(result, id) == flashes_in(surveyed.needs(ids), id)
        }
    }
  }

  var drafted = Map<Text, Waiver>()
  for surveyed in all { drafted = highest_of(drafted, surveyed.needs(ids)) }
  drafted
}

// Returns the waivers that are in either map, each with the higher distance and the more flashes.
fn highest_of(
  take waivers: Map<Text, Waiver>,
  take others: Map<Text, Waiver>,
) -> Map<Text, Waiver> {
  claim every id: Text {
    result.has(id) == ((old waivers).has(id) or (old others).has(id))
  }

  claim every id: Text {
    pixels_in(result, id) == max(pixels_in(old waivers, id), pixels_in(old others, id))
      and flashes_in(result, id) == max(flashes_in(old waivers, id), flashes_in(old others, id))
  }

  if waivers.is_empty() { return others }

  for element, other in others {
    edit waiver = waivers.get_or_insert(element, Waiver { element })
    waiver.distance = max(waiver.distance, other.distance)
    waiver.flashes = max(waiver.flashes, other.flashes)
  }

  waivers
}

// Adds to some ids the element of each cause or flash that the given ones don't cover.
fn Surveyed.add_uncovered(self, edit ids: Set<Str>, given: Set<Str>) {
  from self

  coverage = Coverage(given, @recording)
  for each in @survey.unexpected {
    for cause in each.shift.causes {
      if coverage.waiver_for(cause.element, each.shift.at) is none { ids.add(cause.element) }
    }
  }

  for flash in @survey.flashes {
    if coverage.waiver_for(flash.element, flash.end) is none { ids.add(flash.element) }
  }
}

// Returns what the recording would take from waivers with these ids, if they had no limits.
fn Surveyed.needs(self, ids: Set<Str>) -> Map<Text, Waiver> {
  coverage = Coverage(ids, @recording)
  var needs = Map<Text, Waiver>()
  for each in @survey.unexpected {
    bill = bill_for(each.shift, coverage) else panic("every cause has been given a waiver")
    for element, cost in bill {
      needs.get_or_insert(element, Waiver { element }).distance += cost
    }
  }

  for flash in @survey.flashes {
    element = coverage.waiver_for(flash.element, flash.end)
      else panic("every flash has been given a waiver")
    needs.get_or_insert(element, Waiver { element }).flashes += 1
  }

  needs
}

spec fn pixels_in(waivers: Map<Text, Waiver>, id: Str) -> Int { waivers.get(id)?.distance else 0 }

spec fn flashes_in(waivers: Map<Text, Waiver>, id: Str) -> Int { waivers.get(id)?.flashes else 0 }
