// Drafts the list of waivers that just covers what a survey found.

import ./costs { bill_for }
import ./coverage { Coverage }
import ./recording { Recording }
import ./survey { Survey }
import ./terms/consistency { is_consistent }
import ./waivers { Waiver }

// `given` has the ids of the waivers to start from.
pub fn draft_for(survey: Survey, given: Set<Str>, recording: Recording) -> List<Waiver> {
  proved require is_consistent(recording)

  // An element that's added can be nearer to a cause than the waiver that covered it before, so
  // nothing is charged until all of them are known.
  coverage = Coverage(with_uncovered(survey, given, recording), recording)

  var drafted = Map<Text, Waiver>()
  for each in survey.unexpected {
    bill = bill_for(each.shift, coverage) else panic("every cause has been given a waiver")
    for element, cost in bill {
      drafted.get_or_insert(element, Waiver { element }).distance += cost
    }
  }

  for flash in survey.flashes {
    element = coverage.waiver_for(flash.element, flash.end)
      else panic("every flash has been given a waiver")
    drafted.get_or_insert(element, Waiver { element }).flashes += 1
  }

  drafted.values().sorted_by(waiver => waiver.element[..])
}

// Adds to some ids the element of each cause or flash that they don't cover.
fn with_uncovered(survey: Survey, given: Set<Str>, recording: Recording) -> Set<Str> {
  proved require is_consistent(recording)

  coverage = Coverage(given, recording)
  var ids = copy given
  for each in survey.unexpected {
    for cause in each.shift.causes {
      if coverage.waiver_for(cause.element, each.shift.at) is none { ids.add(cause.element) }
    }
  }

  for flash in survey.flashes {
    if coverage.waiver_for(flash.element, flash.end) is none { ids.add(flash.element) }
  }

  ids
}
