// Audits a recording of a screen for unexpected jumps, flashes of content and presses that probably
// hit the wrong element.

pub module

import ./src/causes
import ./src/coverage { Coverage }
import ./src/drafting { Surveyed, draft_for }
import ./src/episodes
import ./src/flashes
import ./src/geometry
import ./src/ledger { Ledger }
import ./src/presses
import ./src/recording as recordings
import ./src/report
import ./src/shifts
import ./src/survey { Survey }
import ./src/terms/consistency { has_fault, is_consistent }
import ./src/terms/reports {
  all_shifts, has_its_shifts_area, has_its_shifts_causes, has_nothing_explained, has_true_area,
  has_true_causes, miss_nothing,
}
import ./src/terms/surprises { follows_surprise }
import ./src/terms/timing { are_ordered_and_split_by_input, are_split_by, unexpected_in }
import ./src/terms/waiving { are_distinct, is_within_limits, name_twice, total_jumped, waiver_of }
import ./src/waivers { elements_of, refuse_duplicates }

// What a tester supplies.
pub type Recording = recordings.Recording
pub type Frame = recordings.Frame
pub type Element = recordings.Element
pub type Placement = recordings.Placement
pub type Input = recordings.Input
pub type Animation = recordings.Animation
pub type Pace = recordings.Pace
pub type Millis = recordings.Millis
pub type Viewport = geometry.Viewport
pub type Rect = geometry.Rect
pub type Point = geometry.Point
pub type Coordinate = geometry.Coordinate
pub type Length = geometry.Length
pub type Waiver = waivers.Waiver
pub type Amount = waivers.Amount

// What an audit answers.
pub type Report = report.Report
pub type Episode = episodes.Episode
pub type Shift = shifts.Shift
pub type Jump = shifts.Jump
pub type Cause = causes.Cause
pub type Change = causes.Change
pub type Flash = flashes.Flash
pub type FlashKind = flashes.FlashKind
pub type WrongPress = presses.WrongPress
pub type PressReason = presses.PressReason
pub type WaiverUse = waivers.WaiverUse
pub type Offset = geometry.Offset
pub type InvalidRecording = recordings.InvalidRecording
pub type RefusedRecording = recordings.RefusedRecording
pub type DuplicateWaiver = waivers.DuplicateWaiver

pub data Options {
  // A jump or a change of size of no more than this many pixels along an axis is ignored, unless
  // such jumps add up during an element's own eased or steady animations. Use 1 if the positions
  // were rounded from fractions, or 2 if a container may then scroll while it moves.
  tolerance: Length = 0,
  // A shift that comes no later than this after an input is a response to it.
  response_time: Millis = 500,
  // A shift starts a new episode if it comes at least this long after the last shift, or at least
  // `episode_limit` after the episode's first.
  episode_gap: Millis = 1000,
  episode_limit: Millis = 5000,
  // An element that's there, or missing, for no longer than this has flashed.
  flash_limit: Millis = 250,
  // A press is aimed at what was on the screen this long before it.
  reaction_time: Millis = 300,
  // Known problems, which are listed apart and don't count. No two may name the same element.
  waivers: List<Waiver> = [],
}

pub fn audit(recording: Recording, options: Options = Options {}) -> Report
    fails InvalidRecording | DuplicateWaiver {
  // A recording is refused just if it contradicts itself or the waivers name an element twice, and
  // the reason is true.
  claim succeeds == (is_consistent(recording) and are_distinct(options.waivers))
  claim if fails DuplicateWaiver(fault) { name_twice(options.waivers, fault.element) }
  claim if fails InvalidRecording(fault) { has_fault(recording, fault) }

  // Nothing that scrolling or an animation explains is a shift, and no unexplained jump is missed.
  claim if succeeds {
    (every shift in all_shifts(result) {
      has_nothing_explained(shift, recording, options.tolerance)
    }) and miss_nothing(all_shifts(result), recording, options.tolerance, recording.frames.size)
  }

  // An area is the number of pixels that a shift's or an episode's jumps disturb.
  claim if succeeds {
    (every shift in all_shifts(result) { has_true_area(shift, recording) })
      and every episode in result.episodes { has_its_shifts_area(episode, recording) }
  }

  // Every shift and episode names a cause. Each cause really happened in its shift's frame, and
  // none only moved with its parent.
  claim if succeeds {
    (every shift in all_shifts(result) { has_true_causes(shift, recording) })
      and every episode in result.episodes {
        has_its_shifts_causes(episode) and not episode.causes.is_empty()
      }
  }

  // No frame has two shifts. Each is a response if it comes just after an input, and is otherwise
  // either waived or in the episode that its time gives it.
  claim if succeeds {
    are_ordered_and_split_by_input(
      unexpected_in(result),
      result.responses,
      recording.inputs,
      options.response_time,
    )
      and are_ordered_and_split_by_input(
        result.waived_shifts, result.responses, recording.inputs, options.response_time,
      )
      and are_split_by(result.episodes, options.episode_gap, options.episode_limit)
  }

  claim if succeeds {
    every waived in result.waived_shifts {
      every counted in unexpected_in(result) { waived.at != counted.at }
    }
  }

  // Nothing is waived unless a waiver names its element, or each of its causes, or their ancestors.
  claim if succeeds {
    ids = elements_of(options.waivers)
    (every shift in result.waived_shifts {
      every cause in shift.causes {
        waiver_of(cause.element, shift.at, ids, recording.frames) is not none
      }
    })
      and every flash in result.waived_flashes {
        waiver_of(flash.element, flash.end, ids, recording.frames) is not none
      }
  }

  // Each waiver is given back, and none is overdrawn. What they used pays for all that's waived.
  claim if succeeds {
    result.waivers.map(used => used.waiver) == options.waivers
      and (every used in result.waivers { is_within_limits(used) })
      and total_jumped(result.waived_shifts) <= result.waivers.sum(used => used.distance)
      and result.waived_flashes.size == result.waivers.sum(used => used.flashes)
  }

  // A press is only called wrong if something undeclared happened after it was aimed.
  claim if succeeds {
    every press in result.wrong_presses {
      follows_surprise(press, recording, options.tolerance, options.reaction_time)
    }
  }

  refuse_duplicates(options.waivers)
  Survey { unexpected, responses, flashes: all_flashes, wrong_presses } =
    survey_of(recording, options)
  coverage = Coverage(elements_of(options.waivers), recording)
  var ledger = Ledger(options.waivers)
  (counted, waived_shifts) = ledger.waive_shifts(unexpected, coverage)
  (counted_flashes, waived_flashes) = ledger.waive_flashes(all_flashes, coverage)
  Report {
    episodes: episodes.group_into_episodes(
      counted, options.episode_gap, options.episode_limit, recording.viewport,
    ),
    responses,
    flashes: counted_flashes,
    wrong_presses,
    waived_shifts,
    waived_flashes,
    waivers: ledger.accounts.values(),
  }
}

// Returns waivers that exactly cover a recording's unexpected shifts and flashes, sorted by id.
// They name the elements of the options' waivers, whatever their limits, and then the element of
// each cause or flash that those don't cover. Any that would use nothing is left out.
pub fn draft_waivers(recording: Recording, options: Options = Options {}) -> List<Waiver>
    fails InvalidRecording | DuplicateWaiver {
  claim succeeds == (is_consistent(recording) and are_distinct(options.waivers))
  claim if fails DuplicateWaiver(fault) { name_twice(options.waivers, fault.element) }
  claim if fails InvalidRecording(fault) { has_fault(recording, fault) }

  refuse_duplicates(options.waivers)
  draft_for([Surveyed(recording, survey_of(recording, options))], elements_of(options.waivers))
}

// Drafts one list in the same way from any number of recordings. Each waiver gets the most pixels
// that any one of them needs, and the most flashes.
pub fn draft_waivers_for_all(recordings: [Recording], options: Options = Options {}) -> List<Waiver>
    fails RefusedRecording | DuplicateWaiver {
  claim succeeds
    == (are_distinct(options.waivers)
      and every recording in recordings { is_consistent(recording) })
  claim if fails DuplicateWaiver(fault) { name_twice(options.waivers, fault.element) }

  // The waivers are refused ahead of any recording, and a recording ahead of any later one.
  claim if fails RefusedRecording(refusal) {
    are_distinct(options.waivers)
      and 1 <= refusal.number <= recordings.size
      and has_fault(recordings[refusal.number - 1], refusal.reason)
      and every earlier in 0..refusal.number - 1 { is_consistent(recordings[earlier]) }
  }

  claim if succeeds and recordings.is_empty() { result.is_empty() }
  claim if succeeds and recordings.size == 1 {
    draft_waivers(recordings[0], options) returns own and result == own
  }

  refuse_duplicates(options.waivers)

  var surveyed = List<Surveyed>()
  for index, recording in recordings {
    invariant surveyed.size == index
    invariant index == 0
      or (survey_of(recordings[0], options) returns first
        and identical(surveyed[0], Surveyed(recordings[0], first)))

    survey = survey_of(recording, options) catch reason {
      fail RefusedRecording { number: index + 1, reason }
    }

    surveyed.push(Surveyed(recording, survey))
  }

  draft_for(surveyed, elements_of(options.waivers))
}

fn survey_of(recording: Recording, options: Options) -> Survey fails InvalidRecording {
  Survey(
    recording, options.tolerance, options.response_time, options.flash_limit, options.reaction_time,
  )
}
