// Which shifts belong together, and which are responses.

import ../episodes { Episode }
import ../recording { Input }
import ../report { Report }
import ../shifts { Shift }

pub spec fn unexpected_in(report: Report) -> [Shift] {
  report.episodes.flat_map(episode => episode.shifts)
}

// Says whether both lists are in order of time, and just the responses come just after an input.
pub spec fn are_ordered_and_split_by_input(
  unexpected: [Shift],
  responses: [Shift],
  inputs: [Input],
  response_time: Int,
) -> Bool {
  are_listed(unexpected, inputs, response_time, as_responses: false)
    and are_listed(responses, inputs, response_time, as_responses: true)
}

// Says whether shifts are in order, with no two at one time, and each comes just after an input, or
// else none does.
pub spec fn are_listed(
  shifts: [Shift],
  inputs: [Input],
  response_time: Int,
  as_responses: Bool,
) -> Bool {
  every index, shift in shifts {
    (every earlier in 0..index { shifts[earlier].at < shift.at })
      and is_just_after(shift.at, inputs, response_time) == as_responses
  }
}

pub spec fn are_in_order(shifts: [Shift]) -> Bool {
  every index, shift in shifts {
    every earlier in 0..index { shifts[earlier].at < shift.at }
  }
}

pub spec fn are_by_time(inputs: [Input]) -> Bool {
  every later in 0..inputs.size {
    every earlier in 0..later { inputs[earlier].at <= inputs[later].at }
  }
}

pub spec fn is_just_after(at: Int, inputs: [Input], response_time: Int) -> Bool {
  any input in inputs { input.at < at <= input.at + response_time }
}

// Each episode goes on until a shift comes too late for it, and no longer.
pub spec fn are_split_by(episodes: [Episode], gap: Int, limit: Int) -> Bool {
  (every episode in episodes { is_unbroken(episode, gap, limit) })
    and every index in 1..episodes.size {
      is_too_late(
        episodes[index].start,
        episodes[index - 1].start,
        episodes[index - 1].end,
        gap,
        limit,
      )
    }
}

pub spec fn is_unbroken(episode: Episode, gap: Int, limit: Int) -> Bool {
  shifts = episode.shifts
  shifts.size > 0
    and episode.start == shifts[0].at
    and episode.end == shifts[shifts.size - 1].at
    and every index in 1..shifts.size {
      not is_too_late(shifts[index].at, episode.start, shifts[index - 1].at, gap, limit)
    }
}

pub spec fn is_too_late(at: Int, start: Int, end: Int, gap: Int, limit: Int) -> Bool {
  at >= end + gap or at >= start + limit
}
