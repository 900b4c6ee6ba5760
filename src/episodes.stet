// Groups shifts that are close in time.

import ./area { covered_area }
import ./causes { Cause, merge_causes }
import ./geometry { Region, Viewport }
import ./recording { Millis }
import ./shifts { Disturbance, Shift }
import ./terms/reports { has_its_shifts_causes, is_made_of }
import ./terms/timing { are_split_by, is_too_late, is_unbroken }

pub data Episode {
  // The times of its first and last shifts.
  start: Millis,
  end: Millis,
  shifts: List<Shift>,
  // The pixels that any of its shifts disturbed.
  area: Int,
  // The sum of its shifts' scores.
  score: F64,
  // The causes of all its shifts, with each one's distances added up. The largest comes first.
  causes: List<Cause>,
}

// The disturbances have to be in order of time.
pub fn group_into_episodes(
  disturbances: [Disturbance],
  gap: Millis,
  limit: Millis,
  viewport: Viewport,
) -> List<Episode> {
  // No shift is lost, repeated or moved out of order.
  claim identical(
    result.flat_map(episode => episode.shifts),
    disturbances.map(disturbance => disturbance.shift),
  )
  claim every episode in result { not episode.shifts.is_empty() }
  claim are_split_by(result, gap, limit)
  claim every episode in result { has_its_shifts_causes(episode) }
  claim every episode in result { is_drawn_from(episode, disturbances, viewport) }
  claim if every disturbance in disturbances { not disturbance.shift.causes.is_empty() } {
    every episode in result { not episode.causes.is_empty() }
  }

  var episodes = List<Episode>(), first = 0
  while first < disturbances.size {
    invariant if first < disturbances.size and episodes.last() is some(last) {
      is_too_late(disturbances[first].shift.at, last.start, last.end, gap, limit)
    }

    end = first + episode_size(disturbances[first..], gap, limit)
    episode = episode_of(disturbances[first..end], viewport)
    prove is_unbroken(episode, gap, limit)
    episodes.push(episode)
    first = end
  }

  episodes
}

spec fn is_drawn_from(episode: Episode, disturbances: [Disturbance], viewport: Viewport) -> Bool {
  any parts: List<Disturbance> {
    is_made_of(episode, parts, viewport) and every part in parts {
      any disturbance in disturbances { identical(disturbance, part) }
    }
  }
}

// Returns how many disturbances belong with the first, including itself.
fn episode_size(disturbances: [Disturbance], gap: Millis, limit: Millis) -> Int {
  require not disturbances.is_empty()

  for index in 1..disturbances.size {
    at = disturbances[index].shift.at
    is_after_pause = at - disturbances[index - 1].shift.at >= gap
    if is_after_pause or at - disturbances[0].shift.at >= limit { return index }
  }

  disturbances.size
}

fn episode_of(disturbances: [Disturbance], viewport: Viewport) -> Episode {
  require not disturbances.is_empty()
  claim is_made_of(result, disturbances, viewport) and has_its_shifts_causes(result)
  claim result.start == disturbances[0].shift.at
    and result.end == disturbances[disturbances.size - 1].shift.at
  claim if not disturbances[0].shift.causes.is_empty() { not result.causes.is_empty() }

  shifts = disturbances.map(disturbance => disturbance.shift)
  var regions = List<Region>(), score = 0.0
  for done, disturbance in disturbances {
    invariant regions == disturbances[..done].flat_map(each => each.regions)

    regions.extend(disturbance.regions)
    score += disturbance.shift.score
  }

  area = covered_area(regions, viewport)
  causes = merge_causes(shifts.flat_map(shift => shift.causes), (a, b) => a + b)
  prove if shifts[0].causes.first() is some(cause) {
    shifts.flat_map(shift => shift.causes).has(cause)
  }

  Episode { start: shifts[0].at, end: shifts[shifts.size - 1].at, shifts, area, score, causes }
}
