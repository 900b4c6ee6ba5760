// How shifts are grouped into episodes, and which are responses.

import stability { Frame, Input, Options, Point, Recording, audit }
import ./support/helpers { frame, record, row }

// A row jumps 10 pixels down or back up at each of these times.
fn jumping_at(times: [Int], take inputs: List<Input> = []) -> Recording {
  var frames: List<Frame> = [frame(0, [row("a", 0, 20)])]
  for index, at in times {
    frames.push(frame(at, [row("a", if index % 2 == 0 { 10 } else { 0 }, 20)]))
  }

  Recording { ..record(frames), inputs }
}

fn spans(times: [Int], options: Options = Options {}) -> List<(Int, Int)> {
  audit(jumping_at(times), options).episodes.map(episode => (Int(episode.start), Int(episode.end)))
}

test "a pause of a second ends an episode" {
  expect spans([1, 1000, 2000, 2001]) == [(1, 1000), (2000, 2001)]
}

test "an episode lasts for less than five seconds" {
  expect spans([1, 900, 1800, 2700, 3600, 4500, 5000, 5001]) == [(1, 5000), (5001, 5001)]
}

test "the caller may choose an episode's gap and limit" {
  expect spans([1, 2, 3], Options { episode_gap: 0 }) == [(1, 1), (2, 2), (3, 3)]
  expect spans([1, 2, 3], Options { episode_limit: 2 }) == [(1, 2), (3, 3)]
}

test "pixels that several shifts disturb count once in the episode, and the scores add up" {
  report = audit(jumping_at([10, 20, 5000]))
  episode = report.episodes[0]
  expect episode.shifts.map(shift => shift.area) == [3000, 3000] and episode.area == 3000
  expect episode.score == 2.0 * episode.shifts[0].score
  expect report.worst_score() == episode.score
  expect audit(jumping_at([])).worst_score() == 0.0
}

test "a shift in the half second after an input is a response" {
  input = each(Input { at: 100 }, Input { at: 100, press: Point { x: 5, y: 150 } })
  report = audit(jumping_at([100, 101, 600, 601], [Input { at: 9000 }, input]))
  expect report.responses.map(shift => shift.at) == [101, 600]
  expect report.episodes.map(episode => episode.shifts.map(shift => shift.at)) == [[100, 601]]
}
