// Checks the rules that hold for any recording at all, on generated ones.

import stability { Cause, Frame, Options, Recording, Rect, audit }
import ./support/edits { Edit, find, recording_of }

fn only_moved_with_parent(id: Str, before: Frame, after: Frame) -> Bool {
  was = find(before, id) else return false
  now = find(after, id) else return false
  parent = now.parent else return false
  parent_was = find(before, parent) else return false
  parent_now = find(after, parent) else panic("a parent is in its child's frame")
  x = was.rect.x + parent_now.rect.x - parent_was.rect.x
  y = was.rect.y + parent_now.rect.y - parent_was.rect.y
  now.rect == Rect { ..was.rect, x, y }
}

fn is_true(cause: Cause, before: Frame, after: Frame) -> Bool {
  match (find(before, cause.element), find(after, cause.element)) {
    (none, some(_)) => cause.change == :inserted
    (some(_), none) => cause.change == :removed
    (some(was), some(now)) => match cause.change {
      :resized => (was.rect.width, was.rect.height) != (now.rect.width, now.rect.height)
      :moved => (was.rect.x, was.rect.y) != (now.rect.x, now.rect.y)
      :inserted | :removed => false
    }
    (none, none) => false
  }
}

test "every shift has causes that really happened, and none is a child that only went along" (
  edits: List<Edit>,
  is_tolerant: Bool,
) {
  recording = recording_of(edits)
  report = audit(recording, Options { tolerance: Int(is_tolerant) })
  for shift in report.episodes.flat_map(episode => episode.shifts) + report.responses {
    index = try recording.frames.find_where(frame => frame.at == shift.at)
    before = recording.frames[index - 1]
    after = recording.frames[index]
    expect not shift.causes.is_empty() and 0 < shift.area <= 900 and 0.0 < shift.score <= 1.0
    for cause in shift.causes {
      expect is_true(cause, before, after) and cause.distance > 0
      expect not only_moved_with_parent(cause.element, before, after)
    }
  }
}

test "inputs and episodes only sort the shifts, and lose none" (edits: List<Edit>) {
  recording = recording_of(edits)
  report = audit(recording)
  apart = audit(Recording { ..recording, inputs: [] }, Options { episode_gap: 0 }).episodes
  expect apart.all(episode => episode.shifts.size == 1)

  sorted = report.episodes.flat_map(episode => episode.shifts) + report.responses
  expect sorted.sorted_by(shift => shift.at) == apart.map(episode => episode.shifts[0])
  for episode in report.episodes {
    expect episode.shifts.all(shift => shift.area <= episode.area)
    expect episode.area <= episode.shifts.sum(shift => shift.area)
  }
}

test "repeating each frame a moment later changes nothing" (edits: List<Edit>) {
  var recording = recording_of(edits)
  recording.animations = []
  for edit frame in recording.frames { frame.at *= 2 }

  frames = recording.frames.flat_map(frame => [frame, Frame { ..frame, at: frame.at + 1 }])
  report = audit(recording)
  repeated = audit(Recording { ..recording, frames })
  expect repeated == report
}
