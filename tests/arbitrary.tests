// Checks the rules that hold for any recording at all, on generated ones in which a few elements
// come, go, resize, jump and change parents.

import stability {
  Animation, Cause, Element, Frame, Input, Options, Pace, Placement, Point, Recording, Rect,
  Viewport, audit,
}

pub type Name = a | b | c | d | e
pub type Small = Int where 0 <= it <= 12

// Each frame is the last one after a few of these, so most elements keep their places.
pub type Edit =
  | put(Name, Name, Small, Small, Small, Small)
  | remove(Name)
  | move_with_descendants(Name, Small, Small)
  | resize(Name, Small, Small)
  | set_up(Name, Placement, Bool, Bool, Small)
  | scroll_page(Small)
  | input(Small, Small)
  | animate(Name, Small, Small, Pace)
  | next_frame(Small)

fn is_within(frame: Frame, element: Element, ancestor: Str) -> Bool {
  if element.id == ancestor { return true }

  parent = find(frame, element.parent else return false) else return false
  is_within(frame, parent, ancestor)
}

fn find(frame: Frame, id: Str) -> Element? {
  frame.elements.first_where(element => element.id == id)
}

fn remove(edit frame: Frame, id: Str) {
  frame.elements = frame.elements.filter(element => not is_within(frame, element, id))
}

pub fn recording_of(edits: [Edit]) -> Recording {
  var recording = Recording { viewport: Viewport { width: 30, height: 30 }, frames: [] }
  var frame = Frame {
    at: 0,
    elements: [
      Element { id: "a", rect: Rect(0, 0, 20, 10), is_pressable: true },
      Element { id: "b", rect: Rect(2, 2, 9, 5), parent: "a" },
      Element { id: "c", rect: Rect(0, 10, 20, 10), is_pressable: true },
    ],
  }

  recording.frames.push(frame)
  frame.at = 1
  for change in edits {
    match change {
      :put(name, parent, x, y, width, height) => {
        remove(edit frame, name.name)
        frame.elements.push(Element {
          id: name.name,
          rect: Rect(x, y, width, height),
          parent: find(frame, parent.name)?.id,
        })
      }
      :remove(name) => remove(edit frame, name.name)
      :move_with_descendants(name, x, y) => frame.elements = frame.elements.map(element => {
        if not is_within(frame, element, name.name) { return element }

        Element {
          ..element,
          rect: Rect { ..element.rect, x: element.rect.x + x - 3, y: element.rect.y + y - 3 },
        }
      })
      :resize(name, width, height) => for edit element in frame.elements {
        if element.id == name.name { element.rect = Rect { ..element.rect, width, height } }
      }
      :set_up(name, placement, clips, is_pressable, y) => for edit element in frame.elements {
        if element.id == name.name {
          element = Element { ..element, placement, clips, is_pressable, scroll: Point { y } }
        }
      }
      :scroll_page(y) => frame.scroll.y = y
      :input(x, y) => recording.inputs.push(Input { at: frame.at + 10 * x, press: Point { x, y } })
      :animate(name, length, dy, pace) => recording.animations.push(Animation {
        element: name.name,
        start: frame.at - 1,
        end: frame.at + 100 * length,
        dy,
        pace,
      })
      :next_frame(wait) => {
        recording.frames.push(frame)
        frame.at += 1 + 100 * wait
      }
    }
  }

  recording.frames.push(frame)
  recording
}

fn only_moved_with_parent(id: Str, before: Frame, after: Frame) -> Bool {
  was = find(before, id) else return false
  now = find(after, id) else return false
  parent = now.parent else return false
  parent_was = find(before, parent) else return false
  parent_now = find(after, parent) else panic("a parent is in its child's frame")
  x = was.rect.x + parent_now.rect.x - parent_was.rect.x
  y = was.rect.y + parent_now.rect.y - parent_was.rect.y
  now.rect == Rect { ..was.rect, x, y }
}

fn is_true(cause: Cause, before: Frame, after: Frame) -> Bool {
  match (find(before, cause.element), find(after, cause.element)) {
    (none, some(_)) => cause.change == :inserted
    (some(_), none) => cause.change == :removed
    (some(was), some(now)) => match cause.change {
      :resized => (was.rect.width, was.rect.height) != (now.rect.width, now.rect.height)
      :moved => (was.rect.x, was.rect.y) != (now.rect.x, now.rect.y)
      :inserted | :removed => false
    }
    (none, none) => false
  }
}

test "every shift has causes that really happened, and none is a child that only went along" (
  edits: List<Edit>,
  is_tolerant: Bool,
) {
  recording = recording_of(edits)
  report = audit(recording, Options { tolerance: Int(is_tolerant) })
  for shift in report.episodes.flat_map(episode => episode.shifts) + report.responses {
    index = try recording.frames.find_where(frame => frame.at == shift.at)
    before = recording.frames[index - 1]
    after = recording.frames[index]
    expect not shift.causes.is_empty() and 0 < shift.area <= 900 and 0.0 < shift.score <= 1.0
    for cause in shift.causes {
      expect is_true(cause, before, after) and cause.distance > 0
      expect not only_moved_with_parent(cause.element, before, after)
    }
  }
}

test "inputs and episodes only sort the shifts, and lose none" (edits: List<Edit>) {
  recording = recording_of(edits)
  report = audit(recording)
  apart = audit(Recording { ..recording, inputs: [] }, Options { episode_gap: 0 }).episodes
  expect apart.all(episode => episode.shifts.size == 1)

  sorted = report.episodes.flat_map(episode => episode.shifts) + report.responses
  expect sorted.sorted_by(shift => shift.at) == apart.map(episode => episode.shifts[0])
  for episode in report.episodes {
    expect episode.shifts.all(shift => shift.area <= episode.area)
    expect episode.area <= episode.shifts.sum(shift => shift.area)
  }
}

test "repeating each frame a moment later changes nothing" (edits: List<Edit>) {
  var recording = recording_of(edits)
  recording.animations = []
  for edit frame in recording.frames { frame.at *= 2 }

  frames = recording.frames.flat_map(frame => [frame, Frame { ..frame, at: frame.at + 1 }])
  report = audit(recording)
  repeated = audit(Recording { ..recording, frames })
  expect repeated == report
}
