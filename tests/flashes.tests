// What counts as a flash.

import stability { Animation, Element, Flash, Frame, Options, Rect, audit }
import ./support/helpers { frame, record, row }

fn flashes_in(take frames: List<Frame>, take animations: List<Animation> = []) -> List<Text> {
  flashes = audit(record(frames, animations)).flashes
  flashes.map(flash => "{flash.element} {flash.kind.name} {flash.start}-{flash.end}")
}

fn shown_between(start: Int, end: Int, take elements: List<Element>) -> List<Frame> {
  [frame(0, []), frame(start, elements), frame(end, [])]
}

test "what's shown for a quarter of a second or less has flashed" {
  expect audit(record(shown_between(10, 260, [row("a", 5, 9)]))).flashes
    == [Flash { element: "a", kind: :appeared, start: 10, end: 260, rect: Rect(0, 5, 100, 9) }]

  longer = record(shown_between(10, 261, [row("a", 5, 9)]))
  expect audit(longer).flashes == []
  expect audit(longer, Options { flash_limit: 251 }).flashes.size == 1
}

test "a flicker is a run of flashes" {
  shown = [row("a", 0, 9)]
  expect flashes_in([frame(0, shown), frame(10, []), frame(20, shown), frame(30, [])])
    == ["a vanished 10-20", "a appeared 20-30"]
}

test "an empty box counts as missing" {
  closed = [row("a", 0, 0)]
  expect flashes_in([frame(0, closed), frame(10, [row("a", 0, 9)]), frame(20, closed)])
    == ["a appeared 10-20"]
}

test "no flash begins before the first frame or ends after the last" {
  expect flashes_in([frame(0, [row("a", 0, 9)]), frame(10, [row("b", 0, 9)])]) == []
}

test "what flashes with an ancestor isn't listed again" {
  elements = [row("a", 0, 50), row("empty", 0, 0, "a"), row("b", 0, 9, "empty")]
  expect flashes_in(shown_between(10, 20, elements)) == ["a appeared 10-20"]
  expect flashes_in([frame(0, elements), frame(10, []), frame(20, elements)])
    == ["a vanished 10-20"]
}

test "what flashes with an ancestor isn't listed again when a box between has its own flash" {
  stages = [0, 9].map(height => [row("a", 0, 50), row("b", 0, height, "a"), row("c", 0, 9, "b")])
  expect flashes_in([frame(0, []), frame(10, stages[0]), frame(20, stages[1]), frame(30, [])])
    == ["a appeared 10-30", "b appeared 20-30"]
}

test "flashes are listed by their starts" {
  outer = row("a", 0, 50)
  frames = [
    frame(0, []),
    frame(10, [outer]),
    frame(20, [outer, row("b", 0, 9, "a")]),
    frame(30, [outer]),
    frame(40, []),
  ]
  expect flashes_in(frames) == ["a appeared 10-40", "b appeared 20-30"]
}

test "what's out of view, or only scrolls past, doesn't flash" {
  expect flashes_in(shown_between(10, 20, [row("a", 200, 9)])) == []
  expect flashes_in([
    frame(0, []),
    frame(10, [row("a", 50, 9)], scroll: 300),
    frame(20, [], scroll: 600),
  ]) == []
}

test "an animation excuses a flash if it covers both the coming and the going" {
  frames = shown_between(10, 100, [row("ripple", 0, 50), row("ring", 0, 9, "ripple")])
  expect flashes_in(frames, [Animation { element: "ripple", start: 5, end: 95 }]) == []
  expect flashes_in(frames, [Animation { element: "ripple", start: 5, end: 10 }])
    == ["ripple appeared 10-100"]
}

test "an animation covers a coming at the very time that it starts" {
  frames = shown_between(10, 100, [row("ripple", 0, 50)])
  expect flashes_in(frames, [Animation { element: "ripple", start: 10, end: 100 }]) == []
  expect flashes_in(frames, [Animation { element: "ripple", start: 11, end: 100 }])
    == ["ripple appeared 10-100"]
}

// Edge on, the card is a pixel high and its icon has no height at all.
test "a free animation may take a descendant through an empty box" {
  flip = [(0, 100), (10, 1), (20, 100)].map(((at, height)) => {
    frame(at, [row("card", 0, height), row("icon", 0, height / 10, "card")])
  })

  free = Animation { element: "card", start: 0, end: 20, pace: :free }
  expect flashes_in(flip, [free]) == []
  expect flashes_in(flip, [Animation { ..free, pace: :eased }]) == ["icon vanished 10-20"]

  dropped = [flip[0], frame(10, [row("card", 0, 1)]), flip[2]]
  expect flashes_in(dropped, [free]) == ["icon vanished 10-20"]
}

test "a stuck header that blinks during a scroll has flashed" {
  header = [Element { ..row("header", 0, 40), placement: :sticky }]
  frames = [frame(0, header), frame(10, [], scroll: 50), frame(20, header, scroll: 100)]
  expect flashes_in(frames) == ["header vanished 10-20"]
}

test "a sticky heading that only scrolls past hasn't flashed" {
  heading = [Element { ..row("heading", 50, 9), placement: :sticky }]
  frames = [frame(0, []), frame(10, heading, scroll: 300), frame(20, [], scroll: 600)]
  expect flashes_in(frames) == []
}
