// Which presses are wrong, and for what reason.

import stability {
  Animation, Element, Input, Options, Pace, Placement, Point, Recording, WrongPress, audit,
}
import ./support/helpers { button, frame, record, row }

// Every press is 30 pixels from the top.
fn pressed(take recording: Recording, times: [Int]) -> Recording {
  Recording { ..recording, inputs: times.map(at => Input { at, press: Point { x: 50, y: 30 } }) }
}

fn mistakes(take recording: Recording, times: [Int]) -> List<Text> {
  audit(pressed(recording, times)).wrong_presses.map(press => {
    "{press.at}: {press.intended else "nothing"} {press.reason.name}, hit {press.hit else "nothing"}"
  })
}

// The screen changes at 1000 ms, and is pressed at 1100 ms.
fn after_change(take before: List<Element>, take after: List<Element>) -> List<Text> {
  mistakes(record([frame(0, before), frame(1000, after)]), [1100])
}

fn buttons_pushed_down() -> Recording {
  record([
    frame(0, [button("buy", 0), button("cancel", 20)]),
    frame(1000, [row("banner", 0, 20), button("buy", 20), button("cancel", 40)]),
  ])
}

test "a press goes wrong if its target has just been pushed away" {
  expect audit(pressed(buttons_pushed_down(), [1100])).wrong_presses == [
    WrongPress {
      at: 1100,
      point: Point { x: 50, y: 30 },
      intended: "cancel",
      hit: "buy",
      reason: :moved,
    },
  ]
}

test "only the presses within the reaction time go wrong, in whatever order they're given" {
  expect mistakes(buttons_pushed_down(), [1300, 1299, 1000, 999])
    == ["1000: cancel moved, hit buy", "1299: cancel moved, hit buy"]
}

test "a press goes wrong if its target is covered, removed or resized" {
  target = button("a", 20)
  expect after_change([target], [target, button("ad", 0, 99)]) == ["1100: a covered, hit ad"]
  expect after_change([target], [target, row("veil", 0, 99)]) == ["1100: a covered, hit nothing"]
  expect after_change([target], [button("b", 20)]) == ["1100: a removed, hit b"]
  expect after_change([target], [row("a", 20, 20)]) == ["1100: a removed, hit nothing"]
  expect after_change([target], [button("a", 20, 10)]) == ["1100: a resized, hit nothing"]
}

test "a press on nothing goes wrong only if a target jumps under it" {
  expect after_change([button("a", 0)], [button("a", 20)]) == ["1100: nothing intruded, hit a"]
  expect after_change([], [button("a", 20)]) == []
  expect after_change([button("a", 20), row("veil", 0, 99)], [button("a", 21)]) == []
}

test "a press that still hits its target is fine, even on a child" {
  expect after_change([button("a", 20)], [button("a", 25), row("label", 25, 9, "a")]) == []
}

test "what's clipped away can't be pressed" {
  list = Element { ..row("list", 0, 25), clips: true }
  inside = Element { ..button("a", 20), parent: "list" }
  expect after_change([list, inside], [list]) == []
}

test "a jump that's undone before the press does no harm" {
  frames = [
    frame(0, [button("a", 20)]),
    frame(1000, [button("a", 90)]),
    frame(1050, [button("a", 20)]),
  ]
  expect mistakes(record(frames), [1100]) == []
}

test "people allow for scrolling and animation" {
  before = frame(0, [button("a", 20), button("b", 40)])
  moved = [button("a", 0), button("b", 20)]
  expect mistakes(record([before, frame(1000, moved, scroll: 20)]), [1100]) == []

  slides = ["a", "b"].map(element => Animation { element, start: 900, end: 1000, dy: -20 })
  expect mistakes(record([before, frame(1000, moved)], slides), [1100]) == []
}

test "a target is followed through a scroll, even after it's gone" {
  frames = [
    frame(0, [button("a", 80)]),
    frame(1000, [button("a", 60)], scroll: 20),
    frame(1010, [button("ad", 40)], scroll: 40),
    frame(1020, [button("ad", 20)], scroll: 60),
  ]

  expect mistakes(record(frames), [1100]) == ["1100: a removed, hit ad"]
}

test "the second half of a double press can go wrong, though the shift was a response" {
  report = audit(pressed(buttons_pushed_down(), [950, 1100]))
  expect report.episodes == [] and report.responses.size == 1
  expect report.wrong_presses.map(press => press.at) == [1100]
}

test "the first frame stands for the time before it, and an earlier press isn't judged" {
  frames = [frame(100, [button("a", 20)]), frame(110, [button("a", 90)])]
  expect mistakes(record(frames), [0, 120]) == ["120: a moved, hit nothing"]
}

// The card is pushed down by 40 pixels, while its button has an animation that allows 100.
test "an animation doesn't excuse a push on an ancestor" {
  (pace, own_move) = each((Pace.free, 0), (Pace.free, -10), (Pace.eased, 0), (Pace.eased, 5))
  frames = [
    frame(0, [row("card", 0, 150), Element { ..button("a", 15, 30), parent: "card" }]),
    frame(1000, [
      row("card", 40, 150),
      Element { ..button("a", 55 + own_move, 30), parent: "card" },
    ]),
  ]

  animation = Animation { element: "a", start: 900, end: 1200, dy: 100, pace }
  expect mistakes(record(frames, [animation]), [1100]) == ["1100: a moved, hit nothing"]
}

test "an animation doesn't excuse an ancestor's push when rounding takes its element backward" {
  frames = [
    frame(0, [row("card", 0, 150), Element { ..button("a", 15, 30), parent: "card" }]),
    frame(1000, [row("card", 40, 150), Element { ..button("a", 54, 30), parent: "card" }]),
  ]

  recording = record(frames, [Animation { element: "a", start: 900, end: 1200, dy: 100 }])
  report = audit(pressed(recording, [1100]), Options { tolerance: 1 })
  expect report.wrong_presses.map(press => press.reason) == [:moved]
}

test "the animation of a wrapper that's new doesn't excuse a push on an ancestor" {
  frames = [
    frame(0, [row("card", 0, 150), Element { ..button("a", 15, 30), parent: "card" }]),
    frame(1000, [
      row("card", 40, 150),
      row("wrapper", 55, 30, "card"),
      Element { ..button("a", 55, 30), parent: "wrapper" },
    ]),
  ]

  animation = Animation { element: "wrapper", start: 900, end: 1200, dy: 100 }
  expect mistakes(record(frames, [animation]), [1100]) == ["1100: a moved, hit nothing"]
}

// The card is pushed down by 40 pixels, its tray slides by 10, and the bar is pushed back up by 40.
test "a press is judged fairly when one push undoes another that an animation covers" {
  frames = [(0, 0, 0, 10), (1000, 40, 50, 20)].map(((at, card, tray, bar)) => frame(at, [
    row("card", card, 150),
    row("tray", tray, 100, "card"),
    row("bar", bar, 20, "tray"),
    Element { ..button("a", bar), parent: "bar" },
  ]))

  // The button is where it would have been without either, so nothing has jumped under the press.
  animation = Animation { element: "tray", start: 900, end: 1200, dy: 100 }
  expect mistakes(record(frames, [animation]), [1100]) == []
}

test "an animated element that's fixed, or stays still, isn't pushed with its parent" {
  (placement, top) = each((Placement.fixed, 15), (Placement.in_flow, 20))
  frames = [
    frame(0, [row("card", 0, 150), Element { ..button("a", 20), parent: "card", placement }]),
    frame(1000, [row("card", 40, 150), Element { ..button("a", top), parent: "card", placement }]),
  ]

  animation = Animation { element: "a", start: 900, end: 1200, pace: :free }
  expect mistakes(record(frames, [animation]), [1100]) == []
}

// A button slides up by 60 pixels, but it's taken away a third of the way there.
fn slide_cut_short(top: Int, pace: Pace) -> Recording {
  frames = [
    frame(0, [button("a", top)]),
    frame(1000, [button("a", top - 20)]),
    frame(1010, []),
    frame(1020, []),
  ]

  record(frames, [Animation { element: "a", start: 990, end: 1020, dy: -60, pace }])
}

test "a target is followed through its own slide, even after it's gone" {
  pace = each(Pace.steady, Pace.eased)
  expect mistakes(slide_cut_short(80, pace), [1100]) == ["1100: a removed, hit nothing"]
  expect mistakes(slide_cut_short(40, pace), [1100]) == []
}

// The link has no height of its own, as when all that's in it floats.
fn linked_photo(top: Int) -> List<Element> {
  [button("link", top, 0), row("photo", top, 20, "link")]
}

test "a press through a child that overflows its target is explained by that child" {
  before = linked_photo(20)
  expect after_change(before, linked_photo(90)) == ["1100: link moved, hit nothing"]
  expect after_change(before, before + [button("ad", 0, 99)]) == ["1100: link covered, hit ad"]
  expect after_change(before, before[..1]) == ["1100: link removed, hit nothing"]
}

test "a target can jump under a press by a child that overflows it" {
  after = [button("link", 0, 0), row("photo", 20, 20, "link")]
  expect after_change(linked_photo(0), after) == ["1100: nothing intruded, hit link"]
}

// Its top and bottom edges were rounded, in different directions once the page had scrolled.
test "with a tolerance, a size that's rounded doesn't make a press wrong" {
  (height, expected) = each((20, 0), (19, 1))
  frames = [frame(0, [button("a", 20, 21)]), frame(1000, [button("a", 10, height)], scroll: 10)]
  report = audit(pressed(record(frames), [1100]), Options { tolerance: 1 })
  expect report.wrong_presses.size == expected
}
