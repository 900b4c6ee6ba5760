// What counts as a jump, and how a shift is measured.

import stability { Element, Jump, Offset, Options, Point, Rect, Shift, Viewport, audit }
import ./support/helpers { frame, jumps_in, record, record_wide, row, shifts_in, wide_row }

fn shifts_between(
  take before: List<Element>,
  take after: List<Element>,
  scroll: Int = 0,
) -> List<Shift> {
  shifts_in(record([frame(0, before), frame(16, after, scroll)]))
}

test "a jump disturbs where the element was and where it is" {
  [shift] = shifts_between([row("a", 0, 20)], [row("a", 50, 20)]) else panic("one shift")
  expect shift.at == 16 and shift.area == 4000 and shift.score == 0.05
  expect shift.jumps == [
    Jump {
      element: "a",
      from: Rect(0, 0, 100, 20),
      to: Rect(0, 50, 100, 20),
      by: Offset { y: 50 },
      is_carried: false,
    },
  ]
}

test "a box that grows as it jumps would have kept its size, even at the screen's edge" {
  recording =
    record_wide([frame(0, [wide_row("a", 0, 100)]), frame(900, [wide_row("a", 300, 200)])])
  expect jumps_in(recording) == [(900, "a", 0, 300)]
  expect "{audit(recording)}" == """
    900 ms: 1 shift disturbed 120000 px, score 0.1406
      cause: a moved (300 px)
    """
}

test "a parent and its child disturb their pixels once" {
  shifts = shifts_between(
    [row("card", 0, 50), row("title", 10, 10, "card")],
    [row("card", 5, 50), row("title", 15, 10, "card")],
  )

  expect shifts[0].area == 5500
  expect shifts[0].jumps.map(jump => jump.is_carried) == [false, true]
}

test "appearing, vanishing and growing aren't jumps" {
  expect shifts_between([row("a", 0, 20), row("b", 50, 20)], [row("a", 0, 30), row("c", 90, 20)])
    == []
}

test "a jump during a scroll is measured from where the scroll would have put the element" {
  expect shifts_between([row("a", 150, 20)], [row("a", 50, 20)], scroll: 100) == []

  shifts = shifts_between([row("a", 150, 20)], [row("a", 55, 20)], scroll: 100)
  expect shifts[0].jumps[0].by == Offset { y: 5 } and shifts[0].area == 2500
}

test "a jump counts only as far as it can be seen" {
  expect shifts_between([row("a", 200, 20)], [row("a", 300, 20)]) == []
  expect shifts_between([row("a", 190, 20)], [row("a", 300, 20)])[0].area == 1000

  list = Element { ..row("list", 0, 50), clips: true }
  expect shifts_between([list, row("a", 50, 20, "list")], [list, row("a", 80, 20, "list")]) == []
  expect shifts_between([list, row("a", 45, 20, "list")], [list, row("a", 80, 20, "list")])[0].area
    == 500
}

test "the score of the largest jump is 1" {
  far = 1_000_000_000
  before = Element { id: "a", rect: Rect(0, 0, far, far), scroll: Point { x: -far } }
  after = Element { id: "a", rect: Rect(far, -far, far, far), scroll: Point { x: far } }
  var recording = record([frame(0, [before]), frame(1 << 53, [after])])
  recording.viewport = Viewport { width: far, height: far }
  expect shifts_in(recording).map(shift => (shift.area, shift.score)) == [(far * far, 1.0)]
}

test "a score goes by the longest jump, wherever that's listed" {
  var frames = [
    frame(0, [wide_row("a", 0, 100), wide_row("b", 500, 100)]),
    frame(900, [wide_row("a", 200, 100), wide_row("b", 510, 100)]),
  ]

  if each(false, true) { frames[1].elements.reverse() }

  expect shifts_in(record_wide(frames)).map(shift => (shift.area, shift.score.to_fixed(4)))
    == [(124000, "0.0969")]
}

test "the tolerance hides rounding" {
  recording = record([frame(0, [row("a", 0, 20)]), frame(16, [row("a", 1, 20)])])
  expect shifts_in(recording).size == 1
  expect shifts_in(recording, Options { tolerance: 1 }) == []
}

test "nothing can shift in fewer than two frames" {
  expect shifts_in(record([])) == []
  expect shifts_in(record([frame(0, [row("a", 0, 20)])])) == []
}

test "each frame has to be later than the last" {
  at = each(9, 10)
  expect audit(record([frame(10, []), frame(at, [])])) fails :frame_out_of_order(_, 10)
}

// The list goes from 99.5 to 89.1 as it scrolls by 10.5, so its row goes from 150.4 to 129.5.
test "a container that scrolls while it moves needs a tolerance of 2" {
  list = Element { ..row("list", 89, 100), scroll: Point { y: 11 } }
  recording = record([
    frame(0, [row("list", 100, 100), row("a", 150, 9, "list")]),
    frame(16, [list, row("a", 130, 9, "list")], scroll: 10),
  ])

  expect shifts_in(recording, Options { tolerance: 1 }).size == 1
  expect shifts_in(recording, Options { tolerance: 2 }) == []
}
