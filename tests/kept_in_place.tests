// Content is added above the screen, and the browser scrolls by as much to keep the rest in place.

import stability {
  Animation, Element, Frame, Input, Options, Pace, Point, Recording, Rect, Report, audit,
}
import ./support/helpers {
  button, frame, press_at, record, record_wide, report_on, row, shifts_in, wide_row,
}
import ./support/pages { Node, Pick, Play, Precision, Turn, count, frame_time, most_turns, side }

// Most of these screens change at 1000 ms, after this is aimed.
const press = press_at(1100, x: 50, y: 30)

test "what stays in place to within the tolerance hasn't jumped" {
  frames = [
    frame(0, [button("a", 20)]),
    frame(1000, [row("older", -300, 300), button("a", each(19, 20, 21))], scroll: 300),
  ]

  expect report_on(record(frames), press, tolerance: 1) == "stable"
}

test "what stays in place in a list hasn't jumped, though the page around that scrolls" {
  list = Element { ..row("list", -10, 150), scroll: Point { y: 300 } }
  frames = [
    frame(0, [row("list", 0, 150), Element { ..button("a", 30), parent: "list" }]),
    frame(1000, [list, Element { ..button("a", each(19, 20, 21)), parent: "list" }], scroll: 10),
  ]

  expect report_on(record(frames), press, tolerance: 1) == "stable"
}

test "staying in place to within the tolerance uses up none of an eased animation" {
  frames = [(0, 20, 0), (1000, 21, 300), (1010, 70, 300)].map(
    ((at, top, scroll)) => frame(at, [row("a", top, 20)], scroll)
  )

  slide = Animation { element: "a", start: 900, end: 1010, dy: 50 }
  expect report_on(record(frames, [slide]), press, tolerance: 1) == "stable"
}

// A message stays in place as older ones load, and so does whatever else these have.
fn loading(take before: List<Element>, take after: List<Element>) -> List<Frame> {
  message = row("message", 150, 20)
  [
    frame(900, before + [message]),
    frame(1000, [row("older", -300, 300)] + after + [message], scroll: 300),
  ]
}

test "a declared slide isn't a shift while its neighbors stay in place" {
  slide = Animation {
    element: "a",
    start: 900,
    end: 1000,
    dy: 10,
    pace: each(Pace.eased, Pace.steady),
  }

  expect report_on(record(loading([button("a", 10)], [button("a", 20)]), [slide]), press)
    == "stable"
}

test "a push is measured against the neighbors that stay in place" {
  report = audit(record(loading([button("a", 20)], [button("a", 25)])))
  expect report.episodes[0].shifts[0].jumps.map(jump => jump.by.y) == [5]
}

test "what goes would have stayed in place with its neighbors" {
  frames = [frame(0, [row("message", 150, 20)])] + loading([row("spinner", 0, 20)], [])
  expect report_on(record(frames), press) == "900 ms: spinner appeared for 100 ms"
  expect report_on(record(loading([button("more", 20)], [])), press)
    == "1100 ms: a press meant for more hit nothing (removed)"
}

test "one element that stays in place doesn't hide a scroll that the others go with" {
  frames = [
    frame(0, [row("odd", 0, 9), row("message", 150, 20), button("a", 20)]),
    frame(1000, [row("odd", 0, 9), row("message", 50, 20)], scroll: 100),
  ]

  expect report_on(record(frames), press) == "stable"
}

// The page scrolls by 300 pixels, and `top` goes with it. `a` stays in place, and `b` is pushed
// by 5.
fn shifts_beside(top: Int, new_height: Int) -> List<(List<(Text, Int)>, Int)> {
  before = [wide_row("top", top, 100), wide_row("a", 100, 100), wide_row("b", 300, 100)]
  after = [wide_row("top", top - 300, new_height), wide_row("a", 100, 100), wide_row("b", 305, 100)]
  shifts_in(record_wide([frame(0, before), frame(900, after, scroll: 300)]))
    .map(shift => (shift.jumps.map(jump => (jump.element, jump.by.y)), shift.area))
}

test "only the children in view decide whether contents were kept in place" {
  expect shifts_beside(top: -500, new_height: 100) == [([("b", 5)], 42000)]
}

test "a child that changed size doesn't count as going with the scroll" {
  expect shifts_beside(top: -50, new_height: 400) == [([("b", 5)], 42000)]
}

// What scrolls to keep the boxes in place: the page that they're in, a list, or the page around a
// body that they're in.
type Scroller = page | list | body

// Puts a frame's boxes beside a mark, and scrolls by a distance that moves none of them.
fn kept_in_place(frame: Frame, scroller: Scroller, distance: Point) -> Frame {
  container = match scroller {
    :page => Element { id: "nothing", rect: Rect(0, 0, 0, 0), placement: :fixed }
    :list => Element { id: "list", rect: Rect(0, 0, 0, 0), scroll: distance }
    :body => Element { id: "body", rect: Rect(-distance.x, -distance.y, 0, 0) }
  }

  parent: Text? = if scroller == :page { none } else { container.id }
  mark = Element { id: "mark", rect: Rect(0, 0, 1, 1), parent }
  boxes = frame.elements.map(element => Element { ..element, parent: element.parent else parent })
  scroll = if scroller == :list { Point {} } else { distance }
  Frame { at: frame.at, elements: [container, mark] + boxes, scroll }
}

// The scroll comes in the step to a frame, and there's a press on each square after the last.
fn Play.audit_kept_in_place(self, scroller: Scroller, distance: Point, from: Int) -> Report {
  frames = List.filled_by(@frames.size, at => {
    kept_in_place(@frames[at], scroller, if at < from { Point {} } else { distance })
  })

  unit = @real.precision.unit
  inputs = List.filled_by(side * side, square => Input {
    at: @frames.size * frame_time,
    press: Point { x: square % side * unit, y: square / side * unit },
  })

  audit(
    Recording { ..@recording(), frames, inputs },
    Options { tolerance: @real.precision.tolerance },
  )
}

type When = Int where 1 <= it <= most_turns
type Distance = Int where -30 <= it <= 30

test "a page that does what's declared is stable through any scroll that keeps it in place" (
  nodes: [Node; count],
  turns: [Turn; most_turns],
  scroller: Scroller,
  distance: (Distance, Distance),
  when: When,
) {
  var play = Play(nodes, none, :exact)
  for turn in turns {
    play.take_turn(Turn { ..turn, scroll: none, undeclared: :rest })
  }

  expect "{play.audit_kept_in_place(scroller, Point { x: distance.0, y: distance.1 }, when)}"
    == "stable"
}

// The scroll is too long for a push to pass for it. But any push could pass for sticking against
// it, so no box is sticky.
test "a long scroll that keeps a page in place changes nothing in its report" (
  nodes: [Node; count],
  late: Pick?,
  turns: [Turn; most_turns],
  precision: Precision,
  scroller: Scroller,
  is_backward: Bool,
) {
  var unstuck = nodes
  for edit node in unstuck {
    if node.placement == :sticky { node.placement = :in_flow }
  }

  var play = Play(unstuck, late, precision)
  for turn in turns {
    play.take_turn(Turn { ..turn, scroll: none }, is_forced: true)
  }

  far = if is_backward { -5000 } else { 5000 }
  expect play.audit_kept_in_place(scroller, Point { x: far, y: far }, most_turns)
    == play.audit_kept_in_place(scroller, Point {}, most_turns)
}

// A banner goes, and two rows grow by as much, which leaves the last one where it was.
test "with no scroll, what stays still by chance keeps nothing else in place" {
  frames = [(0, 40, 20), (10, 0, 40)].map(((at, top, height)) => frame(at, [
    row("banner", 0, top),
    row("card", top, 150),
    row("a", top, height, "card"),
    row("b", top + height, height, "card"),
    row("c", top + 2 * height, 20, "card"),
  ]))

  expect audit(record(frames)).episodes[0].causes.map(cause => cause.element) == ["banner", "a"]
}
