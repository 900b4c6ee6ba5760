// Sticky boxes inside boxes that have already undone some of a scroll.

import stability { Animation, Element, Frame, Offset, Options, Placement, Point, Recording, Rect }
import ./support/helpers { frame, press_at, record_wide, report_on, shifts_in }

// The page scrolls by 200 pixels, and a story goes with it.
fn beside_a_story(take before: List<Element>, take after: List<Element>) -> Recording {
  record_wide([
    frame(0, [Element { id: "story", rect: Rect(100, -500, 300, 3000) }] + before, scroll: 500),
    frame(900, [Element { id: "story", rect: Rect(100, -700, 300, 3000) }] + after, scroll: 700),
  ])
}

fn side(top: Int, height: Int) -> Element {
  Element { id: "side", rect: Rect(0, top, 100, height), placement: :sticky }
}

fn toc(top: Int) -> Element {
  Element { ..side(top, 40), id: "toc", parent: "side", is_pressable: true }
}

test "a sticky box inside a stuck one can't move against the scroll" {
  (stuck, press) = (side(0, 800), press_at(1000, x: 50, y: 20))
  ad = Element { id: "ad", rect: Rect(0, 0, 100, 150), parent: "side", is_pressable: true }
  expect report_on(beside_a_story([stuck, toc(0)], [stuck, ad, toc(150)]), press) == """
    900 ms: 1 shift disturbed 8000 px, score 0.0047
      cause: ad inserted (150 px)
    1000 ms: a press meant for toc hit ad (moved)
    """
  expect report_on(beside_a_story([stuck, toc(0)], [stuck, toc(0)]), press) == "stable"
}

// `side` undoes 150 pixels of the scroll, and `toc` starts at 100.
fn partly_stuck(end: Int) -> List<(List<(Text, Offset)>, Int)> {
  shifts_in(beside_a_story([side(50, 700), toc(100)], [side(0, 700), toc(end)]))
    .map(shift => (shift.jumps.map(jump => (jump.element, jump.by)), shift.area))
}

test "a sticky box may undo what its parent left of the scroll, and jumps by any more" {
  expect partly_stuck(each(50, 70, 100)) == []
  expect partly_stuck(130) == [([("toc", Offset { y: 30 })], 7000)]
}

test "a stuck box leaves nothing to undo, even if what's around it jumps" {
  column = Element { id: "column", rect: Rect(0, -500, 100, 3000) }
  pushed = Element { ..column, rect: Rect(0, each(-730, -670), 100, 3000) }
  stuck = Element { ..side(0, 800), parent: "column" }
  shifts = shifts_in(beside_a_story([column, stuck, toc(0)], [pushed, stuck, toc(20)]))
  expect shifts[0].jumps.first_where(jump => jump.element == "toc")?.by == Offset { y: 20 }
}

test "a box in the flow that stays still through a scroll leaves nothing to undo" {
  still = Element { ..side(0, 800), placement: :in_flow }
  shifts = shifts_in(beside_a_story([still, toc(0)], [still, toc(150)]))
  expect shifts.flat_map(shift => shift.jumps).map(jump => (jump.element, jump.by.y))
    == [("toc", 150)]
}

// `side` undoes half of the scroll and `toc` the rest, as all three slide by 50 pixels.
test "rounding errors that cancel leave a sticky box as much to undo" {
  placement = each(Placement.in_flow, Placement.sticky)
  recording = beside_a_story(
    [
      side(0, 700),
      Element { ..toc(100), id: "list", placement },
      Element { ..toc(100), parent: "list" },
    ],
    [
      side(-49, 700),
      Element { ..toc(50), id: "list", placement },
      Element { ..toc(151), parent: "list" },
    ],
  )

  slide = Animation { element: "side", start: 0, end: 900, dy: 50, pace: :steady }
  expect shifts_in(Recording { ..recording, animations: [slide] }, Options { tolerance: 1 }) == []
}

// `side` slides by 20 pixels, and then by 10 more as it undoes half of the scroll.
test "a rounding error that was taken out of an eased slide leaves a sticky box as much to undo" {
  frames = [(0, 0, 100, 0), (10, 21, 121, 0), (20, 21, 132, 20)].map(
    ((at, outer, inner, scroll)) => { frame(at, [side(outer, 700), toc(inner)], scroll) }
  )

  slide = Animation { element: "side", start: 0, end: 20, dy: 30 }
  expect shifts_in(record_wide(frames, [slide]), Options { tolerance: 1 }) == []
}

type Pixels = Int where 0 <= it <= 20
type Sway = Int where -2 <= it <= 2

// One of a line of boxes, each inside the last. If it's sticky, it undoes as much as it can of
// `sticks`. Its slide is in hundreds of pixels, so that it never cancels anything else.
data Level { placement: Placement, sticks: Pixels, slide: Sway, scroll: Pixels, is_new: Bool }

test "however boxes are nested, they can only undo a scroll once between them" (
  levels: List<Level>,
  page_scroll: Pixels,
  sticks: Pixels,
  push: Pixels,
  direction: (Bool, Bool),
) {
  sign = if direction.0 { 1 } else { -1 }
  (x, y) = if direction.1 { (sign, 0) } else { (0, sign) }
  var before = List<Element>(), after = List<Element>(), animations = List<Animation>()
  var moved: Int = -page_scroll, left: Int = page_scroll, parent: Text? = none
  for depth, level in levels.first_items(4) {
    if level.placement == :fixed { (moved, left) = (0, 0) }
    undone = if level.placement == :sticky { min(level.sticks, left) } else { 0 }
    slide = level.slide * 100
    moved += undone + slide
    box = Element { id: "{depth}", rect: Rect(0, 0, 0, 0), parent, placement: level.placement }
    if not level.is_new { before.push(Element { ..box, parent: before.last()?.id }) }

    scroll = if level.is_new { 0 } else { level.scroll }
    rect = Rect(x * moved, y * moved, 0, 0)
    after.push(Element { ..box, rect, scroll: Point { x: x * scroll, y: y * scroll } })
    animations.push(Animation {
      element: box.id,
      start: 0,
      end: 10,
      dx: x * slide,
      dy: y * slide,
      pace: :steady,
    })

    (moved, left, parent) = (moved - scroll, left - undone + scroll, box.id)
  }

  // The last box undoes some of what's left, or else all of it and is pushed further.
  moved += if push == 0 { min(sticks, left) } else { left + push }
  last = Element { id: "last", rect: Rect(-999, -999, 3000, 3000), placement: :sticky }
  before.push(Element { ..last, parent: before.last()?.id })
  after.push(Element { ..last, rect: Rect(x * moved - 999, y * moved - 999, 3000, 3000), parent })
  frames = [
    frame(0, before),
    Frame { at: 10, elements: after, scroll: Point { x: x * page_scroll, y: y * page_scroll } },
  ]

  jumps = shifts_in(record_wide(frames, animations)).flat_map(shift => shift.jumps)
  expect jumps.map(jump => jump.by)
    == if push == 0 { [] } else { [Offset { x: x * push, y: y * push }] }
}
