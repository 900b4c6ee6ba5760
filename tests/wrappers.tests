// Parents whose contents only scroll, whatever their own boxes do.

import stability {
  Animation, Element, Frame, Input, Pace, Placement, Point, Recording, Rect, Report, Viewport,
  audit,
}
import ./support/helpers {
  frame, jumps_in, press_at, record_wide, report_on, shifts_in, transposed, wide_button, wide_row,
  without_causes,
}

// A windowed list of ten rows, in which `r16` and those after it may be lower than they should be.
fn window(at: Int, scroll: Int, first: Int, push: Int = 0) -> Frame {
  rows = List.filled_by(10, slot => {
    number = first + slot
    top = 100 * number - scroll + if number >= 16 { push } else { 0 }
    wide_button("r{number}", top, 100, "rows")
  })

  around = [wide_row("page", -scroll, 9000), wide_row("rows", 100 * first - scroll, 1000, "page")]
  frame(at, around + rows, scroll)
}

test "a windowed list is stable, whether or not it's scrolled by whole rows" {
  var frames = [window(0, 1000, 9), window(900, each(1100, 1110), 10)]
  if each(false, true) {
    for edit shown in frames {
      _ = shown.elements.remove(0)
      shown.elements[0].parent = none
    }
  }

  expect report_on(record_wide(frames), press_at(1000, 200, 450)) == "stable"
}

test "a windowed list's wrapper may move a frame after the scroll" {
  frames = [window(0, 1000, 9), window(900, 1100, 9), window(916, 1100, 10)]
  expect report_on(record_wide(frames), press_at(1000, 200, 450)) == "stable"
}

test "rows that are pushed in a windowed list jump by just the push" {
  (scroll, area) = each((1100, 120000), (1110, 124000))
  frames = [window(0, 1000, 9), window(900, scroll, 10, push: 30)]
  expect jumps_in(record_wide(frames))
    == [(900, "r16", 0, 30), (900, "r17", 0, 30), (900, "r18", 0, 30)]
  expect shifts_in(record_wide(frames))[0].area == area
  expect report_on(record_wide(frames), press_at(1000, 200, 450)).lines()[1..]
    == ["  cause: r16 moved (30 px)"]
}

test "a box with no children is no wrapper" {
  var frames = [window(0, 1000, 9), window(900, 1110, 10)]
  for edit shown in frames { shown.elements.truncate(2) }
  expect jumps_in(record_wide(frames)) == [(900, "rows", 0, 100)]
}

test "a box that takes its children along is no wrapper" {
  var lowered = window(900, 1000, 9)
  for edit element in lowered.elements[1..] { element.rect.y += 40 }
  expect "{audit(record_wide([window(0, 1000, 9), lowered]))}" == """
    900 ms: 1 shift disturbed 320000 px, score 0.0500
      cause: rows moved (40 px)
    """
}

// The page scrolls by 100 pixels, and `buy` goes with that while the others stay still.
fn under(take still: List<Element>) -> List<Frame> {
  [
    frame(0, still + [wide_button("buy", 300, 40, "app")]),
    frame(900, still + [wide_button("buy", 200, 40, "app")], scroll: 100),
  ]
}

test "a scroll reaches the contents of a wrapper that has no box" {
  recording = record_wide(under([Element { id: "app", rect: Rect(0, 0, 0, 0) }]))
  expect report_on(recording, press_at(1000, 200, 220)) == "stable"
}

test "a box that's fixed or sticky, or that a child stays with, is no wrapper" {
  app = wide_row("app", 0, 400)
  still: List<Element> = each(
    [Element { ..app, placement: :fixed }],
    [Element { ..app, placement: :sticky }],
    [app, wide_row("bar", 0, 40, "app")],
  )

  expect jumps_in(record_wide(under(still))) == [(900, "buy", 0, -100)]
  expect shifts_in(record_wide(under(still)))[0].area == 32000
}

type Strides = Int where -40 <= it <= 40
type Height = Int where 10 <= it <= 30
type Push = Int where -9 <= it <= 9

// The list scrolls by an even distance. Every other row may be pushed by an odd one, or be missing.
data Fling { scroll: Strides, push: Push, is_blinking: Bool, overscan: Height }

// A wrapper fits the rows that are listed, starts with them and clips, or has no box of its own.
// One that clips keeps its size, since a press doesn't allow for any parent's growing in a plain
// scroll.
type Wrapper = fitting | clipping | boxless

data Flung { heights: [Height; 3], flings: [Fling; 5], is_in_a_box: Bool, is_across: Bool }

fn Flung.top(self, row: Int) -> Int { 2 * (row / 3 * @heights.sum() + @heights[..row % 3].sum()) }

fn Flung.frame(self, at: Int, wrapper: Wrapper?) -> Frame {
  scroll = 500 + 2 * @flings[..at].sum(fling => fling.scroll)
  fling = @flings[at]
  numbers = List.filled_by(60, row => row).filter(row => {
    @top(row + 1) > scroll - fling.overscan and @top(row) < scroll + 200 + fling.overscan
  })

  // The box is shorter than the screen, so the wrapper needn't reach the screen's far end.
  var elements = List<Element>()
  if @is_in_a_box {
    elements.push(Element { ..wide_row("box", 0, 200), clips: true, scroll: Point { y: scroll } })
  }

  if wrapper is some(kind) {
    (start, end) = (@top(numbers[0]), @top(numbers[numbers.size - 1] + 1))
    fitting = wide_row("rows", start - scroll, end - start, elements.last()?.id)
    elements.push(match kind {
      :fitting => fitting
      :clipping => Element { ..fitting, rect: Rect { ..fitting.rect, height: 400 }, clips: true }
      :boxless => Element { ..fitting, rect: Rect(0, 0, 0, 0) }
    })
  }

  parent: Text? = elements.last()?.id
  for row in numbers {
    if row % 2 == 1 and fling.is_blinking { continue }

    push = row % 2 * (2 * fling.push + at % 2)
    elements.push(
      wide_button("r{row}", @top(row) - scroll + push, @top(row + 1) - @top(row), parent)
    )
  }

  frame(100 * at, elements, scroll: if @is_in_a_box { 0 } else { scroll })
}

fn Flung.report(self, wrapper: Wrapper?) -> Report {
  inputs = List.filled_by(100, at => Input { at: at * 5, press: Point { x: 9, y: at * 37 % 200 } })
  recording = Recording {
    viewport: Viewport { width: 400, height: if @is_in_a_box { 800 } else { 200 } },
    frames: List.filled_by(@flings.size, at => @frame(at, wrapper)),
    inputs,
  }

  if not @is_across { return audit(recording) }

  // Any parent whose width changes may be blamed for its children's jumps across.
  without_causes(audit(transposed(recording)))
}

test "a list that's flung has the same report with its wrapper as without" (
  flung: Flung,
  wrapper: Wrapper,
) {
  expect flung.report(wrapper) == flung.report(none)
}

// A row of the list's own, at the same place in its wrapper in both frames.
fn with_heading(take heading: Element, scroll: Int) -> List<Frame> {
  var frames = [window(0, 1000, 9), window(900, scroll, 10)]
  for edit shown in frames {
    rect = Rect { ..heading.rect, y: shown.elements[1].rect.y + heading.rect.y }
    shown.elements.push(Element { ..heading, rect })
  }

  frames
}

test "one child that goes along makes the parent's jump count, if it's in view and in the flow" {
  expect jumps_in(record_wide(with_heading(wide_row("heading", 300, 20, "rows"), 1110)))
    == [(900, "rows", 0, 100), (900, "heading", 0, 100)]
  expect jumps_in(record_wide(with_heading(wide_row("heading", 950, 20, "rows"), 1050))) == []
}

test "a child that goes along makes the parent's jump count, though it missed its own slide" {
  slide = Animation { element: "heading", start: 0, end: 900, dy: 30, pace: :steady }
  expect jumps_in(record_wide(with_heading(wide_row("heading", 300, 20, "rows"), 1110), [slide]))[0]
    == (900, "rows", 0, 100)
}

test "a sticky child that goes along with a wrapper is seen to jump, and the wrapper is to blame" {
  frames =
    with_heading(Element { ..wide_row("heading", 300, 20, "rows"), placement: :sticky }, 1000)
  expect jumps_in(record_wide(frames)) == [(900, "heading", 0, 100)]
  expect shifts_in(record_wide(frames))[0].causes.map(cause => cause.element) == ["rows"]
}

test "a parent that moves is only a wrapper if it spans the view in both frames" {
  var frames = [window(0, 1000, 9), window(900, 1110, 10)]
  frames[each(0, 1)].elements[1].rect.height = 899
  expect jumps_in(record_wide(frames)) == [(900, "rows", 0, 100)]
}

test "a wrapper that spans the view hides nothing by clipping, though its size changes" {
  var frames = [window(0, 1100, 11), window(900, 1100, 9)]
  frames[0].elements[1].rect.height = 800
  frames[1].elements[10].rect.y += 130
  for edit shown in frames { shown.elements[1].clips = true }
  expect report_on(record_wide(frames), press_at(1000, 200, 650)).lines().last()
    == "1000 ms: a press meant for r17 hit nothing (moved)"
}

test "a wrapper's jump along the other axis still counts" {
  var frames = [window(0, 1000, 9), window(900, 1110, 10)]
  for edit element in frames[1].elements[1..] { element.rect.x += 5 }
  expect jumps_in(record_wide(frames))[..2] == [(900, "rows", 5, 0), (900, "r11", 5, 0)]
  expect report_on(record_wide(frames), press_at(1000, 200, 450)).lines()[1..]
    == ["  cause: rows moved (5 px)"]
}

test "the rule on wrappers allows for the tolerance" {
  var frames = under([wide_row("app", 0, 400)])
  frames[1].elements[0].rect.y += each(-1, 1)
  frames[1].elements[1].rect.y += each(-1, 1)
  expect jumps_in(record_wide(frames), tolerance: 1) == []

  var held = under([wide_row("app", 0, 400), wide_row("bar", 0, 40, "app")])
  held[1].elements[1].rect.y += 1
  expect jumps_in(record_wide(held), tolerance: 1) == [(900, "buy", 0, -100)]
}

test "a child that fits both the scroll and its parent doesn't decide what's a wrapper" {
  app = Element { id: "app", rect: Rect(0, 0, 0, 0) }
  frames = [
    frame(0, [app, wide_row("a", 100, 40, "app"), wide_row("b", 200, 40, "app")]),
    frame(16, [app, wide_row("a", 99, 40, "app"), wide_row("b", 198, 40, "app")], each(1, 2)),
  ]

  expect jumps_in(record_wide(frames), tolerance: 1) == []
}

test "a row that's animated, whichever way, doesn't decide what's a wrapper" {
  animation = Animation {
    element: "r12",
    start: 0,
    end: 900,
    dy: each(-200, 200),
    pace: each(Pace.eased, Pace.free),
  }

  expect jumps_in(record_wide([window(0, 1000, 9), window(900, 1110, 10)], [animation])) == []
}

test "a child whose own slide undoes its parent's jump doesn't hide that" {
  frames = [
    frame(0, [wide_row("card", -100, 2000), wide_row("a", 300, 40, "card")]),
    frame(900, [wide_row("card", -60, 2000), wide_row("a", 300, 40, "card")]),
  ]

  slide = Animation { element: "a", start: 0, end: 900, dy: -40, pace: each(Pace.all) }
  expect jumps_in(record_wide(frames, [slide])) == [(900, "card", 0, 40)]
}

test "a scroll reaches through wrappers inside each other" {
  outer = Element { id: "outer", rect: Rect(0, 0, 0, 0) }
  recording = record_wide(under([outer, Element { ..outer, id: "app", parent: "outer" }]))
  expect report_on(recording, press_at(1000, 200, 220)) == "stable"
}

test "a scroll doesn't reach a wrapper through an ancestor that's fixed or stuck" {
  bar = Element { ..wide_row("bar", 0, 400), placement: each(Placement.fixed, Placement.sticky) }
  expect jumps_in(record_wide(under([bar, wide_row("app", 0, 400, "bar")])))
    == [(900, "buy", 0, -100)]
}

test "a wrapper that stays still isn't taken for the screen being kept in place" {
  var frames = [window(0, 1000, 9), window(800, 1000, 9), window(900, 1100, 10)]
  frames[1].elements.push(wide_row("note", 0, 50, each("page", "rows")))
  expect report_on(record_wide(frames), press_at(1000, 200, 450)) == "stable"
}
