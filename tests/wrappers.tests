// Parents whose contents only scroll, whatever their own boxes do.

import stability {
  Animation, Element, Frame, Input, Options, Placement, Point, Recording, Rect, Report, Viewport,
  audit,
}
import ./helpers { frame, record_wide, shifts_in, transposed, wide_row }

fn button(id: Str, top: Int, height: Int, take parent: Text?) -> Element {
  Element { ..wide_row(id, top, height, parent), is_pressable: true }
}

// A windowed list of ten rows, in which `r16` and those after it may be lower than they should be.
fn window(at: Int, scroll: Int, first: Int, push: Int = 0) -> Frame {
  rows = List.filled_by(10, slot => {
    number = first + slot
    button("r{number}", 100 * number - scroll + if number >= 16 { push } else { 0 }, 100, "rows")
  })

  around = [wide_row("page", -scroll, 9000), wide_row("rows", 100 * first - scroll, 1000, "page")]
  frame(at, around + rows, scroll)
}

fn report_on(take frames: List<Frame>, press: Int) -> Text {
  inputs = [Input { at: 1000, press: Point { x: 200, y: press } }]
  "{audit(Recording { ..record_wide(frames), inputs })}"
}

fn jumps_in(
  take frames: List<Frame>,
  take animations: List<Animation> = [],
  tolerance: Int = 0,
) -> List<Text> {
  shifts_in(record_wide(frames, animations), Options { tolerance })
    .flat_map(shift => shift.jumps)
    .map(jump => "{jump.element} {jump.by.x} {jump.by.y}")
}

test "a windowed list is stable, whether or not it's scrolled by whole rows" {
  var frames = [window(0, 1000, 9), window(900, each(1100, 1110), 10)]
  if each(false, true) {
    for edit shown in frames {
      _ = shown.elements.remove(0)
      shown.elements[0].parent = none
    }
  }

  expect report_on(frames, press: 450) == "stable"
}

test "its wrapper may move a frame after the scroll" {
  frames = [window(0, 1000, 9), window(900, 1100, 9), window(916, 1100, 10)]
  expect report_on(frames, press: 450) == "stable"
}

test "rows that are pushed in it jump by just the push" {
  (scroll, area) = each((1100, 120000), (1110, 124000))
  frames = [window(0, 1000, 9), window(900, scroll, 10, push: 30)]
  expect jumps_in(frames) == ["r16 0 30", "r17 0 30", "r18 0 30"]
  expect shifts_in(record_wide(frames))[0].area == area
  expect report_on(frames, press: 450).lines()[1..] == ["  cause: r16 moved (30 px)"]
}

test "a box with no children is no wrapper" {
  var frames = [window(0, 1000, 9), window(900, 1110, 10)]
  for edit shown in frames { shown.elements.truncate(2) }
  expect jumps_in(frames) == ["rows 0 100"]
}

test "nor is one that takes its children along" {
  var lowered = window(900, 1000, 9)
  for edit element in lowered.elements[1..] { element.rect.y += 40 }
  expect "{audit(record_wide([window(0, 1000, 9), lowered]))}" == """
    900 ms: 1 shift disturbed 320000 px, score 0.0500
      cause: rows moved (40 px)
    """
}

// The page scrolls by 100 pixels, and `buy` goes with that while the others stay still.
fn under(take still: List<Element>) -> List<Frame> {
  [
    frame(0, still + [button("buy", 300, 40, "app")]),
    frame(900, still + [button("buy", 200, 40, "app")], scroll: 100),
  ]
}

test "a scroll reaches the contents of a wrapper that has no box" {
  expect report_on(under([Element { id: "app", rect: Rect(0, 0, 0, 0) }]), press: 220) == "stable"
}

test "but not those of a box that's fixed or sticky, or that another child stays with" {
  app = wide_row("app", 0, 400)
  still: List<Element> = each(
    [Element { ..app, placement: :fixed }],
    [Element { ..app, placement: :sticky }],
    [app, wide_row("bar", 0, 40, "app")],
  )

  expect jumps_in(under(still)) == ["buy 0 -100"]
  expect shifts_in(record_wide(under(still)))[0].area == 32000
}

type Strides = Int where -40 <= it <= 40
type Height = Int where 10 <= it <= 30
type Push = Int where -9 <= it <= 9

// The list scrolls by an even distance. Every other row may be pushed by an odd one, or be missing.
data Fling { scroll: Strides, push: Push, is_blinking: Bool, overscan: Height }

// A wrapper follows the rows that are listed, or has no box of its own.
type Wrapper = following(clips: Bool) | boxless

data Flung { heights: [Height; 3], flings: [Fling; 5], is_in_a_box: Bool, is_across: Bool }

fn Flung.top(self, row: Int) -> Int { 2 * (row / 3 * @heights.sum() + @heights[..row % 3].sum()) }

fn Flung.frame(self, at: Int, wrapper: Wrapper?) -> Frame {
  scroll = 500 + 2 * @flings[..at].sum(fling => fling.scroll)
  fling = @flings[at]
  numbers = List.filled_by(60, row => row).filter(row => {
    @top(row + 1) > scroll - fling.overscan and @top(row) < scroll + 200 + fling.overscan
  })

  // The box is shorter than the screen, so the wrapper needn't reach the screen's far end.
  var elements = List<Element>()
  if @is_in_a_box {
    elements.push(Element { ..wide_row("box", 0, 200), clips: true, scroll: Point { y: scroll } })
  }

  if wrapper is some(kind) {
    (start, end) = (@top(numbers[0]), @top(numbers[numbers.size - 1] + 1))
    following = wide_row("rows", start - scroll, end - start, elements.last()?.id)
    elements.push(match kind {
      :following(clips) => Element { ..following, clips }
      :boxless => Element { ..following, rect: Rect(0, 0, 0, 0) }
    })
  }

  parent: Text? = elements.last()?.id
  for row in numbers {
    if row % 2 == 1 and fling.is_blinking { continue }

    push = row % 2 * (2 * fling.push + at % 2)
    elements.push(button("r{row}", @top(row) - scroll + push, @top(row + 1) - @top(row), parent))
  }

  frame(100 * at, elements, scroll: if @is_in_a_box { 0 } else { scroll })
}

fn Flung.findings(self, wrapper: Wrapper?) -> Report {
  inputs = List.filled_by(100, at => Input { at: at * 5, press: Point { x: 9, y: at * 37 % 200 } })
  recording = Recording {
    viewport: Viewport { width: 400, height: if @is_in_a_box { 800 } else { 200 } },
    frames: List.filled_by(@flings.size, at => @frame(at, wrapper)),
    inputs,
  }

  audit(if @is_across { transposed(recording) } else { recording })
}

test "a list that's flung has the same report with its wrapper as without" (
  flung: Flung,
  wrapper: Wrapper,
) {
  expect flung.findings(wrapper) == flung.findings(none)
}
