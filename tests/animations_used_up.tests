// An eased or steady animation excuses its distance, and no more, however that's spread or hidden.

import stability { Animation, Element, Frame, Options, Pace, Point, audit }
import ./support/helpers { card_jumps, frame, jumps_in, record_wide, shifts_in, slide, wide_row }

// The card goes down by a pixel in each of 60 frames, and is pushed as well in the tenth.
fn creeping(push: Int) -> List<Frame> {
  List.filled_by(61, k => frame(16 * k, [
    wide_row("card", 100 + k + if k < 10 { 0 } else { push }, 60),
  ]))
}

test "a slow slide that goes its distance is stable" {
  expect audit(record_wide(creeping(push: 0), [slide(0, 960, 60)]), Options { tolerance: 1 })
    .is_stable()
}

test "small moves beyond an animation's distance add up" {
  (push, dy, pace, tolerance, beyond) =
    each((20, 60, Pace.eased, 1, 20), (0, 30, Pace.steady, 0, 30))
  recording = record_wide(creeping(push), [slide(0, 960, dy, pace)])
  [episode] = audit(recording, Options { tolerance }).episodes else panic("one episode")
  expect episode.causes.map(cause => cause.element) == ["card"]
  expect jumps_in(recording, tolerance).sum(((_, _, _, down)) => down) == beyond
}

test "small moves that add up carry what's inside the element, though that moves as little" {
  frames = creeping(push: 20).map(page => {
    top = page.elements[0].rect.y
    frame(page.at, [wide_row("wrap", top, 0), wide_row("card", top, 60, "wrap")])
  })

  recording = record_wide(frames, [Animation { ..slide(0, 960, 60), element: "wrap" }])
  expect jumps_in(recording, tolerance: 1).sum(((_, _, _, down)) => down) == 20
}

test "the count of small moves starts again after each jump, and when the animations stop" {
  expect card_jumps([0, 30, 29, 28, 27, 26], [slide(0, 50, 60)], tolerance: 1)
    == [(30, -2), (50, -2)]
  expect card_jumps([0, 6, 7, 13], [slide(0, 10, 5), slide(20, 30, 5)], tolerance: 1) == []
  expect card_jumps([0, 6, 12], [slide(0, 10, 5), slide(10, 20, 5)], tolerance: 1) == [(20, 2)]
}

test "standing still doesn't renew a steady animation's rounding" {
  tops = List.filled(22, 0) + [-2, -2, -4, -4, -4, -4, -6, -6, -8]
  slides = [slide(0, 300, 5, :steady), slide(0, 300, 1, :steady)]
  expect card_jumps(tops.map(top => 100 + top), slides, tolerance: 0).sum(((_, by)) => by) == -8
}

test "a steady animation that's interrupted, or waits, stays still" {
  expect card_jumps([0, 10, 10, each(10, 20)], [slide(0, 30, 30, :steady)], each(0, 1)) == []
}

test "a scroll of a pixel at a time that keeps the screen in place doesn't add up to a jump" {
  frames = List.filled_by(9, at => Frame { ..beside_text(at, 0, 5 * at), scroll: Point { y: at } })
  expect jumps_in(record_wide(frames, [slide(0, 8, 40, :steady)]), tolerance: 1) == []
}

test "a rounding error that a push took with it isn't inside against the rest of a slide" {
  expect card_jumps([50, 51, 45, 76], [slide(0, 30, 30)], tolerance: 1) == [(20, -6)]
}

test "what may have been rounding isn't given back to a slide over and over" {
  tops = List.filled_by(12, at => if at == 0 { 0 } else { 50 }) + [60]
  expect card_jumps(tops, [slide(0, 120, 50), slide(10, 110, 0, :free)], tolerance: 1) == [(120, 9)]
}

// The text is at its place on the page, and the card at a place on the screen.
fn beside_text(at: Int, scroll: Int, card: Int) -> Frame {
  frame(at, [wide_row("text", 400 - scroll, 60), wide_row("card", card, 60)], scroll)
}

test "a slide is used up while a scroll hides it, if a sibling went with the scroll" {
  (scroll, top) = each((39, 101), (40, 100))
  frames = [
    beside_text(0, 0, 100),
    beside_text(50, scroll, top),
    beside_text(100, scroll, top + 30),
  ]
  recording = record_wide(frames, [slide(0, 200, 40)])
  expect jumps_in(recording, tolerance: 1) == [(100, "card", 0, 30)]
  expect shifts_in(recording, Options { tolerance: 1 }).map(shift => shift.area) == [36000]
}

test "a slide is used up while the browser scrolls to keep its siblings in place" {
  scroll = each(-300, 300)
  frames = [(0, 0, 100), (50, scroll, 140), (100, scroll, 170)].map(((at, y, top)) => Frame {
    ..beside_text(at, 0, top),
    scroll: Point { y },
  })

  expect jumps_in(record_wide(frames, [slide(0, 200, 40)]), tolerance: 1) == [(100, "card", 0, 30)]
}

type Pixels = Int where 0 <= it <= 9
type Sway = Int where -9 <= it <= 9
type Tolerance = Int where 0 <= it <= 2

// A scroll may make up for the card's gain, to the pixel or nearly. The browser's own moves
// nothing.
type Scroll = by(Sway) | hiding(Tolerance) | in_place(is_backward: Bool)

// What the card and the text are in: the page, a list that scrolls, or a body in a page that does.
type Container = page | list | body

fn inside(take page: Frame, container: Container) -> Frame {
  outer = match container {
    :page => return page
    :list => Element { ..wide_row("container", 0, 0), scroll: page.scroll }
    :body => wide_row("container", -page.scroll.y, 0)
  }

  elements = [outer] + page.elements.map(element => Element { ..element, parent: outer.id })
  Frame { at: page.at, elements, scroll: if container == :list { Point {} } else { page.scroll } }
}

test "a push after a whole slide is found, whatever scrolled during the slide" (
  steps: [(Pixels, Scroll); 6],
  container: Container,
  tolerance: Tolerance,
  is_upward: Bool,
) {
  direction = if is_upward { -1 } else { 1 }
  var frames: List<Frame> = [beside_text(0, 0, 200)], top = 200, scrolled = 0, hidden = 0
  for (gain, scroll) in steps {
    distance = match scroll {
      :by(pixels) => pixels
      :hiding(off) => direction * gain + off
      :in_place(_) => 0
    }

    if scroll is :in_place(is_backward) {
      hidden += if is_backward { -300 } else { 300 }
    }

    scrolled += distance
    top += direction * gain - distance
    frames.push(Frame {
      ..beside_text(frames.size, scrolled, top),
      scroll: Point { y: scrolled + hidden },
    })
  }

  last = beside_text(7, scrolled, top + direction * 30)
  frames.push(Frame { ..last, scroll: frames[6].scroll })
  whole = slide(0, 7, direction * steps.sum(((gain, _)) => gain))
  recording = record_wide(frames.map(page => inside(page, container)), [whole])
  expect jumps_in(recording, tolerance) == [(7, "card", 0, direction * 30)]
}

type Move = Int where -3 <= it <= 3
type Times = Int where 1 <= it <= 12
type Distance = Int where -40 <= it <= 40

// Each few moves are made several times over, so that small ones have time to add up.
test "animations excuse no more than their distances, and one frame's allowance for rounding" (
  spells: [([Move; 2], Times); 4],
  drawn: List<(Distance, Bool)>,
  first: (Distance, Bool),
  tolerance: Tolerance,
) {
  var tops: List<Int> = [360]
  for (moves, times) in spells {
    for at in 0..2 * times { tops.push(try tops.last() + moves[at % 2]) }
  }

  slides = ([first] + drawn.first_items(2)).map(
    ((dy, is_steady)) => slide(
      0,
      10 * (tops.size - 1),
      dy,
      if is_steady { :steady } else { :eased },
    )
  )

  // A steady one may be rounded at each end of a frame.
  allowance = tolerance + 2 * slides.count(each => each.pace == :steady)
  jumps = card_jumps(tops, slides, tolerance)
  for at, top in tops {
    so_far = jumps.filter(((time, _)) => time <= 10 * at).map(((_, by)) => by)
    excused = top - tops[0] - so_far.sum()

    // A jump the other way may have been reported with a rounding error in it.
    (above, below) = (Int(so_far.any(by => by < 0)), Int(so_far.any(by => by > 0)))
    expect excused <= slides.sum(each => max(each.dy, 0)) + allowance + above * tolerance
    expect excused >= slides.sum(each => min(each.dy, 0)) - allowance - below * tolerance
  }
}

// Positions are in hundredths of a pixel until they're recorded.
type Fraction = Int where 0 <= it < 100
type When = Int where 0 <= it <= 80
type Curve = steady | linear | speeding_up | slowing_down | stepping

data Glide { start: When, length: When, distance: Distance, curve: Curve }

fn Glide.declared(self, element: Str) -> Animation {
  pace: Pace = if @curve == :steady { :steady } else { :eased }
  Animation { element, start: @start, end: @start + @length, dy: @distance, pace }
}

fn Glide.gone(self, at: Int) -> Int {
  whole = 100 * @distance
  if at >= @start + @length { return whole }

  done = max(at - @start, 0)
  match @curve {
    :steady | :linear => whole * done / max(@length, 1)
    :speeding_up => whole * done * done / max(@length * @length, 1)
    :slowing_down => whole * done * (2 * @length - done) / max(@length * @length, 1)
    :stepping => whole * (done - done % 7) / max(@length, 1)
  }
}

fn rounded(position: Int) -> Int { (position + 50).floor_div(100) }

type Speed = Int where -250 <= it <= 250

test "a screen that does what's declared has no shift, however slow or long its animations are" (
  own: List<Glide>,
  outer: Glide,
  fractions: [Fraction; 4],
  scrolling: Speed?,
  has_text: Bool,
) {
  glides = own.first_items(3)
  frames = List.filled_by(162, at => {
    scroll = fractions[0] + at * (scrolling else 0)
    panel = 30000 + fractions[1] + outer.gone(at) - scroll
    card = panel + fractions[2] + glides.sum(glide => glide.gone(at))
    elements: List<Element> = [
      wide_row("panel", rounded(panel), 200),
      wide_row("card", rounded(card), 60, "panel"),
      wide_row("text", rounded(panel + fractions[3]), 60, "panel"),
    ]

    frame(at, copy elements[..if has_text { 3 } else { 2 }], rounded(scroll))
  })

  animations = glides.map(glide => glide.declared("card")) + [outer.declared("panel")]
  expect shifts_in(record_wide(frames, animations), Options { tolerance: 1 }) == []
}

test "a steady slide that's rounded either way is no shift, and one push on it is one jump" (
  distance: Distance,
  is_up: [Bool; 30],
  push: (When, Move),
) {
  steady = [slide(0, 290, distance, :steady)]
  tops = List.filled_by(30, at => {
    100 + if is_up[at] { (distance * at).ceil_div(29) } else { (distance * at).floor_div(29) }
  })

  expect card_jumps(tops, steady, tolerance: 0) == []

  (when, by) = (push.0 % 29 + 1, 10 * push.1)
  pushed = List.filled_by(30, at => tops[at] + if at < when { 0 } else { by })
  jumps = card_jumps(pushed, steady, tolerance: 0)
  expect jumps.size == Int(by != 0)
  expect jumps.all(
    ((at, found)) => at == 10 * when and by.abs() - 2 <= found * by.sign() <= by.abs()
  )
}
