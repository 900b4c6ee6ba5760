// Things change size above the screen, and the browser scrolls to keep the screen in place.

import stability {
  Animation, Element, Frame, Input, Placement, Point, Recording, Rect, Report, Viewport, audit,
}
import ./support/helpers {
  frame, press_at, record_wide, report_on, transposed, wide_button, wide_row, without_causes,
}

fn buy(top: Int) -> Element { wide_button("buy", top, 40, "feed") }

// Older rows load above a feed's story at 900 ms. These are listed after the story. The
// older rows get the blame for what jumps below, which is one of README.md's limits.
fn loading(take before: List<Element>, take after: List<Element>, clips: Bool) -> List<Frame> {
  feed = Element { ..wide_row("feed", -100, 1000), clips }
  grown = Element { ..feed, rect: Rect(0, -600, 400, 1500) }
  story = wide_row("story", -100, 600, "feed")
  [
    frame(0, [feed, story] + before, scroll: 100),
    frame(900, [grown, wide_row("older", -600, 500, "feed"), story] + after, scroll: 600),
  ]
}

test "a jump low in a feed that loads above is found, whether or not the feed clips" {
  (top, area, score) = each((750, 16000, "0.0037"), (600, 32000, "0.0075"))
  recording = record_wide(loading([buy(top)], [buy(top + 60)], each(true, false)))
  expect report_on(recording, press_at(1000, 100, top + 20)) == """
    900 ms: 1 shift disturbed {area} px, score {score}
      cause: older inserted (500 px)
    1000 ms: a press meant for buy hit nothing (moved)
    """
}

test "a popup that covers a button low in a feed that loads above makes a press wrong" {
  popup = Element { ..wide_button("popup", 700, 100), placement: :fixed }
  recording = record_wide(loading([buy(750)], [buy(750), popup], each(true, false)))
  expect report_on(recording, press_at(1000, 100, 770))
    == "1000 ms: a press meant for buy hit popup (covered)"
}

test "a press low in a feed that loads above isn't taken to be meant for what's behind it" {
  var frames = loading([buy(750)], [buy(750)], each(true, false))
  for edit shown in frames {
    shown.elements.insert(0, Element { ..wide_button("backdrop", 0, 800), placement: :fixed })
  }

  expect report_on(record_wide(frames), press_at(1000, 100, each(770, 650))) == "stable"
}

test "a flash low in a feed that loads above is found" {
  var frames = loading([], [], each(true, false))
  spin = Element { id: "spin", rect: Rect(180, 600, 40, 40), parent: "feed" }
  frames.insert(1, Frame { ..frames[0], at: 800, elements: frames[0].elements + [spin] })
  expect "{audit(record_wide(frames))}" == "800 ms: spin appeared for 100 ms"
}

test "a feed that ends on the screen still cuts off what's past its end" {
  var frames = loading([buy(680)], [buy(740)], clips: true)
  for edit shown in frames { shown.elements[0].rect.height -= 200 }
  expect report_on(record_wide(frames), press_at(1000, 100, 710)) == """
    900 ms: 1 shift disturbed 8000 px, score 0.0019
      cause: older inserted (500 px)
    """
}

test "adverts that collapse above the screen are no shift" {
  story = wide_row("story", 0, 2000)
  before = [
    wide_row("top", -600, 600),
    wide_row("ad1", -600, 250, "top"),
    wide_row("nav", -350, 100, "top"),
    wide_row("ad2", -250, 250, "top"),
  ]

  after = [
    wide_row("top", -100, 100),
    wide_row("ad1", -100, 0, "top"),
    wide_row("nav", -100, 100, "top"),
    wide_row("ad2", 0, 0, "top"),
  ]

  frames = [frame(0, before + [story], scroll: 600), frame(900, after + [story], scroll: 100)]
  expect report_on(record_wide(frames), press_at(1000, 100, 120)) == "stable"
}

test "no press is meant for an advert that collapses above the screen" {
  frames = [
    frame(0, [wide_button("buy", 100, 40), wide_button("ad", -300, 250)], scroll: 300),
    frame(900, [wide_button("buy", 100, 40), wide_button("ad", -50, 0)], scroll: 50),
  ]

  expect report_on(record_wide(frames), press_at(1000, 100, each(120, 20))) == "stable"
}

test "no press is meant for a sticky or animated advert that collapses far above the screen" {
  placement = each(Placement.in_flow, Placement.sticky)
  (button, ad) = (wide_button("buy", 100, 40), wide_button("ad", -400, 250))
  frames = [
    frame(0, [button, Element { ..ad, placement }], scroll: 400),
    frame(900, [button, Element { ..ad, placement, rect: Rect(0, -50, 400, 0) }], scroll: 50),
  ]

  fade = Animation { element: "ad", start: 0, end: 900 }
  recording = record_wide(frames, copy [fade].first_items(each(0, 1)))
  expect report_on(recording, press_at(1000, 100, 120)) == "stable"
}

fn covered(take frames: List<Frame>) -> List<Frame> {
  var with_popup = frames
  with_popup[1].elements.push(Element { ..wide_button("popup", 700, 100), placement: :fixed })
  with_popup
}

const buy_is_covered = "1000 ms: a press meant for buy hit popup (covered)"

test "a wrong press is found in a feed that loads above, if its rows' wrapper has no box" {
  var frames = loading([buy(750)], [buy(750)], clips: true)
  for edit shown in frames {
    for edit element in shown.elements[1..] { element.parent = "contents" }
    shown.elements.insert(1, Element { id: "contents", rect: Rect(0, 0, 0, 0), parent: "feed" })
  }

  frames[1].elements[0].rect.height += 7
  expect report_on(record_wide(covered(frames)), press_at(1000, 100, 770)) == buy_is_covered
}

test "a wrong press is found in a feed that loads above, if that's animated or starts in view" {
  fade = Animation { element: "feed", start: 0, end: 900 }
  recording = record_wide(covered(loading([buy(750)], [buy(750)], clips: true)), [fade])
  expect report_on(recording, press_at(1000, 100, 770)) == buy_is_covered

  var lower = loading([buy(750)], [buy(750)], clips: true)
  for edit shown in lower { shown.elements[0].rect.y += 150 }
  expect report_on(record_wide(covered(lower)), press_at(1000, 100, 770)) == buy_is_covered
}

test "a feed that loads above is stable when something changes above the feed too" {
  var frames = loading([buy(750)], [buy(750)], each(true, false))
  frames[1].scroll.y += each(-200, 200)
  expect report_on(record_wide(frames), press_at(1000, 100, 770)) == "stable"
}

// `body` stays still, and passes for a wrapper.
test "a jump below a feed is found when changes above leave the feed's parent where it was" {
  var frames = loading([], [], clips: false)
  for edit shown in frames {
    shown.elements[0].parent = "body"
    shown.elements.insert(0, wide_row("body", -700, 1200))
    shown.elements.push(wide_row("footer", if shown.at == 0 { 600 } else { 610 }, 100))
  }

  expect report_on(record_wide(frames), press_at(1000, 100, 650)) == """
    900 ms: 1 shift disturbed 44000 px, score 0.0017
      cause: footer moved (10 px)
    """
}

test "a box that's emptied with the one that clips it hasn't kept anything in place" {
  frames = [(0, -50, 0, 150), (100, -50, 100, 150), (200, 50, 0, 50)].map(
    ((at, top, height, scroll)) => {
      card = Element { ..wide_row("card", top, if at == 0 { 100 } else { height }), clips: true }
      frame(at, [card, wide_row("photo", top, height, "card")], scroll)
    }
  )

  expect "{audit(record_wide(frames))}" == "100 ms: photo appeared for 100 ms"
}

test "what goes from a box that zooms goes along with it, though the screen is kept in place" {
  story = wide_row("story", 300, 400)
  frames = [
    frame(0, [story, wide_row("card", -40, 40), wide_button("close", 0, 40, "card")]),
    frame(900, [story, wide_row("card", 0, 90)], scroll: 500),
  ]

  zoom = Animation { element: "card", start: 0, end: 900, pace: :free }
  expect report_on(record_wide(frames, [zoom]), press_at(1000, 100, 60))
    == "1000 ms: a press meant for close hit nothing (removed)"
}

test "a feed that loads above has jumped if its start was in view" {
  var frames = loading([], [], clips: false)
  frames[0].elements[0].rect = Rect(0, 50, 400, 850)
  expect report_on(record_wide(frames), press_at(1000, 100, 20)) == """
    900 ms: 1 shift disturbed 320000 px, score 0.8125
      cause: older inserted (500 px)
    """
}

test "a sticky box that's pushed against the browser's scroll has jumped" {
  (parent, cause) = each(("feed", "older inserted (500 px)"), ("story", "toc moved (60 px)"))
  toc = Element { ..wide_row("toc", 0, 40, parent), placement: :sticky }
  frames = loading([toc], [Element { ..toc, rect: Rect(0, 60, 400, 40) }], clips: true)
  expect report_on(record_wide(frames), press_at(1000, 100, 700)) == """
    900 ms: 1 shift disturbed 32000 px, score 0.0075
      cause: {cause}
    """
}

type Pixels = Int where 0 <= it <= 30
type Push = Int where -15 <= it <= 15
type Depth = Int where 0 <= it <= 3

// What's above the screen changes by even distances and the rest by odd ones, so they never cancel.
fn odd(push: Push) -> Int { 2 * push - push.sign() }

type Event = stays | jumps(Push) | grows(Push) | comes | goes | flashes | blinks

data Row { height: Pixels, is_pressable: Bool, event: Event }

// The page, or a box in the last level. It has a header with two adverts above the screen, then the
// next level, and then two rows.
data Level {
  adverts: [(Pixels, Pixels); 2],
  is_header_sticky: Bool,
  is_header_fading: Bool,
  rows: [Row; 2],
  clips: Bool,
  is_pressable: Bool,
  growth: Push,
}

fn Level.advert(self, index: Int, has_changed: Bool) -> Int {
  2 * if has_changed { @adverts[index].1 } else { @adverts[index].0 }
}

fn Level.header(self, has_changed: Bool) -> Int {
  @advert(0, has_changed) + 10 + @advert(1, has_changed)
}

// A story in the last level stays at the top of the screen, or of a box that scrolls them all.
data Nest { levels: [Level; 4], depth: Depth, is_in_a_box: Bool, is_across: Bool }

// Returns how far a level starts above the story.
fn Nest.above(self, depth: Int, has_changed: Bool) -> Int {
  @levels[depth..@depth + 1].sum(level => level.header(has_changed))
}

// Returns how far below the story's top a level's rows start.
fn Nest.below(self, depth: Int) -> Int {
  10 + @levels[depth + 1..@depth + 1].sum(level => level.rows.sum(row => row.height))
}

fn Nest.contents(self, depth: Int, at: Int, has_changed: Bool, parent: Text?) -> List<Element> {
  (level, top, header) = (@levels[depth], -@above(depth, has_changed), "header {depth}")
  advert = level.advert(0, has_changed)
  var elements: List<Element> = [
    wide_button(header, top, level.header(has_changed), parent),
    wide_button("first {depth}", top, advert, header),
    wide_button("nav {depth}", top + advert, 10, header),
    wide_button("second {depth}", top + advert + 10, level.advert(1, has_changed), header),
  ]

  if level.is_header_sticky {
    for edit element in elements { element.placement = :sticky }
  }

  if depth < @depth {
    (inner, start) = (@levels[depth + 1], @above(depth + 1, has_changed))
    end = @below(depth) + if at == 900 { max(odd(inner.growth), -9) } else { 0 }
    box = wide_row("level {depth + 1}", -start, start + end, parent)
    elements.push(Element { ..box, clips: inner.clips, is_pressable: inner.is_pressable })
    elements.append(@contents(depth + 1, at, has_changed, box.id))
  } else {
    elements.push(wide_button("story", 0, 10, parent))
  }

  for index, row in level.rows {
    var box = wide_row(
      "row {depth} {index}",
      @below(depth) + index * level.rows[0].height,
      row.height,
      parent,
    )
    match row.event {
      :stays => {}
      :jumps(push) => if at == 900 { box.rect.y += odd(push) }
      :grows(push) => if at == 900 { box.rect.height += odd(push).abs() }
      :comes => if at != 900 { continue }
      :goes => if at == 900 { continue }
      :flashes => if at != 800 { continue }
      :blinks => if at == 800 { continue }
    }

    elements.push(Element { ..box, is_pressable: row.is_pressable })
  }

  elements
}

fn Nest.frame(self, at: Int, has_changed: Bool) -> Frame {
  backdrop = Element { ..wide_button("backdrop", 0, 200), placement: :fixed }
  scroll = @above(0, has_changed)
  if not @is_in_a_box {
    return frame(at, [backdrop] + @contents(0, at, has_changed, none), scroll)
  }

  box = Element { ..wide_row("box", 0, 70), clips: true, scroll: Point { y: scroll } }
  var elements = [backdrop, box] + @contents(0, at, has_changed, box.id)
  for edit element in elements[1..] { element.rect.y += 20 }
  frame(at, elements)
}

fn Nest.report(self, changes_above: Bool) -> Report {
  recording = Recording {
    viewport: Viewport { width: 400, height: 100 },
    frames: [@frame(0, false), @frame(800, false), @frame(900, changes_above)],
    inputs: List.filled_by(100, y => Input { at: 1000, press: Point { x: 9, y } }),
    animations: List
      .filled_by(@levels.size, depth => depth)
      .filter(depth => @levels[depth].is_header_fading)
      .map(depth => Animation { element: "header {depth}", start: 0, end: 900 }),
  }

  without_causes(audit(if @is_across { transposed(recording) } else { recording }))
}

test "what changes size above a screen that's kept in place changes nothing in its report" (
  nest: Nest,
) {
  // Changes that cancel need no scroll, so nothing is kept in place.
  if nest.above(0, true) == nest.above(0, false) { return }

  expect nest.report(changes_above: true) == nest.report(changes_above: false)
}
