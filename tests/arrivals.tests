// Elements are added out of view, and then come under a press.

import stability { Animation, Element, Frame, Input, Pace, Point, Recording, audit }
import ./helpers { frame, record_wide, wide_row }

fn button(id: Str, top: Int, height: Int, take parent: Text? = "feed") -> Element {
  Element { ..wide_row(id, top, height, parent), is_pressable: true }
}

// Each element is given at its place on the page, and put inside a pressable feed.
fn feed(at: Int, scroll: Int, take elements: List<Element>, top: Int = 0) -> Frame {
  var all = [button("feed", top, 2000, none)] + elements
  for edit element in all { element.rect.y -= scroll }
  frame(at, all, scroll)
}

// The feed changes at 900 ms, and scrolls by 100 pixels at 1000 ms.
fn scrolled(take before: List<Element>, take after: List<Element>) -> List<Frame> {
  [feed(0, 0, before), feed(900, 0, after), feed(1000, 100, after)]
}

// The press is aimed at 800 ms, and lands 750 pixels from the top of the screen.
fn report_on(take frames: List<Frame>, take animations: List<Animation> = []) -> Text {
  inputs = [Input { at: 1100, press: Point { x: 50, y: 750 } }]
  "{audit(Recording { ..record_wide(frames, animations), inputs })}"
}

fn press_on(take frames: List<Frame>) -> Text {
  report = report_on(frames)
  report.cut_text("1100 ms: a press ").1 else "good"
}

const row = button("row", 820, 100)

test "a row that's added out of view may scroll under a press" {
  expect report_on(scrolled([], [row])) == "stable"
}

test "or be brought there by an animation" {
  frames = [feed(0, 0, []), feed(900, 0, [row]), feed(1000, 0, [button("row", 720, 100)])]
  slide = Animation { element: "row", start: 900, end: 1000, dy: -100, pace: each(Pace.all) }
  expect report_on(frames, [slide]) == "stable"
}

test "one that's added even partly in view is a surprise, and so is a label inside it" {
  label = wide_row("label", 830, 40, "row")
  added = [button("row", 799, 100), label].first_items(each(1, 2))
  expect report_on(scrolled([], copy added)) == "1100 ms: a press meant for feed hit row (covered)"
}

test "but a button that's out of view inside a surprise is expected, where that lets it show" {
  section = Element { ..wide_row("section", 790, each(20, 200), "feed"), clips: each(false, true) }
  expect report_on(scrolled([], [section, button("row", 820, 100, "section")])) == "stable"
}

test "its later undeclared changes count like any other's" {
  frames = scrolled([], [row])
  expect report_on(frames + [feed(1050, 100, [button("row", 880, 100)])]) == """
    1050 ms: 1 shift disturbed 32000 px, score 0.0075
      cause: row moved (60 px)
    1100 ms: a press meant for row hit feed (moved)
    """
  expect press_on(frames + [feed(1050, 100, [])]) == "meant for row hit feed (removed)"
  expect press_on(frames + [feed(1050, 100, [button("row", 820, 9)])])
    == "meant for row hit feed (resized)"
  expect press_on(frames + [feed(1050, 100, [row, button("ad", 800, 99)])])
    == "meant for row hit ad (covered)"
}

test "so it can jump under a press on nothing" {
  frames = [frame(0, []), frame(900, [button("row", 820, 100, none)])]
  expect press_on(frames + [frame(1000, [button("row", 720, 100, none)])])
    == "meant for nothing hit row (intruded)"
}

test "it never excuses a press that would have reached an element which jumped in view" {
  last = [button("last", 700, 200)]
  expect report_on(scrolled(last, [button("last", 620, 200), row])) == """
    900 ms: 1 shift disturbed 72000 px, score 0.0225
      cause: row inserted (100 px)
    1100 ms: a press meant for last hit row (moved)
    """
  expect press_on(scrolled(last, [button("last", 690, 200), row]))
    == "meant for last hit row (covered)"
}

test "or one that went in view, or stopped being pressable" {
  expect press_on(scrolled([button("last", 700, 200)], [row])) == "meant for last hit row (removed)"

  var frames = scrolled([], [wide_row("row", 820, 100, "feed")])
  for edit page in frames[1..] { page.elements[0].is_pressable = false }
  expect press_on(frames) == "meant for feed hit nothing (removed)"
}

test "nor a press that it passes up to an ancestor which jumped there" {
  after = [button("card", 780, 100), wide_row("label", 820, 50, "card")]
  expect press_on(scrolled([button("card", 600, 100)], after))
    == "meant for feed hit card (covered)"
}

test "a press on a row hasn't missed the feed that it's in, though that jumped" {
  expect press_on([feed(0, 0, []), feed(900, 0, [row], top: 5), feed(1000, 100, [row], top: 5)])
    == "good"
}

test "it takes the place of what it pushed away or replaced out of view" {
  spacer = Element { ..wide_row("spacer", 820, 900, "feed"), is_pressable: each(false, true) }
  expect report_on(scrolled([spacer], [row, Element { ..spacer, rect: button("", 920, 800).rect }]))
    == "stable"
  expect report_on(scrolled([spacer], [row])) == "stable"
}

test "it's behind what's listed after it, even once that has gone" {
  bar = Element { ..button("bar", 740, 60), placement: :fixed }
  frames = [feed(0, 0, [bar]), feed(900, 0, [row, bar]), feed(1000, 100, [row])]
  expect press_on(frames) == "meant for bar hit row (removed)"
}

test "a row that's dropped and added again out of view is expected at its new place" {
  frames = [feed(0, 0, [button("row", -200, 100)]), feed(850, 0, [])] + scrolled([], [row])[1..]
  expect report_on(frames) == "stable"
}
