// Elements are added out of view, and then come under a press.

import stability { Animation, Element, Frame, Pace, Rect }
import ./support/helpers { frame, press_at, record_wide, report_on, wide_button, wide_row }

// Each element is given at its place on the page, and put inside a pressable feed.
fn feed(at: Int, scroll: Int, take elements: List<Element>, top: Int = 0) -> Frame {
  var all = [wide_button("feed", top, 2000)] + elements
  for edit element in all { element.rect.y -= scroll }
  frame(at, all, scroll)
}

// The feed changes at 900 ms, and scrolls by 100 pixels at 1000 ms.
fn scrolled(take before: List<Element>, take after: List<Element>) -> List<Frame> {
  [feed(0, 0, before), feed(900, 0, after), feed(1000, 100, after)]
}

// It's aimed at 800 ms.
const press = press_at(1100, x: 50, y: 750)

// Returns what the report says of the press, and none of its other lines.
fn verdict_on(take frames: List<Frame>) -> Text {
  report = report_on(record_wide(frames), press)
  report.cut_text("1100 ms: a press ").1 else "good"
}

const row = wide_button("row", 820, 100, "feed")

test "a row that's added out of view may scroll under a press" {
  expect report_on(record_wide(scrolled([], [row])), press) == "stable"
}

test "a row that's added out of view may be brought under a press by an animation" {
  frames = [
    feed(0, 0, []),
    feed(900, 0, [row]),
    feed(1000, 0, [wide_button("row", 720, 100, "feed")]),
  ]
  slide = Animation { element: "row", start: 900, end: 1000, dy: -100, pace: each(Pace.all) }
  expect report_on(record_wide(frames, [slide]), press) == "stable"
}

test "a row that's added even partly in view is a surprise, and so is a label inside it" {
  label = wide_row("label", 830, 40, "row")
  added = [wide_button("row", 799, 100, "feed"), label].first_items(each(1, 2))
  expect report_on(record_wide(scrolled([], copy added)), press)
    == "1100 ms: a press meant for feed hit row (covered)"
}

test "a button that's added out of view inside a surprise is expected, where that lets it show" {
  section = Element { ..wide_row("section", 790, each(20, 200), "feed"), clips: each(false, true) }
  recording = record_wide(scrolled([], [section, wide_button("row", 820, 100, "section")]))
  expect report_on(recording, press) == "stable"
}

test "the later undeclared changes of a row that's added out of view count like any other's" {
  frames = scrolled([], [row])
  recording = record_wide(frames + [feed(1050, 100, [wide_button("row", 880, 100, "feed")])])
  expect report_on(recording, press) == """
    1050 ms: 1 shift disturbed 32000 px, score 0.0075
      cause: row moved (60 px)
    1100 ms: a press meant for row hit feed (moved)
    """
  expect verdict_on(frames + [feed(1050, 100, [])]) == "meant for row hit feed (removed)"
  expect verdict_on(frames + [feed(1050, 100, [wide_button("row", 820, 9, "feed")])])
    == "meant for row hit feed (resized)"
  expect verdict_on(frames + [feed(1050, 100, [row, wide_button("ad", 800, 99, "feed")])])
    == "meant for row hit ad (covered)"
}

test "a row that's added out of view can later jump under a press on nothing" {
  frames = [frame(0, []), frame(900, [wide_button("row", 820, 100)])]
  expect verdict_on(frames + [frame(1000, [wide_button("row", 720, 100)])])
    == "meant for nothing hit row (intruded)"
}

test "an added row never excuses a press that would have reached what jumped in view" {
  last = [wide_button("last", 700, 200, "feed")]
  frames = scrolled(last, [wide_button("last", 620, 200, "feed"), row])
  expect report_on(record_wide(frames), press) == """
    900 ms: 1 shift disturbed 72000 px, score 0.0225
      cause: row inserted (100 px)
    1100 ms: a press meant for last hit row (moved)
    """
  expect verdict_on(scrolled(last, [wide_button("last", 690, 200, "feed"), row]))
    == "meant for last hit row (covered)"
}

test "an added row never excuses a press on what went in view, or stopped being pressable" {
  expect verdict_on(scrolled([wide_button("last", 700, 200, "feed")], [row]))
    == "meant for last hit row (removed)"

  var frames = scrolled([], [wide_row("row", 820, 100, "feed")])
  for edit page in frames[1..] { page.elements[0].is_pressable = false }
  expect verdict_on(frames) == "meant for feed hit nothing (removed)"
}

test "an added label never excuses a press that it passes up to an ancestor which jumped there" {
  after = [wide_button("card", 780, 100, "feed"), wide_row("label", 820, 50, "card")]
  expect verdict_on(scrolled([wide_button("card", 600, 100, "feed")], after))
    == "meant for feed hit card (covered)"
}

test "a press on an added row hasn't missed the feed that it's in, though that jumped" {
  expect verdict_on([feed(0, 0, []), feed(900, 0, [row], top: 5), feed(1000, 100, [row], top: 5)])
    == "good"
}

test "an added row takes the place of what it pushed away or replaced out of view" {
  spacer = Element { ..wide_row("spacer", 820, 900, "feed"), is_pressable: each(false, true) }
  pushed = Element { ..spacer, rect: Rect(0, 920, 400, 800) }
  expect report_on(record_wide(scrolled([spacer], [row, pushed])), press) == "stable"
  expect report_on(record_wide(scrolled([spacer], [row])), press) == "stable"
}

test "an added row is behind what's listed after it, even once that has gone" {
  bar = Element { ..wide_button("bar", 740, 60, "feed"), placement: :fixed }
  frames = [feed(0, 0, [bar]), feed(900, 0, [row, bar]), feed(1000, 100, [row])]
  expect verdict_on(frames) == "meant for bar hit row (removed)"
}

test "a row that's dropped and added again out of view is expected at its new place" {
  frames = [feed(0, 0, [wide_button("row", -200, 100, "feed")]), feed(850, 0, [])]
    + scrolled([], [row])[1..]
  expect report_on(record_wide(frames), press) == "stable"
}
