// What the audit does in each of README.md's limits, in the same groups and order.

import stability { Animation, Element, Input, Options, Pace, Recording, Rect, audit, draft_waivers }
import ./support/helpers {
  button, card_jumps, frame, jumps_in, press_at, record, record_wide, report_on, row, shifts_in,
  slide, waiver, wide_button, wide_row,
}
import ./support/problems { late_advert }

const press = press_at(1100, x: 50, y: 110)

fn causes_in(recording: Recording, tolerance: Int = 0) -> List<Text> {
  shifts_in(recording, Options { tolerance })
    .flat_map(shift => shift.causes)
    .map(cause => "{cause.element} {cause.change.name} {cause.distance}")
}

fn areas_in(recording: Recording) -> List<Int> { shifts_in(recording).map(shift => shift.area) }

// Layers and wrappers

test "a see-through layer in front hides a wrong press under it" {
  (buy, popup) = (wide_button("buy", 0, 40), wide_button("popup", 0, 100))
  var frames = [frame(0, [buy]), frame(900, [buy, popup])]
  expect report_on(record_wide(frames), press_at(1000, 20, 20))
    == "1000 ms: a press meant for buy hit popup (covered)"

  toasts = Element { ..wide_row("toasts", 0, 800), placement: :fixed }
  for edit shown in frames { shown.elements.push(toasts) }
  expect report_on(record_wide(frames), press_at(1000, 20, 20)) == "stable"
}

fn background_moving_to(top: Int) -> Recording {
  text = wide_row("text", 300, 40, "bg")
  record_wide([
    frame(0, [wide_row("bg", -100, 2000), text]),
    frame(900, [wide_row("bg", top, 2000), text]),
  ])
}

test "a background that jumps without its children passes for a wrapper while it spans the view" {
  expect audit(background_moving_to(-60)).is_stable()
  expect jumps_in(background_moving_to(20)) == [(900, "bg", 0, 120)]
  expect areas_in(background_moving_to(20)) == [320000]
}

test "a wrapper is only recognized if a child does just what the scrolling says" {
  app = Element { id: "app", rect: Rect(0, 0, 0, 0) }
  var recording = record_wide([
    frame(0, [app, wide_row("buy", 300, 40, "app")]),
    frame(900, [app, wide_row("buy", 260, 40, "app")], scroll: 100),
  ])

  expect jumps_in(recording) == [(900, "buy", 0, -40)] and areas_in(recording) == [32000]

  recording.frames[0].elements.push(wide_row("foot", 600, 40, "app"))
  recording.frames[1].elements.push(wide_row("foot", 500, 40, "app"))
  expect jumps_in(recording) == [(900, "buy", 0, 60)] and areas_in(recording) == [32000]
}

test "a wrapper that moves as the browser keeps its rows in place is a shift" {
  story = wide_row("story", 0, 800, "rows")
  recording = record_wide([
    frame(0, [wide_row("rows", -100, 2000), story]),
    frame(900, [wide_row("rows", -200, 2000), story], scroll: 500),
  ])

  expect jumps_in(recording) == [(900, "rows", 0, 400)]
}

// Scrolling and sticking

test "a scroll that keeps the screen in place is a shift if a real one comes with it" {
  frames = [
    frame(0, [row("a", 20, 20)]),
    frame(10, [row("older", -290, 300), row("a", 30, 20)], scroll: 290),
  ]

  expect shifts_in(record(frames))[0].jumps[0].by.y == 300
}

test "a box that collapses above the screen during its own slide can be blamed for a press" {
  buy = wide_button("buy", 100, 40)
  frames = [
    frame(0, [buy, wide_button("ad", -300, 250)], scroll: 300),
    frame(900, [buy, wide_button("ad", -40, 0)], scroll: 50),
  ]

  sliding = Animation { element: "ad", start: 0, end: 900, dy: 10 }
  expect report_on(record_wide(frames, [sliding]), press_at(1000, 100, 120))
    == "1000 ms: a press meant for ad hit buy (removed)"
}

// The browser scrolls by 500 pixels to keep the story in place, and `toc` starts at 100.
fn toc_pushed_to(top: Int) -> Recording {
  story = Element { id: "story", rect: Rect(100, 0, 300, 2000) }
  toc = Element { id: "toc", rect: Rect(0, 100, 100, 40), placement: :sticky }
  pushed = Element { ..toc, rect: Rect(0, top, 100, 40) }
  record_wide([
    frame(0, [story, toc]),
    frame(900, [wide_row("older", -500, 500), story, pushed], scroll: 500),
  ])
}

test "a push on a sticky box passes for sticking if it goes the way of the browser's scroll" {
  expect audit(toc_pushed_to(40)).is_stable()
  expect jumps_in(toc_pushed_to(160)) == [(900, "toc", 0, 60)]
  expect areas_in(toc_pushed_to(160)) == [8000]
}

// Animations

test "a push that a running animation could itself have made is the animation's" {
  frames = [frame(0, [button("a", 100)]), frame(1000, [button("a", 160)])]
  pace = each(Pace.eased, Pace.free)
  recording = record(frames, [Animation { element: "a", start: 990, end: 1200, dy: 100, pace }])
  expect report_on(recording, press) == "stable"
}

test "an eased animation may end short, which hides a push against it" {
  frames = [frame(0, [button("a", 0)]), frame(1000, [button("a", 40)])]
  recording = record(frames, [Animation { element: "a", start: 800, end: 900, dy: 100 }])
  expect report_on(recording, press) == "stable"
}

test "a push along an eased slide makes shifts of the rest of that slide" {
  expect card_jumps([0, 20, 240, 260, 280, 300], [slide(0, 50, 100)])
    == [(20, 140), (30, 20), (40, 20), (50, 20)]
}

test "an eased animation isn't used up while its element is missing" {
  frames = [
    frame(0, [row("card", 0, 20)]),
    frame(10, []),
    frame(20, [row("card", 50, 20)]),
    frame(30, [row("card", 100, 20)]),
  ]

  expect jumps_in(record(frames, [slide(0, 30, 50)])) == []
}

test "small moves aren't added up outside an element's own animations, or down a tree" {
  creep = List.filled_by(100, at => frame(at, [row("a", 150 - max(at - 1, 0), 20)]))
  expect shifts_in(record(creep), Options { tolerance: 1 }) == []

  steady = Animation { element: "a", start: 0, end: 100, dy: 1, pace: :steady }
  expect shifts_in(record(creep, [steady])).sum(shift => shift.jumps[0].by.y) == -98

  nested = List.filled_by(2, at => frame(at, List.filled_by(30, depth => {
    parent: Text? = if depth == 0 { none } else { "{depth - 1}" }
    row("{depth}", at * (depth + 1), 20, parent)
  })))

  expect shifts_in(record(nested), Options { tolerance: 1 }) == []
}

// Flashes

test "what's declared to spin never flashes" {
  frames = [frame(0, []), frame(100, [row("spinner", 0, 20)]), frame(180, [])]
  spin = Animation { element: "spinner", start: 100, end: 180, pace: :free }
  expect audit(record(frames, [spin])).is_stable()
}

test "what loads as its parent slides off the screen is a flash, if both are dropped there" {
  frames = [
    frame(0, [row("card", 0, 100)]),
    frame(100, [row("card", -50, 100), row("photo", -50, 100, "card")]),
    frame(200, []),
  ]

  expect "{audit(record(frames, [slide(0, 200, -100, :steady)]))}"
    == "100 ms: photo appeared for 100 ms"
}

// Inputs and presses

test "steady typing hides every shift" {
  frames = [frame(0, [row("a", 0, 20)]), frame(900, [row("a", 50, 20)])]
  keys = List.filled_by(5, key => Input { at: 400 * key })
  report = audit(Recording { ..record(frames), inputs: keys })
  expect report.is_stable() and report.responses.size == 1
}

test "a good press is called wrong on an element that blinked as it was animated" {
  frames = [
    frame(0, [button("a", 0)]),
    frame(1000, []),
    frame(1010, [button("a", 60)]),
    frame(1020, [button("a", 100)]),
  ]

  pace = each(Pace.eased, Pace.free)
  recording = record(frames, [Animation { element: "a", start: 990, end: 1020, dy: 100, pace }])
  expect report_on(recording, press) == "1100 ms: a press meant for nothing hit a (intruded)"
}

test "a press on a stuck element that went during a scroll isn't listed" {
  bar = [Element { ..button("bar", 100), placement: :sticky }]
  expect report_on(record([frame(0, bar), frame(990, bar, 50), frame(1000, [], 100)]), press)
    == "stable"
}

test "a row that's added out of view covers a target that jumped, unless it's inside that" {
  (parent, is_wrong): (Text?, Bool) = each(("feed", false), (none, true))
  frames = [
    frame(0, [button("feed", 0, 400)]),
    frame(900, [button("feed", 5, 400), button("new", 200, 50, parent)]),
    frame(1000, [button("feed", -95, 400), button("new", 100, 50, parent)], scroll: 100),
  ]

  expect report_on(record(frames), press).ends_with("meant for feed hit new (covered)") == is_wrong
  expect report_on(record(frames), press).contains("a press") == is_wrong
}

test "a press on a row that was pushed out of view is wrong, once that scrolls in" {
  frames = [
    frame(0, [button("pushed", 200)]),
    frame(900, [row("new", 200, 50), button("pushed", 250)]),
    frame(1000, [row("new", 50, 50), button("pushed", 100)], scroll: 150),
  ]

  expect report_on(record(frames), press)
    == "1100 ms: a press meant for nothing hit pushed (intruded)"
}

// Causes

test "a resize within the tolerance can be blamed" {
  recording = record([
    frame(0, [row("article", 0, 50), row("footer", 50, 20)]),
    frame(900, [row("banner", 0, 60), row("article", 60, 51), row("footer", 111, 20)]),
  ])

  expect causes_in(recording, tolerance: 1) == ["banner inserted 60", "article resized 1"]
}

test "rows whose push the browser has undone are blamed for a jump below them" {
  story = row("story", 0, 100)
  recording = record([
    frame(0, [story, row("buy", 100, 20)]),
    frame(900, [row("older", -300, 300), story, row("buy", 130, 20)], scroll: 300),
  ])

  expect causes_in(recording) == ["older inserted 300"]
}

test "a sticky box that its container's growth releases is blamed itself" {
  frames = [(0, 1300, -100), (900, 1800, 0)].map(((at, height, top)) => {
    feed = Element { id: "feed", rect: Rect(100, -1000, 300, height), parent: "row" }
    side = Element { id: "side", rect: Rect(0, top, 100, 400), parent: "row", placement: :sticky }
    frame(at, [wide_row("row", -1000, height), feed, side], scroll: 1000)
  })

  expect causes_in(record_wide(frames)) == ["side moved 100"]
  expect areas_in(record_wide(frames)) == [40000]
}

// Waivers

test "a new jump that's blamed on a waived element is waived while that has pixels left" {
  // The advert accounts for 90 pixels of this push, and something unseen for 80 more.
  expect audit(late_advert(text_top: 270), Options { waivers: [waiver("slot", 250)] }).is_stable()
}

test "a waiver with pixels to spare hides a new jump along the other axis" {
  recording = record_wide([(0, 0, 0), (900, 50, 200)].map(((at, height, x)) => frame(at, [
    wide_row("slot", 100, height),
    wide_row("text", 100 + height, 100),
    Element { id: "buy", rect: Rect(x, 200 + height, 100, 40) },
  ])))

  expect "{audit(recording, Options { waivers: [waiver("slot", 250)] })}"
    == "stable\nwaiver slot: 200 of 250 px, 0 of 0 flashes"
  expect "{audit(recording, Options { waivers: [waiver("slot", 199)] })}" == """
    900 ms: 1 shift disturbed 64000 px, score 0.0500
      cause: slot resized (50 px)
    waiver slot: 0 of 199 px, 0 of 0 flashes
    """
}

test "a load that needs a pixel more than was drafted fails" {
  waivers = draft_waivers(late_advert())
  expect not audit(late_advert(text_top: 191), Options { waivers }).is_stable()
}
