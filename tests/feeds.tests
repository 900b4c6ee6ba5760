// Things change size above the screen, and the browser scrolls to keep the screen in place.

import stability { Element, Frame, Input, Point, Recording, Rect, audit }
import ./helpers { frame, record_wide, wide_row }

fn button(id: Str, top: Int, height: Int, take parent: Text? = none) -> Element {
  Element { ..wide_row(id, top, height, parent), is_pressable: true }
}

fn buy(top: Int) -> Element { button("buy", top, 40, "feed") }

// Older rows load above a feed's story at 900 ms. These are listed after the story.
fn loading(take before: List<Element>, take after: List<Element>, clips: Bool) -> List<Frame> {
  feed = Element { ..wide_row("feed", -100, 1000), clips }
  grown = Element { ..feed, rect: Rect(0, -600, 400, 1500) }
  story = wide_row("story", -100, 600, "feed")
  [
    frame(0, [feed, story] + before, scroll: 100),
    frame(900, [grown, wide_row("older", -600, 500, "feed"), story] + after, scroll: 600),
  ]
}

// Returns the report on a press at 1000 ms, without its scores and causes.
fn report_on(take frames: List<Frame>, press: Int) -> List<Text> {
  inputs = [Input { at: 1000, press: Point { x: 100, y: press } }]
  "{audit(Recording { ..record_wide(frames), inputs })}".lines()
    .filter(line => not line.contains("cause:"))
    .map(line => "{line.cut(',').0}")
}

test "a jump low on the screen is found, whether or not the feed clips" {
  (top, area) = each((750, 16000), (600, 32000))
  expect report_on(loading([buy(top)], [buy(top + 60)], each(true, false)), press: top + 20)
    == ["900 ms: 1 shift disturbed {area} px", "1000 ms: a press meant for buy hit nothing (moved)"]
}

test "so is a popup that covers a button there" {
  popup = Element { ..button("popup", 700, 100), placement: :fixed }
  expect report_on(loading([buy(750)], [buy(750), popup], each(true, false)), press: 770)
    == ["1000 ms: a press meant for buy hit popup (covered)"]
}

test "a press there isn't taken to be meant for what's behind the feed" {
  var frames = loading([buy(750)], [buy(750)], each(true, false))
  for edit shown in frames {
    shown.elements.insert(0, Element { ..button("backdrop", 0, 800), placement: :fixed })
  }

  expect report_on(frames, press: each(770, 650)) == ["stable"]
}

test "a flash there is found" {
  var frames = loading([], [], each(true, false))
  spin = Element { id: "spin", rect: Rect(180, 600, 40, 40), parent: "feed" }
  frames.insert(1, Frame { ..frames[0], at: 800, elements: frames[0].elements + [spin] })
  expect "{audit(record_wide(frames))}" == "800 ms: spin appeared for 100 ms"
}

test "a feed that ends on the screen still cuts off what's past its end" {
  var frames = loading([buy(680)], [buy(740)], clips: true)
  for edit shown in frames { shown.elements[0].rect.height -= 200 }
  expect report_on(frames, press: 710) == ["900 ms: 1 shift disturbed 8000 px"]
}

test "adverts that collapse above the screen are no shift" {
  story = wide_row("story", 0, 2000)
  before = [
    wide_row("top", -600, 600),
    wide_row("ad1", -600, 250, "top"),
    wide_row("nav", -350, 100, "top"),
    wide_row("ad2", -250, 250, "top"),
  ]

  after = [
    wide_row("top", -100, 100),
    wide_row("ad1", -100, 0, "top"),
    wide_row("nav", -100, 100, "top"),
    wide_row("ad2", 0, 0, "top"),
  ]

  frames = [frame(0, before + [story], scroll: 600), frame(900, after + [story], scroll: 100)]
  expect report_on(frames, press: 120) == ["stable"]
}

test "and no press is meant for one" {
  frames = [
    frame(0, [button("buy", 100, 40), button("ad", -300, 250)], scroll: 300),
    frame(900, [button("buy", 100, 40), button("ad", -50, 0)], scroll: 50),
  ]

  expect report_on(frames, press: each(120, 20)) == ["stable"]
}
