// Content is added above the screen, and the browser scrolls by as much to keep the rest in place.

import stability { Animation, Element, Frame, Input, Options, Pace, Point, Recording, audit }
import ./helpers { frame, record, row }

fn button(id: Str, top: Int) -> Element { Element { ..row(id, top, 20), is_pressable: true } }

// The screen changes at 1000 ms, and is pressed at 1100 ms, 30 pixels from its top.
fn report_on(take recording: Recording, tolerance: Int = 0) -> Text {
  inputs = [Input { at: 1100, press: Point { x: 50, y: 30 } }]
  "{audit(Recording { ..recording, inputs }, Options { tolerance })}"
}

test "what stays in place to within the tolerance hasn't jumped" {
  frames = [
    frame(0, [button("a", 20)]),
    frame(1000, [row("older", -300, 300), button("a", each(19, 20, 21))], scroll: 300),
  ]

  expect report_on(record(frames), tolerance: 1) == "stable"
}

test "nor has what stays in place in a list, as the page around that scrolls" {
  list = Element { ..row("list", -10, 150), scroll: Point { y: 300 } }
  frames = [
    frame(0, [row("list", 0, 150), Element { ..button("a", 30), parent: "list" }]),
    frame(1000, [list, Element { ..button("a", each(19, 20, 21)), parent: "list" }], scroll: 10),
  ]

  expect report_on(record(frames), tolerance: 1) == "stable"
}

test "and that uses up none of an eased animation" {
  frames = [(0, 20, 0), (1000, 21, 300), (1010, 70, 300)].map(
    ((at, top, scroll)) => frame(at, [row("a", top, 20)], scroll)
  )

  slide = Animation { element: "a", start: 900, end: 1010, dy: 50 }
  expect report_on(record(frames, [slide]), tolerance: 1) == "stable"
}

// A message stays in place as older ones load, and so does whatever else these have.
fn loading(take before: List<Element>, take after: List<Element>) -> List<Frame> {
  message = row("message", 150, 20)
  [
    frame(900, before + [message]),
    frame(1000, [row("older", -300, 300)] + after + [message], scroll: 300),
  ]
}

test "a declared slide isn't a shift while its neighbors stay in place" {
  slide = Animation {
    element: "a",
    start: 900,
    end: 1000,
    dy: 10,
    pace: each(Pace.eased, Pace.steady),
  }

  expect report_on(record(loading([button("a", 10)], [button("a", 20)]), [slide])) == "stable"
}

test "a push is measured against the neighbors that stay in place" {
  report = audit(record(loading([button("a", 20)], [button("a", 25)])))
  expect report.episodes[0].shifts[0].jumps.map(jump => jump.by.y) == [5]
}

test "what goes would have stayed in place with its neighbors" {
  frames = [frame(0, [row("message", 150, 20)])] + loading([row("spinner", 0, 20)], [])
  expect report_on(record(frames)) == "900 ms: spinner appeared for 100 ms"
  expect report_on(record(loading([button("more", 20)], [])))
    == "1100 ms: a press meant for more hit nothing (removed)"
}

test "one element that stays in place doesn't hide a scroll that the others go with" {
  frames = [
    frame(0, [row("odd", 0, 9), row("message", 150, 20), button("a", 20)]),
    frame(1000, [row("odd", 0, 9), row("message", 50, 20)], scroll: 100),
  ]

  expect report_on(record(frames)) == "stable"
}
