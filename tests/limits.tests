// What the audit does in the cases that README.md gives as its limits.

import stability { Animation, Element, Options, Pace }
import ./support/helpers { button, frame, press_at, record, report_on, row, shifts_in }

const press = press_at(1100, x: 50, y: 110)

test "a push that a running animation could itself have made is the animation's" {
  frames = [frame(0, [button("a", 100)]), frame(1000, [button("a", 160)])]
  pace = each(Pace.eased, Pace.free)
  recording = record(frames, [Animation { element: "a", start: 990, end: 1200, dy: 100, pace }])
  expect report_on(recording, press) == "stable"
}

test "an eased animation may end short, which hides a push against it" {
  frames = [frame(0, [button("a", 0)]), frame(1000, [button("a", 40)])]
  recording = record(frames, [Animation { element: "a", start: 800, end: 900, dy: 100 }])
  expect report_on(recording, press) == "stable"
}

test "a good press is called wrong on an element that blinked as it was animated" {
  frames = [
    frame(0, [button("a", 0)]),
    frame(1000, []),
    frame(1010, [button("a", 60)]),
    frame(1020, [button("a", 100)]),
  ]

  pace = each(Pace.eased, Pace.free)
  recording = record(frames, [Animation { element: "a", start: 990, end: 1020, dy: 100, pace }])
  expect report_on(recording, press) == "1100 ms: a press meant for nothing hit a (intruded)"
}

test "a press on a stuck element that went during a scroll isn't listed" {
  bar = [Element { ..button("bar", 100), placement: :sticky }]
  expect report_on(record([frame(0, bar), frame(990, bar, 50), frame(1000, [], 100)]), press)
    == "stable"
}

test "a scroll that keeps the screen in place is a shift if a real one comes with it" {
  frames = [
    frame(0, [row("a", 20, 20)]),
    frame(10, [row("older", -290, 300), row("a", 30, 20)], scroll: 290),
  ]

  expect shifts_in(record(frames))[0].jumps[0].by.y == 300
}

test "small moves aren't added up outside an element's own animations, or down a tree" {
  creep = List.filled_by(100, at => frame(at, [row("a", 150 - max(at - 1, 0), 20)]))
  expect shifts_in(record(creep), Options { tolerance: 1 }) == []

  steady = Animation { element: "a", start: 0, end: 100, dy: 1, pace: :steady }
  expect shifts_in(record(creep, [steady])).sum(shift => shift.jumps[0].by.y) == -98

  nested = List.filled_by(2, at => frame(at, List.filled_by(30, depth => {
    parent: Text? = if depth == 0 { none } else { "{depth - 1}" }
    row("{depth}", at * (depth + 1), 20, parent)
  })))

  expect shifts_in(record(nested), Options { tolerance: 1 }) == []
}

test "a press on a row that was pushed out of view is wrong, once that scrolls in" {
  frames = [
    frame(0, [button("pushed", 200)]),
    frame(900, [row("new", 200, 50), button("pushed", 250)]),
    frame(1000, [row("new", 50, 50), button("pushed", 100)], scroll: 150),
  ]

  expect report_on(record(frames), press)
    == "1100 ms: a press meant for nothing hit pushed (intruded)"
}
