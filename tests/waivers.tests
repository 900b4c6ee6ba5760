// Known problems are waived, and all others still count.

import json
import stability { DuplicateWaiver, Element, Options, Recording, Rect, Report, Waiver, audit }
import ./helpers { frame, record_wide, wide_row }

fn waiver(element: Str, distance: Int, flashes: Int = 0) -> Waiver {
  Waiver { element, distance, flashes }
}

fn audit_with(recording: Recording, take waivers: List<Waiver>) -> Report {
  audit(recording, Options { waivers })
}

test "the text ends with each waiver in the order given, even if there are no frames" {
  recording = record_wide([frame(0, []), frame(9, [])][..each(0..3)])
  expect "{audit_with(recording, [waiver("slot", 100, 1), waiver("gone", 50)])}" == """
    stable
    waiver slot: 0 of 100 px, 0 of 1 flashes
    waiver gone: 0 of 50 px, 0 of 0 flashes
    """
}

test "a list that names an element twice is refused, even with nothing to audit" {
  waivers = [waiver("slot", 90), waiver("text", 5), waiver("slot", each(10, 90))]
  expect audit_with(record_wide([]), copy waivers) fails DuplicateWaiver { element: "slot" }
  expect audit_with(record_wide([frame(9, []), frame(0, [])]), copy waivers) fails DuplicateWaiver {
    element: "slot",
  }

  expect "{DuplicateWaiver { element: "slot" }}" == "the waivers name slot twice"
}

test "a list is read from JSON, where both limits are 0 by default" {
  text = `[{"element": "a"}, {"element": "b", "distance": 5000000000, "flashes": 2}]`
  expect json.decode_strict<List<Waiver>>(text) == [waiver("a", 0), waiver("b", 5_000_000_000, 2)]
}

test "a list reads back from JSON" (waivers: List<Waiver>) {
  expect json.decode_strict<List<Waiver>>(json.encode(waivers)) == waivers
}

test "a limit that's negative or isn't whole is refused as it's read" {
  text = "[\{\"element\": \"a\", \"{each("distance", "flashes")}\": {each("-1", "1.5")}}]"
  expect json.decode<List<Waiver>>(text) fails json.Error { .. }
}

fn spinner(id: Str, take parent: Text? = "panel") -> Element {
  Element { id, rect: Rect(180, 180, 40, 40), parent }
}

const panel = wide_row("panel", 0, 400)

fn spinning_twice() -> Recording {
  record_wide([
    frame(0, [panel]),
    frame(100, [panel, spinner("spin-1")]),
    frame(200, [panel]),
    frame(1000, [panel, spinner("spin-2")]),
    frame(1100, [panel]),
  ])
}

test "flashes inside an element are waived while its waiver has one left" {
  report = audit_with(spinning_twice(), [waiver("panel", 0, 1)])
  expect report.waived_flashes == audit(spinning_twice()).flashes[..1]
  expect "{report}" == """
    1000 ms: spin-2 appeared for 100 ms
    waiver panel: 0 of 0 px, 1 of 1 flashes
    """
  expect "{audit_with(spinning_twice(), [waiver("panel", 0, 2)])}"
    == "stable\nwaiver panel: 0 of 0 px, 2 of 2 flashes"
}

test "a flash doesn't go on to an ancestor's waiver when its own is short" {
  report = audit_with(spinning_twice(), [waiver("panel", 0, 9), waiver("spin-1", 500)])
  expect report.flashes.map(flash => flash.element) == ["spin-1"]
  expect report.waivers.map(used => used.flashes) == [1, 0]
}

test "flashes are waived in order of their starts, and not their ends" {
  recording = record_wide([
    frame(0, [panel]),
    frame(10, [panel, spinner("long")]),
    frame(20, [panel, spinner("long"), spinner("short")]),
    frame(30, [panel, spinner("long")]),
    frame(40, [panel]),
  ])

  report = audit_with(recording, [waiver("panel", 0, 1)])
  expect report.waived_flashes.map(flash => flash.element) == ["long"]
}

test "a flash goes by the last frame that lists its element, up to its end" {
  ids = ["first", "second", "third"]
  boxes = ids.map(id => wide_row(id, 0, 400))
  (first, second, third) = (spinner("a", "first"), spinner("a", "second"), spinner("a", "third"))
  emptied = Element { ..third, rect: Rect(180, 180, 0, 0) }
  (stages, taken) = each(
    // It appears, changes its parent and goes, and is later back inside another.
    ([List<Element>(), [first], [second], [], [third]], [0, 1, 0]),
    // It vanishes, and comes back inside another.
    ([[first], [first], List<Element>(), [second], [third]], [0, 1, 0]),
    // It's still listed as it goes.
    ([List<Element>(), [first], [second], [emptied], [first]], [0, 0, 1]),
  )

  times = [0, 10, 20, 30, 1000]
  recording = record_wide(List.filled_by(5, at => frame(times[at], boxes + stages[at])))
  report = audit_with(recording, ids.map(id => waiver(id, 0, 9)))
  expect report.is_stable() and report.waivers.map(used => Int(used.flashes)) == taken
}
