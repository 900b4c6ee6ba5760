// Known problems are waived, and all others still count.

import json
import stability {
  Cause, DuplicateWaiver, Element, Input, Options, Point, Recording, Rect, Report, Waiver, audit,
}
import ./support/helpers { frame, record_wide, shifts_in, waiver, wide_row }
import ./support/problems {
  advert_after_key, advert_and_note, late_advert, panel, spinner, spinning_twice, taking_turns,
}

fn audit_with(recording: Recording, take waivers: List<Waiver>) -> Report {
  audit(recording, Options { waivers })
}

test "a report's text ends with each waiver in the order given, even if there are no frames" {
  recording = record_wide([frame(0, []), frame(9, [])][..each(0..3)])
  expect "{audit_with(recording, [waiver("slot", 100, 1), waiver("gone", 50)])}" == """
    stable
    waiver slot: 0 of 100 px, 0 of 1 flashes
    waiver gone: 0 of 50 px, 0 of 0 flashes
    """
}

test "a list that names an element twice is refused, even with nothing to audit" {
  waivers = [waiver("slot", 90), waiver("text", 5), waiver("slot", each(10, 90))]
  expect audit_with(record_wide([]), copy waivers) fails DuplicateWaiver { element: "slot" }
  expect audit_with(record_wide([frame(9, []), frame(0, [])]), copy waivers) fails DuplicateWaiver {
    element: "slot",
  }

  expect "{DuplicateWaiver { element: "slot" }}" == "the waivers name slot twice"
}

test "a list of waivers is read from JSON, where both limits are 0 by default" {
  text = `[{"element": "a"}, {"element": "b", "distance": 5000000000, "flashes": 2}]`
  expect json.decode_strict<List<Waiver>>(text) == [waiver("a", 0), waiver("b", 5_000_000_000, 2)]
}

test "a list of waivers reads back from JSON" (waivers: List<Waiver>) {
  expect json.decode_strict<List<Waiver>>(json.encode(waivers)) == waivers
}

test "a limit that's negative or isn't whole is refused as it's read" {
  text = "[\{\"element\": \"a\", \"{each("distance", "flashes")}\": {each("-1", "1.5")}}]"
  expect json.decode<List<Waiver>>(text) fails json.Error { .. }
}

test "flashes inside an element are waived while its waiver has one left" {
  report = audit_with(spinning_twice(), [waiver("panel", 0, 1)])
  expect report.waived_flashes == audit(spinning_twice()).flashes[..1]
  expect "{report}" == """
    1000 ms: spin-2 appeared for 100 ms
    waiver panel: 0 of 0 px, 1 of 1 flashes
    """
  expect "{audit_with(spinning_twice(), [waiver("panel", 0, 2)])}"
    == "stable\nwaiver panel: 0 of 0 px, 2 of 2 flashes"
}

test "a flash doesn't go on to an ancestor's waiver when its own is short" {
  report = audit_with(spinning_twice(), [waiver("panel", 0, 9), waiver("spin-1", 500)])
  expect report.flashes.map(flash => flash.element) == ["spin-1"]
  expect report.waivers.map(used => used.flashes) == [1, 0]
}

test "flashes are waived in order of their starts, and not their ends" {
  recording = record_wide([
    frame(0, [panel]),
    frame(10, [panel, spinner("long")]),
    frame(20, [panel, spinner("long"), spinner("short")]),
    frame(30, [panel, spinner("long")]),
    frame(40, [panel]),
  ])

  report = audit_with(recording, [waiver("panel", 0, 1)])
  expect report.waived_flashes.map(flash => flash.element) == ["long"]
}

test "a flash goes by the last frame that lists its element, up to its end" {
  ids = ["first", "second", "third"]
  boxes = ids.map(id => wide_row(id, 0, 400))
  (first, second, third) = (spinner("a", "first"), spinner("a", "second"), spinner("a", "third"))
  emptied = Element { ..third, rect: Rect(180, 180, 0, 0) }
  (stages, taken) = each(
    // It appears, changes its parent and goes, and is later back inside another.
    ([List<Element>(), [first], [second], [], [third]], [0, 1, 0]),
    // It vanishes, and comes back inside another.
    ([[first], [first], List<Element>(), [second], [third]], [0, 1, 0]),
    // It's still listed as it goes.
    ([List<Element>(), [first], [second], [emptied], [first]], [0, 0, 1]),
  )

  times = [0, 10, 20, 30, 1000]
  recording = record_wide(List.filled_by(5, at => frame(times[at], boxes + stages[at])))
  report = audit_with(recording, ids.map(id => waiver(id, 0, 9)))
  expect report.is_stable() and report.waivers.map(used => Int(used.flashes)) == taken
}

fn pixels_used(report: Report) -> List<Int> { report.waivers.map(used => Int(used.distance)) }

const advert_lines = """
  900 ms: 1 shift disturbed 76000 px, score 0.0267
    cause: ad-7f inserted (90 px)
  """

test "a shift that's caused inside an element is waived, and listed apart in full" {
  expect "{audit(late_advert())}" == advert_lines

  report = audit_with(late_advert(), [waiver("slot", 100, 1), waiver("gone", 50)])
  expect report.waived_shifts == shifts_in(late_advert()) and report.worst_score() == 0.0
  expect json.decode_strict<Report>(json.encode(report)) == report
  expect "{report}" == """
    stable
    waiver slot: 90 of 100 px, 0 of 1 flashes
    waiver gone: 0 of 50 px, 0 of 0 flashes
    """
}

test "a waiver that's short uses nothing" {
  expect "{audit_with(late_advert(), [waiver("slot", 89)])}"
    == "{advert_lines}\nwaiver slot: 0 of 89 px, 0 of 0 flashes"
}

test "a cause doesn't go on to an ancestor's waiver, or to that of what it pushed" {
  waivers = each([waiver("slot", 100), waiver("ad-7f", 10)][..], [waiver("text", 100)][..])
  report = audit_with(late_advert(), copy waivers)
  expect report.episodes == audit(late_advert()).episodes and report.waived_shifts == []
  expect pixels_used(report).all(pixels => pixels == 0)
}

test "a cause that was removed goes by the ancestors that it had" {
  frames = late_advert().frames
  recording = record_wide([frame(0, frames[1].elements), frame(900, frames[0].elements)])
  report = audit_with(recording, [waiver("slot", 90)])
  expect report.is_stable()
  expect report.waived_shifts[0].causes
    == [Cause { element: "ad-7f", change: :removed, distance: 90 }]
}

test "a cause pays for the whole of a jump that's longer than its distance" {
  recording = late_advert(text_top: 270)
  expect shifts_in(recording)[0].causes == shifts_in(late_advert())[0].causes
  expect not audit_with(recording, [waiver("slot", 169)]).is_stable()
  expect audit_with(recording, [waiver("slot", 170)]).is_stable()
}

test "each of a shift's causes needs a waiver" {
  partly = audit_with(advert_and_note(), [waiver("slot", 500)])
  expect partly.episodes == audit(advert_and_note()).episodes and pixels_used(partly) == [0]
  expect partly.episodes[0].area == 80000
  expect partly.episodes[0].causes.map(cause => cause.element) == ["ad-7f", "note"]

  wholly = audit_with(advert_and_note(), [waiver("slot", 90), waiver("note", 20)])
  expect wholly.is_stable() and pixels_used(wholly) == [90, 20]
  expect pixels_used(audit_with(advert_and_note(), [waiver("slot", 90), waiver("note", 19)]))
    == [0, 0]
}

test "the first cause alone pays what the causes leave of a jump" {
  report = audit_with(advert_and_note(text_top: 240), [waiver("note", 500), waiver("slot", 500)])
  expect pixels_used(report) == [20, 120]
}

test "a waiver pays for all the causes that it covers together" {
  recording = late_advert(210, slot_height: 110, more: [wide_row("note", 190, 20, "slot")])
  expect not audit_with(recording, [waiver("slot", 109)]).is_stable()
  expect audit_with(recording, [waiver("slot", 110)]).is_stable()
}

test "a cause costs no more than the longest jump" {
  recording = record_wide([
    frame(0, [wide_row("skeleton", 0, 200), wide_row("foot", 200, 100)]),
    frame(900, [wide_row("body", 0, 230), wide_row("foot", 230, 100)]),
  ])

  report = audit_with(recording, [waiver("body", 30)])
  expect report.is_stable() and pixels_used(report) == [30]
  expect report.waived_shifts[0].causes
    == [Cause { element: "body", change: :inserted, distance: 230 }]
}

test "shifts are waived in order of time, and episodes are made from the rest" {
  expect audit(taking_turns()).episodes.map(episode => episode.shifts.size) == [5]

  report = audit_with(taking_turns(), [waiver("b", 50)])
  expect report.waived_shifts.map(shift => shift.at) == [1500, 2300]
  expect "{report}" == """
    900 ms: 1 shift disturbed 44000 px, score 0.0017
      cause: a moved (10 px)
    2100-2200 ms: 2 shifts disturbed 96000 px, score 0.0078
      cause: b moved (30 px)
      cause: a moved (10 px)
    waiver b: 50 of 50 px, 0 of 0 flashes
    """
}

test "a wrong press is never waived" {
  var recording = late_advert()
  recording.inputs = [Input { at: 1000, press: Point { x: 50, y: 150 } }]
  for edit each in recording.frames {
    for edit element in each.elements { element.is_pressable = element.id == "text" }
  }

  report = audit_with(recording, [waiver("slot", 90)])
  expect report.waived_shifts.size == 1 and not report.is_stable()
  expect "{report}" == """
    1000 ms: a press meant for text hit nothing (moved)
    waiver slot: 90 of 90 px, 0 of 0 flashes
    """
}

test "a response stays a response, and uses nothing" {
  report = audit_with(advert_after_key(), [waiver("slot", 90)])
  expect report.responses.size == 1 and report.waived_shifts == [] and pixels_used(report) == [0]
}

test "waiving an episode's first shift can start it later, so that it scores worse" {
  tops = [(0, 0, 400), (10, 1, 400), (20, 1, 450), (30, 1, 400)]
  recording =
    record_wide(tops.map(((at, a, b)) => frame(at, [wide_row("a", a, 9), wide_row("b", b, 99)])))
  options = Options { episode_limit: 20 }
  waived = audit(recording, Options { ..options, waivers: [waiver("a", 1)] })
  expect waived.worst_score() > audit(recording, options).worst_score()
}
