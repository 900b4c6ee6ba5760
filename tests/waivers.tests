// Known problems are waived, and all others still count.

import json
import stability { DuplicateWaiver, Options, Recording, Report, Waiver, audit }
import ./helpers { frame, record_wide }

fn waiver(element: Str, distance: Int, flashes: Int = 0) -> Waiver {
  Waiver { element, distance, flashes }
}

fn audit_with(recording: Recording, take waivers: List<Waiver>) -> Report {
  audit(recording, Options { waivers })
}

test "the text ends with each waiver in the order given, even if there are no frames" {
  recording = record_wide([frame(0, []), frame(9, [])][..each(0..3)])
  expect "{audit_with(recording, [waiver("slot", 100, 1), waiver("gone", 50)])}" == """
    stable
    waiver slot: 0 of 100 px, 0 of 1 flashes
    waiver gone: 0 of 50 px, 0 of 0 flashes
    """
}

test "a list that names an element twice is refused, even with nothing to audit" {
  waivers = [waiver("slot", 90), waiver("text", 5), waiver("slot", each(10, 90))]
  expect audit_with(record_wide([]), copy waivers) fails DuplicateWaiver { element: "slot" }
  expect audit_with(record_wide([frame(9, []), frame(0, [])]), copy waivers) fails DuplicateWaiver {
    element: "slot",
  }

  expect "{DuplicateWaiver { element: "slot" }}" == "the waivers name slot twice"
}

test "a list is read from JSON, where both limits are 0 by default" {
  text = `[{"element": "a"}, {"element": "b", "distance": 5000000000, "flashes": 2}]`
  expect json.decode_strict<List<Waiver>>(text) == [waiver("a", 0), waiver("b", 5_000_000_000, 2)]
}

test "a list reads back from JSON" (waivers: List<Waiver>) {
  expect json.decode_strict<List<Waiver>>(json.encode(waivers)) == waivers
}

test "a limit that's negative or isn't whole is refused as it's read" {
  text = "[\{\"element\": \"a\", \"{each("distance", "flashes")}\": {each("-1", "1.5")}}]"
  expect json.decode<List<Waiver>>(text) fails json.Error { .. }
}
