// One list of waivers is drafted from several loads of a page.

import stability {
  DuplicateWaiver, Element, Input, Options, Recording, Rect, RefusedRecording, Viewport, Waiver,
  audit, draft_waivers, draft_waivers_for_all,
}
import ./support/helpers { frame, record_wide, waiver, wide_row }

fn draft_all_with(recordings: [Recording], take waivers: List<Waiver>) -> List<Waiver> {
  draft_waivers_for_all(recordings, Options { waivers })
}

// An advert fills its slot at 900 ms, and pushes the text down.
fn load(advert: Str, height: Int) -> Recording {
  filled = [wide_row("slot", 100, height), wide_row(advert, 100, height, "slot")]
  record_wide([
    frame(0, [wide_row("slot", 100, 0), wide_row("text", 100, 100)]),
    frame(900, filled + [wide_row("text", 100 + height, 100)]),
  ])
}

const load_a = load("ad-a", 50)
const load_b = load("ad-b", 250)
const load_c = load("ad-c", 90)

test "a given id gets the most that one load needs, whatever its limit was" {
  expect draft_all_with([load_a, load_b, load_c], [waiver("slot", 0)]) == [waiver("slot", 250)]
  expect draft_all_with([load_c, load_b, load_b, load_a], [waiver("slot", 999), waiver("gone", 50)])
    == [waiver("slot", 250)]
  expect draft_all_with([load_c], [waiver("slot", 0)]) == [waiver("slot", 90)]
}

test "each load's missing ids are added, and all are sorted" {
  expect draft_waivers_for_all([load_c, load_a, load_b])
    == [waiver("ad-a", 50), waiver("ad-b", 250), waiver("ad-c", 90)]
}

test "the most pixels and the most flashes may come from different loads" {
  loaded = load_a.frames[1].elements
  spinner = Element { id: "spin", rect: Rect(180, 110, 20, 20), parent: "slot" }
  load_d = record_wide(load_a.frames + [frame(1000, loaded + [spinner]), frame(1100, loaded)])
  expect draft_all_with([load_b, load_d], [waiver("slot", 0)]) == [waiver("slot", 250, 1)]
  expect draft_all_with([load_d, load_b, load_d], [waiver("slot", 0)]) == [waiver("slot", 250, 1)]
}

// Each triple is a frame's time, and the tops of a and b.
fn two_rows(tops: [(Int, Int, Int)]) -> Recording {
  record_wide(tops.map(((at, a, b)) => frame(at, [wide_row("a", a, 100), wide_row("b", b, 100)])))
}

test "pixels add up within a recording and not across them, and viewports may differ" {
  first = two_rows([(0, 0, 400), (900, 10, 400), (3000, 20, 400)])
  second = Recording {
    ..two_rows([(0, 0, 400), (900, 15, 400), (3000, 15, 430)]),
    viewport: Viewport { width: 1200, height: 900 },
  }

  expect draft_waivers_for_all([first, second]) == [waiver("a", 20), waiver("b", 30)]
}

test "a response needs nothing, by the options that are given" {
  loads = [Recording { ..load_b, inputs: [Input { at: 800 }] }, load_c]
  expect draft_all_with(loads, [waiver("slot", 0)]) == [waiver("slot", 90)]
  expect draft_waivers_for_all(loads, Options { response_time: 99, waivers: [waiver("slot", 0)] })
    == [waiver("slot", 250)]
}

test "no recordings give an empty list" { expect draft_all_with([], [waiver("slot", 90)]) == [] }

// Merging each recording's own draft would give panel 30 and a 5, and the first would then fail.
test "an element that's added for one recording takes its own causes in the others" {
  panel = wide_row("panel", 0, 400)
  inside = record_wide([
    frame(0, [panel, wide_row("a", 0, 9, "panel")]),
    frame(900, [panel, wide_row("a", 30, 9, "panel")]),
  ])

  outside = record_wide([frame(0, [wide_row("a", 0, 9)]), frame(900, [wide_row("a", 5, 9)])])
  expect draft_waivers(inside, Options { waivers: [waiver("panel", 0)] }) == [waiver("panel", 30)]

  waivers = draft_all_with(each([inside, outside], [outside, inside]), [waiver("panel", 0)])
  expect waivers == [waiver("a", 30)]
  expect audit(each(inside, outside), Options { waivers }).is_stable()
}

test "an element that's added for one recording doesn't stand in for those inside it in another" {
  (panel, pushed) = (wide_row("panel", 0, 400), wide_row("panel", 7, 400))
  outer = record_wide([frame(0, [panel]), frame(900, [pushed])])
  inner = record_wide([
    frame(0, [panel, wide_row("a", 0, 9, "panel")]),
    frame(900, [panel, wide_row("a", 30, 9, "panel")]),
  ])

  expect draft_waivers_for_all(each([outer, inner], [inner, outer]))
    == [waiver("a", 30), waiver("panel", 7)]
}

fn with_two_faults() -> List<Recording> {
  var text_twice = load_a
  text_twice.frames[1].elements.push(wide_row("text", 0, 9))
  [load_a, text_twice, record_wide([frame(0, []), frame(0, [])])]
}

test "the first recording that contradicts itself is refused, by its number" {
  refusal = RefusedRecording { number: 2, reason: :duplicate_id(900, "text") }
  expect draft_waivers_for_all(with_two_faults()) fails RefusedRecording {
    number: 2,
    reason: :duplicate_id(900, "text"),
  }

  expect "{refusal}" == "recording 2: the frame at 900 ms lists text twice"
  expect draft_waivers_for_all(with_two_faults()[2..]) fails RefusedRecording {
    number: 1,
    reason: :frame_out_of_order(0, 0),
  }
}

test "a list that names an element twice is refused first, even with no recordings" {
  expect draft_all_with(with_two_faults()[..each(0, 3)], [
    waiver("slot", 90),
    waiver("slot", 10),
  ]) fails DuplicateWaiver { element: "slot" }
}
