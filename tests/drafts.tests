// A list of waivers is drafted from one recording.

import stability { DuplicateWaiver, Options, Recording, Waiver, draft_waivers }
import ./support/helpers { frame, record_wide, waiver, wide_row }
import ./support/problems {
  advert_after_key, advert_and_note, late_advert, panel, spinner, spinning_twice, taking_turns,
}

fn draft_with(recording: Recording, take waivers: List<Waiver>) -> List<Waiver> {
  draft_waivers(recording, Options { waivers })
}

test "a draft gives each cause and flash just what it uses" {
  expect draft_waivers(advert_and_note()) == [waiver("ad-7f", 90), waiver("note", 20)]
  expect draft_waivers(taking_turns()) == [waiver("a", 20), waiver("b", 80)]
  expect draft_waivers(spinning_twice()) == [waiver("spin-1", 0, 1), waiver("spin-2", 0, 1)]
}

test "a draft keeps the ids that it's given, whatever their limits, unless they'd use nothing" {
  expect draft_with(advert_and_note(), [waiver("slot", 0), waiver("gone", 50)])
    == [waiver("note", 20), waiver("slot", 90)]
  expect draft_with(spinning_twice(), [waiver("panel", 0)]) == [waiver("panel", 0, 2)]
}

test "a draft leaves responses aside, by the options that it's given" {
  expect draft_with(advert_after_key(), [waiver("slot", 90)]) == []
  expect draft_waivers(advert_after_key()) == []
  expect draft_waivers(advert_after_key(), Options { response_time: 99 }) == [waiver("ad-7f", 90)]
}

test "an element that a draft adds takes what a given waiver would have covered at another time" {
  recording = record_wide([
    frame(0, [panel, wide_row("a", 0, 9, "panel")]),
    frame(10, [panel, wide_row("a", 5, 9, "panel")]),
    frame(20, [panel, wide_row("a", 25, 9)]),
  ])

  expect draft_with(recording, [waiver("panel", 0)]) == [waiver("a", 25)]
}

test "a draft adds an element even inside another that it adds" {
  recording = record_wide([
    frame(0, [panel]),
    frame(10, [wide_row("panel", 30, 400)]),
    frame(20, [wide_row("panel", 30, 400), spinner("Spin")]),
    frame(30, [wide_row("panel", 30, 400)]),
  ])

  expect draft_waivers(recording) == [waiver("Spin", 0, 1), waiver("panel", 30)]
}

test "a draft refuses what an audit refuses" {
  expect draft_with(late_advert(), [waiver("slot", 90), waiver("slot", 10)]) fails DuplicateWaiver {
    element: "slot",
  }

  expect draft_waivers(record_wide([frame(9, []), frame(0, [])])) fails :frame_out_of_order(0, 9)
}
