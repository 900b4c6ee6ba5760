// What eased, steady and free animations excuse, and what they don't.

import stability { Animation, Element, Offset, Pace, Placement, Recording, Rect, audit }
import ./support/helpers { card_jumps, frame, jumps_in, record, record_wide, row, slide, wide_row }

test "an eased animation may go at any speed" {
  expect card_jumps([0, 1, 70, 70, 100], [slide(0, 40, 100)]) == []
  expect card_jumps([100, 0, 0], [slide(0, 20, -100)]) == []
}

test "an eased animation excuses its distance once, in its direction and in its time" {
  expect card_jumps([0, 60, 120], [slide(0, 20, 100)]) == [(20, 20)]
  expect card_jumps([50, 45], [slide(0, 20, 100)]) == [(10, -5)]
  expect card_jumps([0, 1, 3, 6], [slide(10, 20, 100)]) == [(10, 1), (30, 3)]
}

test "rounding errors don't add up against an eased animation, or stretch it" {
  down = [slide(0, 60, 50)]
  expect card_jumps([0, 1, 0, 1, 0, 1, 51], down, tolerance: 1) == []
  expect card_jumps([0, 1, 0, 1, 0, 1, 52], down, tolerance: 1) == [(60, 2)]
  expect card_jumps([0, 1, 2, 3, 4, 5, 52], down, tolerance: 1) == [(60, 2)]
  expect card_jumps([9, 8, 7, 6, 5, 4, 56], down, tolerance: 1) == [(20, -2), (40, -2), (60, 2)]

  up = [slide(0, 60, -50)]
  expect card_jumps([60, 59, 60, 59, 60, 59, 9], up, tolerance: 1) == []
  expect card_jumps([60, 59, 60, 59, 60, 59, 8], up, tolerance: 1) == [(60, -2)]
}

test "rounding errors don't add up when one is undone during a free animation, or out of sight" {
  shake = slide(10, 20, 0, :free)
  expect card_jumps([0, 1, 0, 51], [slide(0, 30, 50), shake], tolerance: 1) == []

  frames =
    [(0, 0), (10, 1), (30, 0), (40, 51)].map(((at, top)) => frame(at, [row("card", top, 20)]))
  blinking = record(frames[..2] + [frame(20, [])] + frames[2..], [slide(0, 40, 50)])
  expect jumps_in(blinking, tolerance: 1) == []
}

test "rounding errors don't add up when one is undone during a shorter animation" {
  expect card_jumps([0, 1, 10, 61], [slide(0, 30, 50), slide(10, 20, 10)], tolerance: 1) == []
}

test "a steady animation may round either way, but has to keep its speed" {
  expect card_jumps([0, each(33, 34), each(66, 67), 100], [slide(0, 30, 100, :steady)]) == []
  expect card_jumps([100, each(66, 67), each(33, 34), 0], [slide(0, 30, -100, :steady)]) == []
  expect card_jumps([0, 60, 110], [slide(0, 20, 100, :steady)]) == [(10, 10)]
}

test "a steady animation can be as long and as far as the types allow" {
  far = 1_000_000_000
  frames = [frame(0, [row("card", 0, 20)]), frame(1 << 52, [row("card", far / 2, 20)])]
  expect jumps_in(record(frames, [slide(0, 1 << 53, far, :steady)])) == []
}

test "a free animation may go anywhere until it ends" {
  expect card_jumps([50, 150, 0, 7], [slide(0, 20, 0, :free)]) == [(30, 7)]
}

test "a free animation frees the descendants too, and nothing else" {
  frames = [
    frame(0, [
      row("card", 40, 20),
      row("text", 45, 9, "card"),
      row("icon", 45, 4, "text"),
      row("next", 90, 9),
    ]),
    frame(10, [
      row("card", 30, 40),
      row("text", 40, 18, "card"),
      row("icon", 42, 8, "text"),
      row("next", 93, 9),
    ]),
  ]

  expect jumps_in(record(frames, [slide(0, 10, 0, :free)])) == [(10, "next", 0, 3)]
}

test "an animation that takes no time excuses the next frame" {
  at = each(5, 10)
  pace = each(Pace.eased, Pace.steady)
  expect card_jumps([0, 30, 60], [slide(at, at, 30, pace)]) == [(20, 30)]
}

test "animations add up, and the one that ends first is used first" {
  expect card_jumps([0, 30, 80], [slide(0, 20, 50), slide(0, 10, 30)]) == []
  expect card_jumps([0, 120, 100], [slide(0, 20, 120), slide(0, 20, -20)]) == []
  expect card_jumps([0, 15, 31], [slide(0, 20, 10), slide(0, 20, 20, :steady)]) == [(20, 1)]
}

test "a move that's too long for one eased animation uses up the next" {
  expect card_jumps([0, 50, 90], [slide(0, 20, 30), slide(0, 20, 50)]) == [(20, 10)]
}

test "staying still during a scroll uses up none of an eased animation" {
  frames = [(0, 0, 0), (10, 0, 20), (20, 50, 20)].map(
    ((at, top, scroll)) => frame(at, [row("card", top, 20)], scroll)
  )
  expect jumps_in(record(frames, [slide(0, 20, 50)])) == []
}

test "a fixed element that can't have gone with the page uses up all that it moved" {
  frames = [(0, 0, 30), (10, 20, 0), (20, 60, 0)].map(((at, top, scroll)) => {
    frame(at, [Element { ..row("card", top, 20), placement: :fixed }], scroll)
  })

  expect jumps_in(record(frames, [slide(0, 20, 50)])) == [(20, "card", 0, 10)]
}

test "a parent's push that an eased animation could have made is reported for the child too" {
  (height, expected) = each((50, 2), (0, 1))
  frames = [(0, 0), (10, 40)].map(((at, top)) => {
    frame(at, [row("anchor", top, height), row("card", top, 20, "anchor")])
  })

  jumps = jumps_in(record(frames, [slide(0, 20, 100)]))
  expect jumps.size == expected and jumps.last() == (10, "card", 0, 40)
}

// The card ends up 200 pixels lower, in a wrapper that has no height.
fn lowered_card(wrapper_moved: Int, pace: Pace) -> Recording {
  frames = [(1000, 0, 20), (1100, wrapper_moved, 220)].map(((at, wrap, card)) => frame(at, [
    wide_row("wrap", wrap, 0),
    Element { id: "card", rect: Rect(100, card, 200, 200), parent: "wrap" },
  ]))

  record_wide(frames, [Animation { element: "card", start: 1000, end: 1200, dy: 300, pace }])
}

test "an animation explains a move inside the parent, and never the parent's jump" {
  pace = each(Pace.free, Pace.eased)
  report = audit(lowered_card(wrapper_moved: 200, pace))
  expect "{report}"
    == "1100 ms: 1 shift disturbed 80000 px, score 0.0625\n  cause: wrap moved (200 px)"
  expect report.episodes[0].shifts[0].jumps.map(jump => (jump.element, jump.by, jump.is_carried))
    == [("card", Offset { y: 200 }, true)]
  expect audit(lowered_card(wrapper_moved: 0, pace)).is_stable()
}

// The page scrolls, and the card's empty parent is pushed down by 30 pixels.
fn jumps_in_pushed(placement: Placement, pace: Pace, scroll: Int, moved: Int) -> List<Int> {
  frames = [(0, 0, 0, 0), (10, scroll, 30 - scroll, moved)].map(((at, y, top, lower)) => {
    frame(
      at,
      [row("anchor", top, 0), Element { ..row("card", 50 + lower, 20, "anchor"), placement }],
      y,
    )
  })

  jumps_in(record(frames, [slide(0, 20, 100, pace)])).map(jump => jump.3)
}

test "an animated element that stays still, or may have stuck, isn't carried by its parent's jump" {
  pace = each(Pace.free, Pace.eased)
  expect jumps_in_pushed(:in_flow, pace, scroll: 40, moved: 0) == []
  expect jumps_in_pushed(:sticky, pace, scroll: 40, moved: 5) == []
  expect jumps_in_pushed(:in_flow, pace, scroll: 40, moved: 5) == [30]
  expect jumps_in_pushed(:sticky, pace, scroll: 10, moved: 25) == [30]
}

test "an animation takes the descendants along, but doesn't let them wander" {
  frames = [
    frame(0, [row("card", 0, 50), row("text", 0, 9, "card"), row("icon", 10, 9, "card")]),
    frame(10, [row("card", 40, 50), row("text", 40, 9, "card"), row("icon", 55, 9, "card")]),
  ]

  expect jumps_in(record(frames, [slide(0, 20, 100)])) == [(10, "icon", 0, 5)]
}

test "an animation and a scroll are both subtracted" {
  (placement, top) = each((Placement.in_flow, 70), (Placement.fixed, 120))
  frames = [
    frame(0, [Element { ..row("card", 100, 20), placement }]),
    frame(10, [Element { ..row("card", top, 20), placement }], scroll: 50),
  ]

  expect jumps_in(record(frames, [slide(0, 10, 20, :steady)])) == []
}

// Its first 10 pixels would also fit its own animation, which hasn't begun to move it.
test "a fixed element that goes along with its parent keeps all of its own animation" {
  frames = [(0, 0, 0), (10, 10, 10), (20, 10, 60)].map(((at, sheet, card)) => frame(at, [
    row("sheet", sheet, 100),
    Element { ..row("card", card, 20, "sheet"), placement: :fixed },
  ]))

  sheet_slide = Animation { ..slide(0, 10, 10), element: "sheet" }
  expect jumps_in(record(frames, [sheet_slide, slide(0, 20, 50)])) == []
  expect jumps_in(record(frames, [sheet_slide, slide(0, 20, 45)])) == [(20, "card", 0, 5)]
}

test "an animation can't end before it starts" {
  expect audit(record([], [slide(5, 4, 0)])) fails :animation_ends_before_start("card", 5, 4)
}
