// Recordings with known problems, for the tests of waivers and of drafts.

import stability { Element, Input, Recording, Rect }
import ./helpers { frame, record_wide, wide_row }

pub fn spinner(id: Str, take parent: Text? = "panel") -> Element {
  Element { id, rect: Rect(180, 180, 40, 40), parent }
}

pub const panel = wide_row("panel", 0, 400)

pub fn spinning_twice() -> Recording {
  record_wide([
    frame(0, [panel]),
    frame(100, [panel, spinner("spin-1")]),
    frame(200, [panel]),
    frame(1000, [panel, spinner("spin-2")]),
    frame(1100, [panel]),
  ])
}

// An advert fills its slot at 900 ms, and pushes the text down.
pub fn late_advert(
  text_top: Int = 190,
  slot_height: Int = 90,
  take more: List<Element> = [],
) -> Recording {
  advert = [wide_row("slot", 100, slot_height), wide_row("ad-7f", 100, 90, "slot")]
  record_wide([
    frame(0, [wide_row("slot", 100, 0), wide_row("text", 100, 100)]),
    frame(900, advert + more + [wide_row("text", text_top, 100)]),
  ])
}

pub fn advert_and_note(text_top: Int = 210) -> Recording {
  late_advert(text_top, more: [wide_row("note", 190, 20)])
}

pub fn advert_after_key() -> Recording {
  Recording { ..late_advert(), inputs: [Input { at: 800 }] }
}

pub fn taking_turns() -> Recording {
  tops = [
    (0, 0, 400),
    (900, 10, 400),
    (1500, 10, 430),
    (2100, 20, 430),
    (2200, 20, 460),
    (2300, 20, 480),
  ]
  record_wide(tops.map(((at, a, b)) => frame(at, [wide_row("a", a, 100), wide_row("b", b, 100)])))
}
