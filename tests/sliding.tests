// An eased or steady animation excuses its distance, and no more, however that's spread or hidden.

import stability { Animation, Frame, Options, Pace, Point, Recording }
import ./helpers { frame, record_wide, shifts_in, wide_row }

fn slide(start: Int, end: Int, dy: Int, pace: Pace = :eased) -> Animation {
  Animation { element: "card", start, end, dy, pace }
}

// The time and the distance of each of the card's jumps.
fn jumps_in(recording: Recording, tolerance: Int) -> List<(Int, Int)> {
  shifts_in(recording, Options { tolerance }).flat_map(shift => {
    shift.jumps.filter(jump => jump.element == "card").map(jump => (shift.at, jump.by.y))
  })
}

// The text is at its place on the page, and the card at a place on the screen.
fn beside_text(at: Int, scroll: Int, card: Int) -> Frame {
  frame(at, [wide_row("text", 400 - scroll, 60), wide_row("card", card, 60)], scroll)
}

test "a slide is used up while a scroll hides it, if a sibling went with the scroll" {
  (scroll, top) = each((39, 101), (40, 100))
  frames = [
    beside_text(0, 0, 100),
    beside_text(50, scroll, top),
    beside_text(100, scroll, top + 30),
  ]
  recording = record_wide(frames, [slide(0, 200, 40)])
  expect jumps_in(recording, tolerance: 1) == [(100, 30)]
  expect shifts_in(recording, Options { tolerance: 1 }).map(shift => shift.area) == [36000]
}

test "and while the browser scrolls to keep its siblings in place" {
  scroll = each(-300, 300)
  frames = [(0, 0, 100), (50, scroll, 140), (100, scroll, 170)].map(((at, y, top)) => Frame {
    ..beside_text(at, 0, top),
    scroll: Point { y },
  })

  expect jumps_in(record_wide(frames, [slide(0, 200, 40)]), tolerance: 1) == [(100, 30)]
}
