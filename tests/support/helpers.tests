// Short ways to write recordings, and to read what an audit finds in them.

import stability {
  Animation, Element, Frame, Input, Millis, Options, Pace, Point, Recording, Rect, Report, Shift,
  Viewport, Waiver, audit,
}

// These are for a screen that's 100 pixels wide and 200 high. A row is as wide as the screen.
pub fn row(id: Str, top: Int, height: Int, take parent: Text? = none) -> Element {
  Element { id, rect: Rect(0, top, 100, height), parent }
}

pub fn button(id: Str, top: Int, height: Int = 20, take parent: Text? = none) -> Element {
  Element { ..row(id, top, height, parent), is_pressable: true }
}

pub fn frame(at: Millis, take elements: List<Element>, scroll: Int = 0) -> Frame {
  Frame { at, elements, scroll: Point { y: scroll } }
}

pub fn record(take frames: List<Frame>, take animations: List<Animation> = []) -> Recording {
  Recording { viewport: Viewport { width: 100, height: 200 }, frames, animations }
}

// The same, for a screen that's 400 pixels wide and 800 high.
pub fn wide_row(id: Str, top: Int, height: Int, take parent: Text? = none) -> Element {
  Element { id, rect: Rect(0, top, 400, height), parent }
}

pub fn wide_button(id: Str, top: Int, height: Int, take parent: Text? = none) -> Element {
  Element { ..wide_row(id, top, height, parent), is_pressable: true }
}

pub fn record_wide(take frames: List<Frame>, take animations: List<Animation> = []) -> Recording {
  Recording { viewport: Viewport { width: 400, height: 800 }, frames, animations }
}

pub fn press_at(at: Millis, x: Int, y: Int) -> Input { Input { at, press: Point { x, y } } }

// Returns the whole text of the report on a recording whose only input is a press.
pub fn report_on(take recording: Recording, press: Input, tolerance: Int = 0) -> Text {
  "{audit(Recording { ..recording, inputs: [press] }, Options { tolerance })}"
}

pub fn shifts_in(recording: Recording, options: Options = Options {}) -> List<Shift> {
  audit(recording, options).episodes.flat_map(episode => episode.shifts)
}

// Returns each jump's time and element, and how far it went across and down.
pub fn jumps_in(recording: Recording, tolerance: Int = 0) -> List<(Int, Text, Int, Int)> {
  shifts_in(recording, Options { tolerance }).flat_map(shift => {
    shift.jumps.map(jump => (Int(shift.at), jump.element, jump.by.x, jump.by.y))
  })
}

// An animation that moves the element called `card` up or down.
pub fn slide(start: Int, end: Int, dy: Int, pace: Pace = :eased) -> Animation {
  Animation { element: "card", start, end, dy, pace }
}

// Returns the time and the distance of each jump of a card that's at these tops in turn, 10 ms
// apart.
pub fn card_jumps(
  tops: [Int],
  take animations: List<Animation>,
  tolerance: Int = 0,
) -> List<(Int, Int)> {
  frames = List.filled_by(tops.size, at => frame(10 * at, [wide_row("card", tops[at], 60)]))
  jumps_in(record_wide(frames, animations), tolerance).map(((at, _, _, down)) => (at, down))
}

pub fn waiver(element: Str, distance: Int, flashes: Int = 0) -> Waiver {
  Waiver { element, distance, flashes }
}

// Swaps the two axes of a recording whose animations go nowhere.
pub fn transposed(take recording: Recording) -> Recording {
  var turned = recording
  turned.viewport = Viewport { width: turned.viewport.height, height: turned.viewport.width }
  for edit input in turned.inputs { input.press = input.press.map(point => swapped(point)) }
  for edit shown in turned.frames {
    shown.scroll = swapped(shown.scroll)
    for edit element in shown.elements {
      Rect { x, y, width, height } = element.rect
      element.rect = Rect(y, x, height, width)
      element.scroll = swapped(element.scroll)
    }
  }

  turned
}

fn swapped(point: Point) -> Point { Point { x: point.y, y: point.x } }

pub fn without_causes(take report: Report) -> Report {
  var bare = report
  for edit shift in bare.responses { shift.causes = [] }
  for edit episode in bare.episodes {
    episode.causes = []
    for edit shift in episode.shifts { shift.causes = [] }
  }

  bare
}
