// Audits large recordings of several shapes, checks the answers and prints how long each took.

import stability {
  Animation, Element, Frame, Input, Options, Point, Recording, Rect, Report, Viewport, Waiver,
  audit, draft_waivers, draft_waivers_for_all,
}

const screen = Viewport { width: 2000, height: 1000 }

data WrongAnswer { recording: Text }

fn main() {
  check("600 frames of 2,000 scrolling rows", scrolling_feed(), report => report.is_stable())
  check("600 frames of 2,000 unfolding rows", unfolding_list(), report => report.is_stable())
  check("600 frames of a window of 2,000 rows", windowed_list(), report => report.is_stable())
  check("600 frames of 2,000 rows in a wrapper", wrapped_list(), report => report.is_stable())
  check("100,000 nested feeds that load above", deep_feeds(), report => {
    report.episodes[0].area == 2000 * 20 and report.wrong_presses.size == 1
  })

  check("600 frames of 2,000 creeping rows", creeping_rows(), report => {
    report.episodes.sum(episode => episode.shifts.size) == 5
  })

  check("300 frames of 2,000 shaking cells", shaking_grid(), report => {
    report.episodes.size == 1 and report.episodes[0].area == 2000 * 1000
  })

  check("100,000 nested boxes", deep_tree(), report => {
    causes = report.episodes[0].causes
    causes.size == 1 and causes[0].element == "99999"
  })

  check("20,000 words that all get wider", widening_words(), report => {
    report.episodes[0].causes.all(cause => cause.change == :resized)
  })

  check_draft("600 frames of 2,000 flashing adverts", flashing_adverts(), ["slot"], 1)
  check_draft("the same, with a waiver for each", flashing_adverts(), [], 300 * 2000)
  check_draft("300 frames of 2,000 shaking cells", shaking_grid(), [], 1)
  check_draft("100,000 nested boxes", deep_tree(), ["0"], 1)

  loads = List.filled_by(100_000, late_advert)
  check_shared_draft("100,000 loads of one slot", loads, ["slot"], 1)
  check_shared_draft("the same, with a waiver for each advert", loads, [], 100_000)
  check_shared_draft(
    "3 times 600 frames of 2,000 flashing adverts",
    List.filled(3, flashing_adverts()),
    [],
    300 * 2000,
  )
}

fn check(name: Str, recording: Recording, is_right: fn(Report) -> Bool) {
  start = Clock.monotonic()
  report = audit(recording)
  Console.print("{name}: {Clock.monotonic() - start}")
  if not is_right(report) { fail WrongAnswer { recording: name } }
}

// Drafts waivers from some ids, and expects that many of them to make the recording stable.
fn check_draft(name: Str, recording: Recording, ids: [Str], count: Int) {
  start = Clock.monotonic()
  waivers = draft_waivers(recording, Options { waivers: ids.map(element => Waiver { element }) })
  drafted = Clock.monotonic()
  report = audit(recording, Options { waivers })
  Console.print("{name}: {drafted - start} to draft, {Clock.monotonic() - drafted} to waive")
  if not report.is_stable() or report.waivers.size != count { fail WrongAnswer { recording: name } }
}

// The same for several recordings, of which it audits the last.
fn check_shared_draft(name: Str, recordings: [Recording], ids: [Str], count: Int) {
  start = Clock.monotonic()
  options = Options { waivers: ids.map(element => Waiver { element }) }
  waivers = draft_waivers_for_all(recordings, options)
  Console.print("{name}: {Clock.monotonic() - start} to draft")
  report = audit(recordings[recordings.size - 1], Options { waivers })
  if not report.is_stable() or report.waivers.size != count { fail WrongAnswer { recording: name } }
}

// Each load's advert has an id of its own, and pushes the text down by its height.
fn late_advert(load: Int) -> Recording {
  height = 1 + load % 500
  frames = [
    Frame {
      at: 0,
      elements: [
        Element { id: "slot", rect: Rect(0, 0, 2000, 0) },
        Element { id: "text", rect: Rect(0, 0, 2000, 100) },
      ],
    },
    Frame {
      at: 900,
      elements: [
        Element { id: "slot", rect: Rect(0, 0, 2000, height) },
        Element { id: "ad {load}", rect: Rect(0, 0, 2000, height), parent: "slot" },
        Element { id: "text", rect: Rect(0, height, 2000, 100) },
      ],
    },
  ]

  Recording { viewport: screen, frames }
}

// Every other frame fills a slot with adverts whose ids are all new.
fn flashing_adverts() -> Recording {
  frames = List.filled_by(601, tick => {
    slot = Element { id: "slot", rect: Rect(0, 0, 2000, 1000) }
    adverts = List.filled_by(tick % 2 * 2000, column => {
      Element { id: "ad {tick} {column}", rect: Rect(column, 0, 1, 20), parent: "slot" }
    })

    Frame { at: tick * 16, elements: [slot] + adverts }
  })

  Recording { viewport: screen, frames }
}

fn scrolling_feed() -> Recording {
  frames = List.filled_by(600, tick => Frame {
    at: tick * 16,
    scroll: Point { y: tick * 7 },
    elements: List.filled_by(2000, row => {
      Element { id: "row {row}", rect: Rect(0, row * 20 - tick * 7, 2000, 20), is_pressable: true }
    }),
  })

  inputs = List.filled_by(50, index => Input { at: index * 190, press: Point { x: 9, y: 500 } })
  Recording { viewport: screen, frames, inputs }
}

// Each frame drops a row above the screen and adds one just below it, and the screen is pressed
// 1,000 times near its bottom edge.
fn windowed_list() -> Recording {
  frames = List.filled_by(600, tick => {
    feed = Element { id: "feed", rect: Rect(0, -tick * 20, 2000, 99_000), is_pressable: true }
    rows = List.filled_by(2000, slot => {
      rect = Rect(0, (slot - 1949) * 20, 2000, 20)
      Element { id: "row {tick + slot}", rect, parent: "feed", is_pressable: true }
    })

    Frame { at: tick * 16, scroll: Point { y: tick * 20 }, elements: [feed] + rows }
  })

  inputs = List.filled_by(1000, index => Input { at: index * 9, press: Point { x: 9, y: 900 } })
  Recording { viewport: screen, frames, inputs }
}

// The wrapper moves to its first row, which is dropped in most frames.
fn wrapped_list() -> Recording {
  frames = List.filled_by(600, tick => {
    (scroll, first) = (20_000 + tick * 17, tick * 17 / 20)
    wrapper = Element { id: "rows", rect: Rect(0, first * 20 - scroll, 2000, 40_000), clips: true }
    rows = List.filled_by(2000, slot => {
      rect = Rect(0, (first + slot) * 20 - scroll, 2000, 20)
      Element { id: "row {first + slot}", rect, parent: "rows", is_pressable: true }
    })

    Frame { at: tick * 16, scroll: Point { y: scroll }, elements: [wrapper] + rows }
  })

  inputs = List.filled_by(50, index => Input { at: index * 190, press: Point { x: 9, y: 500 } })
  Recording { viewport: screen, frames, inputs }
}

// Each feed clips, and gains a pixel above the screen. A button in the last jumps off the screen.
fn deep_feeds() -> Recording {
  frames = List.filled_by(2, tick => {
    feeds = List.filled_by(100_000, depth => {
      parent: Text? = if depth == 0 { none } else { "{depth - 1}" }
      above = tick * (100_000 - depth)
      Element { id: "{depth}", rect: Rect(0, -above, 2000, above + 1000), parent, clips: true }
    })

    story = Element { id: "story", rect: Rect(0, 0, 2000, 500), parent: "99999" }
    buy = Element {
      ..story,
      id: "buy",
      rect: Rect(0, 980 + tick * 60, 2000, 20),
      is_pressable: true,
    }

    Frame { at: tick * 900, scroll: Point { y: tick * 100_000 }, elements: feeds + [story, buy] }
  })

  Recording {
    viewport: screen,
    frames,
    inputs: [Input { at: 1000, press: Point { x: 9, y: 990 } }],
  }
}

// Each has a slow slide of its own, and goes a pixel a frame, which is 5 too far in the end.
fn creeping_rows() -> Recording {
  frames = List.filled_by(600, tick => Frame {
    at: tick * 16,
    elements: List.filled_by(2000, row => Element {
      id: "row {row}",
      rect: Rect(row, tick, 1, 20),
    }),
  })

  animations = List.filled_by(2000, row => Animation {
    element: "row {row}",
    start: 0,
    end: 600 * 16,
    dy: 594,
  })

  Recording { viewport: screen, frames, animations }
}

// Every row starts empty and grows in every frame, under one free animation of the list.
fn unfolding_list() -> Recording {
  frames = List.filled_by(600, tick => {
    list = Element { id: "list", rect: Rect(0, 0, 2000, 2000 * tick), clips: true }
    rows = List.filled_by(2000, row => {
      rect = Rect(0, row * tick, 2000, tick)
      Element { id: "row {row}", rect, parent: "list", is_pressable: true }
    })

    Frame { at: tick * 16, elements: [list] + rows }
  })

  inputs = List.filled_by(50, index => Input { at: index * 190, press: Point { x: 9, y: 500 } })
  animation = Animation { element: "list", start: 0, end: 600 * 16, pace: :free }
  Recording { viewport: screen, frames, inputs, animations: [animation] }
}

// No two cells of a column line up, so there's an edge at nearly every pixel.
fn shaking_grid() -> Recording {
  frames = List.filled_by(300, tick => Frame {
    at: tick * 16,
    elements: List.filled_by(2000, cell => {
      row = cell / 50
      Element { id: "cell {cell}", rect: Rect(cell % 50 * 40 + row - tick % 41, row * 25, 40, 25) }
    }),
  })

  Recording { viewport: screen, frames }
}

// The innermost box grows, and so does each one around it, which pushes a footer down.
fn deep_tree() -> Recording {
  frames = List.filled_by(2, tick => {
    height = 100 + tick * 50
    boxes = List.filled_by(100_000, depth => {
      parent: Text? = if depth == 0 { none } else { "{depth - 1}" }
      Element { id: "{depth}", rect: Rect(0, 0, 2000, height), parent }
    })

    Frame { at: tick, elements: boxes + [Element { id: "footer", rect: Rect(0, height, 2000, 9) }] }
  })

  Recording { viewport: screen, frames }
}

// They're all siblings and all in view, so each is a suspect for each other's jump.
fn widening_words() -> Recording {
  frames = List.filled_by(2, tick => Frame {
    at: tick,
    elements: List.filled_by(20_000, word => {
      width = 9 + tick
      Element { id: "word {word}", rect: Rect(word % 200 * width, word / 200 * 10, width, 10) }
    }),
  })

  Recording { viewport: screen, frames }
}
