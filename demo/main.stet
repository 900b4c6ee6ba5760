import cli
import io
import json
import stability {
  Animation, Element, Frame, Input, Options, Point, Recording, Rect, RefusedRecording, Viewport,
  Waiver, audit, draft_waivers_for_all,
}

// Audits a recording in a JSON file, or else a made-up shop page that loads badly. Exits with 1 if
// the screen isn't stable. With --draft, it takes several recordings and saves one list for all.
data Arguments {
  recordings: List<cli.File>,
  waivers: cli.File?,  // waive the problems in this JSON list
  draft: cli.File?,    // don't audit, but save a list that waives every shift and flash
}

Arguments is cli.Cli { recordings as "RECORDING" }

data BadFile { name: Text, reason: Text }

BadFile is Shown {
  fn text(self) -> Text { "{@name}: {@reason}" }
}

fn main() -> u8 {
  // No file is changed unless it has been found fit to replace.
  claim before io.save(path, _, _) {
    any check_replaceable(file) returned _ { file.path() == path }
  }

  claim never uses files except [files.read, io.save]

  arguments = cli.read<Arguments>("demo") catch e { return cli.report(e) }
  if arguments.draft is some(file) {
    if arguments.recordings.is_empty() {
      return cli.report(cli.invalid("demo", "--draft needs a recording"))
    }

    list = json.pretty(json.encode(draft(arguments)))
    check_replaceable(file)
    io.save(file.path(), "{list}\n")
    return 0
  }

  // As a `where` on Arguments, this would stop `stet needs` seeing that only --draft is written.
  if arguments.recordings.size > 1 {
    return cli.report(cli.invalid("demo", "only --draft takes more than one recording"))
  }

  recording = if arguments.recordings.first() is some(file) {
    json.decode_strict<Recording>(io.read(file.path()))
  } else {
    shop_page()
  }

  report = audit(recording, read_options(arguments))
  Console.print("{report}")
  if report.is_stable() { 0 } else { 1 }
}

fn draft(arguments: Arguments) -> List<Waiver> {
  files = arguments.recordings
  var recordings = List<Recording>()
  for file in files {
    recordings.push(json.decode_strict<Recording>(io.read(file.path())) catch json.Error(e) {
      fail BadFile { name: file.text(), reason: "{e}" }
    })
  }

  draft_waivers_for_all(recordings, read_options(arguments)) catch RefusedRecording(e) {
    fail BadFile { name: files[e.number - 1].text(), reason: "{e.reason}" }
  }
}

// Fails unless a file is new, has no bytes or reads as a list of waivers.
fn check_replaceable(file: cli.File) {
  stat = io.stat(file.path()) else return

  // These hold nothing to lose, and reading one would wait.
  if stat.kind is :pipe | :socket | :char_device { return }

  saved = io.read(file.path())
  if saved.is_empty() { return }

  _ = json.decode_strict<List<Waiver>>(saved) catch json.Error(_) {
    fail BadFile { name: file.text(), reason: "isn't a list of waivers, so it wasn't replaced" }
  }
}

fn read_options(arguments: Arguments) -> Options {
  file = arguments.waivers else return Options {}
  Options { waivers: json.decode_strict<List<Waiver>>(io.read(file.path())) }
}

fn shop_page() -> Recording {
  spinner = Element { id: "spinner", rect: Rect(180, 500, 40, 40) }
  banner = Element { id: "banner", rect: Rect(0, 0, 400, 60) }
  Recording {
    viewport: Viewport { width: 400, height: 800 },
    frames: [
      Frame { at: 0, elements: product(top: 0, photo_height: 0) },
      // A spinner flashes, and then the photo loads with no room kept for it.
      Frame { at: 100, elements: product(top: 0, photo_height: 0) + [spinner] },
      Frame { at: 180, elements: product(top: 0, photo_height: 300) },
      // A banner arrives just as the shopper reaches for "save".
      Frame { at: 900, elements: [banner] + product(top: 60, photo_height: 300) },
      // The shopper scrolls, and the product slides as it's meant to. Neither is a shift.
      Frame { at: 3000, scroll: Point { y: 100 }, elements: product(top: -40, photo_height: 300) },
      Frame { at: 4200, scroll: Point { y: 100 }, elements: product(top: 0, photo_height: 300) },
    ],
    inputs: [Input { at: 1020, press: Point { x: 200, y: 390 } }],
    animations: [Animation { element: "product", start: 4000, end: 4200, dy: 40 }],
  }
}

fn product(top: Int, photo_height: Int) -> List<Element> {
  below_photo = top + photo_height
  [
    Element { id: "product", rect: Rect(0, top, 400, photo_height + 120) },
    Element { id: "photo", rect: Rect(0, top, 400, photo_height), parent: "product" },
    button("buy", below_photo + 10),
    button("save", below_photo + 70),
  ]
}

fn button(id: Str, top: Int) -> Element {
  Element { id, rect: Rect(20, top, 360, 40), parent: "product", is_pressable: true }
}
