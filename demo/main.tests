import system { FakeDisk, FakeEnv, FakeLog, FakeStdout }

fn run(take arguments: List<Text>) -> (u8, Text) {
  var disk = FakeDisk.new()
  disk.files["calm.json"] = copy `{"viewport": {"width": 9, "height": 9}, "frames": []}`.bytes
  run_on(edit disk, arguments)
}

fn run_on(edit disk: FakeDisk, take arguments: List<Text>) -> (u8, Text) {
  (code, printed, _) = run_logged(edit disk, arguments)
  (code, printed)
}

fn run_logged(edit disk: FakeDisk, take arguments: List<Text>) -> (u8, Text, List<Text>) {
  var stdout = FakeStdout.new(), log = FakeLog.new()
  code = with Console = edit stdout,
      Log = edit log,
      Env = FakeEnv { arguments, trusts_arguments: true },
      Fs, Disk, FileInfo, FileControl = edit disk {
    main()
  }

  (code, stdout.out.utf8_lossy(), log.lines)
}

test "the shop page has each kind of fault" {
  (code, printed) = run([])
  expect code == 1
  expect printed.lines() == [
    "180-900 ms: 2 shifts disturbed 192000 px, score 0.1125",
    "  cause: photo resized (300 px)",
    "  cause: banner inserted (60 px)",
    "100 ms: spinner appeared for 80 ms",
    "1020 ms: a press meant for save hit buy (moved)",
  ]
}

const samples = embed "recordings/"

test "the steps in README.md give what it shows" {
  var disk = FakeDisk.new()
  for (name, contents) in samples { disk.files[name] = copy contents }
  expect run_on(edit disk, ["page.json"])
    == (1, "900 ms: 1 shift disturbed 76000 px, score 0.0267\n  cause: ad-7f inserted (90 px)\n")

  disk.files["known.json"] = copy saved_list.bytes
  expect run_on(edit disk, ["load-1.json", "load-2.json", "load-3.json"] + in_place) == (0, "")
  expect run_on(edit disk, ["page.json", "--waivers", "known.json"])
    == (0, "stable\nwaiver slot: 90 of 250 px, 0 of 0 flashes\n")
}

test "one file may be named" {
  expect run(["calm.json"]) == (0, "stable\n")
  expect run(["calm.json", "calm.json"]) == (2, "")
}

test "a list is drafted for a recording, which is then audited with it" {
  var disk = FakeDisk.new()
  disk.files["shop.json"] = json.encode(Recording { ..shop_page(), inputs: [] }).into_bytes()
  expect run_on(edit disk, ["shop.json", "--draft", "known.json"]) == (0, "")

  (code, printed) = run_on(edit disk, ["shop.json", "--waivers", "known.json"])
  expect code == 0
  expect printed.lines() == [
    "stable",
    "waiver banner: 60 of 60 px, 0 of 0 flashes",
    "waiver photo: 300 of 300 px, 0 of 0 flashes",
    "waiver spinner: 0 of 0 px, 1 of 1 flashes",
  ]
}

test "a list is drafted again in its own file, and still lets a wrong press fail" {
  var disk = FakeDisk.new()
  disk.files["known.json"] = copy `[{"element": "product"}, {"element": "gone"}]`.bytes
  disk.files["shop.json"] = json.encode(shop_page()).into_bytes()
  expect run_on(edit disk, ["shop.json"] + in_place) == (0, "")

  (code, printed) = run_on(edit disk, ["--waivers", "known.json"])
  expect code == 1
  expect printed.lines() == [
    "1020 ms: a press meant for save hit buy (moved)",
    "waiver banner: 60 of 60 px, 0 of 0 flashes",
    "waiver product: 300 of 300 px, 0 of 0 flashes",
    "waiver spinner: 0 of 0 px, 1 of 1 flashes",
  ]
}

test "a list with a repeated element or a misspelled field is refused, and nothing is saved" {
  var disk = FakeDisk.new()
  disk.files["twice.json"] = copy `[{"element": "a"}, {"element": "a"}]`.bytes
  disk.files["typo.json"] = copy `[{"element": "a", "flashs": 1}]`.bytes
  disk.files["shop.json"] = json.encode(shop_page()).into_bytes()
  expect run_on(edit disk, ["shop.json", "--waivers", "twice.json", "--draft", "new.json"])
    == (1, "")
  expect run_on(edit disk, ["--waivers", "typo.json"]) == (1, "")
  expect not disk.files.has("new.json")
}

// An advert fills its slot at 900 ms, and pushes the text down.
fn load(advert: Str, height: Int) -> Recording {
  slot = Element { id: "slot", rect: Rect(0, 100, 400, height) }
  text = Element { id: "text", rect: Rect(0, 100 + height, 400, 100) }
  Recording {
    viewport: Viewport { width: 400, height: 800 },
    frames: [
      Frame {
        at: 0,
        elements: [
          Element { ..slot, rect: Rect(0, 100, 400, 0) },
          Element { ..text, rect: Rect(0, 100, 400, 100) },
        ],
      },
      Frame { at: 900, elements: [slot, Element { ..slot, id: advert, parent: "slot" }, text] },
    ],
  }
}

const saved_list = `[{"element": "slot"}]`
const three_loads: List<Text> = ["a.json", "b.json", "c.json"]
const in_place: List<Text> = ["--waivers", "known.json", "--draft", "known.json"]

fn disk_with_loads() -> FakeDisk {
  var disk = FakeDisk.new()
  disk.files["known.json"] = copy saved_list.bytes
  for (name, height) in [("a", 50), ("b", 250), ("c", 90)] {
    disk.files["{name}.json"] = json.encode(load("ad-{name}", height)).into_bytes()
  }

  disk
}

test "one list is drafted from several files" {
  var disk = disk_with_loads()
  expect run_logged(edit disk, three_loads + in_place) == (0, "", [])
  expect json.decode_strict<List<Waiver>>(disk.files["known.json"])
    == [Waiver { element: "slot", distance: 250 }]
}

fn text_twice() -> Text {
  var recording = load("ad-b", 250)
  recording.frames[1].elements.push(Element { id: "text", rect: Rect(0, 0, 400, 9) })
  json.encode(recording)
}

test "a file that can't be read or is refused is named, and the saved list is untouched" {
  (contents, error): (Text?, Str) = each(
    (none, `"b.json": no such file or folder`),
    ("oops", "b.json: must be JSON, but has a syntax error at byte 0"),
    (text_twice(), "b.json: the frame at 900 ms lists text twice"),
  )

  var disk = disk_with_loads()
  _ = disk.files.swap_remove("b.json")
  if contents is some(text) { disk.files["b.json"] = copy text.bytes }

  files = each(three_loads[..], three_loads[1..2])
  expect run_logged(edit disk, files + in_place) == (1, "", ["error: {error}"])
  expect disk.files["known.json"] == saved_list.bytes
}

test "a repeated waiver is the reason before a recording that contradicts itself" {
  var disk = disk_with_loads()
  disk.files["b.json"] = text_twice().into_bytes()
  disk.files["known.json"] = copy `[{"element": "slot"}, {"element": "slot"}]`.bytes
  expect run_logged(edit disk, three_loads + in_place)
    == (1, "", ["error: the waivers name slot twice"])
}

test "an audit of several files is a usage error" {
  var disk = disk_with_loads()
  expect run_logged(edit disk, three_loads + ["--waivers", "known.json"])
    == (2, "", ["demo: only --draft takes more than one recording (see --help)"])
}

test "a draft whose list was left unnamed doesn't replace the first recording" {
  var disk = disk_with_loads()
  expect run_logged(edit disk, ["--draft"] + three_loads)
    == (1, "", ["error: a.json: isn't a list of waivers, so it wasn't replaced"])
  expect disk.files == disk_with_loads().files
}

test "a draft with no recording is a usage error" {
  var disk = disk_with_loads()
  expect run_logged(edit disk, in_place)
    == (2, "", ["demo: --draft needs a recording (see --help)"])
  expect disk.files == disk_with_loads().files
}

test "a draft doesn't replace a file that holds something else" {
  var disk = disk_with_loads()
  disk.files["notes"] = copy "oops".bytes
  expect run_logged(edit disk, ["a.json", "--draft", "notes"])
    == (1, "", ["error: notes: isn't a list of waivers, so it wasn't replaced"])
  expect disk.files["notes"] == "oops".bytes
}

test "a draft is saved to a file that's new, has no bytes or is a list" {
  var disk = disk_with_loads()
  disk.files["empty.json"] = []
  name = each("new.json", "empty.json", "known.json")
  expect run_logged(edit disk, ["a.json", "--draft", name]) == (0, "", [])
  expect json.decode_strict<List<Waiver>>(disk.files[name])
    == [Waiver { element: "ad-a", distance: 50 }]
}

test "a draft leaves a file of white space, and replaces a list that names an element twice" {
  frames = [(0, Rect(0, 0, 400, 100)), (900, Rect(0, 300, 400, 200))].map(((at, rect)) => Frame {
    at,
    elements: [Element { id: "a", rect }],
  })

  var disk = FakeDisk.new()
  disk.files["a.json"] =
    json.encode(Recording { viewport: Viewport { width: 400, height: 800 }, frames }).into_bytes()

  disk.files["known.json"] = copy "\n".bytes
  expect run_logged(edit disk, ["a.json", "--draft", "known.json"])
    == (1, "", ["error: known.json: isn't a list of waivers, so it wasn't replaced"])
  expect disk.files["known.json"] == "\n".bytes

  disk.files["known.json"] = copy `[{"element": "x"}, {"element": "x"}]`.bytes
  expect run_logged(edit disk, ["a.json", "--draft", "known.json"]) == (0, "", [])
  expect json.decode_strict<List<Waiver>>(disk.files["known.json"])
    == [Waiver { element: "a", distance: 300 }]
}

// What a file may hold before a run.
table Holding | is_list: Bool | contents: Str {
  nothing     | true          | ""
  no_waivers  | true          | "[]"
  waivers     | true          | `[{"element": "slot", "distance": 9}]`
  blank       | false         | "\n"
  notes       | false         | "oops"
  numbers     | false         | "[1, 2]"
  null        | false         | "null"
  other_rows  | false         | `[{"element": "slot", "owner": "me"}]`
  two_lists   | false         | "[] []"
  recording   | false         | `{"viewport": {"width": 9, "height": 9}, "frames": []}`
}

// Two files that hold anything, a good recording, and a file that's missing.
type FileName = first | second | good | missing

test "a run changes no file but the list that it drafts from a recording, and none if it fails" (
  holdings: (Holding, Holding),
  recordings: List<FileName>,
  waivers: FileName?,
  draft: FileName?,
) {
  var disk = FakeDisk.new()
  disk.files["first"] = copy holdings.0.contents.bytes
  disk.files["second"] = copy holdings.1.contents.bytes
  disk.files["good"] = json.encode(load("ad", 50)).into_bytes()
  var arguments = recordings.first_items(2).map(file => "{file.name}")
  if waivers is some(file) { arguments += ["--waivers", "{file.name}"] }
  if draft is some(file) { arguments += ["--draft", "{file.name}"] }

  var expected = copy disk.files
  (code, _) = run_on(edit disk, arguments)
  if code == 0 and draft is some(file) {
    expect not recordings.is_empty() and match file {
      :first => holdings.0.is_list
      :second => holdings.1.is_list
      :good => false
      :missing => true
    }

    expected[file.name] = copy disk.files[file.name]
  }

  expect disk.files == expected
}
