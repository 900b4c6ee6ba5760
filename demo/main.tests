import system { FakeDisk, FakeEnv, FakeLog, FakeStdout }

fn run(take arguments: List<Text>) -> (u8, Text) {
  var disk = FakeDisk.new()
  disk.files["calm.json"] = copy `{"viewport": {"width": 9, "height": 9}, "frames": []}`.bytes
  run_on(edit disk, arguments)
}

fn run_on(edit disk: FakeDisk, take arguments: List<Text>) -> (u8, Text) {
  var stdout = FakeStdout.new()
  code = with Console = edit stdout,
      Log = FakeLog.new(),
      Env = FakeEnv { arguments, trusts_arguments: true },
      Fs, Disk, FileInfo, FileControl = edit disk {
    main()
  }

  (code, stdout.out.utf8_lossy())
}

test "the shop page has each kind of fault" {
  (code, printed) = run([])
  expect code == 1
  expect printed.lines() == [
    "180-900 ms: 2 shifts disturbed 192000 px, score 0.1125",
    "  cause: photo resized (300 px)",
    "  cause: banner inserted (60 px)",
    "100 ms: spinner appeared for 80 ms",
    "1020 ms: a press meant for save hit buy (moved)",
  ]
}

test "one file may be named" {
  expect run(["calm.json"]) == (0, "stable\n")
  expect run(["calm.json", "calm.json"]) == (2, "")
}

test "a list is drafted for a recording, which is then audited with it" {
  var disk = FakeDisk.new()
  disk.files["shop.json"] = json.encode(Recording { ..shop_page(), inputs: [] }).into_bytes()
  expect run_on(edit disk, ["shop.json", "--draft", "known.json"]) == (0, "")

  (code, printed) = run_on(edit disk, ["shop.json", "--waivers", "known.json"])
  expect code == 0
  expect printed.lines() == [
    "stable",
    "waiver banner: 60 of 60 px, 0 of 0 flashes",
    "waiver photo: 300 of 300 px, 0 of 0 flashes",
    "waiver spinner: 0 of 0 px, 1 of 1 flashes",
  ]
}

test "a list is drafted again in its own file, and still lets a wrong press fail" {
  var disk = FakeDisk.new()
  disk.files["known.json"] = copy `[{"element": "product"}, {"element": "gone"}]`.bytes
  expect run_on(edit disk, ["--waivers", "known.json", "--draft", "known.json"]) == (0, "")

  (code, printed) = run_on(edit disk, ["--waivers", "known.json"])
  expect code == 1
  expect printed.lines() == [
    "1020 ms: a press meant for save hit buy (moved)",
    "waiver banner: 60 of 60 px, 0 of 0 flashes",
    "waiver product: 300 of 300 px, 0 of 0 flashes",
    "waiver spinner: 0 of 0 px, 1 of 1 flashes",
  ]
}

test "a list with a repeated element or a misspelled field is refused, and nothing is saved" {
  var disk = FakeDisk.new()
  disk.files["twice.json"] = copy `[{"element": "a"}, {"element": "a"}]`.bytes
  disk.files["typo.json"] = copy `[{"element": "a", "flashs": 1}]`.bytes
  expect run_on(edit disk, ["--waivers", "twice.json", "--draft", "new.json"]) == (1, "")
  expect run_on(edit disk, ["--waivers", "typo.json"]) == (1, "")
  expect not disk.files.has("new.json")
}
