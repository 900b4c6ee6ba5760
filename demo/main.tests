import system { FakeDisk, FakeEnv, FakeLog, FakeStdout }

fn run(take arguments: List<Text>) -> (u8, Text) {
  var stdout = FakeStdout.new(), disk = FakeDisk.new()
  disk.files["calm.json"] = copy `{"viewport": {"width": 9, "height": 9}, "frames": []}`.bytes
  code = with Console = edit stdout,
      Log = FakeLog.new(),
      Env = FakeEnv { arguments, trusts_arguments: true },
      Fs, Disk, FileInfo, FileControl = edit disk {
    main()
  }

  (code, stdout.out.utf8_lossy())
}

test "the shop page has each kind of fault" {
  (code, printed) = run([])
  expect code == 1
  expect printed.lines() == [
    "180-900 ms: 2 shifts disturbed 192000 px, score 0.1125",
    "  cause: photo resized (300 px)",
    "  cause: banner inserted (60 px)",
    "100 ms: spinner appeared for 80 ms",
    "1020 ms: a press meant for save hit buy (moved)",
  ]
}

test "one file may be named" {
  expect run(["calm.json"]) == (0, "stable\n")
  expect run(["calm.json", "calm.json"]) == (2, "")
}
