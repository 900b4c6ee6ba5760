// How a recording is read from JSON, and how a report and a refusal are written.

import json
import stability { InvalidRecording, Recording, Report, audit }

const recorded = """
  \{"viewport": \{"width": 100, "height": 200},
   "inputs": [\{"at": 150, "press": \{"x": 5, "y": 5}}],
   "animations": [\{"element": "tip", "start": 0, "end": 9, "pace": "free"}],
   "frames": [
    \{"at": 0, "elements": [
      \{"id": "buy", "rect": \{"x": 0, "y": 0, "width": 100, "height": 20}, "is_pressable": true}]},
    \{"at": 100, "elements": [
      \{"id": "ad", "rect": \{"x": 0, "y": 0, "width": 100, "height": 50}},
      \{"id": "buy", "rect": \{"x": 0, "y": 50, "width": 100, "height": 20}, "is_pressable": true}]},
    \{"at": 200, "elements": []}]}
  """

test "a recording is read from JSON, and its report is written for people" {
  report = audit(json.decode_strict<Recording>(recorded))
  expect not report.is_stable()
  expect "{report}".lines() == [
    "100 ms: 1 shift disturbed 4000 px, score 0.0500",
    "  cause: ad inserted (50 px)",
    "100 ms: ad appeared for 100 ms",
    "150 ms: a press meant for buy hit nothing (moved)",
  ]
}

test "a report reads back from JSON" {
  report = audit(json.decode<Recording>(recorded))
  expect json.decode<Report>(json.encode(report)) == report
}

test "any one kind of finding makes a screen unstable" {
  full = audit(json.decode<Recording>(recorded))
  expect not Report { episodes: full.episodes }.is_stable()
  expect not Report { flashes: full.flashes }.is_stable()
  expect not Report { wrong_presses: full.wrong_presses }.is_stable()
  expect "{Report { responses: full.episodes[0].shifts }}" == "stable"
}

test "a number that's out of range is refused as it's read" {
  (good, bad) = each(
    (`"height": 50`, `"height": -1`),
    (`"y": 50`, `"y": 1000000001`),
    (`"at": 100`, `"at": -1`),
  )
  expect json.decode<Recording>(recorded.replace(good, bad)) fails json.Error { .. }
}

test "a refusal says what's wrong, and where" {
  (fault, text) = each(
    (
      InvalidRecording.frame_out_of_order(5, 9),
      "the frame at 5 ms isn't later than the one before it, at 9 ms",
    ),
    (InvalidRecording.duplicate_id(5, "a"), "the frame at 5 ms lists a twice"),
    (
      InvalidRecording.parent_not_listed_first(5, "a", "b"),
      "the frame at 5 ms doesn't list b before its child a",
    ),
    (
      InvalidRecording.animation_ends_before_start("a", 9, 5),
      "an animation of a ends at 5 ms, before it starts at 9 ms",
    ),
  )
  expect "{fault}" == text
}
