// Presses that follow a free animation, on a screen that's 400 pixels wide and 800 high. Each
// comes at 1250 ms, and so is aimed at what was there at 950 ms.

import stability { Animation, Element, Rect }
import ./support/helpers { frame, press_at, record_wide, report_on }

fn dialog(rect: Rect, ok: Rect) -> List<Element> {
  [
    Element { id: "backdrop", rect: Rect(0, 0, 400, 800), is_pressable: true },
    Element { id: "dialog", rect },
    Element { id: "ok", rect: ok, parent: "dialog", is_pressable: true },
  ]
}

fn small() -> List<Element> { dialog(Rect(150, 350, 100, 100), Rect(210, 420, 30, 20)) }

fn big(ok_width: Int = 90) -> List<Element> {
  dialog(Rect(50, 250, 300, 300), Rect(230, 460, ok_width, 60))
}

fn panel(height: Int) -> List<Element> {
  [
    Element { id: "card", rect: Rect(0, 0, 400, 400), is_pressable: true },
    Element { id: "panel", rect: Rect(0, 40, 400, height), parent: "card", clips: true },
    Element { id: "link", rect: Rect(0, 60, 400, 30), parent: "panel", is_pressable: true },
  ]
}

fn free(element: Str) -> Animation { Animation { element, start: 1000, end: 1200, pace: :free } }

test "a press on a dialog that has zoomed open is fine" {
  recording = record_wide([frame(0, small()), frame(1200, big())], [free("dialog")])
  expect report_on(recording, press_at(1250, 275, 490)) == "stable"
}

test "a press on what a shrinking dialog uncovers is fine" {
  recording = record_wide([frame(0, big()), frame(1200, small())], [free("dialog")])
  expect report_on(recording, press_at(1250, 260, 460)) == "stable"
}

test "a press is fine after a panel unfolds from nothing, or folds away" {
  (from, to) = each((0, 120), (120, 0))
  frames = [frame(0, panel(from)), frame(1200, panel(to))]
  expect report_on(record_wide(frames, [free("panel")]), press_at(1250, 50, 75)) == "stable"
}

test "a zoom is followed through all its frames, even if it began before the press was aimed" {
  halfway = dialog(Rect(100, 300, 200, 200), Rect(220, 440, 60, 40))
  frames = [frame(0, small()), frame(each(900, 1100), halfway), frame(1220, big())]
  recording = record_wide(frames, [Animation { ..free("dialog"), start: 800 }])
  expect report_on(recording, press_at(1250, 315, 515)) == "stable"
}

test "what comes after a zoom covers the zoomed target" {
  ad = Element { id: "ad", rect: Rect(0, 400, 400, 200), placement: :fixed, is_pressable: true }
  frames = [frame(0, small()), frame(1200, big()), frame(1230, big() + [ad])]
  expect report_on(record_wide(frames, [free("dialog")]), press_at(1250, 275, 490))
    == "1250 ms: a press meant for ok hit ad (covered)"
}

test "a change of size after a zoom isn't excused" {
  frames = [frame(0, small()), frame(1200, big()), frame(1230, big(ok_width: 30))]
  expect report_on(record_wide(frames, [free("dialog")]), press_at(1250, 275, 490))
    == "1250 ms: a press meant for ok hit nothing (resized)"
}

test "a change of size before a zoom isn't excused" {
  narrowed = dialog(Rect(150, 350, 100, 100), Rect(210, 420, 10, 20))
  frames = [frame(0, small()), frame(1000, narrowed), frame(1200, big(ok_width: 70))]
  expect report_on(record_wide(frames, [free("dialog")]), press_at(1250, 310, 490))
    == "1250 ms: a press meant for ok hit nothing (resized)"
}

test "only a free animation excuses a change of size" {
  frames = [frame(0, panel(0)), frame(1200, panel(120))]
  wrong = "1250 ms: a press meant for card hit link (covered)"
  (press, eased) = (press_at(1250, 50, 75), Animation { ..free("panel"), pace: :eased })
  expect report_on(record_wide(frames), press) == wrong
  expect report_on(record_wide(frames, [eased]), press) == wrong
  expect report_on(record_wide(frames, [free("link")]), press) == wrong
}

test "a target that goes during a zoom keeps its size, and its place in its parent" {
  frames = [frame(0, small()), frame(1200, big().filter(element => element.id != "ok"))]
  expect report_on(record_wide(frames, [free("dialog")]), press_at(1250, 120, 330))
    == "1250 ms: a press meant for ok hit nothing (removed)"
}
