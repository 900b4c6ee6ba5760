import ./carrying { carry_forward }
import ./geometry { Rect, Viewport }
import ./recording { Element }

const screen = Viewport { width: 100, height: 100 }

// A panel, and a row inside it. Each is given by its top edge.
fn panel_frame(
  panel: Int,
  row: Int,
  page_scroll: Int,
  panel_scroll: Int,
  placement: Placement,
) -> Frame {
  Frame {
    at: 0,
    scroll: Point { y: page_scroll },
    elements: [
      Element { id: "panel", rect: Rect(0, panel, 100, 80), scroll: Point { y: panel_scroll } },
      Element { id: "row", rect: Rect(0, row, 100, 10), parent: "panel", placement },
    ],
  }
}

fn jumps_down(before: Frame, after: Frame) -> List<Int> {
  old_scene = Scene(before, screen)
  new_scene = Scene(after, screen)
  var timeline = Timeline([])
  step = Step(old_scene, new_scene, edit timeline, 0)
  List.filled_by(new_scene.size(), index => step.jump(index).y)
}

// The page scrolls by 10 and the panel by 20, and the row moves by the given distance.
fn row_jump(placement: Placement, moved: Int) -> Int {
  jumps_down(
    panel_frame(20, 60, 0, 0, placement),
    panel_frame(10, 60 + moved, 10, 20, placement),
  )[1]
}

test "the scrolling of the page and of each ancestor is subtracted" {
  expect row_jump(:in_flow, -30) == 0
  expect row_jump(:in_flow, -25) == 5
}

test "a sticky element may stop at any point of a scroll, but go no further" {
  expect row_jump(:sticky, each(-30..=0)) == 0
  expect row_jump(:sticky, -31) == -1
  expect row_jump(:sticky, 4) == 4
}

test "a fixed element is measured against the screen, unless it goes with its parent" {
  expect row_jump(:fixed, each(0, -10, -30)) == 0
  expect row_jump(:fixed, -25) == -25
}

test "an element that's pinned or released during a scroll hasn't jumped" {
  (was, now) = each((Placement.in_flow, Placement.fixed), (Placement.fixed, Placement.in_flow))
  expect jumps_down(panel_frame(20, 5, 0, 0, was), panel_frame(0, 0, 20, 0, now)) == [0, 0]
  expect jumps_down(panel_frame(20, 5, 0, 0, was), panel_frame(0, 9, 20, 0, now)) == [0, 4]
}

test "scrolling reaches an element through a wrapper that's new" {
  before = panel_frame(20, 60, 0, 0, :in_flow)
  var after = panel_frame(10, 30, 10, 20, :in_flow)
  after.elements[1].parent = "wrapper"
  after.elements.insert(1, Element { id: "wrapper", rect: Rect(0, 30, 100, 10), parent: "panel" })
  expect jumps_down(before, after) == [0, 0, 0]
}

test "an element that's gone would have scrolled with its parent, unless it was fixed" {
  (placement, expected) = each((Placement.in_flow, -30), (Placement.fixed, 0))
  before = panel_frame(20, 60, 0, 0, placement)
  var after = panel_frame(15, 30, 10, 20, placement)
  _ = after.elements.pop()
  old_scene = Scene(before, screen)
  new_scene = Scene(after, screen)
  var timeline = Timeline([])
  var boxes = before.elements.map(element => element.rect.region())
  step = Step(old_scene, new_scene, edit timeline, 0)
  carry_forward(step, old_scene, edit boxes, timeline)
  expect boxes == [Rect(0, 10, 100, 80).region(), Rect(0, 60 + expected, 100, 10).region()]
}
