import ./geometry { Offset, Rect }

const screen = Viewport { width: 100, height: 100 }

fn frame_of(take elements: List<Element>) -> Frame { Frame { at: 7, elements } }

fn nested_in_a_clipping_list() -> Frame {
  frame_of([
    Element { id: "list", rect: Rect(10, 10, 50, 50), clips: true },
    Element { id: "row", rect: Rect(10, 40, 20, 40), parent: "list" },
    Element { id: "label", rect: Rect(20, 50, 90, 90), parent: "row" },
    Element { id: "menu", rect: Rect(20, 50, 90, 90), parent: "row", placement: :fixed },
  ])
}

test "only the ancestors that clip hide anything, and a fixed element escapes them" {
  frame = nested_in_a_clipping_list()
  scene = Scene(frame, screen)
  expect scene.parents == [none, 0, 1, 1]
  expect scene.visible[1] == Rect(10, 40, 20, 20).region()
  expect scene.visible[2] == Rect(20, 50, 40, 10).region()
  expect scene.visible[3] == Rect(20, 50, 80, 50).region()
}

test "a clip moves with its element" {
  frame = nested_in_a_clipping_list()
  scene = Scene(frame, screen)
  var boxes = frame.elements.map(element => element.rect.region())
  boxes[0] = boxes[0].moved_by(Offset { y: 5 })
  visible = scene.visible_if_at(boxes)
  expect visible[1] == Rect(10, 40, 20, 25).region()
}

test "an id can't be used twice in a frame" {
  element = Element { id: "a", rect: Rect(0, 0, 1, 1) }
  frame = frame_of([element, element])
  expect Scene(frame, screen) fails :duplicate_id(7, "a")
}

test "a parent can't be missing, listed later, or the element itself" {
  parent = each("missing", "b", "a")
  frame = frame_of([
    Element { id: "a", rect: Rect(0, 0, 1, 1), parent },
    Element { id: "b", rect: Rect(0, 0, 1, 1), parent: "a" },
  ])

  expect Scene(frame, screen) fails :parent_not_listed_first(7, "a", _)
}
