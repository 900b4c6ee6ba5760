// Makes any recording at all from a list of generated edits, by which a few elements come, go,
// resize, jump and change parents.

import stability {
  Animation, Element, Frame, Input, Pace, Placement, Point, Recording, Rect, Viewport,
}

pub type Name = a | b | c | d | e
pub type Small = Int where 0 <= it <= 12

// Each frame is the last one after a few of these, so most elements keep their places.
pub type Edit =
  | put(Name, Name, Small, Small, Small, Small)
  | remove(Name)
  | move_with_descendants(Name, Small, Small)
  | resize(Name, Small, Small)
  | set_up(Name, Placement, Bool, Bool, Small)
  | scroll_page(Small)
  | input(Small, Small)
  | animate(Name, Small, Small, Pace)
  | next_frame(Small)

fn is_within(frame: Frame, element: Element, ancestor: Str) -> Bool {
  if element.id == ancestor { return true }

  parent = find(frame, element.parent else return false) else return false
  is_within(frame, parent, ancestor)
}

pub fn find(frame: Frame, id: Str) -> Element? {
  frame.elements.first_where(element => element.id == id)
}

fn remove(edit frame: Frame, id: Str) {
  frame.elements = frame.elements.filter(element => not is_within(frame, element, id))
}

pub fn recording_of(edits: [Edit]) -> Recording {
  var recording = Recording { viewport: Viewport { width: 30, height: 30 }, frames: [] }
  var frame = Frame {
    at: 0,
    elements: [
      Element { id: "a", rect: Rect(0, 0, 20, 10), is_pressable: true },
      Element { id: "b", rect: Rect(2, 2, 9, 5), parent: "a" },
      Element { id: "c", rect: Rect(0, 10, 20, 10), is_pressable: true },
    ],
  }

  recording.frames.push(frame)
  frame.at = 1
  for change in edits {
    match change {
      :put(name, parent, x, y, width, height) => {
        remove(edit frame, name.name)
        frame.elements.push(Element {
          id: name.name,
          rect: Rect(x, y, width, height),
          parent: find(frame, parent.name)?.id,
        })
      }
      :remove(name) => remove(edit frame, name.name)
      :move_with_descendants(name, x, y) => frame.elements = frame.elements.map(element => {
        if not is_within(frame, element, name.name) { return element }

        Element {
          ..element,
          rect: Rect { ..element.rect, x: element.rect.x + x - 3, y: element.rect.y + y - 3 },
        }
      })
      :resize(name, width, height) => for edit element in frame.elements {
        if element.id == name.name { element.rect = Rect { ..element.rect, width, height } }
      }
      :set_up(name, placement, clips, is_pressable, y) => for edit element in frame.elements {
        if element.id == name.name {
          element = Element { ..element, placement, clips, is_pressable, scroll: Point { y } }
        }
      }
      :scroll_page(y) => frame.scroll.y = y
      :input(x, y) => recording.inputs.push(Input { at: frame.at + 10 * x, press: Point { x, y } })
      :animate(name, length, dy, pace) => recording.animations.push(Animation {
        element: name.name,
        start: frame.at - 1,
        end: frame.at + 100 * length,
        dy,
        pace,
      })
      :next_frame(wait) => {
        recording.frames.push(frame)
        frame.at += 1 + 100 * wait
      }
    }
  }

  recording.frames.push(frame)
  recording
}
