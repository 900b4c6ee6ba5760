// What a tester supplies, and the ways in which it can be wrong.

import json { Json }
import ./geometry { Coordinate, Point, Rect, Viewport }

// A time in milliseconds, from any start that the whole recording shares, or a length of time. The
// limit is that of a browser's whole numbers.
pub type Millis = Int where 0 <= it <= 1 << 53

pub data Recording {
  viewport: Viewport,
  // In order of time. Each is on the screen until the next one.
  frames: List<Frame>,
  // These two may be in any order.
  inputs: List<Input> = [],
  animations: List<Animation> = [],
}

Recording is Json

pub data Frame {
  at: Millis,
  // From back to front, with each parent before its children. Leave out what's hidden.
  elements: List<Element>,
  // How far the page is scrolled. Scrolling down raises y, and moves the elements up.
  scroll: Point = Point {},
}

pub data Element {
  // The same in every frame.
  id: Text,
  // Measured from the screen's top left corner, after any scrolling.
  rect: Rect,
  parent: Text? = none,
  placement: Placement = :in_flow,
  // Whether a press on it, or on a descendant, does something.
  is_pressable: Bool = false,
  // Whether it hides the parts of its descendants that are outside it.
  clips: Bool = false,
  // How far its contents are scrolled.
  scroll: Point = Point {},
}

// An element in the flow scrolls with what's around it. A sticky one may stop at any point of a
// scroll. A fixed one is placed on the screen itself, so its ancestors neither scroll nor clip it.
pub type Placement = in_flow | sticky | fixed

pub data Input {
  at: Millis,
  // Where a finger or a pointer went down on the screen. It's none for a key.
  press: Point? = none,
}

// Declares that an element is meant to move by (dx, dy), and take its descendants with it.
// Animations that overlap add up.
pub data Animation {
  element: Text,
  start: Millis,
  end: Millis,
  dx: Coordinate = 0,
  dy: Coordinate = 0,
  pace: Pace = :eased,
}

// An eased animation may go at any speed, but never backward or past its distance. A steady one
// keeps one speed. A free one, such as a shake, a zoom or an accordion, lets the element and each
// of its descendants go anywhere and take any size, whatever dx and dy say.
pub type Pace = eased | steady | free

pub type InvalidRecording =
  | frame_out_of_order(at: Millis, previous: Millis)
  | duplicate_id(at: Millis, id: Text)
  | parent_not_listed_first(at: Millis, id: Text, parent: Text)
  | animation_ends_before_start(element: Text, start: Millis, end: Millis)

InvalidRecording is Shown {
  fn text(self) -> Text {
    match self {
      :frame_out_of_order(at, previous) =>
        "the frame at {at} ms isn't later than the one before it, at {previous} ms"
      :duplicate_id(at, id) => "the frame at {at} ms lists {id} twice"
      :parent_not_listed_first(at, id, parent) =>
        "the frame at {at} ms doesn't list {parent} before its child {id}"
      :animation_ends_before_start(element, start, end) =>
        "an animation of {element} ends at {end} ms, before it starts at {start} ms"
    }
  }
}

// The first of several recordings that contradicts itself. `number` counts from 1.
pub data RefusedRecording { number: Int, reason: InvalidRecording }

RefusedRecording is Shown {
  fn text(self) -> Text { "recording {@number}: {@reason}" }
}
