// Which pixels of an element can be seen.

import ../geometry { Axis, Region, Viewport }
import ../recording { Frame }
import ./animations { Range }
import ./frames { parent_of }

pub spec data Pixel { x: Int, y: Int }

// A frame's elements, if these were their boxes.
pub spec data View { frame: Frame, viewport: Viewport, boxes: [Region] }

pub spec fn view_of(frame: Frame, viewport: Viewport) -> View {
  boxes = frame.elements.map(element => Region {
    left: element.rect.x,
    top: element.rect.y,
    right: element.rect.x + element.rect.width,
    bottom: element.rect.y + element.rect.height,
  })

  View { frame, viewport, boxes }
}

pub spec fn View.shows(self, index: Int, pixel: Pixel) -> Bool {
  @is_in_box(index, pixel) and @is_unclipped(index, pixel)
}

pub spec fn View.is_in_view(self, index: Int) -> Bool {
  any pixel: Pixel { @shows(index, pixel) }
}

// Says whether a pixel is on the screen, and inside each ancestor that clips an element. A fixed
// element escapes its ancestors.
pub spec fn View.is_unclipped(self, index: Int, pixel: Pixel) -> Bool {
  decreases index

  if parent_of(@frame, index) is some(parent) and @frame.elements[index].placement != :fixed {
    @is_unclipped(parent, pixel)
      and (not @frame.elements[parent].clips or @is_in_box(parent, pixel))
  } else {
    0 <= pixel.x < @viewport.width and 0 <= pixel.y < @viewport.height
  }
}

// The edges of an element's box along an axis.
pub spec fn edges_of(frame: Frame, index: Int, axis: Axis) -> Range {
  rect = frame.elements.get(index)?.rect else return Range {}
  if axis == :across {
    Range { low: rect.x, high: rect.x + rect.width }
  } else {
    Range { low: rect.y, high: rect.y + rect.height }
  }
}

// The edges of what an element's ancestors leave of the screen, by their clipping.
pub spec fn window_of(frame: Frame, viewport: Viewport, index: Int, axis: Axis) -> Range {
  decreases index

  if parent_of(frame, index) is some(parent) and frame.elements[index].placement != :fixed {
    outer = window_of(frame, viewport, parent, axis)
    if frame.elements[parent].clips {
      outer.limited_to(edges_of(frame, parent, axis))
    } else {
      outer
    }
  } else {
    Range { high: if axis == :across { viewport.width } else { viewport.height } }
  }
}

pub spec fn starts_out_of_view(frame: Frame, viewport: Viewport, index: Int, axis: Axis) -> Bool {
  edges_of(frame, index, axis).low <= window_of(frame, viewport, index, axis).low
}

pub spec fn spans_view(frame: Frame, viewport: Viewport, index: Int, axis: Axis) -> Bool {
  window_of(frame, viewport, index, axis).is_within(edges_of(frame, index, axis))
}

pub spec fn View.is_in_box(self, index: Int, pixel: Pixel) -> Bool {
  @boxes.get(index) is some(box) and is_inside(box, pixel)
}

pub spec fn is_inside(region: Region, pixel: Pixel) -> Bool {
  region.left <= pixel.x < region.right and region.top <= pixel.y < region.bottom
}

// Says whether each of some regions is just what can be seen of the element with its index.
pub spec fn View.has_parts(self, parts: [Region]) -> Bool {
  every index, part in parts {
    every pixel: Pixel { is_inside(part, pixel) == @shows(index, pixel) }
  }
}

// The frontmost element at a pixel takes a press, and passes it up to the first that's pressable.
pub spec fn View.target(self, pixel: Pixel) -> Text? {
  front = try range_list(0, @frame.elements.size).find_last_where(index => @shows(index, pixel))
  pressable_around(@frame, front)
}

pub spec fn pressable_around(frame: Frame, index: Int) -> Text? {
  decreases index

  element = try frame.elements.get(index)
  if element.is_pressable {
    element.id
  } else {
    pressable_around(frame, try parent_of(frame, index))
  }
}
