// One frame, with its ids looked up and its clipping worked out. Elements are known by their
// indexes in the frame.

import ./geometry { Axis, Extent, Region, Viewport }
import ./recording { Element, Frame, InvalidRecording }
import ./terms/consistency { is_a_tree, is_fault_in_frame }
import ./terms/frames { index_of, parent_of }
import ./terms/views { Pixel, View, is_inside, view_of, window_of }

pub type Scene {
  pub readonly frame: read Frame,
  pub readonly viewport: Viewport,
  // A parent's index is always less than its child's, so one pass can go down or up the tree.
  pub readonly parents: List<Int?>,
  // The part of each element that's on the screen and isn't clipped away.
  pub readonly visible: List<Region>,
  indexes: Map<Str, Int>,
}
  claim is_a_tree(@frame) and is_index_of(@indexes, @frame, @frame.elements.size)
  claim @parents.size == @frame.elements.size
  claim every index, parent in @parents { parent == parent_of(@frame, index) }
  claim @visible.size == @frame.elements.size and view_of(@frame, @viewport).has_parts(@visible)

pub fn Scene.new(frame: Frame, viewport: Viewport) -> Scene fails InvalidRecording {
  claim succeeds == is_a_tree(frame)
  claim if fails InvalidRecording(fault) { is_fault_in_frame(frame, fault) }
  claim if succeeds { result.frame == frame and result.viewport == viewport }

  var indexes = Map<Str, Int>(), parents = List<Int?>()
  indexes.reserve(frame.elements.size)
  parents.reserve(frame.elements.size)
  for index, element in frame.elements {
    invariant is_index_of(indexes, frame, index)
    invariant parents.size == index
      and every at, parent in parents { parent == parent_of(frame, at) }

    if indexes.has(element.id) { fail :duplicate_id(frame.at, element.id) }
    if element.parent is some(parent) {
      found = indexes.get(parent) else fail :parent_not_listed_first(frame.at, element.id, parent)
      parents.push(found)
    } else {
      parents.push(none)
    }

    indexes[element.id] = index
  }

  regions = frame.elements.map(element => element.rect.region())
  visible = visible_parts(frame, parents, regions, viewport)
  Scene { frame, viewport, parents, visible, indexes }
}

// Says whether a map has the indexes of a frame's first few elements, and nothing else.
spec fn is_index_of(indexes: Map<Str, Int>, frame: Frame, size: Int) -> Bool {
  size <= frame.elements.size
    and (every id, index in indexes { 0 <= index < size and frame.elements[index].id == id })
    and every index in 0..size { indexes.get(frame.elements[index].id) == index }
}

pub fn Scene.size(self) -> Size { @frame.elements.size }

pub fn Scene.element(self, index: Int) -> read Element { @frame.elements[index] }

pub fn Scene.extent(self, index: Int, axis: Axis) -> Extent {
  @element(index).rect.region().along(axis)
}

pub fn Scene.find(self, id: Str) -> Int? {
  claim result == index_of(@frame, id)

  @indexes.get(id)
}

// Most elements keep their indexes from frame to frame, which saves looking them up.
pub fn Scene.find_near(self, id: Str, likely_index: Int) -> Int? {
  claim result == index_of(@frame, id)

  if @frame.elements.get(likely_index) is some(element) and element.id == id {
    likely_index
  } else {
    @find(id)
  }
}

// Returns what each element's ancestors leave of the screen along an axis, by their clipping.
pub fn Scene.windows(self, axis: Axis) -> List<Extent> {
  claim result.size == @size() and every index, window in result {
    window.range() == window_of(@frame, @viewport, index, axis)
  }

  var windows = List<Extent>()
  for index, parent in @parents {
    invariant windows.size == index
      and every at, window in windows { window.range() == window_of(@frame, @viewport, at, axis) }

    window = if parent is some(at) and @element(index).placement != :fixed {
      if @element(at).clips { windows[at].clipped_to(@extent(at, axis)) } else { windows[at] }
    } else {
      @viewport.region().along(axis)
    }

    windows.push(window)
  }

  windows
}

pub fn Scene.is_in_view(self, index: Int) -> Bool {
  claim result == view_of(@frame, @viewport).is_in_view(index)

  part = @visible[index]
  prove part.is_empty()
    or view_of(@frame, @viewport).shows(index, Pixel { x: part.left, y: part.top })
  not part.is_empty()
}

// Returns what would be visible of each element, if these were their boxes.
pub fn Scene.visible_if_at(self, boxes: [Region]) -> List<Region> {
  claim result.size == @size()
    and View { frame: @frame, viewport: @viewport, boxes }.has_parts(result)

  visible_parts(@frame, @parents, boxes, @viewport)
}

fn visible_parts(
  frame: Frame,
  parents: [Int?],
  regions: [Region],
  viewport: Viewport,
) -> List<Region> {
  spec view = View { frame, viewport, boxes: regions }
  proved require every index, parent in parents { parent == parent_of(frame, index) }
  claim result.size == frame.elements.size and view.has_parts(result)

  var visible = List<Region>(), clips_on_children = List<Region>()
  visible.reserve(frame.elements.size)
  clips_on_children.reserve(frame.elements.size)
  for index, element in frame.elements {
    invariant visible.size == index and clips_on_children.size == index
    invariant every at, region in clips_on_children {
      every pixel: Pixel {
        is_inside(region, pixel)
          == (view.is_unclipped(at, pixel)
            and (not frame.elements[at].clips or view.is_in_box(at, pixel)))
      }
    }

    clip = if parents[index] is some(parent) and element.placement != :fixed {
      clips_on_children[parent]
    } else {
      viewport.region()
    }

    part = regions[index].clipped_to(clip)
    visible.push(part)
    clips_on_children.push(if element.clips { part } else { clip })
  }

  visible
}
