// One frame, with its ids looked up and its clipping worked out. Elements are known by their
// indexes in the frame.

import ./geometry { Offset, Region, Viewport }
import ./recording { Element, Frame, InvalidRecording }

pub type Scene {
  pub readonly frame: read Frame,
  pub readonly viewport: Viewport,
  // A parent's index is always less than its child's, so one pass can go down or up the tree.
  pub readonly parents: List<Int?>,
  // The part of each element that's on the screen and isn't clipped away.
  pub readonly visible: List<Region>,
  indexes: Map<Str, Int>,
}

pub fn Scene.new(frame: Frame, viewport: Viewport) -> Scene fails InvalidRecording {
  var indexes = Map<Str, Int>(), parents = List<Int?>()
  for index, element in frame.elements {
    if indexes.has(element.id) { fail :duplicate_id(frame.at, element.id) }
    if element.parent is some(parent) {
      found = indexes.get(parent) else fail :parent_not_listed_first(frame.at, element.id, parent)
      parents.push(found)
    } else {
      parents.push(none)
    }

    indexes[element.id] = index
  }

  regions = frame.elements.map(element => element.rect.region())
  visible = visible_parts(frame.elements, parents, regions, viewport)
  Scene { frame, viewport, parents, visible, indexes }
}

pub fn Scene.size(self) -> Size { @frame.elements.size }

pub fn Scene.element(self, index: Int) -> read Element { @frame.elements[index] }

pub fn Scene.find(self, id: Str) -> Int? { @indexes.get(id) }

// Returns what would be visible of each element, if each had moved by its offset.
pub fn Scene.visible_if_moved(self, offsets: [Offset]) -> List<Region> {
  @visible_if_at(
    List.filled_by(@size(), index => @element(index).rect.region().moved_by(offsets[index]))
  )
}

// Returns what would be visible of each element, if these were their boxes.
pub fn Scene.visible_if_at(self, boxes: [Region]) -> List<Region> {
  visible_parts(@frame.elements, @parents, boxes, @viewport)
}

fn visible_parts(
  elements: [Element],
  parents: [Int?],
  regions: [Region],
  viewport: Viewport,
) -> List<Region> {
  var visible = List<Region>(), clips_on_children = List<Region>()
  for index, element in elements {
    clip = if parents[index] is some(parent) and element.placement != :fixed {
      clips_on_children[parent]
    } else {
      viewport.region()
    }

    part = regions[index].clipped_to(clip)
    visible.push(part)
    clips_on_children.push(if element.clips { part } else { clip })
  }

  visible
}
