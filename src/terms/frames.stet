// What a frame says about its elements, and what two say about how they moved.

import ../geometry { Axis, Point }
import ../recording { Frame }

pub spec fn index_of(frame: Frame, id: Str) -> Int? {
  frame.elements.find_where(element => element.id == id)
}

pub spec fn parent_of(frame: Frame, index: Int) -> Int? {
  claim if result is some(parent) { 0 <= parent < index < frame.elements.size }

  parent = try index_of(frame, try (try frame.elements.get(index)).parent)
  if parent < index { parent } else { none }
}

// A frame and the next. An index is into `after`.
pub spec data Pair { before: Frame, after: Frame }

pub spec fn Pair.old_index(self, index: Int) -> Int? {
  index_of(@before, (try @after.elements.get(index)).id)
}

// How far an element moved on the screen, if it's in both frames.
pub spec fn Pair.distance(self, index: Int, axis: Axis) -> Int? {
  was = @before.elements[try @old_index(index)].rect
  now = @after.elements[index].rect
  if axis == :across { now.x - was.x } else { now.y - was.y }
}

pub spec fn Pair.growth(self, index: Int, axis: Axis) -> Int? {
  was = @before.elements[try @old_index(index)].rect
  now = @after.elements[index].rect
  if axis == :across { now.width - was.width } else { now.height - was.height }
}

// Says whether a container, or anything around it, scrolled along an axis. The page is none.
pub spec fn Pair.scrolls_in(self, container: Int?, axis: Axis) -> Bool {
  decreases (container else -1) + 1

  index = container else return differ(@before.scroll, @after.scroll, axis)
  (@old_index(index) is some(at)
      and differ(@before.elements[at].scroll, @after.elements[index].scroll, axis))
    or (index >= 0 and @scrolls_in(parent_of(@after, index), axis))
}

spec fn differ(point: Point, other: Point, axis: Axis) -> Bool {
  if axis == :across { point.x != other.x } else { point.y != other.y }
}

// An element's holder is its nearest ancestor that's in both frames.
pub spec fn Pair.holder(self, index: Int) -> Int? {
  claim if result is some(holder) { 0 <= holder < index }
  decreases index

  parent = try parent_of(@after, index)
  if @old_index(parent) is none { @holder(parent) } else { parent }
}

// Says whether an element moved along an axis, and not just as far as its parent did.
pub spec fn Pair.moves_by_itself(self, index: Int, axis: Axis) -> Bool {
  moved = @distance(index, axis) else return false
  moved != 0 and if parent_of(@after, index) is some(parent) { @distance(parent, axis) != moved }
}
