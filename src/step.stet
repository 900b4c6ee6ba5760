// Matches a frame's elements with those of the frame before it. A step also keeps what judging.stet
// makes of their moves.

import ./geometry { Axis, Length, Offset, Point }
import ./judging { Judgment, judge_along }
import ./recording { Animation, Frame, Placement }
import ./scene { Scene }
import ./terms/frames { Pair, index_of }
import ./terms/judgment { are_judged, are_sized, are_sound, is_spent }
import ./terms/motion { Motion }
import ./timeline { Period, Timeline }
import ./travel { Travel }

// An index is into `after`, unless it's called an old index.
pub type Step {
  pub readonly before: read Scene,
  pub readonly after: read Scene,
  pub readonly tolerance: Length,
  // Where each element was in `before`, or none if it's new.
  pub readonly old_indexes: List<Int?>,
  // Where each element of `before` is now, or none if it's gone.
  pub readonly new_indexes: List<Int?>,
  // These are filled in last, since judging reads the rest.
  across: Judgment = Judgment {},
  down: Judgment = Judgment {},
}
  claim are_matches(@old_indexes, @after.frame, @before.frame)
  claim are_matches(@new_indexes, @before.frame, @after.frame)
  claim are_sound(@across.travels, Pair { before: @before.frame, after: @after.frame }, :across)
  claim are_sound(@down.travels, Pair { before: @before.frame, after: @after.frame }, :down)
  claim @before.viewport == @after.viewport
  claim are_sized(
    @across.travels,
    Pair { before: @before.frame, after: @after.frame },
    @after.viewport,
    :across,
  )
  claim are_sized(
    @down.travels,
    Pair { before: @before.frame, after: @after.frame },
    @after.viewport,
    :down,
  )

// Says whether a list has the index in another frame of each of a frame's elements.
spec fn are_matches(indexes: [Int?], frame: Frame, other: Frame) -> Bool {
  indexes.size == frame.elements.size
    and every at, element in frame.elements { indexes[at] == index_of(other, element.id) }
}

pub spec fn Step.frames(self) -> Pair { Pair { before: @before.frame, after: @after.frame } }

// Steps have to be made in order, since each uses up a part of the timeline's animations.
pub fn Step.new(before: Scene, after: Scene, edit timeline: Timeline, tolerance: Length) -> Step {
  proved require before.viewport == after.viewport
  claim identical(result.before, before) and identical(result.after, after)
  claim result.tolerance == tolerance and result.is_made_from(old timeline, timeline)

  old_indexes =
    List.filled_by(after.size(), index => before.find_near(after.element(index).id, index))
  var new_indexes = List<Int?>.filled(before.size(), none)
  for index, old_index in old_indexes {
    invariant every at, element in before.frame.elements {
      new_indexes[at]
        == if index_of(after.frame, element.id) is some(now) and now < index { now } else { none }
    }

    if old_index is some(found) { new_indexes[found] = index }
  }

  var step = Step { before, after, tolerance, old_indexes, new_indexes }
  step.across = judge_along(:across, step, edit timeline)
  step.down = judge_along(:down, step, edit timeline)
  step
}

// Says whether each element was judged by one timeline, which was then left as the other.
pub spec fn Step.is_made_from(self, was: Timeline, now: Timeline) -> Bool {
  now.declared == was.declared and every axis: Axis {
    (travels, motion) = (@travels_along(axis), @motion(was.declared, axis))
    travels.size == @after.frame.elements.size
      and are_judged(travels, motion, was)
      and is_spent(was, now, motion, travels.size)
  }
}

pub fn Step.period(self) -> Period { Period { from: @before.frame.at, to: @after.frame.at } }

// A script may pin or release a header partway through a scroll, which is what a sticky one does.
pub fn Step.placement(self, index: Int) -> Placement {
  placement = @after.element(index).placement
  old_index = @old_indexes[index] else return placement
  if @before.element(old_index).placement == placement { placement } else { :sticky }
}

// Returns how far an element moved on the screen, if it's in both frames.
pub fn Step.moved(self, index: Int, axis: Axis) -> Int? {
  (was, now) = (@before.element(try @old_indexes[index]).rect, @after.element(index).rect)
  axis.of(now.x - was.x, now.y - was.y)
}

// Returns how much larger an element got, if it's in both frames.
pub fn Step.growth(self, index: Int, axis: Axis) -> Int? {
  (was, now) = (@before.element(try @old_indexes[index]).rect, @after.element(index).rect)
  axis.of(now.width - was.width, now.height - was.height)
}

// Returns how far a container's own scrolling moved its contents. A new one hasn't scrolled.
pub fn Step.scrolled(self, container: Int?, axis: Axis) -> Int {
  index = container else return scroll_move(@before.frame.scroll, @after.frame.scroll, axis)
  old_index = @old_indexes[index] else return 0
  scroll_move(@before.element(old_index).scroll, @after.element(index).scroll, axis)
}

fn scroll_move(from: Point, to: Point, axis: Axis) -> Int { axis.of(from.x - to.x, from.y - to.y) }

pub fn Step.judgment(self, axis: Axis) -> read Judgment {
  if axis == :across { @across } else { @down }
}

// A new element hasn't traveled.
pub fn Step.travel(self, index: Int, axis: Axis) -> Travel { @judgment(axis).travels[index] }

pub spec fn Step.has_own_jump(self, index: Int) -> Bool {
  @has_own_jump_along(index, :across) or @has_own_jump_along(index, :down)
}

pub spec fn Step.travels_along(self, axis: Axis) -> [Travel] {
  if axis == :across { @across.travels } else { @down.travels }
}

pub spec fn Step.motion(self, animations: [Animation], axis: Axis) -> Motion {
  Motion { frames: @frames(), viewport: @after.viewport, animations, axis, tolerance: @tolerance }
}

pub spec fn Step.jump_along(self, index: Int, axis: Axis) -> Int {
  if @travels_along(axis).get(index) is some(travel) { travel.counted_jump() } else { 0 }
}

pub spec fn Step.has_jumped(self, index: Int, axis: Axis) -> Bool { @jump_along(index, axis) != 0 }

pub spec fn Step.has_own_jump_along(self, index: Int, axis: Axis) -> Bool {
  @travels_along(axis).get(index) is some(travel) and travel.own_jump != 0
}

pub fn Step.jump(self, index: Int) -> Offset {
  Offset { x: @across.travels[index].counted_jump(), y: @down.travels[index].counted_jump() }
}

// Says whether an element is in both frames, and has the size that was foreseen.
pub fn Step.has_foreseen_size(self, id: Str) -> Bool {
  index = @after.find(id) else return false
  @growth(index, :across) == @across.travels[index].foreseen_growth
    and @growth(index, :down) == @down.travels[index].foreseen_growth
}
