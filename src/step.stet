// Compares a frame with the one before it, and splits each element's movement into the part that
// was expected and the part that wasn't.

import ./anchoring { Anchoring, Ride, find_anchoring, find_rides }
import ./geometry { Axis, Length, Offset, Point, Viewport }
import ./moves { Move }
import ./recording { Animation, Frame, Placement }
import ./scene { Scene }
import ./surroundings { Surroundings }
import ./tally { Stride, is_fair }
import ./terms/disturbance { may_resize_unseen }
import ./terms/frames { Pair, index_of }
import ./terms/judgment { are_judged, carrier_of, is_judged, is_spent, slack_of, sticking_of }
import ./terms/keeping { may_be_anchored }
import ./terms/motion { Motion, Slack }
import ./terms/wrapping { drift_in, is_unwrapped }
import ./timeline { Allowance, Period, Timeline }
import ./travel { FarEdge, Leeway, Travel, smaller }
import ./wrappers { Wrapper, are_wrappers, find_wrappers }

// An index is into `after`, unless it's called an old index.
pub type Step {
  pub readonly before: read Scene,
  pub readonly after: read Scene,
  pub readonly tolerance: Length,
  // Where each element was in `before`, or none if it's new.
  pub readonly old_indexes: List<Int?>,
  // Where each element of `before` is now, or none if it's gone.
  pub readonly new_indexes: List<Int?>,
  across: List<Travel> = [],
  down: List<Travel> = [],
  anchoring_across: Anchoring = Anchoring {},
  anchoring_down: Anchoring = Anchoring {},
  wrappers_across: Map<Int, Wrapper> = Map(),
  wrappers_down: Map<Int, Wrapper> = Map(),
}
  claim are_matches(@old_indexes, @after.frame, @before.frame)
  claim are_matches(@new_indexes, @before.frame, @after.frame)
  claim are_sound(@across, Pair { before: @before.frame, after: @after.frame }, :across)
  claim are_sound(@down, Pair { before: @before.frame, after: @after.frame }, :down)
  claim @before.viewport == @after.viewport
  claim are_sized(
    @across,
    Pair { before: @before.frame, after: @after.frame },
    @after.viewport,
    :across,
  )
  claim are_sized(
    @down,
    Pair { before: @before.frame, after: @after.frame },
    @after.viewport,
    :down,
  )

// Says whether a list has the index in another frame of each of a frame's elements.
spec fn are_matches(indexes: [Int?], frame: Frame, other: Frame) -> Bool {
  indexes.size == frame.elements.size
    and every at, element in frame.elements { indexes[at] == index_of(other, element.id) }
}

// An element only has a jump of its own if it didn't just go along with its parent. Any other
// jump is passed down from its holder.
pub spec fn are_sound(travels: [Travel], frames: Pair, axis: Axis) -> Bool {
  every index, travel in travels {
    travel.moved == (frames.distance(index, axis) else 0)
      and if travel.own_jump != 0 {
        frames.moves_by_itself(index, axis)
      } else {
        travel.jump == 0 or (frames.holder(index) is some(holder) and travels[holder].jump != 0)
      }
  }
}

spec fn are_sized(travels: [Travel], frames: Pair, viewport: Viewport, axis: Axis) -> Bool {
  every index, travel in travels { is_sized(travel, frames, viewport, index, axis) }
}

// A box's end only parts from its start if it may have changed size out of view.
spec fn is_sized(travel: Travel, frames: Pair, viewport: Viewport, index: Int, axis: Axis) -> Bool {
  (travel.far_edge == :follows or may_resize_unseen(frames, viewport, index, axis))
    and if travel.far_edge is :grows(growth) {
      travel.is_let_off and growth == frames.growth(index, axis)
    }
}

pub spec fn Step.frames(self) -> Pair { Pair { before: @before.frame, after: @after.frame } }

// Steps have to be made in order, since each uses up a part of the timeline's animations.
pub fn Step.new(before: Scene, after: Scene, edit timeline: Timeline, tolerance: Length) -> Step {
  proved require before.viewport == after.viewport
  claim identical(result.before, before) and identical(result.after, after)
  claim result.tolerance == tolerance and result.is_made_from(old timeline, timeline)

  old_indexes =
    List.filled_by(after.size(), index => before.find_near(after.element(index).id, index))
  var new_indexes = List<Int?>.filled(before.size(), none)
  for index, old_index in old_indexes {
    invariant every at, element in before.frame.elements {
      new_indexes[at]
        == if index_of(after.frame, element.id) is some(now) and now < index { now } else { none }
    }

    if old_index is some(found) { new_indexes[found] = index }
  }

  var step = Step { before, after, tolerance, old_indexes, new_indexes }
  step.wrappers_across = find_wrappers(step, timeline, :across)
  step.wrappers_down = find_wrappers(step, timeline, :down)
  step.anchoring_across = find_anchoring(step, timeline, :across)
  step.anchoring_down = find_anchoring(step, timeline, :down)
  step.across = step.travels(:across, edit timeline)
  step.down = step.travels(:down, edit timeline)
  step
}

// Says whether each element was judged by one timeline, which was then left as the other.
pub spec fn Step.is_made_from(self, was: Timeline, now: Timeline) -> Bool {
  now.declared == was.declared and every axis: Axis {
    (travels, motion) = (@travels_along(axis), @motion(was.declared, axis))
    travels.size == @after.frame.elements.size
      and are_judged(travels, motion, was)
      and is_spent(was, now, motion, travels.size)
  }
}

pub fn Step.period(self) -> Period { Period { from: @before.frame.at, to: @after.frame.at } }

// A new element hasn't traveled.
pub fn Step.travel(self, index: Int, axis: Axis) -> Travel {
  if axis == :across { @across[index] } else { @down[index] }
}

pub spec fn Step.has_own_jump(self, index: Int) -> Bool {
  @has_own_jump_along(index, :across) or @has_own_jump_along(index, :down)
}

pub spec fn Step.travels_along(self, axis: Axis) -> [Travel] {
  if axis == :across { @across } else { @down }
}

pub spec fn Step.motion(self, animations: [Animation], axis: Axis) -> Motion {
  Motion { frames: @frames(), viewport: @after.viewport, animations, axis, tolerance: @tolerance }
}

pub spec fn Step.jump_along(self, index: Int, axis: Axis) -> Int {
  if @travels_along(axis).get(index) is some(travel) { travel.counted_jump() } else { 0 }
}

pub spec fn Step.has_jumped(self, index: Int, axis: Axis) -> Bool { @jump_along(index, axis) != 0 }

pub spec fn Step.has_own_jump_along(self, index: Int, axis: Axis) -> Bool {
  @travels_along(axis).get(index) is some(travel) and travel.own_jump != 0
}

pub fn Step.jump(self, index: Int) -> Offset {
  Offset { x: @across[index].counted_jump(), y: @down[index].counted_jump() }
}

pub fn Step.anchoring(self, axis: Axis) -> read Anchoring {
  if axis == :across { @anchoring_across } else { @anchoring_down }
}

pub spec fn Step.has_wrappers_of(self, motion: Motion) -> Bool {
  are_wrappers(if motion.axis == :across { @wrappers_across } else { @wrappers_down }, motion)
}

pub inline fn Step.wrapper(self, index: Int, axis: Axis) -> Wrapper? {
  if @wrappers_across.is_empty() and @wrappers_down.is_empty() { return none }

  if axis == :across { @wrappers_across.get(index) } else { @wrappers_down.get(index) }
}

// Returns an element's parent, if that's a wrapper which it didn't go along with. What does go
// along shows the wrapper's jump, and isn't to blame for it.
pub inline fn Step.wrapper_around(self, index: Int, axis: Axis) -> Wrapper? {
  parent = try @after.parents[index]
  wrapper = try @wrapper(parent, axis)
  moved = @moved(index, axis) else return wrapper
  inside = moved - try @moved(parent, axis)
  if smaller(inside, inside - @scrolled(parent, axis)).abs() <= @tolerance { none } else { wrapper }
}

// Says whether an element is in both frames, and has the size that was foreseen.
pub fn Step.has_foreseen_size(self, id: Str) -> Bool {
  index = @after.find(id) else return false
  @growth(index, :across) == @across[index].foreseen_growth
    and @growth(index, :down) == @down[index].foreseen_growth
}

fn Step.travels(self, axis: Axis, edit timeline: Timeline) -> List<Travel> {
  spec motion = @motion(old timeline.declared, axis)
  proved require @has_wrappers_of(motion) and @anchoring(axis).is_sound(motion)
  claim result.size == @after.size()
  claim are_sound(result, @frames(), axis) and are_sized(result, @frames(), @after.viewport, axis)
  claim timeline.declared == old timeline.declared
  claim are_judged(result, motion, old timeline)
    and is_spent(old timeline, timeline, motion, @after.size())
  claim every id: Text {
    timeline.remainders(id, axis.other()) == (old timeline).remainders(id, axis.other())
  }

  period = @period()
  page = Surroundings {}.scrolled(@scrolled(none, axis))
  rides = if timeline.is_empty() { Map<Int?, Ride>() } else { find_rides(self, timeline, axis) }
  var travels = List<Travel>(), insides = List<Surroundings>()
  travels.reserve(@after.size())
  insides.reserve(@after.size())
  for index, element in @after.frame.elements {
    invariant travels.size == index and insides.size == index
    invariant are_sound(travels, @frames(), axis)
    invariant are_sized(travels, @frames(), @after.viewport, axis)
    invariant every at in 0..index {
      if insides[at].parent.jump != 0 {
        if @old_indexes[at] is none {
          @frames().holder(at) is some(holder) and travels[holder].jump != 0
        } else {
          travels[at].jump != 0
        }
      }
    }

    invariant every at in 0..index {
      insides[at].is_inside(at, motion.moved(at), motion)
        and insides[at].is_left_by(travels[at], motion.moved(at))
    }

    invariant are_judged(travels, motion, old timeline)
      and is_spent(old timeline, timeline, motion, index)
    invariant timeline.declared == old timeline.declared
    invariant every id: Text {
      timeline.remainders(id, axis.other()) == (old timeline).remainders(id, axis.other())
    }

    in_parent = if @after.parents[index] is some(parent) { insides[parent] } else { page }
    surroundings = @unwrapped(index, axis, in_parent, proof_only(timeline.declared))
    allowance = timeline.allowance(element.id, period, axis)
    prove index_of(@after.frame, element.id) == index
    prove timeline.remainders(element.id, axis) == (old timeline).remainders(element.id, axis)

    // With no scrolling around them, what stayed still did so by chance.
    is_scrolled = surroundings.undoing != Leeway {}
    is_among_kept = is_scrolled and @anchoring(axis).containers.has(@after.parents[index])
    siblings = if is_scrolled and allowance.has_slide {
      rides.get(@after.parents[index])
    } else {
      none
    }

    var measure = @measure(
      index,
      axis,
      surroundings,
      is_among_kept,
      siblings,
      allowance,
      proof_only(timeline.declared),
    )
    spec measured = measure
    if allowance.has_slide {
      measure.add_jump(timeline.use_up(element.id, period, axis, measure.stride, @tolerance))
    }

    prove measured.may_end_as(measure.travel, @tolerance)
    spec earlier = travels
    prove is_judged(
      measure.travel,
      carrier_of(travels, motion, index),
      motion,
      index,
      slack_of(travels, motion, old timeline, index),
    )
    travels.push(measure.travel)
    prove every at in 0..=index {
      carrier_of(travels, motion, at) == carrier_of(earlier, motion, at)
        and sticking_of(travels, motion, at) == sticking_of(earlier, motion, at)
    }

    insides.push(measure.inside)
  }

  travels
}

// Inside a wrapper, an element's surroundings are as if that had gone with the scrolling.
fn Step.unwrapped(
  self,
  index: Int,
  axis: Axis,
  in_parent: Surroundings,
  declared: ProofOnly<List<Animation>>,
) -> Surroundings {
  spec motion = @motion(declared, axis)
  spec container = motion.parent(index)
  proved require @has_wrappers_of(motion)
  proved require in_parent.is_inside(
    container,
    if container is some(parent) { motion.moved(parent) } else { 0 },
    motion,
  )
  claim result.is_inside(container, motion.carried(index), motion)
  claim if is_unwrapped(motion, index) {
    result.parent.jump == 0 and result.sticking.range() == drift_in(motion, container).sticking
  } else {
    result == in_parent
  }

  wrapper = @wrapper_around(index, axis) else return in_parent
  in_parent.unwrapped(wrapper, @scrolled(@after.parents[index], axis))
}

data Measure {
  travel: Travel,
  // How the element's children are expected to move.
  inside: Surroundings,
  // What it did, if it has an eased or a steady animation and could be measured against that.
  stride: Stride? = none,
}

// Says whether a travel is this one, with any jump that the element's small moves may add up to.
spec fn Measure.may_end_as(self, travel: Travel, tolerance: Int) -> Bool {
  added = travel.jump - @travel.jump
  is_fair(added, @stride, tolerance)
    and travel.own_jump == @travel.own_jump + added
    and identical(travel, Travel { ..@travel, jump: travel.jump, own_jump: travel.own_jump })
}

fn Measure.add_jump(edit self, distance: Int) {
  if distance == 0 { return }

  @travel = @travel.with_own_jump(distance)
  @inside.parent = @travel
}

fn Step.measure(
  self,
  index: Int,
  axis: Axis,
  surroundings: Surroundings,
  is_among_kept: Bool,
  siblings: Ride?,
  allowance: Allowance,
  declared: ProofOnly<List<Animation>>,
) -> Measure {
  spec motion = @motion(declared, axis)
  spec slack = Slack { eased: allowance.eased.range(), sticking: surroundings.sticking.range() }
  proved require @has_wrappers_of(motion) and @anchoring(axis).is_sound(motion)
  proved require surroundings.is_inside(motion.parent(index), motion.carried(index), motion)
  proved require motion.carrier(index) is not none or surroundings.parent.jump == 0
  proved require if is_among_kept { may_be_anchored(motion, motion.parent(index)) }
  proved require allowance.is_free == motion.span().has_free(motion.own_animations(index))
  proved require allowance.has_slide == motion.slides(index)
  proved require allowance.is_free or allowance.scheduled.range() == motion.steady(index)
  claim every travel: Travel {
    if result.may_end_as(travel, @tolerance) {
      is_judged(travel, surroundings.parent, motion, index, slack)
        and (travel.jump == 0 or travel.jump.abs() > @tolerance)
        and if travel.own_jump != 0 {
          @frames().moves_by_itself(index, axis)
        } else {
          travel.jump == 0 or surroundings.parent.jump != 0
        }
    }
  }

  claim result.inside.is_inside(index, motion.moved(index), motion)
  claim result.inside.is_left_by(result.travel, motion.moved(index))
  claim is_sized(result.travel, @frames(), @after.viewport, index, axis)
  claim if motion.eased_move(index) is some(most) and result.stride is some(stride) {
    stride.eased.low >= min(most.low, 0) and stride.eased.high <= max(most.high, 0)
  }

  claim result.travel.moved == (motion.moved(index) else 0)
  claim if motion.moved(index) is none { result.stride is none }
  claim if motion.moved(index) is none {
    result.inside.parent.jump == 0 or surroundings.parent.jump != 0
  }

  placement = @placement(index)
  distance = @moved(index, axis) else {
    inside = surroundings.inside_new(placement, allowance)
    return Measure { travel: Travel { sticking: inside.sticking }, inside }
  }

  move = Move { distance, placement, allowance, surroundings, is_among_kept, tolerance: @tolerance }
  reference = move.reference()
  var travel = move.travel(reference)
  travel.is_let_off = @wrapper(index, axis) is not none or @anchoring(axis).unseen.has(index)
  (travel.foreseen_growth, travel.far_edge) = @expected_size(index, axis, move.is_free())

  inside = move.inside(reference, travel).scrolled(@scrolled(index, axis))
  travel.sticking = inside.sticking
  Measure { travel, inside, stride: move.stride(travel, siblings) }
}

// Returns how much of an element's growth was foreseen, and where its end is expected.
fn Step.expected_size(self, index: Int, axis: Axis, is_free: Bool) -> (Int, FarEdge) {
  growth = @growth(index, axis) else panic("only what's in both frames is measured")
  if is_free or growth.abs() <= @tolerance { return (growth, :follows) }
  if @anchoring(axis).stretched.has(index) { return (0, :stays) }

  (0, if @wrapper(index, axis)?.spans == true { :grows(growth) } else { :follows })
}

// A script may pin or release a header partway through a scroll, which is what a sticky one does.
pub fn Step.placement(self, index: Int) -> Placement {
  placement = @after.element(index).placement
  old_index = @old_indexes[index] else return placement
  if @before.element(old_index).placement == placement { placement } else { :sticky }
}

// Returns how far an element moved on the screen, if it's in both frames.
pub fn Step.moved(self, index: Int, axis: Axis) -> Int? {
  (was, now) = (@before.element(try @old_indexes[index]).rect, @after.element(index).rect)
  axis.of(now.x - was.x, now.y - was.y)
}

// Returns how much larger an element got, if it's in both frames.
pub fn Step.growth(self, index: Int, axis: Axis) -> Int? {
  (was, now) = (@before.element(try @old_indexes[index]).rect, @after.element(index).rect)
  axis.of(now.width - was.width, now.height - was.height)
}

// Returns how far a container's own scrolling moved its contents. A new one hasn't scrolled.
pub fn Step.scrolled(self, container: Int?, axis: Axis) -> Int {
  index = container else return scroll_move(@before.frame.scroll, @after.frame.scroll, axis)
  old_index = @old_indexes[index] else return 0
  scroll_move(@before.element(old_index).scroll, @after.element(index).scroll, axis)
}

fn scroll_move(from: Point, to: Point, axis: Axis) -> Int { axis.of(from.x - to.x, from.y - to.y) }
