// Splits each element's move in a step into the part that was expected and the part that wasn't.
// It goes down the tree, one axis at a time. The rules for a single move are in moves.stet.

import ./geometry { Axis }
import ./kept { Kept, find_kept }
import ./moves { Move }
import ./recording { Animation }
import ./rides { Ride, find_rides }
import ./scrolling { find_scrolling }
import ./step { Step }
import ./surroundings { Surroundings }
import ./tally { Stride, is_fair }
import ./terms/frames { index_of }
import ./terms/judgment {
  are_judged, are_sized, are_sound, carrier_of, is_judged, is_sized, is_spent, slack_of,
  sticking_of,
}
import ./terms/keeping { may_be_kept_in_a_scroll }
import ./terms/motion { Motion, Slack }
import ./terms/wrapping { drift_in, is_unwrapped }
import ./timeline { Allowance, Timeline }
import ./travel { FarEdge, Leeway, Travel }
import ./wrappers { Wrappers, find_wrappers }

// What's made of a step along one axis.
pub data Judgment {
  wrappers: Wrappers = Wrappers {},
  kept: Kept = Kept {},
  // One for each element of the later frame.
  travels: List<Travel> = [],
}

pub fn judge_along(axis: Axis, step: Step, edit timeline: Timeline) -> Judgment {
  scrolling = find_scrolling(step, axis, timeline.declared)
  wrappers = find_wrappers(step, timeline, scrolling, axis)
  kept = find_kept(step, timeline, scrolling, wrappers, axis)
  judge = Judge { step, axis, wrappers, kept, declared: timeline.declared }
  travels = judge.travels(edit timeline)
  Judgment { wrappers, kept, travels }
}

// What has to be known of the whole step before any one move can be judged.
type Judge {
  step: read Step,
  axis: Axis,
  wrappers: read Wrappers,
  kept: read Kept,
  declared: ProofOnly<List<Animation>>,
}
  claim @wrappers.are_those_of(@step.motion(@declared, @axis))
  claim @kept.is_sound(@step.motion(@declared, @axis))

spec fn Judge.motion(self) -> Motion { @step.motion(@declared, @axis) }

fn Judge.travels(self, edit timeline: Timeline) -> List<Travel> {
  spec motion = @motion()
  proved require timeline.declared == @declared
  claim result.size == @step.after.size()
  claim are_sound(result, motion.frames, @axis)
    and are_sized(result, motion.frames, motion.viewport, @axis)
  claim timeline.declared == old timeline.declared
  claim are_judged(result, motion, old timeline)
    and is_spent(old timeline, timeline, motion, @step.after.size())
  claim every id: Text {
    timeline.remainders(id, @axis.other()) == (old timeline).remainders(id, @axis.other())
  }

  period = @step.period()
  page = Surroundings {}.scrolled(@step.scrolled(none, @axis))
  rides = if timeline.is_empty() {
    Map<Int?, Ride>()
  } else {
    find_rides(@step, timeline, @wrappers, @axis)
  }

  var travels = List<Travel>(), insides = List<Surroundings>()
  travels.reserve(@step.after.size())
  insides.reserve(@step.after.size())
  for index, element in @step.after.frame.elements {
    invariant travels.size == index and insides.size == index
    invariant are_sound(travels, motion.frames, @axis)
    invariant are_sized(travels, motion.frames, motion.viewport, @axis)
    invariant every at in 0..index {
      if insides[at].parent.jump != 0 {
        if @step.old_indexes[at] is none {
          motion.frames.holder(at) is some(holder) and travels[holder].jump != 0
        } else {
          travels[at].jump != 0
        }
      }
    }

    invariant every at in 0..index {
      insides[at].is_inside(at, motion.moved(at), motion)
        and insides[at].is_left_by(travels[at], motion.moved(at))
    }

    invariant are_judged(travels, motion, old timeline)
      and is_spent(old timeline, timeline, motion, index)
    invariant timeline.declared == old timeline.declared
    invariant every id: Text {
      timeline.remainders(id, @axis.other()) == (old timeline).remainders(id, @axis.other())
    }

    in_parent = if @step.after.parents[index] is some(parent) { insides[parent] } else { page }
    surroundings = @unwrapped(index, in_parent)
    allowance = timeline.allowance(element.id, period, @axis)
    prove index_of(@step.after.frame, element.id) == index
    prove timeline.remainders(element.id, @axis) == (old timeline).remainders(element.id, @axis)

    // With no scrolling around them, what stayed still did so by chance.
    is_scrolled = surroundings.undoing != Leeway {}
    is_among_kept = is_scrolled and @kept.containers.has(@step.after.parents[index])
    siblings = if is_scrolled and allowance.has_slide {
      rides.get(@step.after.parents[index])
    } else {
      none
    }

    var measure = @measure(index, surroundings, is_among_kept, siblings, allowance)
    spec measured = measure
    if allowance.has_slide {
      measure.add_jump(timeline.use_up(element.id, period, @axis, measure.stride, @step.tolerance))
    }

    prove measured.may_end_as(measure.travel, @step.tolerance)
    spec earlier = travels
    prove is_judged(
      measure.travel,
      carrier_of(travels, motion, index),
      motion,
      index,
      slack_of(travels, motion, old timeline, index),
    )
    travels.push(measure.travel)
    prove every at in 0..=index {
      carrier_of(travels, motion, at) == carrier_of(earlier, motion, at)
        and sticking_of(travels, motion, at) == sticking_of(earlier, motion, at)
    }

    insides.push(measure.inside)
  }

  travels
}

// Inside a wrapper, an element's surroundings are as if that had gone with the scrolling.
fn Judge.unwrapped(self, index: Int, in_parent: Surroundings) -> Surroundings {
  spec motion = @motion()
  spec container = motion.parent(index)
  proved require in_parent.is_inside(
    container,
    if container is some(parent) { motion.moved(parent) } else { 0 },
    motion,
  )
  claim result.is_inside(container, motion.carried(index), motion)
  claim if is_unwrapped(motion, index) {
    result.parent.jump == 0 and result.sticking.range() == drift_in(motion, container).sticking
  } else {
    result == in_parent
  }

  wrapper = @wrappers.around(index, @step, @axis) else return in_parent
  in_parent.unwrapped(wrapper, @step.scrolled(@step.after.parents[index], @axis))
}

data Measure {
  travel: Travel,
  // How the element's children are expected to move.
  inside: Surroundings,
  // What it did, if it has an eased or a steady animation and could be measured against that.
  stride: Stride? = none,
}

// Says whether a travel is this one, with any jump that the element's small moves may add up to.
spec fn Measure.may_end_as(self, travel: Travel, tolerance: Int) -> Bool {
  added = travel.jump - @travel.jump
  is_fair(added, @stride, tolerance)
    and travel.own_jump == @travel.own_jump + added
    and identical(travel, Travel { ..@travel, jump: travel.jump, own_jump: travel.own_jump })
}

fn Measure.add_jump(edit self, distance: Int) {
  if distance == 0 { return }

  @travel = @travel.with_own_jump(distance)
  @inside.parent = @travel
}

// Judges one step of an element by itself, leaving aside what its small moves add up to.
fn Judge.measure(
  self,
  index: Int,
  surroundings: Surroundings,
  is_among_kept: Bool,
  siblings: Ride?,
  allowance: Allowance,
) -> Measure {
  spec motion = @motion()
  spec slack = Slack { eased: allowance.eased.range(), sticking: surroundings.sticking.range() }
  proved require surroundings.is_inside(motion.parent(index), motion.carried(index), motion)
  proved require motion.carrier(index) is not none or surroundings.parent.jump == 0
  proved require if is_among_kept { may_be_kept_in_a_scroll(motion, motion.parent(index)) }
  proved require allowance.is_free == motion.span().has_free(motion.own_animations(index))
  proved require allowance.has_slide == motion.slides(index)
  proved require allowance.is_free or allowance.scheduled.range() == motion.steady(index)
  claim every travel: Travel {
    if result.may_end_as(travel, @step.tolerance) {
      is_judged(travel, surroundings.parent, motion, index, slack)
        and (travel.jump == 0 or travel.jump.abs() > @step.tolerance)
        and if travel.own_jump != 0 {
          motion.frames.moves_by_itself(index, @axis)
        } else {
          travel.jump == 0 or surroundings.parent.jump != 0
        }
    }
  }

  claim result.inside.is_inside(index, motion.moved(index), motion)
  claim result.inside.is_left_by(result.travel, motion.moved(index))
  claim is_sized(result.travel, motion.frames, motion.viewport, index, @axis)
  claim if motion.eased_move(index) is some(most) and result.stride is some(stride) {
    stride.eased.low >= min(most.low, 0) and stride.eased.high <= max(most.high, 0)
  }

  claim result.travel.moved == (motion.moved(index) else 0)
  claim if motion.moved(index) is none { result.stride is none }
  claim if motion.moved(index) is none {
    result.inside.parent.jump == 0 or surroundings.parent.jump != 0
  }

  placement = @step.placement(index)
  distance = @step.moved(index, @axis) else {
    inside = surroundings.inside_new(placement, allowance)
    return Measure { travel: Travel { sticking: inside.sticking }, inside }
  }

  move = Move {
    distance,
    placement,
    allowance,
    surroundings,
    is_among_kept,
    tolerance: @step.tolerance,
  }

  reference = move.reference()
  var travel = move.travel(reference)
  travel.is_let_off = @wrappers.get(index) is not none or @kept.unseen_starts.has(index)
  (travel.foreseen_growth, travel.far_edge) = @expected_size(index, move.is_free())

  inside = move.inside(reference, travel).scrolled(@step.scrolled(index, @axis))
  travel.sticking = inside.sticking
  Measure { travel, inside, stride: move.stride(travel, siblings) }
}

// Returns how much of an element's growth was foreseen, and where its end is expected.
fn Judge.expected_size(self, index: Int, is_free: Bool) -> (Int, FarEdge) {
  growth = @step.growth(index, @axis) else panic("only what's in both frames is measured")
  if is_free or growth.abs() <= @step.tolerance { return (growth, :follows) }
  if @kept.ends.has(index) { return (0, :stays) }

  (0, if @wrappers.get(index)?.spans == true { :grows(growth) } else { :follows })
}
