// Adds up the small moves that are let pass while an element's own eased or steady animations run.
// Each frame is allowed a rounding error, but such errors cancel, so their sum is allowed no more.

import ./geometry { Length }
import ./recording { Millis }
import ./travel { Leeway }

// What an element did in one step, along one axis.
pub data Stride {
  // How far it may have gone by itself.
  own: Leeway,
  // The part of that which has already been found to be a jump.
  jump: Int,
  // Its move, if it's taken to have stayed still, whatever its animations say.
  still: Int?,
  // The most that its eased animations can have gone each way.
  eased: Leeway where it.low <= 0 <= it.high,
  // Whether this step can be blamed for a sum that has gone too far each way.
  may_overshoot: Bool,
  may_undershoot: Bool,
}

// What an element's running animations have for one direction, which counts as positive.
pub data Budget {
  // How far the steady ones go in this step, rounded down at both of its ends.
  due: Int = 0,
  // How much further rounding up would put them at its start, and at its end.
  rounding_before: Int = 0,
  rounding: Int = 0,
  // What the eased ones have left, and the part of that which ends with this step.
  left: Int where it >= 0 = 0,
  ending: Int = 0,
  // What those that go on have used up.
  spent: Int = 0,
}

pub fn Budget.schedule(edit self, due: Int, rounding_before: Int, rounding: Int) {
  @due += due
  @rounding_before += rounding_before
  @rounding += rounding
}

pub data Tally {
  // The two directions are counted apart, since animations may go both ways at once.
  forward: Count = Count {},
  backward: Count = Count {},
  has_jumped: Bool = false,
  // The time of the last frame that it took in.
  until: Millis = 0,
}

pub data Count {
  // How far the element has gone beyond its animations, with the steady ones rounded down.
  sum: Int = 0,
  // What the eased ones have been given back, and haven't used again.
  refunded: Int = 0,
}

pub data Reckoning {
  // The sum, if it has passed what one frame is allowed.
  jump: Int,
  // What to take out of the eased animations that go each way, and what to give back to them then.
  taken: Leeway,
  refund: Leeway,
}

// There's no stride in a step that can't be measured.
pub fn Tally.add(
  edit self,
  stride: Stride?,
  forward: Budget,
  backward: Budget,
  tolerance: Length,
) -> Reckoning {
  claim is_fair(result.jump, stride, tolerance)
  claim result.taken.range().has(0, 0) and result.refund.range().has(0, 0)
  claim result.taken.range().is_within((stride?.eased else Leeway {}).range())

  var jump = 0, ahead = 0, behind = 0
  if stride is some(made) {
    // A jump is measured from the edge of a steady animation's rounding, and may take in a rounding
    // error as well. The first one's own move is blurred by those, so that one push is one jump.
    var passed = made.own.minus(Leeway.exactly(made.jump))
    if made.jump != 0 and not @has_jumped {
      rounding = forward.rounding_before + forward.rounding
      passed = passed
        .plus(Leeway { low: -rounding, high: rounding })
        .plus(Leeway.up_to(made.jump.sign() * tolerance))
      @has_jumped = true
    }

    ahead = @forward.add(passed.low, made.still, made.eased.high, forward)
    behind = @backward.add(-passed.high, made.still.map(by => -by), -made.eased.low, backward)
    if made.may_overshoot and @forward.excess(forward) > tolerance {
      jump = @forward.excess(forward)
    } else if made.may_undershoot and @backward.excess(backward) > tolerance {
      jump = -@backward.excess(backward)
    }

    @forward.sum -= jump
    @backward.sum += jump
  } else {
    // A rounding error may have gone either way.
    @forward.sum = -tolerance
    @backward.sum = -tolerance
  }

  (over, under) = (@forward.excess(forward), @backward.excess(backward))
  Reckoning {
    jump,
    taken: Leeway { low: -behind, high: ahead },
    refund: Leeway {
      low: -@backward.settle(behind, over, backward, tolerance),
      high: @forward.settle(ahead, under, forward, tolerance),
    },
  }
}

// Says whether a sum is only a jump if it's beyond the tolerance, in a step that can be blamed.
pub spec fn is_fair(jump: Int, stride: Stride?, tolerance: Int) -> Bool {
  jump == 0
    or (stride is some(made)
      and ((jump > tolerance and made.may_overshoot)
        or (jump < -tolerance and made.may_undershoot)))
}

fn Count.excess(self, budget: Budget) -> Int { max(@sum - budget.rounding, 0) }

// Returns how much of a move the eased animations account for.
fn Count.add(edit self, moved: Int, still: Int?, most: Int, budget: Budget) -> Int {
  sum = @sum + moved - budget.due

  // Staying still can use up the rounding and the eased animations, but adds no more than that.
  @sum = if still is some(by) {
    min(sum, max(@sum, budget.rounding) + budget.left + by)
  } else {
    sum
  }

  taken = min(@excess(budget), min(budget.left, most))
  @sum -= taken
  taken
}

// A rounding error that went forward was taken out of the eased animations like any other move.
// Returns how much to give back to those that go on, for one that may have gone backward or cut
// another short. The sum then stays below zero only by what's being counted the other way.
fn Count.settle(edit self, taken: Int, opposite: Int, budget: Budget, tolerance: Length) -> Int {
  unused = max(budget.ending - taken, 0)
  @sum -= unused
  @refunded = max(@refunded - taken - unused, 0)

  spent = budget.spent + max(taken - budget.ending, 0)
  refund = max(min(-@sum, min(tolerance - @refunded, spent)), 0)
  @refunded += refund
  @sum = max(@sum + refund, -min(opposite, tolerance))
  refund
}
