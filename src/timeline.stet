// Says how far the declared animations let each element move between two frames.

import ./geometry { Axis, Length, Offset }
import ./recording { Animation, InvalidRecording, Millis }
import ./terms/consistency { is_fault_in_animation }
import ./travel { Leeway }

// The time between two frames, which includes `to` and not `from`.
pub data Period { from: Millis, to: Millis }

// Each element's runs are in order of their ends.
pub type Timeline { runs: Map<Text, List<Run>> }

// `left` is how far an eased animation may still move its element.
type Run { animation: Animation, left: Offset }

pub fn Timeline.new(animations: [Animation]) -> Timeline fails InvalidRecording {
  claim succeeds == every animation in animations { animation.start <= animation.end }
  claim if fails InvalidRecording(fault) {
    any animation in animations { is_fault_in_animation(animation, fault) }
  }

  var runs = Map<Text, List<Run>>()
  for animation in animations.sorted_by(animation => animation.end) {
    if animation.end < animation.start {
      fail :animation_ends_before_start(animation.element, animation.start, animation.end)
    }

    left = Offset { x: animation.dx, y: animation.dy }
    runs.get_or_insert(animation.element, []).push(Run { animation, left })
  }

  Timeline { runs }
}

pub fn Timeline.is_animating(self, element: Str, period: Period) -> Bool {
  @runs.get(element) is some(runs) and runs.any(run => is_running(run.animation, period))
}

// What an element's animations allow. The eased part is kept apart because only it gets used up.
pub data Allowance {
  scheduled: Leeway = Leeway {},
  eased: Leeway = Leeway {},
  // Whether an eased one is running, even if it has nothing left.
  has_eased: Bool = false,
  // Whether it and all its descendants may go anywhere.
  is_free: Bool = false,
}

pub fn Timeline.allowance(self, element: Str, period: Period, axis: Axis) -> Allowance {
  var scheduled = Leeway {}, eased = Leeway {}, has_eased = false, is_free = false
  runs = @runs.get(element) else return Allowance {}
  for run in runs {
    if not is_running(run.animation, period) { continue }

    match run.animation.pace {
      :eased => {
        eased = eased.plus(Leeway.up_to(axis.of(run.left.x, run.left.y)))
        has_eased = true
      }
      :steady => scheduled = scheduled.plus(steady_leeway(run.animation, period, axis))
      :free => is_free = true
    }
  }

  if is_free { Allowance { has_eased, is_free } } else { Allowance { scheduled, eased, has_eased } }
}

// Takes the least that an element's eased animations can have gone out of what they have left, so
// that it's excused only once. Those that end soonest go first, which leaves the most for later.
pub fn Timeline.use_up(
  edit self,
  element: Str,
  period: Period,
  axis: Axis,
  gone: Leeway,
  tolerance: Length,
) {
  var rest = -gone.excess(0)

  // A rounding error that went forward was taken out like any other move. So one that may have gone
  // backward is put back, or the errors would add up.
  var refund =
    rounding_error(-gone.low, tolerance).joined_with(rounding_error(-gone.high, tolerance))
  edit runs = @runs.get(element) else return
  for edit run in runs {
    if run.animation.pace != :eased or not is_running(run.animation, period) { continue }

    edit left = if axis == :across { run.left.x } else { run.left.y }
    beyond = Leeway.up_to(left).excess(rest)
    left -= rest - beyond
    rest = beyond

    distance = axis.of(run.animation.dx, run.animation.dy)
    left = if distance > 0 {
      min(left + refund.high, distance)
    } else {
      max(left + refund.low, distance)
    }

    // So is one that cut short an animation that's ending.
    if run.animation.end <= period.to {
      refund = refund.joined_with(rounding_error(left, tolerance))
    }
  }
}

fn rounding_error(distance: Int, tolerance: Length) -> Leeway {
  Leeway.up_to(distance.clamp(-tolerance, tolerance))
}

// Returns how far an element's animations would have moved it, in a period when it can't be
// measured. An eased one is only sure to have gone any further once it ends, and a free one never
// is.
pub fn Timeline.unseen_move(self, element: Str, period: Period) -> Offset {
  var move = Offset {}
  runs = @runs.get(element) else return move
  for run in runs {
    if not is_running(run.animation, period) { continue }

    move = move.plus(match run.animation.pace {
      :eased => if run.animation.end <= period.to { run.left } else { Offset {} }
      :steady => Offset {
        x: steady_distance(run.animation, period, :across),
        y: steady_distance(run.animation, period, :down),
      }
      :free => Offset {}
    })
  }

  move
}

// An animation that takes no time belongs to the first frame that's at or after it.
fn is_running(animation: Animation, period: Period) -> Bool {
  period.from < animation.end and (period.to > animation.start or period.to >= animation.end)
}

// A position between two pixels may have been rounded either way, in each of the two frames.
fn steady_leeway(animation: Animation, period: Period, axis: Axis) -> Leeway {
  from = progress(animation, period.from, axis)
  to = progress(animation, period.to, axis)
  Leeway { low: to.low - from.high, high: to.high - from.low }
}

// Both ends are rounded the same way, so that the periods add up to the whole distance.
fn steady_distance(animation: Animation, period: Period, axis: Axis) -> Int {
  progress(animation, period.to, axis).low - progress(animation, period.from, axis).low
}

// Returns how far a steady animation has gone, rounded down and up.
fn progress(animation: Animation, at: Millis, axis: Axis) -> Leeway {
  distance = axis.of(animation.dx, animation.dy)
  if at >= animation.end { return Leeway.exactly(distance) }
  if at <= animation.start { return Leeway {} }

  elapsed = at - animation.start
  duration = animation.end - animation.start
  Leeway {
    low: distance.mul_div(elapsed, duration, :floor) else panic("a part of a distance fits"),
    high: distance.mul_div(elapsed, duration, :ceiling) else panic("a part of a distance fits"),
  }
}
