// Says how far the declared animations let each element move between two frames.

import ./geometry { Axis, Length, Offset }
import ./recording { Animation, InvalidRecording, Millis }
import ./terms/animations { Remainder, Span, animations_of, distance_of, gone_by, up_to }
import ./terms/consistency { is_fault_in_animation }
import ./travel { Leeway }

// The time between two frames, which includes `to` and not `from`.
pub data Period { from: Millis, to: Millis }

pub spec fn Period.along(self, axis: Axis) -> Span { Span { from: @from, to: @to, axis } }

// Each element's runs are in order of their ends.
pub type Timeline { runs: Map<Text, List<Run>>, pub readonly declared: ProofOnly<List<Animation>> }
  claim every id: Text {
    is_permutation(runs_in(@runs, id).map(run => run.animation), animations_of(@declared, id))
  }

spec fn runs_in(runs: Map<Text, List<Run>>, id: Str) -> [Run] { runs.get(id) else [] }

// `left` is how far an eased animation may still move its element.
type Run { animation: Animation, left: Offset }
  claim up_to(@animation.dx).has(@left.x, 0) and up_to(@animation.dy).has(@left.y, 0)

spec fn Run.left_along(self, axis: Axis) -> Int {
  if axis == :across { @left.x } else { @left.y }
}

pub spec fn Timeline.remainders(self, id: Str, axis: Axis) -> [Remainder] {
  remainders_of(runs_in(@runs, id), axis)
}

// An element's remainders are those of its own animations, and none is more than was declared.
pub proof fn Timeline.has_declared(self, id: Str, axis: Axis) {
  spec remainders = @remainders(id, axis)
  claim is_permutation(remainders.map(each => each.animation), animations_of(@declared, id))
  claim every each in remainders {
    each.animation.element == id and up_to(distance_of(each.animation, axis)).has(each.left, 0)
  }

  prove remainders.map(each => each.animation) == runs_in(@runs, id).map(run => run.animation)
}

spec fn remainders_of(runs: [Run], axis: Axis) -> [Remainder] {
  runs.map(run => Remainder { animation: run.animation, left: run.left_along(axis) })
}

pub fn Timeline.new(animations: [Animation]) -> Timeline fails InvalidRecording {
  claim succeeds == every animation in animations { animation.start <= animation.end }
  claim if fails InvalidRecording(fault) {
    any animation in animations { is_fault_in_animation(animation, fault) }
  }

  claim if succeeds { result.declared == animations }
  claim if succeeds {
    every id: Text {
      every axis: Axis {
        every each in result.remainders(id, axis) { each.left == distance_of(each.animation, axis) }
      }
    }
  }

  var runs = Map<Text, List<Run>>()
  by_end = animations.sorted_by(animation => animation.end)
  for done, animation in by_end {
    invariant every id: Text {
      runs_in(runs, id).map(run => run.animation) == animations_of(by_end[..done], id)
    }

    invariant every earlier in by_end[..done] { earlier.start <= earlier.end }
    invariant every _, list in runs {
      every run in list {
        run.left.x == run.animation.dx and run.left.y == run.animation.dy
      }
    }

    if animation.end < animation.start {
      fail :animation_ends_before_start(animation.element, animation.start, animation.end)
    }

    left = Offset { x: animation.dx, y: animation.dy }
    runs.get_or_insert(animation.element, []).push(Run { animation, left })
  }

  Timeline { runs, declared: proof_only(animations) }
}

pub fn Timeline.is_empty(self) -> Bool { @runs.is_empty() }

// An animation that starts just as the period ends counts too, though it has moved nothing yet.
pub fn Timeline.is_animating(self, element: Str, period: Period) -> Bool {
  @runs.get(element) is some(runs)
    and runs.any(run => period.from < run.animation.end and run.animation.start <= period.to)
}

// What an element's animations allow. The eased part is kept apart because only it gets used up.
pub data Allowance {
  scheduled: Leeway = Leeway {},
  eased: Leeway = Leeway {},
  // Whether an eased one is running, even if it has nothing left.
  has_eased: Bool = false,
  // Whether it and all its descendants may go anywhere.
  is_free: Bool = false,
}

pub fn Timeline.allowance(self, element: Str, period: Period, axis: Axis) -> Allowance {
  spec span = period.along(axis)
  spec animations = animations_of(@declared, element)
  claim result.is_free == span.has_free(animations)
  claim if not result.is_free {
    result.scheduled.range() == span.steady(animations)
      and result.eased.range() == span.eased(@remainders(element, axis))
  }

  var scheduled = Leeway {}, eased = Leeway {}, has_eased = false, is_free = false
  runs = @runs.get(element) else return Allowance {}
  for done, run in runs {
    spec seen = runs[..done].map(each => each.animation)

    invariant is_free == span.has_free(seen)
    invariant scheduled.range() == span.steady(seen)
    invariant eased.range() == span.eased(remainders_of(runs[..done], axis))

    if not is_running(run.animation, period) { continue }

    match run.animation.pace {
      :eased => {
        eased = eased.plus(Leeway.up_to(axis.of(run.left.x, run.left.y)))
        has_eased = true
      }
      :steady => scheduled = scheduled.plus(steady_leeway(run.animation, period, axis))
      :free => is_free = true
    }
  }

  proof same_steady(runs.map(run => run.animation), animations, span)
  if is_free { Allowance { has_eased, is_free } } else { Allowance { scheduled, eased, has_eased } }
}

proof fn same_steady(some_order: [Animation], other_order: [Animation], span: Span) {
  require is_permutation(some_order, other_order)
  claim span.steady(some_order) == span.steady(other_order)
}

// Takes the least that an element's eased animations can have gone out of what they have left, so
// that it's excused only once. Those that end soonest go first, which leaves the most for later.
pub fn Timeline.use_up(
  edit self,
  element: Str,
  period: Period,
  axis: Axis,
  gone: Leeway,
  tolerance: Length,
) {
  spec least = gone.range().at_least()
  claim @declared == old @declared
  claim period.along(axis)
    .spares((old self).remainders(element, axis), @remainders(element, axis), least)
  claim every id: Text {
    @remainders(id, axis.other()) == (old self).remainders(id, axis.other())
  }

  claim every id: Text {
    id == element or @remainders(id, axis) == (old self).remainders(id, axis)
  }

  edit runs = @runs.get(element) else return
  use_up_runs(edit runs, period, axis, gone, tolerance)
}

fn use_up_runs(edit runs: List<Run>, period: Period, axis: Axis, gone: Leeway, tolerance: Length) {
  spec least = gone.range().at_least()
  claim runs.map(run => run.animation) == (old runs).map(run => run.animation)
  claim remainders_of(runs, axis.other()) == remainders_of(old runs, axis.other())
  claim period.along(axis).spares(remainders_of(old runs, axis), remainders_of(runs, axis), least)

  var rest = -gone.excess(0)

  // A rounding error that went forward was taken out like any other move. So one that may have gone
  // backward is put back, or the errors would add up.
  var refund =
    rounding_error(-gone.low, tolerance).joined_with(rounding_error(-gone.high, tolerance))
  for done in 0..runs.size {
    invariant least.has(rest, 0) and refund.range().has(0, 0)

    edit run = runs[done]
    if run.animation.pace != :eased or not is_running(run.animation, period) { continue }

    var left = axis.of(run.left.x, run.left.y)
    beyond = Leeway.up_to(left).excess(rest)
    left -= rest - beyond
    rest = beyond

    distance = axis.of(run.animation.dx, run.animation.dy)
    left = if distance > 0 {
      min(left + refund.high, distance)
    } else {
      max(left + refund.low, distance)
    }

    if axis == :across { run.left.x = left } else { run.left.y = left }

    // So is one that cut short an animation that's ending.
    if run.animation.end <= period.to {
      refund = refund.joined_with(rounding_error(left, tolerance))
    }
  }
}

fn rounding_error(distance: Int, tolerance: Length) -> Leeway {
  Leeway.up_to(distance.clamp(-tolerance, tolerance))
}

// Returns how far an element's animations would have moved it, in a period when it can't be
// measured. An eased one is only sure to have gone any further once it ends, and a free one never
// is.
pub fn Timeline.unseen_move(self, element: Str, period: Period) -> Offset {
  var move = Offset {}
  runs = @runs.get(element) else return move
  for run in runs {
    if not is_running(run.animation, period) { continue }

    move = move.plus(match run.animation.pace {
      :eased => if run.animation.end <= period.to { run.left } else { Offset {} }
      :steady => Offset {
        x: steady_distance(run.animation, period, :across),
        y: steady_distance(run.animation, period, :down),
      }
      :free => Offset {}
    })
  }

  move
}

// An animation that takes no time belongs to the first frame that's at or after it.
fn is_running(animation: Animation, period: Period) -> Bool {
  period.from < animation.end and (period.to > animation.start or period.to >= animation.end)
}

// A position between two pixels may have been rounded either way, in each of the two frames.
fn steady_leeway(animation: Animation, period: Period, axis: Axis) -> Leeway {
  from = progress(animation, period.from, axis)
  to = progress(animation, period.to, axis)
  Leeway { low: to.low - from.high, high: to.high - from.low }
}

// Both ends are rounded the same way, so that the periods add up to the whole distance.
fn steady_distance(animation: Animation, period: Period, axis: Axis) -> Int {
  progress(animation, period.to, axis).low - progress(animation, period.from, axis).low
}

// Returns how far a steady animation has gone, rounded down and up.
fn progress(animation: Animation, at: Millis, axis: Axis) -> Leeway {
  claim result.range() == gone_by(animation, at, axis)

  distance = axis.of(animation.dx, animation.dy)
  if at >= animation.end { return Leeway.exactly(distance) }
  if at <= animation.start { return Leeway {} }

  elapsed = at - animation.start
  duration = animation.end - animation.start
  Leeway {
    low: distance.mul_div(elapsed, duration, :floor) else panic("a part of a distance fits"),
    high: distance.mul_div(elapsed, duration, :ceiling) else panic("a part of a distance fits"),
  }
}
