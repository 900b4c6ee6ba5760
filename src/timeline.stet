// Says how far the declared animations let each element move between two frames.

import ./geometry { Axis, Length, Offset }
import ./recording { Animation, InvalidRecording, Millis }
import ./tally { Budget, Stride, Tally, is_fair }
import ./terms/animations { Range, Remainder, Span, animations_of, distance_of, gone_by, up_to }
import ./terms/consistency { is_fault_in_animation }
import ./travel { Leeway }

// The time between two frames, which includes `to` and not `from`.
pub data Period { from: Millis, to: Millis }

pub spec fn Period.along(self, axis: Axis) -> Span { Span { from: @from, to: @to, axis } }

// Each element's runs are in order of their ends.
pub type Timeline {
  runs: Map<Text, List<Run>>,
  pub readonly declared: ProofOnly<List<Animation>>,
  tallies: Map<Text, Tallies> = Map(),
}
  claim every id: Text {
    is_permutation(runs_in(@runs, id).map(run => run.animation), animations_of(@declared, id))
  }

type Tallies { across: Tally = Tally {}, down: Tally = Tally {} }

spec fn runs_in(runs: Map<Text, List<Run>>, id: Str) -> [Run] { runs.get(id) else [] }

// `left` is how far an eased animation may still move its element.
type Run { animation: Animation, left: Offset }
  claim up_to(@animation.dx).has(@left.x, 0) and up_to(@animation.dy).has(@left.y, 0)

spec fn Run.left_along(self, axis: Axis) -> Int {
  if axis == :across { @left.x } else { @left.y }
}

pub spec fn Timeline.remainders(self, id: Str, axis: Axis) -> [Remainder] {
  remainders_of(runs_in(@runs, id), axis)
}

// An element's remainders are those of its own animations, and none is more than was declared.
pub proof fn Timeline.has_declared(self, id: Str, axis: Axis) {
  spec remainders = @remainders(id, axis)
  claim is_permutation(remainders.map(each => each.animation), animations_of(@declared, id))
  claim every each in remainders {
    each.animation.element == id and up_to(distance_of(each.animation, axis)).has(each.left, 0)
  }

  prove remainders.map(each => each.animation) == runs_in(@runs, id).map(run => run.animation)
}

spec fn remainders_of(runs: [Run], axis: Axis) -> [Remainder] {
  runs.map(run => Remainder { animation: run.animation, left: run.left_along(axis) })
}

pub fn Timeline.new(animations: [Animation]) -> Timeline fails InvalidRecording {
  claim succeeds == every animation in animations { animation.start <= animation.end }
  claim if fails InvalidRecording(fault) {
    any animation in animations { is_fault_in_animation(animation, fault) }
  }

  claim if succeeds { result.declared == animations }
  claim if succeeds {
    every id: Text {
      every axis: Axis {
        every each in result.remainders(id, axis) { each.left == distance_of(each.animation, axis) }
      }
    }
  }

  var runs = Map<Text, List<Run>>()
  by_end = animations.sorted_by(animation => animation.end)
  for done, animation in by_end {
    invariant every id: Text {
      runs_in(runs, id).map(run => run.animation) == animations_of(by_end[..done], id)
    }

    invariant every earlier in by_end[..done] { earlier.start <= earlier.end }
    invariant every _, list in runs {
      every run in list {
        run.left.x == run.animation.dx and run.left.y == run.animation.dy
      }
    }

    if animation.end < animation.start {
      fail :animation_ends_before_start(animation.element, animation.start, animation.end)
    }

    left = Offset { x: animation.dx, y: animation.dy }
    runs.get_or_insert(animation.element, []).push(Run { animation, left })
  }

  Timeline { runs, declared: proof_only(animations) }
}

pub fn Timeline.is_empty(self) -> Bool { @runs.is_empty() }

// Says whether an element has an animation that `is_running` in a period, or else one that starts
// just as the period ends. That one has moved nothing yet, but may be why the element came or went.
pub fn Timeline.has_running_or_starting(self, element: Str, period: Period) -> Bool {
  @runs.get(element) is some(runs)
    and runs.any(run => period.from < run.animation.end and run.animation.start <= period.to)
}

// What an element's animations allow. The eased part is kept apart because only it gets used up.
pub data Allowance {
  scheduled: Leeway = Leeway {},
  eased: Leeway = Leeway {},
  // Whether an eased or a steady one is running, even if it has nothing left.
  has_slide: Bool = false,
  // Whether it and all its descendants may go anywhere.
  is_free: Bool = false,
}

// Returns what the steady and the eased ones allow together.
pub fn Allowance.slides(self) -> Leeway { @scheduled.plus(@eased) }

pub inline fn Timeline.allowance(self, element: Str, period: Period, axis: Axis) -> Allowance {
  spec span = period.along(axis)
  spec animations = animations_of(@declared, element)
  claim result.is_free == span.has_free(animations)
  claim result.has_slide == span.has_slide(animations)
  claim if not result.is_free {
    result.scheduled.range() == span.steady(animations)
      and result.eased.range() == span.eased(@remainders(element, axis))
  }

  // This is asked of every element, and most recordings can do without hashing its id.
  if @is_empty() { return Allowance {} }

  var scheduled = Leeway {}, eased = Leeway {}, has_slide = false, is_free = false
  runs = @runs.get(element) else return Allowance {}
  for done, run in runs {
    spec seen = runs[..done].map(each => each.animation)

    invariant is_free == span.has_free(seen) and has_slide == span.has_slide(seen)
    invariant scheduled.range() == span.steady(seen)
    invariant eased.range() == span.eased(remainders_of(runs[..done], axis))

    if not is_running(run.animation, period) { continue }

    if run.animation.pace != :free { has_slide = true }
    match run.animation.pace {
      :eased => eased = eased.plus(Leeway.up_to(axis.of(run.left.x, run.left.y)))
      :steady => scheduled = scheduled.plus(steady_leeway(run.animation, period, axis))
      :free => is_free = true
    }
  }

  proof same_steady(runs.map(run => run.animation), animations, span)
  if is_free { Allowance { has_slide, is_free } } else { Allowance { scheduled, eased, has_slide } }
}

// Returns how far an element's eased and steady animations could take it, if none had been used up.
pub fn Timeline.reach(self, element: Str, period: Period, axis: Axis) -> Leeway {
  spec span = period.along(axis)
  claim result.range() == span.reach(animations_of(@declared, element))

  var reach = Leeway {}
  runs = @runs.get(element) else return reach
  for done, run in runs {
    invariant reach.range() == span.reach(runs[..done].map(each => each.animation))

    if not is_running(run.animation, period) { continue }

    reach = reach.plus(match run.animation.pace {
      :eased => Leeway.up_to(axis.of(run.animation.dx, run.animation.dy))
      :steady => steady_leeway(run.animation, period, axis)
      :free => Leeway {}
    })
  }

  proof same_steady(runs.map(run => run.animation), animations_of(@declared, element), span)
  reach
}

proof fn same_steady(some_order: [Animation], other_order: [Animation], span: Span) {
  require is_permutation(some_order, other_order)
  claim span.steady(some_order) == span.steady(other_order)
  claim span.reach(some_order) == span.reach(other_order)
}

// Takes the least that an element's eased animations can have gone out of what they have left, so
// that it's excused only once. Returns the jump that its small moves have added up to, or 0.
pub fn Timeline.use_up(
  edit self,
  element: Str,
  period: Period,
  axis: Axis,
  stride: Stride?,
  tolerance: Length,
) -> Int {
  spec most = if stride is some(made) { made.eased.range() } else { Range {} }
  claim @declared == old @declared and is_fair(result, stride, tolerance)
  claim period.along(axis)
    .spares((old self).remainders(element, axis), @remainders(element, axis), most)
  claim every id: Text {
    @remainders(id, axis.other()) == (old self).remainders(id, axis.other())
  }

  claim every id: Text {
    id == element or @remainders(id, axis) == (old self).remainders(id, axis)
  }

  edit runs = @runs.get(element) else return 0
  edit tallies = @tallies.get_or_insert(element, Tallies {})
  edit tally = if axis == :across { tallies.across } else { tallies.down }
  if tally.until != period.from { tally = Tally {} }
  tally.until = period.to

  (forward, backward) = budgets_of(runs, period, axis)
  reckoning = tally.add(stride, forward, backward, tolerance)
  if reckoning.taken != Leeway {} { take_from(edit runs, period, axis, reckoning.taken) }
  if reckoning.refund != Leeway {} { give_back(edit runs, period, axis, reckoning.refund) }
  reckoning.jump
}

// Returns the budgets for going forward and backward.
fn budgets_of(runs: [Run], period: Period, axis: Axis) -> (Budget, Budget) {
  var forward = Budget {}, backward = Budget {}
  for run in runs[runs.partition_point(run => run.animation.end <= period.from)..] {
    if not is_running(run.animation, period) { continue }

    if run.animation.pace == :steady {
      from = progress(run.animation, period.from, axis)
      to = progress(run.animation, period.to, axis)
      forward.schedule(to.low - from.low, from.width(), to.width())
      backward.schedule(from.high - to.high, from.width(), to.width())
    } else if run.animation.pace == :eased {
      distance = axis.of(run.animation.dx, run.animation.dy)
      left = axis.of(run.left.x, run.left.y).abs()
      edit budget = if distance > 0 { forward } else { backward }
      budget.left += left
      if run.animation.end <= period.to {
        budget.ending += left
      } else {
        budget.spent += distance.abs() - left
      }
    }
  }

  (forward, backward)
}

// Those that end soonest go first, which leaves the most for later.
fn take_from(edit runs: List<Run>, period: Period, axis: Axis, taken: Leeway) {
  proved require taken.range().has(0, 0)
  claim runs.map(run => run.animation) == (old runs).map(run => run.animation)
  claim remainders_of(runs, axis.other()) == remainders_of(old runs, axis.other())
  claim period.along(axis)
    .spares(remainders_of(old runs, axis), remainders_of(runs, axis), taken.range())

  var rest = taken
  for at in 0..runs.size {
    invariant rest.range().has(0, 0) and rest.range().is_within(taken.range())

    edit run = runs[at]
    if not is_easing(run.animation, period) { continue }

    left = axis.of(run.left.x, run.left.y)
    run.set_left(axis, left - rest.take_out(left))
  }
}

// Those that end last go first, for the same reason.
fn give_back(edit runs: List<Run>, period: Period, axis: Axis, refund: Leeway) {
  proved require refund.range().has(0, 0)
  claim runs.map(run => run.animation) == (old runs).map(run => run.animation)
  claim remainders_of(runs, axis.other()) == remainders_of(old runs, axis.other())
  claim every at, run in runs {
    up_to(run.left_along(axis)).has((old runs)[at].left_along(axis), 0)
  }

  var rest = refund
  for at in reverse 0..runs.size {
    invariant rest.range().has(0, 0)

    edit run = runs[at]
    if not is_easing(run.animation, period) { continue }

    left = axis.of(run.left.x, run.left.y)
    run.set_left(axis, left + rest.take_out(axis.of(run.animation.dx, run.animation.dy) - left))
  }
}

fn is_easing(animation: Animation, period: Period) -> Bool {
  animation.pace == :eased and is_running(animation, period)
}

fn Run.set_left(edit self, axis: Axis, left: Int) {
  proved require up_to(distance_of(@animation, axis)).has(left, 0)

  if axis == :across { @left.x = left } else { @left.y = left }
}

// Returns how far an element's animations would have moved it, in a period when it can't be
// measured. An eased one is only sure to have gone any further once it ends, and a free one never
// is.
pub fn Timeline.move_while_missing(self, element: Str, period: Period) -> Offset {
  var move = Offset {}
  runs = @runs.get(element) else return move
  for run in runs {
    if not is_running(run.animation, period) { continue }

    move = move.plus(match run.animation.pace {
      :eased => if run.animation.end <= period.to { run.left } else { Offset {} }
      :steady => Offset {
        x: steady_distance(run.animation, period, :across),
        y: steady_distance(run.animation, period, :down),
      }
      :free => Offset {}
    })
  }

  move
}

// Says whether an animation can have moved anything in a period. One that takes no time belongs to
// the first frame that's at or after it.
fn is_running(animation: Animation, period: Period) -> Bool {
  period.from < animation.end and (period.to > animation.start or period.to >= animation.end)
}

// A position between two pixels may have been rounded either way, in each of the two frames.
fn steady_leeway(animation: Animation, period: Period, axis: Axis) -> Leeway {
  from = progress(animation, period.from, axis)
  to = progress(animation, period.to, axis)
  Leeway { low: to.low - from.high, high: to.high - from.low }
}

// Both ends are rounded the same way, so that the periods add up to the whole distance.
fn steady_distance(animation: Animation, period: Period, axis: Axis) -> Int {
  progress(animation, period.to, axis).low - progress(animation, period.from, axis).low
}

// Returns how far a steady animation has gone, rounded down and up.
fn progress(animation: Animation, at: Millis, axis: Axis) -> Leeway {
  claim result.range() == gone_by(animation, at, axis)

  distance = axis.of(animation.dx, animation.dy)
  if at >= animation.end { return Leeway.exactly(distance) }
  if at <= animation.start { return Leeway {} }

  elapsed = at - animation.start
  duration = animation.end - animation.start
  Leeway {
    low: distance.mul_div(elapsed, duration, :floor) else panic("a part of a distance fits"),
    high: distance.mul_div(elapsed, duration, :ceiling) else panic("a part of a distance fits"),
  }
}
