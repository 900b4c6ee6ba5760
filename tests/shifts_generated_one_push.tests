// Pushes one box of a generated page, in the middle of whatever else is going on. The audit has to
// find all of the push that the page's scrolling and animations couldn't have made, and nothing
// else.

import stability { Animation, Offset, Options, Shift, audit }
import ./support/helpers { frame, record, row, shifts_in }
import ./support/pages {
  Node, Page, Pick, Play, Precision, Shove, Turn, Undeclared, count, frame_time, most_turns,
}

type Axis = across | down

fn Axis.of(self, offset: Offset) -> Int {
  if self == :across { offset.x } else { offset.y }
}

type When = Int where 0 <= it < most_turns

// Only `index` is pushed, in the turn `when`.
data Plot { precision: Precision, index: Pick, when: When, x: Shove, y: Shove }

fn Plot.push(self) -> Offset { Offset { x: @precision.push(@x), y: @precision.push(@y) } }

fn Plot.time(self) -> Int { (@when + 1) * frame_time }

fn Plot.play(self, nodes: [Node; count], turns: [Turn], is_pushed: Bool) -> Play {
  var play = Play(nodes, none, @precision)
  for at, turn in turns {
    undeclared = if is_pushed and at == @when { Undeclared.push(@index, @x, @y) } else { :rest }

    // A fixed box that jumps is measured against the screen, so the pushed one has to stay there.
    carries_fixed = turn.carries_fixed and not play.real.is_fixed(@index)
    play.take_turn(Turn { ..turn, undeclared, carries_fixed }, is_forced: true)
  }

  play
}

fn Play.shifts(self) -> List<Shift> {
  shifts_in(@recording(), Options { tolerance: @real.precision.tolerance })
}

// The turn of the push, as it would have gone without it.
data Calm { plot: Plot, before: Page, turn: Turn, play: Play }

fn Calm.new(plot: Plot, nodes: [Node; count], turns: [Turn]) -> Calm {
  Calm {
    plot,
    before: plot.play(nodes, turns[..plot.when], is_pushed: false).real,
    turn: turns[plot.when],
    play: plot.play(nodes, turns[..plot.when + 1], is_pushed: false),
  }
}

// Returns how much of the push a box has to be seen to jump by, or none if it may not have felt it.
fn Calm.least_jump(self, index: Int, axis: Axis) -> Int? {
  page = @play.real
  if index == @plot.index { return axis.of(@plot.push()).abs() - try @slack(index, axis) }
  if page.is_fixed(index) and not (@turn.carries_fixed and not page.is_fixed(@plot.index)) {
    return none
  }

  // Its own animations take nothing off its parent's jump.
  if page.is_fixed(index) and (@play.is_zoomed(index) or @play.is_eased(index)) { return none }

  try @least_jump(try page.parent(index), axis) - @sticking(index, axis)
}

// A fixed box's slide may cover the difference between staying on the screen and going with its
// parent.
fn Calm.reads_two_ways(self, index: Int) -> Bool {
  page = @play.real
  parent = page.parent(index)
  has_parent_moved = index != @plot.index or page.origin_in(parent) != @before.origin_in(parent)
  page.is_fixed(index) and @play.is_eased(index) and has_parent_moved
}

// Returns how much further the pushed box might fairly have gone the way of the push, or none if
// there's no telling.
fn Calm.slack(self, index: Int, axis: Axis) -> Int? {
  page = @play.real
  if @play.is_zoomed(index) or @reads_two_ways(index) { return none }

  var slack = 0
  for run in @play.runs {
    if run.pace != :eased or run.index != index { continue }

    is_with_push = axis.of(run.distance).sign() == axis.of(@plot.push()).sign()
    room = if not is_with_push { run.gain } else if run.is_plain { run.left } else { run.distance }
    slack += axis.of(room).abs() + 2 * page.precision.tolerance
  }

  slack + @sticking(index, axis)
}

fn Calm.sticking(self, index: Int, axis: Axis) -> Int {
  if @play.real.nodes[index].placement != :sticky { return 0 }

  (x, y) = @turn.scroll else (0, 0)
  (_, inner_x, inner_y) = @turn.inner_scroll else (0, 0, 0)
  strides = axis.of(Offset { x: x.abs() + inner_x.abs(), y: y.abs() + inner_y.abs() })
  strides * @play.real.precision.stride()
}

// If the push passes for sticking in a box that it reaches, that leaves less for a sticky box
// inside to undo, so that one may be the first to go too far. So may any, once a slide has put the
// push off.
fn Calm.may_take_the_blame(self, index: Int, at: Int) -> Bool {
  page = @play.real
  if at > @plot.time() and @play.is_eased(@plot.index) {
    return page.nodes[index].placement == :sticky and page.is_within(index, @plot.index)
  }

  any outer in 0..index {
    page.is_within(index, outer)
      and page.is_within(outer, @plot.index)
      and Axis.all.any(axis => @sticking(outer, axis) > 0 and @sticking(index, axis) > 0)
  }
}

test "no scroll or declared animation is a shift or a flash" (
  nodes: [Node; count],
  turns: [Turn; most_turns],
  plot: Plot,
) {
  recording = plot.play(nodes, turns, is_pushed: false).recording()
  expect "{audit(recording, Options { tolerance: plot.precision.tolerance })}" == "stable"
}

test "a push is found in each box that it shows in, less what that box might have done anyway" (
  nodes: [Node; count],
  turns: [Turn; most_turns],
  plot: Plot,
) {
  calm = Calm(plot, nodes, turns)
  page = plot.play(nodes, turns[..plot.when + 1], is_pushed: true).real
  shifts = plot.play(nodes, turns, is_pushed: true).shifts()
  jumps = shifts.filter(shift => shift.at == plot.time()).flat_map(shift => shift.jumps)
  for index in 0..count {
    if not page.is_in_view(index) { continue }

    by = jumps.first_where(jump => jump.element == "{index}")?.by else Offset {}
    for axis in Axis.all {
      least = calm.least_jump(index, axis) else continue
      if least > plot.precision.tolerance {
        expect axis.of(by) * axis.of(plot.push()).sign() >= least
      }
    }
  }
}

test "nothing but a page's one push is found, and only the pushed box is blamed for moving" (
  nodes: [Node; count],
  turns: [Turn; most_turns],
  plot: Plot,
) {
  calm = Calm(plot, nodes, turns)
  play = plot.play(nodes, turns, is_pushed: true)
  for shift in play.shifts() {
    // Only an eased slide can put a push off until later.
    may_be_late = any index in 0..count {
      calm.play.is_eased(index)
        and (index == plot.index or calm.may_take_the_blame(index, shift.at))
    }

    expect shift.at == plot.time() or (shift.at > plot.time() and may_be_late)
    for cause in shift.causes {
      blamed = try cause.element.to_int()
      expect cause.change != :moved
        or blamed == plot.index
        or calm.may_take_the_blame(blamed, shift.at)
    }

    for jump in shift.jumps {
      index = try jump.element.to_int()
      expect play.real.is_within(index, plot.index)
      expect jump.is_carried == (index != plot.index) or calm.may_take_the_blame(index, shift.at)

      // A push that passed for going with the parent leaves the slide with the wrong distance to
      // go.
      if shift.at > plot.time() and calm.reads_two_ways(plot.index) { continue }

      // Each box on the way down may add a rounding error.
      for axis in Axis.all {
        (by, push) = (axis.of(jump.by), axis.of(plot.push()))
        expect by == 0
          or (by.sign() == push.sign()
            and by.abs() <= push.abs() + count * plot.precision.tolerance)
      }
    }
  }
}

type Pixels = Int where 0 <= it <= 9

test "pushes along an eased slide are all found, from when its distance is used up" (
  steps: [(Pixels, Pixels); 8],
  is_upward: Bool,
) {
  direction = if is_upward { -1 } else { 1 }
  distance = steps.sum(((gain, _)) => gain)
  gone = List.filled_by(steps.size + 1, at => steps[..at].sum(((gain, push)) => gain + push))
  top = if is_upward { 180 } else { 0 }
  frames = List.filled_by(gone.size, at => frame(at, [row("a", top + direction * gone[at], 20)]))
  slide = Animation { element: "a", start: 0, end: steps.size, dy: direction * distance }

  shifts = shifts_in(record(frames, [slide]))
  for at, so_far in gone {
    found = shifts.filter(shift => shift.at <= at).sum(shift => shift.jumps[0].by.y)
    expect found == direction * max(so_far - distance, 0)
  }
}
