// How far the declared animations let an element move between two times.

import ../geometry { Axis }
import ../recording { Animation, Pace }

// The distances from low to high.
pub spec data Range { low: Int = 0, high: Int = 0 }

pub spec fn up_to(distance: Int) -> Range {
  if distance < 0 { Range { low: distance } } else { Range { high: distance } }
}

pub spec fn Range.plus(self, other: Range) -> Range {
  Range { low: @low + other.low, high: @high + other.high }
}

pub spec fn Range.has(self, distance: Int, tolerance: Int) -> Bool {
  @low - tolerance <= distance <= @high + tolerance
}

pub spec fn Range.is_within(self, other: Range) -> Bool {
  other.low <= @low and @high <= other.high
}

// How far a distance is from the nearest one in a range.
pub spec fn Range.excess(self, distance: Int) -> Int {
  if distance > @high { distance - @high } else { min(distance - @low, 0) }
}

// What's left of a range around 0, once as much of a distance as it has is taken out.
pub spec fn Range.less(self, distance: Int) -> Range {
  Range { low: min(@low - min(distance, 0), 0), high: max(@high - max(distance, 0), 0) }
}

pub spec fn Range.widened(self, by: Int) -> Range { Range { low: @low - by, high: @high + by } }

pub spec fn Range.limited_to(self, other: Range) -> Range {
  Range { low: max(@low, other.low), high: min(@high, other.high) }
}

// The time from one frame to the next, along one axis.
pub spec data Span { from: Int, to: Int, axis: Axis }

// An animation that takes no time is in the span that ends at or after it.
pub spec fn Span.has(self, animation: Animation, pace: Pace) -> Bool {
  overlaps = @from < animation.end and animation.start < @to
  animation.pace == pace and (overlaps or @from < animation.end <= @to)
}

pub spec fn distance_of(animation: Animation, axis: Axis) -> Int {
  if axis == :across { animation.dx } else { animation.dy }
}

// How far a steady animation has gone by a time, rounded down and up.
pub spec fn gone_by(animation: Animation, at: Int, axis: Axis) -> Range {
  claim result.low <= result.high

  distance = distance_of(animation, axis)
  if at >= animation.end { return Range { low: distance, high: distance } }
  if at <= animation.start { return Range {} }

  (share, whole) = (distance * (at - animation.start), animation.end - animation.start)
  Range { low: share.floor_div(whole), high: -(-share).floor_div(whole) }
}

pub spec fn Span.steady_part(self, animation: Animation) -> Range {
  claim result.low <= result.high

  if not @has(animation, :steady) { return Range {} }

  (from, to) = (gone_by(animation, @from, @axis), gone_by(animation, @to, @axis))
  Range { low: to.low - from.high, high: to.high - from.low }
}

pub spec fn Span.eased_part(self, animation: Animation, left: Int) -> Range {
  if @has(animation, :eased) { up_to(left) } else { Range {} }
}

pub spec fn animations_of(animations: [Animation], id: Str) -> [Animation] {
  animations.filter(animation => animation.element == id)
}

pub spec fn Span.steady(self, animations: [Animation]) -> Range {
  claim result.low <= result.high

  Range {
    low: animations.sum(animation => @steady_part(animation).low),
    high: animations.sum(animation => @steady_part(animation).high),
  }
}

// How far some animations could go, if none had been used up.
pub spec fn Span.reach(self, animations: [Animation]) -> Range {
  @steady(animations).plus(Range {
    low: animations.sum(animation => @eased_part(animation, distance_of(animation, @axis)).low),
    high: animations.sum(animation => @eased_part(animation, distance_of(animation, @axis)).high),
  })
}

pub spec fn Span.has_free(self, animations: [Animation]) -> Bool {
  any animation in animations { @has(animation, :free) }
}

pub spec fn Span.has_slide(self, animations: [Animation]) -> Bool {
  any animation in animations { @has(animation, :eased) or @has(animation, :steady) }
}

// How far along an axis an animation may still move its element, if it's eased.
pub spec data Remainder { animation: Animation, left: Int }

pub spec fn Span.eased(self, remainders: [Remainder]) -> Range {
  Range {
    low: remainders.sum(each => @eased_part(each.animation, each.left).low),
    high: remainders.sum(each => @eased_part(each.animation, each.left).high),
  }
}

// The least that an animation has left after a span in which its element's eased animations may
// have gone any distance in a range, or any at all if that's none.
pub spec fn Span.left_after(self, animation: Animation, left: Int, gone: Range?) -> Int {
  if not @has(animation, :eased) { return left }

  range = gone else return 0
  if left > 0 { max(left - max(range.high, 0), 0) } else { min(left - min(range.low, 0), 0) }
}

// Says whether no more was taken out of some animations than they can have gone.
pub spec fn Span.spares(self, was: [Remainder], now: [Remainder], gone: Range?) -> Bool {
  now.size == was.size and every at, each in was {
    now[at].animation == each.animation
      and up_to(now[at].left).has(@left_after(each.animation, each.left, gone), 0)
  }
}
