// Decides how much of one element's movement, along one axis, was unexpected.

import ./geometry { Length }
import ./terms/animations { Range }

// The distances from low to high, any of which an element is allowed to move.
pub data Leeway { low: Int = 0, high: Int = 0 } where low <= high

pub spec fn Leeway.range(self) -> Range { Range { low: @low, high: @high } }

pub fn Leeway.exactly(distance: Int) -> Leeway { Leeway { low: distance, high: distance } }

// Allows any part of a distance, which may be negative.
pub fn Leeway.up_to(distance: Int) -> Leeway {
  Leeway { low: min(distance, 0), high: max(distance, 0) }
}

pub fn Leeway.plus(self, other: Leeway) -> Leeway {
  Leeway { low: @low + other.low, high: @high + other.high }
}

pub fn Leeway.minus(self, other: Leeway) -> Leeway {
  Leeway { low: @low - other.high, high: @high - other.low }
}

pub fn Leeway.width(self) -> Int { @high - @low }

// Allows what either one does, and all that's between them.
pub fn Leeway.joined_with(self, other: Leeway) -> Leeway {
  Leeway { low: min(@low, other.low), high: max(@high, other.high) }
}

// Allows only what both do. They have to overlap.
pub fn Leeway.limited_to(self, other: Leeway) -> Leeway {
  Leeway { low: max(@low, other.low), high: min(@high, other.high) }
}

// Returns how far a distance is from the nearest one that's allowed, with its direction.
pub fn Leeway.excess(self, distance: Int) -> Int {
  if distance > @high { distance - @high } else if distance < @low { distance - @low } else { 0 }
}

// Takes as much of a distance as this allows out of it, and returns that.
pub fn Leeway.take_out(edit self, distance: Int) -> Int {
  part = distance - @excess(distance)
  self = Leeway { low: @low - min(part, 0), high: @high - max(part, 0) }
  part
}

// Says whether some distance in each is within the tolerance of the other.
pub fn Leeway.is_near(self, other: Leeway, tolerance: Length) -> Bool {
  @low <= other.high + tolerance and other.low <= @high + tolerance
}

pub data Travel {
  // How far the element moved on the screen.
  moved: Int = 0,
  // The part of that which nothing explains.
  jump: Int = 0,
  // How far it jumped inside its parent. This is 0 if it was only carried along.
  own_jump: Int = 0,
  // How much it grew under a free animation, or within the tolerance.
  foreseen_growth: Int = 0,
  // Whether its jump doesn't count, since it's a wrapper or only its start moved, out of view. A
  // descendant that went along still shows that jump.
  is_let_off: Bool = false,
  far_edge: FarEdge = :follows,
  // A copy of its children's `Surroundings.sticking`, for the claims to read.
  sticking: Leeway = Leeway {},
}

// Where the end of a box is expected. It follows the start, unless the box changed size where
// nobody could see.
pub type FarEdge = follows | grows(Int) | stays

pub fn Travel.explained(self) -> Int { @moved - @jump }

pub fn Travel.counted_jump(self) -> Int {
  if @is_let_off { 0 } else { @jump }
}

// Says whether any jump that counts is its parent's.
pub fn Travel.is_carried(self) -> Bool { @is_let_off or @own_jump == 0 }

pub fn Travel.expected_move(self) -> Int { @moved - @counted_jump() }

pub fn Travel.unseen_growth(self) -> Int {
  match @far_edge {
    :follows => 0
    :grows(growth) => growth
    :stays => -@expected_move()
  }
}

pub fn Travel.expected_growth(self) -> Int { @foreseen_growth + @unseen_growth() }

pub fn Travel.with_own_jump(self, distance: Int) -> Travel {
  Travel { ..self, jump: @jump + distance, own_jump: @own_jump + distance }
}

// Judges an element that was allowed to move by `leeway` inside its parent.
pub fn judge(moved: Int, parent: Travel, leeway: Leeway, tolerance: Length) -> Travel {
  // It's expected to end up from `least` to `most` pixels from where it was.
  spec least = parent.moved - parent.jump + leeway.low
  spec most = parent.moved - parent.jump + leeway.high
  spec is_explained = least - tolerance <= moved <= most + tolerance
  spec stays_in_parent = (moved - parent.moved).abs() <= tolerance
  spec stays = moved.abs() <= tolerance or (stays_in_parent and parent.jump == 0)

  claim result.moved == moved
  claim (result.jump == 0) == (is_explained or stays)
  claim if result.jump != 0 and not stays_in_parent {
    result.jump == if moved > most { moved - most } else { moved - least }
  }

  // Whatever went along with its parent, or hasn't jumped at all, has no jump of its own. Any other
  // jump belongs to the element or to an ancestor.
  claim if stays_in_parent or result.jump == 0 { result.own_jump == 0 }
  claim if parent.jump == 0 { result.own_jump == result.jump }

  // Browsers scroll to make up for content that's added above the screen. Nobody sees a jump in
  // what then stays still, on the screen or in its parent.
  if moved.abs() <= tolerance { return Travel { moved } }

  jump = beyond(tolerance, leeway.excess(moved - parent.explained()))
  if jump == 0 { return Travel { moved } }

  inside = moved - parent.moved
  own_jump = beyond(tolerance, leeway.excess(inside))
  if own_jump != 0 and inside.abs() <= tolerance {
    return Travel { moved, jump: smaller(jump, parent.jump) }
  }

  Travel { moved, jump, own_jump }
}

fn beyond(tolerance: Length, distance: Int) -> Int {
  if distance.abs() > tolerance { distance } else { 0 }
}

pub fn smaller(a: Int, b: Int) -> Int {
  if a.abs() <= b.abs() { a } else { b }
}
