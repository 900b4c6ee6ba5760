// The rules that judge one element's move along one axis, given its surroundings.

import ./geometry { Length }
import ./recording { Placement }
import ./rides { Ride }
import ./surroundings { Surroundings }
import ./tally { Stride }
import ./timeline { Allowance }
import ./travel { Leeway, Travel, judge, smaller }

// What's known of an element that's in both frames.
pub data Move {
  // How far it went on the screen.
  distance: Int,
  placement: Placement,
  allowance: Allowance,
  surroundings: read Surroundings,
  // Whether its siblings were kept in place through a scroll.
  is_among_kept: Bool,
  tolerance: Length,
}

pub fn Move.is_free(self) -> Bool { @surroundings.is_free or @allowance.is_free }

fn Move.parent(self) -> Travel { @surroundings.parent }

fn Move.distance_in_parent(self) -> Int { @distance - @parent().moved }

fn Move.leeway_in_parent(self) -> Leeway {
  @surroundings.leeway_for(@placement).plus(@allowance.slides())
}

inline fn Move.judged_in_parent(self) -> Travel {
  judge(@distance, @parent(), @leeway_in_parent(), @tolerance)
}

fn Move.judged_on_screen(self) -> Travel {
  judge(@distance, Travel {}, @allowance.slides(), @tolerance)
}

// What a move is measured against. Siblings that were kept in place stayed still on the screen, but
// unlike the screen itself, they're inside whatever scrolled.
pub type Reference = parent | screen | kept_siblings

pub fn Move.reference(self) -> Reference {
  if @placement == :fixed and not @is_only_explained_by_parent() { return :screen }
  if @is_among_kept and not @is_free() and not @fits_in_parent() { return :kept_siblings }

  :parent
}

// A browser does move a fixed element along with a parent that's transformed.
fn Move.is_only_explained_by_parent(self) -> Bool {
  @judged_on_screen().jump != 0 and @fits_in_parent()
}

fn Move.fits_in_parent(self) -> Bool { @judged_in_parent().own_jump == 0 }

// Returns how much of the move is a jump, and how much of that is the element's own.
pub inline fn Move.travel(self, reference: Reference) -> Travel {
  unbound = Travel { moved: @distance }
  if reference != :parent {
    return if @is_free() { unbound } else { @judged_on_screen() }
  }

  var travel = if @is_free() { unbound } else { @judged_in_parent() }
  if @may_have_sat_out_a_jump() { travel.own_jump = 0 }
  if @is_carried_whole(travel.jump) { travel.jump = @parent().jump }
  travel
}

// A sticky element may hold its place for a part of its parent's jump, and be carried the rest.
fn Move.may_have_sat_out_a_jump(self) -> Bool {
  @placement == :sticky and @is_within(@leeway_in_parent().plus(Leeway.up_to(-@parent().jump)))
}

fn Move.is_within(self, leeway: Leeway) -> Bool {
  leeway.excess(@distance_in_parent()).abs() <= @tolerance
}

// Says whether an element shares all of its parent's jump, though an animation or the tolerance
// could account for its move on the screen. `jump` is what it would have otherwise.
fn Move.is_carried_whole(self, jump: Int) -> Bool {
  parent = @parent()
  if parent.jump == 0 { return false }
  if @placement == :sticky and jump == 0 and parent.jump.abs() <= @surroundings.sticking.width() {
    return false
  }

  // A parent that has jumped by moving this little has added up such moves, and so has its child.
  keeps_its_place = @is_within(@leeway_in_parent())
  if @distance.abs() <= @tolerance {
    return @distance != 0 and parent.moved.abs() <= @tolerance and keeps_its_place
  }

  // An animation moves an element inside its parent, so it doesn't account for the parent's jump.
  // A fixed element needn't have been carried at all, unless it kept its place in the parent.
  if @is_free() {
    keeps_its_place or @placement != :fixed
  } else {
    keeps_its_place and (@surroundings.is_animated or @allowance.slides() != Leeway {})
  }
}

// Returns the surroundings of the element's children, before its own scrolling.
pub inline fn Move.inside(self, reference: Reference, travel: Travel) -> Surroundings {
  if reference == :screen { return Surroundings { parent: travel, is_free: @is_free() } }

  Surroundings {
    parent: travel,
    undoing: @surroundings.undoing,
    sticking: @surroundings.sticking_after(@undone(travel), @placement, @tolerance),
    is_free: @is_free(),
  }
}

// Returns what the element has undone of the scrolling, which can't be undone again. That allows
// for an earlier rounding error, which may have been taken out of what a slide has left.
fn Move.undone(self, travel: Travel) -> Int {
  if @is_free() { return 0 }

  rounding = if @allowance.has_slide { @tolerance } else { 0 }
  due = @surroundings.leeway.plus(@allowance.slides())
  due.plus(Leeway { low: -rounding, high: rounding })
    .excess(travel.explained() - @parent().explained())
}

// Returns what the element did, if it has an eased or a steady animation and can be measured
// against that. `siblings` is what those did in a scroll.
pub inline fn Move.stride(self, travel: Travel, siblings: Ride?) -> Stride? {
  if not @allowance.has_slide or @is_free() { return none }

  (scheduled, eased) = (@allowance.scheduled, @allowance.eased)
  own = @own_part(siblings)
  least = smaller(@distance, @distance_in_parent())

  // Where it isn't the animations that let a move pass, it's not measured against them.
  passes_anyway = least == 0
    or siblings == :lingered
    or (travel.own_jump == 0 and not own.is_near(@allowance.slides(), @tolerance))

  Stride {
    own,
    jump: travel.own_jump,
    still: if not passes_anyway { none } else if least.abs() <= @tolerance { least } else { 0 },
    eased: Leeway { low: min(own.high - scheduled.high, 0), high: max(own.low - scheduled.low, 0) },
    // A sum never takes anything off a jump that the step has by itself.
    may_overshoot: least != 0
      and own.low > scheduled.low + eased.high
      and min(travel.jump, travel.own_jump) >= 0,
    may_undershoot: least != 0
      and own.high < scheduled.high + eased.low
      and max(travel.jump, travel.own_jump) <= 0,
  }
}

// Returns how far the element may have gone by itself, whichever way its move is read.
fn Move.own_part(self, siblings: Ride?) -> Leeway {
  (on_screen, in_parent) = (Leeway.exactly(@distance), Leeway.exactly(@distance_in_parent()))
  var own = in_parent.minus(@surroundings.leeway_for(@placement))

  // One that's fixed, or may have been kept in place, may have gone with its parent all the same.
  if @placement == :fixed or @is_among_kept {
    if not own.is_near(@allowance.slides(), @tolerance) {
      own = on_screen
    } else if on_screen.is_near(@allowance.slides(), @tolerance) {
      own = own.joined_with(on_screen)
    }
  }

  if @placement == :in_flow and siblings == :went_along { return own }

  // What stays still, on the screen or in its parent, needs no animation to explain it.
  if @distance.abs() <= @tolerance { own = own.joined_with(on_screen) }
  if @distance_in_parent().abs() <= @tolerance { own = own.joined_with(in_parent) }
  own
}
