// What a container passes down to its children as a step is judged, along one axis.

import ./geometry { Length }
import ./recording { Placement }
import ./terms/animations { Range, up_to }
import ./terms/motion { Motion }
import ./terms/wrapping { drift_in }
import ./timeline { Allowance }
import ./travel { Leeway, Travel }
import ./wrappers { Wrapper }

// How a container's children are expected to move.
pub data Surroundings {
  // The travel of their nearest ancestor that's in both frames.
  parent: Travel = Travel {},
  // How they may move inside that ancestor.
  leeway: Leeway = Leeway {},
  // Whether some of that comes from the animation of a new element between them.
  is_animated: Bool = false,
  // What would undo all the scrolling around them.
  undoing: Leeway = Leeway {},
  // The part of that which no ancestor has used, and a sticky child may add to its move. This is
  // what a sticky box is judged by. `Scrolling.sticking` is a first estimate of it, and says why
  // there are two.
  sticking: Leeway = Leeway {},
  // Whether a new element between them is sticky, so that any child may stick.
  is_in_new_sticky: Bool = false,
  // Whether a free animation of an ancestor lets them go anywhere.
  is_free: Bool = false,
}

// Adds a container's own scrolling, which moved its contents by a distance.
pub fn Surroundings.scrolled(self, distance: Int) -> Surroundings {
  Surroundings {
    ..self,
    leeway: @leeway.plus(Leeway.exactly(distance)),
    sticking: @sticking.plus(Leeway.up_to(-distance)),
    undoing: @undoing.plus(Leeway.up_to(-distance)),
  }
}

// Returns these surroundings inside a wrapper, as if that had gone with the scrolling around it.
pub fn Surroundings.unwrapped(self, wrapper: Wrapper, scrolled: Int) -> Surroundings {
  Surroundings {
    parent: Travel { moved: wrapper.around.distance },
    leeway: Leeway.exactly(scrolled),
    undoing: @undoing,
    sticking: wrapper.around.plus(scrolled).sticking,
  }
}

// A new child can't be measured, so it passes on what it was allowed.
pub fn Surroundings.inside_new(self, placement: Placement, allowance: Allowance) -> Surroundings {
  allowed = if placement == :fixed { Surroundings {} } else { self }
  Surroundings {
    ..allowed,
    leeway: allowed.leeway.plus(allowance.slides()),
    is_animated: allowed.is_animated or allowance.slides() != Leeway {},
    is_in_new_sticky: allowed.is_in_new_sticky or placement == :sticky,
    is_free: @is_free or allowance.is_free,
  }
}

// Returns how a child may move inside its parent, apart from its own animations.
pub fn Surroundings.leeway_for(self, placement: Placement) -> Leeway {
  if placement == :sticky or @is_in_new_sticky { @leeway.plus(@sticking) } else { @leeway }
}

// Returns what's left to undo inside a child that went this much further than it was due to. It
// may have stuck or stayed still. Or it may have been rounded, and then a descendant may be rounded
// back.
pub fn Surroundings.sticking_after(
  self,
  undone: Int,
  placement: Placement,
  tolerance: Length,
) -> Leeway {
  var left = @sticking
  is_rounding = undone.abs() <= tolerance
  if placement == :sticky or not is_rounding { _ = left.take_out(undone) }
  if is_rounding { left.plus(Leeway.up_to(-undone)).limited_to(@undoing) } else { left }
}

// Says whether these are the surroundings inside a container that moved this far, if that's known.
pub spec fn Surroundings.is_inside(self, container: Int?, moved: Int?, motion: Motion) -> Bool {
  scrolled = motion.scrolled(container)
  @is_free == (container is some(index) and motion.is_free(index))
    and up_to(-scrolled).is_within(@sticking.range())
    and @sticking.range().is_within(@undoing.range())
    and @undoing.range().is_within(motion.undoing(container))
    and drift_in(motion, container).sticking.is_within(@undoing.range())
    and (@parent.jump == 0 or @parent.jump.abs() > motion.tolerance)
    and if moved is not none {
      @parent.moved == moved
        and not @is_animated
        and not @is_in_new_sticky
        and @leeway.range() == Range { low: scrolled, high: scrolled }
    }
}

pub spec fn Surroundings.is_left_by(self, travel: Travel, moved: Int?) -> Bool {
  travel.sticking == @sticking and if moved is not none { @parent.jump == travel.jump }
}
