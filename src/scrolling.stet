// Works out what a step's scrolling says of each element, whatever its ancestors' boxes did.

import ./geometry { Axis }
import ./recording { Animation }
import ./step { Step }
import ./terms/motion { Motion }
import ./terms/wrapping { Drift, drift_of }
import ./travel { Leeway }

// The scrolling around something, along one axis.
pub data Scrolling {
  // How far that takes it.
  distance: Int = 0,
  // What a sticky element may undo of that, going by the sticky ancestors' moves alone. It's a
  // first estimate of `Surroundings.sticking`, which also allows for animations, rounding and boxes
  // in the flow that stayed still. That one can't be used here, since it comes from judging the
  // ancestors, and judging them takes the wrappers that are found from this.
  sticking: Leeway = Leeway {},
}

pub spec fn Scrolling.drift(self) -> Drift {
  Drift { distance: @distance, sticking: @sticking.range() }
}

pub spec fn are_drifts(scrolling: [Scrolling], motion: Motion) -> Bool {
  scrolling.size == motion.frames.after.elements.size
    and every index, around in scrolling { around.drift() == drift_of(motion, index) }
}

pub fn Scrolling.plus(self, distance: Int) -> Scrolling {
  Scrolling { distance: @distance + distance, sticking: @sticking.plus(Leeway.up_to(-distance)) }
}

// Returns the scrolling around each element. None reaches a fixed one, and a sticky one has undone
// as much as it was seen to.
pub fn find_scrolling(
  step: Step,
  axis: Axis,
  declared: ProofOnly<List<Animation>>,
) -> List<Scrolling> {
  spec motion = step.motion(declared, axis)
  claim are_drifts(result, motion)

  var found = List<Scrolling>()
  found.reserve(step.after.size())
  for index, parent in step.after.parents {
    invariant found.size == index
      and every at, around in found { around.drift() == drift_of(motion, at) }

    outer = if parent is some(at) { found[at] } else { Scrolling {} }
    var around = outer.plus(step.scrolled(parent, axis))
    match step.placement(index) {
      :in_flow => {}
      :fixed => around = Scrolling {}
      :sticky => if step.moved(index, axis) is some(moved) {
        around.distance += around.sticking.take_out(moved - around.distance)
      }
    }

    found.push(around)
  }

  found
}
