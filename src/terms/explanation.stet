// Which of a recording's movements are surely explained, and which surely aren't. One that's
// neither, such as a push along an eased animation, depends on how far that has been seen to go.

import ../geometry { Axis }
import ../recording { Animation, Recording }
import ./animations { Range, Remainder, distance_of, up_to }
import ./frames { Pair, index_of }
import ./motion { Motion, Slack }
import ./wrapping { drift_in }

// The step to the frame whose index is `at`, along one axis.
pub spec data Reading { recording: Recording, tolerance: Int, at: Int, axis: Axis }
  where 1 <= at < recording.frames.size

pub spec fn Reading.motion(self) -> Motion {
  frames = Pair { before: @recording.frames[@at - 1], after: @recording.frames[@at] }
  Motion {
    frames,
    viewport: @recording.viewport,
    animations: @recording.animations,
    axis: @axis,
    tolerance: @tolerance,
  }
}

pub spec fn Reading.is_explained(self, index: Int) -> Bool {
  decreases (index, 2)

  motion = @motion()
  if index < 0 or not motion.adds_nothing(index, @least_slack(index)) { return false }

  motion.is_excused(index, @least_slack(index))
    or (motion.is_unbound(index)
      and if motion.frames.holder(index) is some(holder) { @is_explained(holder) })
    or (motion.follows_parent(index, @least_slack(index))
      and if motion.carrier(index) is some(parent) { @is_explained(parent) })
}

// An element has either strayed from where it belongs, or been carried by an ancestor that has.
pub spec fn Reading.is_unexplained(self, index: Int) -> Bool {
  decreases index

  motion = @motion()
  parent = motion.carrier(index) else return motion.strays(index, @most_slack(index))
  (motion.strays(index, @most_slack(index)) and @is_explained(parent))
    or (motion.is_tied(index, @least_slack(index)) and @is_unexplained(parent))
}

pub spec fn Reading.most_slack(self, index: Int) -> Slack {
  Slack { eased: @most_eased(index), sticking: @most_sticking(index) }
}

pub spec fn Reading.least_slack(self, index: Int) -> Slack {
  decreases (index, 1)

  Slack { eased: @least_eased(index), sticking: @least_sticking(index) }
}

// Each eased animation is taken to have all of its distance left.
pub spec fn Reading.most_eased(self, index: Int) -> Range {
  remainders = @motion()
    .own_animations(index)
    .map(animation => Remainder { animation, left: distance_of(animation, @axis) })
  @motion().span().eased(remainders)
}

// Each is charged for every move that it could have made in the steps before.
pub spec fn Reading.least_eased(self, index: Int) -> Range {
  claim result.has(0, 0)

  remainders = @motion().own_animations(index).map(animation => Remainder {
    animation,
    left: least_left(animation, @recording, @tolerance, @at - 1, @axis),
  })

  @motion().span().eased(remainders)
}

// A sticky element may undo its parent's own scrolling, and what the parent has left of the rest.
// There's only telling how much that is if the parent's move is explained, and so is that of what
// carries it. Otherwise this takes it to be nothing, and the next takes it to be everything.
pub spec fn Reading.least_sticking(self, index: Int) -> Range {
  claim result.has(0, 0)
  decreases (index, 0)

  motion = @motion()
  parent = motion.carrier(index) else return drift_in(motion, motion.parent(index)).sticking
  own = up_to(-motion.scrolled(parent))
  undone = motion.undone(parent, @least_eased(parent)) else return own
  if not @is_settled(parent) { return own }

  motion.least_after(parent, @least_sticking(parent), undone).plus(own)
}

pub spec fn Reading.most_sticking(self, index: Int) -> Range {
  decreases index

  motion = @motion()
  parent = motion.carrier(index) else return drift_in(motion, motion.parent(index)).sticking
  everything = motion.undoing(parent)
  undone = motion.undone(parent, @most_eased(parent)) else return everything
  if not @is_settled(parent) { return everything }

  left = motion.most_after(@most_sticking(parent), undone)
  left.plus(up_to(-motion.scrolled(parent))).limited_to(everything)
}

pub spec fn Reading.is_settled(self, index: Int) -> Bool {
  decreases (index, 3)

  @is_explained(index) and if @motion().carrier(index) is some(parent) { @is_explained(parent) }
}

// The least that an eased animation has left by the frame whose index is `at`.
pub spec fn least_left(
  animation: Animation,
  recording: Recording,
  tolerance: Int,
  at: Int,
  axis: Axis,
) -> Int {
  decreases at

  if not (1 <= at < recording.frames.size) { return distance_of(animation, axis) }

  left = least_left(animation, recording, tolerance, at - 1, axis)
  motion = Reading { recording, tolerance, at, axis }.motion()
  index = index_of(motion.frames.after, animation.element) else return left
  motion.span().left_after(animation, left, motion.eased_move(index))
}
