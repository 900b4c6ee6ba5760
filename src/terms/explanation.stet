// Which of a recording's movements are surely explained, and which surely aren't. One that's
// neither, such as a push along an eased animation, depends on how far that has been seen to go.

import ../geometry { Axis }
import ../recording { Animation, Recording }
import ./animations { Remainder, distance_of }
import ./frames { Pair, index_of }
import ./motion { Motion, Slack }

// The step to the frame whose index is `at`, along one axis.
pub spec data Reading { recording: Recording, tolerance: Int, at: Int, axis: Axis }
  where 1 <= at < recording.frames.size

pub spec fn Reading.motion(self) -> Motion {
  frames = Pair { before: @recording.frames[@at - 1], after: @recording.frames[@at] }
  Motion { frames, animations: @recording.animations, axis: @axis, tolerance: @tolerance }
}

pub spec fn Reading.is_explained(self, index: Int) -> Bool {
  decreases index

  motion = @motion()
  if not motion.adds_nothing(index, @least_slack(index)) { return false }

  motion.is_excused(index, @least_slack(index))
    or (motion.is_unbound(index)
      and if motion.frames.holder(index) is some(holder) { @is_explained(holder) })
    or (motion.follows_parent(index, @least_slack(index))
      and if motion.parent(index) is some(parent) { @is_explained(parent) })
}

// An element has either strayed from where it belongs, or been carried by an ancestor that has.
pub spec fn Reading.is_unexplained(self, index: Int) -> Bool {
  decreases index

  motion = @motion()
  parent = motion.parent(index) else return motion.strays(index, @most_slack(index))
  (motion.strays(index, @most_slack(index)) and @is_explained(parent))
    or (motion.is_tied(index, @least_slack(index)) and @is_unexplained(parent))
}

// Each eased animation is taken to have all of its distance left.
pub spec fn Reading.most_slack(self, index: Int) -> Slack {
  remainders = @motion()
    .own_animations(index)
    .map(animation => Remainder { animation, left: distance_of(animation, @axis) })
  Slack { eased: @motion().span().eased(remainders), past_fixed: true }
}

// Each is charged for every move that it could have made in the steps before.
pub spec fn Reading.least_slack(self, index: Int) -> Slack {
  remainders = @motion().own_animations(index).map(animation => Remainder {
    animation,
    left: least_left(animation, @recording, @tolerance, @at - 1, @axis),
  })

  Slack { eased: @motion().span().eased(remainders), past_fixed: false }
}

// The least that an eased animation has left by the frame whose index is `at`.
pub spec fn least_left(
  animation: Animation,
  recording: Recording,
  tolerance: Int,
  at: Int,
  axis: Axis,
) -> Int {
  decreases at

  if not (1 <= at < recording.frames.size) { return distance_of(animation, axis) }

  left = least_left(animation, recording, tolerance, at - 1, axis)
  motion = Reading { recording, tolerance, at, axis }.motion()
  index = index_of(motion.frames.after, animation.element) else return left
  motion.span().left_after(animation, left, motion.eased_move(index))
}
