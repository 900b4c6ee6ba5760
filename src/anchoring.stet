// Finds where a browser has kept the screen in place. It does that by scrolling as far as a change
// above has pushed things, so that scroll moves nothing that can be seen.

import ./geometry { Axis }
import ./recording { Animation }
import ./rides { ride_of }
import ./scrolling { Scrolling, are_drifts }
import ./step { Step }
import ./stretching { Stretch, find_stretches }
import ./terms/disturbance { may_resize_unseen }
import ./terms/keeping {
  has_something_still, leaves_a_child_behind, may_be_kept, may_stretch_unseen,
}
import ./terms/motion { Motion }
import ./timeline { Timeline }
import ./travel { Leeway }
import ./wrappers { Wrappers }

// What was kept in place along one axis. A container is an element, or none for the page.
pub data Anchoring {
  // The containers whose contents in view were due to move, and stayed still.
  containers: Set<Int?> = Set(),
  // The elements that made room for that at their starts, and so kept their ends in place.
  stretched: Set<Int> = Set(),
  // Those of them in which nothing can have been seen to move.
  unseen: Set<Int> = Set(),
}

pub spec fn Anchoring.is_sound(self, motion: Motion) -> Bool {
  (every container in @containers { may_be_kept(motion, container) })
    and (every index in @stretched {
      may_resize_unseen(motion.frames, motion.viewport, index, motion.axis)
    })
    and every index in @unseen { may_stretch_unseen(motion, index) }
}

pub fn find_anchoring(
  step: Step,
  timeline: Timeline,
  scrolling: [Scrolling],
  wrappers: Wrappers,
  axis: Axis,
) -> Anchoring {
  spec motion = step.motion(timeline.declared, axis)
  proved require are_drifts(scrolling, motion) and wrappers.are_those_of(motion)
  claim result.is_sound(motion)

  stretches = find_stretches(step, scrolling, axis, timeline.declared)
  is_plain_scroll = every index in 0..step.after.size() {
    ride_of(step, wrappers, index, axis) != :stayed
  }

  if is_plain_scroll and stretches.is_empty() { return Anchoring {} }

  // What's animated may have stayed still, or gone along, for that reason.
  var anchored = Set<Int?>(), carrying = Set<Int?>(), is_animated = List<Bool>()
  for index, parent in step.after.parents {
    invariant every container in anchored { leaves_a_child_behind(motion, container) }

    is_animated.push(
      timeline.has_running_or_starting(step.after.element(index).id, step.period())
        or (parent is some(at) and is_animated[at])
    )

    if is_animated[index] { continue }

    match ride_of(step, wrappers, index, axis) else continue {
      :stayed => anchored.add(parent)
      :lingered => {}
      :went_along => carrying.add(parent)
    }
  }

  var anchoring = Anchoring { containers: anchored.difference(carrying) }
  if not stretches.is_empty() {
    anchoring.add_stretches(
      step, timeline, scrolling, wrappers, stretches, carrying, is_animated, axis,
    )
  }

  anchoring
}

// A box that changed size around something still shows that the scroll was the browser's. One that
// did so among contents that were kept in place has kept its own in place too.
fn Anchoring.add_stretches(
  edit self,
  step: Step,
  timeline: Timeline,
  scrolling: [Scrolling],
  wrappers: Wrappers,
  stretches: Map<Int, Stretch>,
  carrying: Set<Int?>,
  is_animated: [Bool],
  axis: Axis,
) {
  spec motion = step.motion(timeline.declared, axis)
  proved require @is_sound(motion)
    and every index, stretch in stretches { stretch.is_that_of(index, motion) }
  claim @is_sound(motion)

  with_still = find_containers_with_still(
    step, scrolling, wrappers, carrying, is_animated, axis, timeline.declared,
  )
  if stretches.any((index, _) => with_still.has(index)) { @containers.add_all(with_still) }

  for index, stretch in stretches {
    invariant @is_sound(motion)

    is_among_kept = @containers.has(step.after.parents[index])
      and stretch.start != :comes_into_view
      and not may_move_itself(step, timeline, index, axis)
    if with_still.has(index) or is_among_kept {
      @stretched.add(index)
      if not carrying.has(index) { @containers.add(index) }
      if stretch.start == :stays_out_of_view and (with_still.has(index) or stretch.keeps_its_end) {
        @unseen.add(index)
      }
    } else if stretch.spans and stretch.keeps_its_end and not carrying.has(index) {
      // Nothing says where its contents belong, but it can't have cut any off.
      @stretched.add(index)
    }
  }
}

fn may_move_itself(step: Step, timeline: Timeline, index: Int, axis: Axis) -> Bool {
  id = step.after.element(index).id
  timeline.allowance(id, step.period(), axis).is_free
    or timeline.reach(id, step.period(), axis) != Leeway {}
}

// Returns the containers that have something in view which stayed still through the scrolling, by a
// line of boxes in the flow that carried nothing along.
fn find_containers_with_still(
  step: Step,
  scrolling: [Scrolling],
  wrappers: Wrappers,
  carrying: Set<Int?>,
  is_animated: [Bool],
  axis: Axis,
  declared: ProofOnly<List<Animation>>,
) -> Set<Int?> {
  claim every container in result { has_something_still(step.motion(declared, axis), container) }

  var with_still = Set<Int?>()
  for index, parent in reverse step.after.parents {
    if is_animated[index] or step.placement(index) != :in_flow or carrying.has(parent) { continue }

    is_still = step.moved(index, axis) is some(moved)
      and moved.abs() <= step.tolerance < scrolling[index].distance.abs()
      and not step.after.visible[index].is_empty()
      and wrappers.get(index) is none
    if is_still or with_still.has(index) { with_still.add(parent) }
  }

  with_still
}
