// Finds where a browser has kept the screen in place. It does that by scrolling as far as a change
// above has pushed things, so that scroll moves nothing that can be seen.

import ./geometry { Axis }
import ./recording { Animation }
import ./rides { ride_of }
import ./scrolling { Scrolling, are_drifts }
import ./step { Step }
import ./stretching { find_stretches }
import ./terms/disturbance { may_resize_unseen }
import ./terms/keeping {
  has_something_still, leaves_a_child_behind, may_be_kept, may_stretch_unseen,
}
import ./terms/motion { Motion }
import ./timeline { Timeline }
import ./travel { Leeway }
import ./windows { Start }
import ./wrappers { Wrappers }

// What was kept in place along one axis. A container is an element, or none for the page.
pub data Kept {
  // The containers whose contents in view were due to move, and stayed still.
  containers: Set<Int?> = Set(),
  // The boxes that stretched at their starts to make room for that, and so kept their ends.
  ends: Set<Int> = Set(),
  // Those of them whose starts moved where nobody could see.
  unseen_starts: Set<Int> = Set(),
}

pub spec fn Kept.is_sound(self, motion: Motion) -> Bool {
  (every container in @containers { may_be_kept(motion, container) })
    and (every index in @ends {
      may_resize_unseen(motion.frames, motion.viewport, index, motion.axis)
    })
    and every index in @unseen_starts { may_stretch_unseen(motion, index) }
}

pub fn find_kept(
  step: Step,
  timeline: Timeline,
  scrolling: [Scrolling],
  wrappers: Wrappers,
  axis: Axis,
) -> Kept {
  spec motion = step.motion(timeline.declared, axis)
  proved require are_drifts(scrolling, motion) and wrappers.are_those_of(motion)
  claim result.is_sound(motion)

  stretches = find_stretches(step, scrolling, axis, timeline.declared)
  is_plain_scroll = every index in 0..step.after.size() {
    ride_of(step, wrappers, index, axis) != :stayed
  }

  if is_plain_scroll and stretches.is_empty() { return Kept {} }

  evidence = gather_evidence(step, timeline, wrappers, axis)
  var kept = Kept { containers: evidence.leaving_behind.difference(evidence.taking_along) }
  if stretches.is_empty() { return kept }

  // A box that stretched around something still shows that the scroll was the browser's.
  with_still = evidence.containers_with_still(step, scrolling, wrappers, axis, timeline.declared)
  if stretches.any((index, _) => with_still.has(index)) { kept.containers.add_all(with_still) }

  for index, stretch in stretches {
    invariant kept.is_sound(motion)

    is_among_kept = kept.containers.has(step.after.parents[index])
      and stretch.start != :comes_into_view
      and not may_move_itself(step, timeline, index, axis)
    takes_a_child = evidence.taking_along.has(index)
    sign: Sign = if with_still.has(index) {
      :still_inside
    } else if is_among_kept {
      :kept_around
    } else if stretch.spans and stretch.keeps_its_end and not takes_a_child {
      :spanning
    } else {
      continue
    }

    kept.ends.add(index)
    if keeps_its_contents(sign, takes_a_child) { kept.containers.add(index) }
    if is_start_unseen(sign, stretch.start, stretch.keeps_its_end) { kept.unseen_starts.add(index) }
  }

  kept
}

// Why a box is taken to have stretched at its start, and not its end. Something inside it stayed
// still, or the contents around it were kept in place. Failing those, one that spans the view and
// keeps its end can't have cut anything off.
type Sign = still_inside | kept_around | spanning

// Spanning the view says nothing of where a box's contents belong.
table keeps_its_contents(sign: Sign, takes_a_child: Bool) -> Bool {
  :still_inside or :kept_around | false => true
  _                             | _     => false
}

table is_start_unseen(sign: Sign, start: Start, keeps_its_end: Bool) -> Bool {
  :still_inside | :stays_out_of_view | _    => true
  :kept_around  | :stays_out_of_view | true => true
  _             | _                  | _    => false
}

fn may_move_itself(step: Step, timeline: Timeline, index: Int, axis: Axis) -> Bool {
  id = step.after.element(index).id
  timeline.allowance(id, step.period(), axis).is_free
    or timeline.reach(id, step.period(), axis) != Leeway {}
}

// What the children of each container show of a scroll.
type Evidence {
  // Whether an animation covers each element. One that it does shows nothing, since it may have
  // stayed still, or gone along, for that reason.
  is_animated: List<Bool>,
  // The containers with a child that stayed still, and those with one that went along.
  leaving_behind: Set<Int?>,
  taking_along: Set<Int?>,
}

fn gather_evidence(step: Step, timeline: Timeline, wrappers: Wrappers, axis: Axis) -> Evidence {
  spec motion = step.motion(timeline.declared, axis)
  proved require wrappers.are_those_of(motion)
  claim every container in result.leaving_behind { leaves_a_child_behind(motion, container) }

  var is_animated = List<Bool>(), leaving_behind = Set<Int?>(), taking_along = Set<Int?>()
  for index, parent in step.after.parents {
    invariant every container in leaving_behind { leaves_a_child_behind(motion, container) }

    is_animated.push(
      timeline.has_running_or_starting(step.after.element(index).id, step.period())
        or (parent is some(at) and is_animated[at])
    )

    if is_animated[index] { continue }

    match ride_of(step, wrappers, index, axis) else continue {
      :stayed => leaving_behind.add(parent)
      :lingered => {}
      :went_along => taking_along.add(parent)
    }
  }

  Evidence { is_animated, leaving_behind, taking_along }
}

// Returns the containers that have something in view which stayed still through the scrolling, by a
// line of boxes in the flow that took nothing along.
fn Evidence.containers_with_still(
  self,
  step: Step,
  scrolling: [Scrolling],
  wrappers: Wrappers,
  axis: Axis,
  declared: ProofOnly<List<Animation>>,
) -> Set<Int?> {
  spec motion = step.motion(declared, axis)
  proved require are_drifts(scrolling, motion)
  claim every container in result { has_something_still(motion, container) }

  var containers = Set<Int?>()
  for index, parent in reverse step.after.parents {
    if @is_animated[index] or step.placement(index) != :in_flow or @taking_along.has(parent) {
      continue
    }

    is_still = step.moved(index, axis) is some(moved)
      and moved.abs() <= step.tolerance < scrolling[index].distance.abs()
      and not step.after.visible[index].is_empty()
      and wrappers.get(index) is none
    if is_still or containers.has(index) { containers.add(parent) }
  }

  containers
}
