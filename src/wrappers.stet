// Finds the parents whose own boxes say nothing of where their contents belong, such as that of a
// windowed list's rows, or one that has no box of its own.

import ./geometry { Axis }
import ./scrolling { Scrolling, are_drifts }
import ./step { Step }
import ./terms/motion { Motion }
import ./terms/wrapping {
  drift_of, follows_box, follows_scrolling, is_unfollowed, is_wrapper, spans_both_views,
}
import ./timeline { Timeline }
import ./travel { Leeway, smaller }
import ./windows { Windows }

pub data Wrapper {
  around: Scrolling,
  // Whether it spans the view in both frames. If not, it stayed still.
  spans: Bool,
}

pub spec fn Wrapper.is_that_of(self, index: Int, motion: Motion) -> Bool {
  is_wrapper(motion, index)
    and @around.drift() == drift_of(motion, index)
    and @spans == spans_both_views(motion, index)
}

// The wrappers along one axis, by their indexes.
pub data Wrappers { found: Map<Int, Wrapper> = Map() }

pub spec fn Wrappers.are_those_of(self, motion: Motion) -> Bool {
  every index in 0..motion.frames.after.elements.size {
    if @found.get(index) is some(wrapper) {
      wrapper.is_that_of(index, motion)
    } else {
      not is_wrapper(motion, index)
    }
  }
}

pub inline fn Wrappers.get(self, index: Int) -> Wrapper? {
  if @found.is_empty() { none } else { @found.get(index) }
}

// Returns an element's parent, if that's a wrapper which it didn't go along with. What does go
// along shows the wrapper's jump, and isn't to blame for it.
pub inline fn Wrappers.around(self, index: Int, step: Step, axis: Axis) -> Wrapper? {
  parent = try step.after.parents[index]
  wrapper = try @get(parent)
  moved = step.moved(index, axis) else return wrapper
  inside = moved - try step.moved(parent, axis)
  goes_along = smaller(inside, inside - step.scrolled(parent, axis)).abs() <= step.tolerance
  if goes_along { none } else { wrapper }
}

// A wrapper is in the flow, and either stays still through a scroll or spans the view. One of its
// children followed the scrolling, and none followed the wrapper.
pub fn find_wrappers(
  step: Step,
  timeline: Timeline,
  scrolling: [Scrolling],
  axis: Axis,
) -> Wrappers {
  spec motion = step.motion(timeline.declared, axis)
  proved require are_drifts(scrolling, motion)
  claim result.are_those_of(motion)

  var wrappers = Wrappers {}
  is_rigid = every index in 0..step.after.size() {
    move_in_parent(step, index, axis) is none | some(0)
  }

  if is_rigid { return wrappers }

  parents = find_unfollowed(step, timeline, scrolling, axis)
  if parents.is_empty() { return wrappers }

  windows = Windows(step, axis)
  for index in parents {
    invariant every at, wrapper in wrappers.found { wrapper.is_that_of(at, motion) }
    invariant every at in parents {
      if not _rest.has(at) and is_wrapper(motion, at) { wrappers.found.has(at) }
    }

    around = scrolling[index]
    stays = around.distance != 0
      and step.moved(index, axis) is some(moved)
      and moved.abs() <= step.tolerance
    spans = windows.are_spanned_by(index)
    prove spans == spans_both_views(motion, index)
    if step.placement(index) == :in_flow and (stays or spans) {
      wrappers.found[index] = Wrapper { around, spans }
    }
  }

  wrappers
}

// Returns the parents that have a child which followed the scrolling, and none which followed them.
fn find_unfollowed(step: Step, timeline: Timeline, scrolling: [Scrolling], axis: Axis) -> Set<Int> {
  spec motion = step.motion(timeline.declared, axis)
  proved require are_drifts(scrolling, motion)
  claim every parent: Int { result.has(parent) == is_unfollowed(motion, parent) }

  var scrolled = Set<Int>(), followed = Set<Int>(), is_free = List<Bool>()
  for index, parent in step.after.parents {
    invariant is_free.size == index and every at, free in is_free { free == motion.is_free(at) }
    invariant every at: Int {
      scrolled.has(at) == (any child in 0..index {
        motion.parent(child) == at and follows_scrolling(motion, child)
      })
    }

    invariant every at: Int {
      followed.has(at)
        == (any child in 0..index { motion.parent(child) == at and follows_box(motion, child) })
    }

    allowance = timeline.allowance(step.after.element(index).id, step.period(), axis)
    is_free.push(allowance.is_free or (parent is some(at) and is_free[at]))
    if is_free[index] { continue }

    container = parent else continue
    match lead_of(step, timeline, index, scrolling[index].distance, axis) else continue {
      :scrolling => scrolled.add(container)
      :parent => followed.add(container)
    }
  }

  scrolled.difference(followed)
}

// What a child in view and in the flow followed.
type Lead = scrolling | parent

// It shows nothing if the tolerance or its own animations let it have followed either.
fn lead_of(step: Step, timeline: Timeline, index: Int, due: Int, axis: Axis) -> Lead? {
  spec motion = step.motion(timeline.declared, axis)
  proved require due == drift_of(motion, index).distance and not motion.is_free(index)
  claim (result == :scrolling) == follows_scrolling(motion, index)
  claim (result == :parent) == follows_box(motion, index)

  is_in_view = step.before.is_in_view(try step.old_indexes[index]) or step.after.is_in_view(index)
  if not is_in_view or step.placement(index) != :in_flow { return none }

  inside = try move_in_parent(step, index, axis)
  off_scroll = try step.moved(index, axis) - due
  reach = timeline.reach(step.after.element(index).id, step.period(), axis).joined_with(Leeway {})
  if reach.excess(inside).abs() > step.tolerance {
    if off_scroll.abs() <= step.tolerance { :scrolling } else { none }
  } else {
    if reach.excess(off_scroll).abs() > step.tolerance { :parent } else { none }
  }
}

// Returns how far an element moved inside its parent apart from scrolling, if both are in both
// frames.
fn move_in_parent(step: Step, index: Int, axis: Axis) -> Int? {
  parent = try step.after.parents[index]
  try step.moved(index, axis) - try step.moved(parent, axis) - step.scrolled(parent, axis)
}
