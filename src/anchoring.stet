// Finds where a browser has kept the screen in place. It does that by scrolling as far as a change
// above has pushed things, so that scroll moves nothing that can be seen.

import ./geometry { Axis }
import ./step { Step }
import ./timeline { Timeline }

// Returns the containers whose contents in view were due to move along an axis, and stayed still.
// The page is none.
pub fn find_anchored(step: Step, timeline: Timeline, axis: Axis) -> Set<Int?> {
  claim every container in result {
    step.motion(timeline.declared, axis).leaves_a_child_behind(container)
  }

  var anchored = Set<Int?>(), carrying = Set<Int?>()
  is_plain_scroll = every index in 0..step.after.size() { ride_of(step, index, axis) != :stayed }
  if is_plain_scroll { return anchored }

  // What's animated may have stayed still, or gone along, for that reason.
  var is_animated = List<Bool>()
  for index, parent in step.after.parents {
    is_animated.push(
      timeline.is_animating(step.after.element(index).id, step.period())
        or (parent is some(at) and is_animated[at])
    )

    if is_animated[index] { continue }

    match ride_of(step, index, axis) else continue {
      :stayed => anchored.add(parent)
      :lingered => {}
      :went_along => carrying.add(parent)
    }
  }

  anchored.difference(carrying)
}

// Returns what each container's children show of a scroll. One that went with it shows that they
// weren't kept in place, whatever the others did.
pub fn find_rides(step: Step, timeline: Timeline, axis: Axis) -> Map<Int?, Ride> {
  var rides = Map<Int?, Ride>()
  for index, parent in step.after.parents {
    ride = ride_of(step, index, axis) else continue
    if rides.get(parent) == :went_along { continue }
    if not timeline.is_animating(step.after.element(index).id, step.period()) {
      rides[parent] = ride
    }
  }

  rides
}

// What an element in view did when its container's move or scroll was due to carry it. It lingered
// if it stayed still when that was within the tolerance.
pub type Ride = stayed | lingered | went_along

fn ride_of(step: Step, index: Int, axis: Axis) -> Ride? {
  if step.after.visible[index].is_empty() or step.placement(index) != :in_flow { return none }
  if step.wrapper(index, axis) is not none { return none }

  was = step.before.element(try step.old_indexes[index]).rect.region().along(axis)
  now = step.after.element(index).rect.region().along(axis)
  due = try due_of(step, index, axis)
  moved = now.start - was.start

  // One that changed size may be what the scroll makes up for.
  is_same_size = (now.size() - was.size()).abs() <= step.tolerance
  if due.abs() <= step.tolerance {
    if due == 0 { return none }

    return if moved == 0 {
      :lingered
    } else if is_same_size and moved == due {
      :went_along
    } else {
      none
    }
  }

  if moved.abs() <= step.tolerance { return :stayed }

  if is_same_size and (moved - due).abs() <= step.tolerance { :went_along } else { none }
}

// Returns how far an element's container's move and scroll take it, if that's in both frames.
fn due_of(step: Step, index: Int, axis: Axis) -> Int? {
  container = step.after.parents[index]
  carried = if step.wrapper_around(index, axis) is some(wrapper) {
    wrapper.around.distance
  } else if container is some(parent) {
    try step.moved(parent, axis)
  } else {
    0
  }

  carried + step.scrolled(container, axis)
}
