// Tells whether elements went with their container's move or scroll, or were left where they were.

import ./geometry { Axis }
import ./step { Step }
import ./timeline { Timeline }
import ./wrappers { Wrappers }

// What an element in view did when its container's move or scroll was due to carry it. It lingered
// if it stayed still when that was within the tolerance.
pub type Ride = stayed | lingered | went_along

// Returns what each container's children show of a scroll. One that went with it shows that they
// weren't kept in place, whatever the others did.
pub fn find_rides(
  step: Step,
  timeline: Timeline,
  wrappers: Wrappers,
  axis: Axis,
) -> Map<Int?, Ride> {
  var rides = Map<Int?, Ride>()
  for index, parent in step.after.parents {
    ride = ride_of(step, wrappers, index, axis) else continue
    if rides.get(parent) == :went_along { continue }
    if not timeline.has_running_or_starting(step.after.element(index).id, step.period()) {
      rides[parent] = ride
    }
  }

  rides
}

pub inline fn ride_of(step: Step, wrappers: Wrappers, index: Int, axis: Axis) -> Ride? {
  if step.after.visible[index].is_empty() or step.placement(index) != :in_flow { return none }
  if wrappers.get(index) is not none { return none }

  moved = try step.moved(index, axis)
  due = try due_of(step, wrappers, index, axis)

  // One that changed size may be what the scroll makes up for.
  is_same_size = (try step.growth(index, axis)).abs() <= step.tolerance
  if due.abs() <= step.tolerance {
    if due == 0 { return none }

    return if moved == 0 {
      :lingered
    } else if is_same_size and moved == due {
      :went_along
    } else {
      none
    }
  }

  if moved.abs() <= step.tolerance { return :stayed }

  if is_same_size and (moved - due).abs() <= step.tolerance { :went_along } else { none }
}

// Returns how far an element's container's move and scroll take it, if that's in both frames.
fn due_of(step: Step, wrappers: Wrappers, index: Int, axis: Axis) -> Int? {
  container = step.after.parents[index]
  carried = if wrappers.around(index, step, axis) is some(wrapper) {
    wrapper.around.distance
  } else if container is some(parent) {
    try step.moved(parent, axis)
  } else {
    0
  }

  carried + step.scrolled(container, axis)
}
