// Finds the jumps that could be seen in one step, and measures them.

import ./area { covered_area }
import ./causes { Cause, trace_causes }
import ./geometry { Offset, Rect, Region, Viewport }
import ./recording { Millis }
import ./step { Step }
import ./terms/blame { have_happened }

// Everything that visibly jumped between one frame and the next.
pub data Shift {
  // The time of the later frame.
  at: Millis,
  // In the frame's order.
  jumps: List<Jump>,
  // The pixels that those elements cover, or would have covered if they hadn't jumped.
  area: Int,
  // From 0 to 1: the share of the screen that was disturbed, times the longest jump as a share of
  // the screen's longer side.
  score: F64,
  // The largest comes first. There's always at least one.
  causes: List<Cause>,
}

pub data Jump {
  element: Text,
  from: Rect,
  to: Rect,
  // The part of the movement that was unexpected.
  by: Offset,
  // True if it only went along with its parent.
  is_carried: Bool,
}

// A shift, with what it takes to add it to an episode.
pub data Disturbance { shift: Shift, regions: List<Region> }

pub fn find_disturbance(step: Step) -> Disturbance? {
  claim if result is some(found) { found.shift.at == step.after.frame.at }
  claim if result is some(found) { have_happened(step.frames(), found.shift.causes) }
  claim if result is some(found) { not found.shift.causes.is_empty() }

  is_calm = every index in 0..step.after.size() { step.jump(index) == Offset {} }
  if is_calm { return none }

  expected = step.expected_view()
  var jumps = List<Jump>(), regions = List<Region>()
  var is_seen = List.filled(step.after.size(), false)
  for index, element in step.after.frame.elements {
    invariant is_seen.size == step.after.size()
    invariant jumps.is_empty() or any at in 0..index {
      is_seen[at] and (step.has_jumped(at, :across) or step.has_jumped(at, :down))
    }

    old_index = step.old_indexes[index] else continue
    if step.jump(index) == Offset {} { continue }

    places = [expected[old_index], step.after.visible[index]].filter(place => not place.is_empty())
    if places.is_empty() { continue }

    is_seen[index] = true
    regions.extend(places)
    jumps.push(Jump {
      element: element.id,
      from: step.before.element(old_index).rect,
      to: element.rect,
      by: step.jump(index),
      is_carried: step.travel(index, :across).own_jump == 0
        and step.travel(index, :down).own_jump == 0,
    })
  }

  if jumps.is_empty() { return none }

  area = covered_area(regions, step.after.viewport)
  score = score_of(jumps, area, step.after.viewport)
  causes = trace_causes(step, is_seen)
  Disturbance { shift: Shift { at: step.after.frame.at, jumps, area, score, causes }, regions }
}

// Something was visible, so the screen isn't empty.
fn score_of(jumps: [Jump], area: Int, viewport: Viewport) -> F64 {
  var longest = 0
  for jump in jumps {
    longest = max(longest, max(jump.by.x.abs(), jump.by.y.abs()))
  }

  side = max(viewport.width, viewport.height)
  F64(area) / F64(viewport.width * viewport.height) * F64(min(longest, side)) / F64(side)
}
