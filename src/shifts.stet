// Finds the jumps that could be seen in one step, and measures them.

import ./area { covered_area, covers, pixels_in }
import ./carrying { comparison_of, expected_boxes, is_met_by }
import ./causes { Cause, shows_a_jump, trace_causes }
import ./geometry { Offset, Rect, Region, Viewport }
import ./recording { Millis }
import ./step { Step }
import ./terms/blame { have_happened }
import ./terms/disturbance { Comparison, is_measured }
import ./terms/views { Pixel, is_inside, view_of }
import ./terms/waiving { longest_of }

// Everything that visibly jumped between one frame and the next.
pub data Shift {
  // The time of the later frame.
  at: Millis,
  // In the frame's order.
  jumps: List<Jump>,
  // The pixels that those elements cover, or would have covered if they hadn't jumped.
  area: Int,
  // From 0 to 1: the share of the screen that was disturbed, times the longest jump as a share of
  // the screen's longer side.
  score: F64,
  // The largest comes first. There's always at least one.
  causes: List<Cause>,
}

pub data Jump {
  element: Text,
  from: Rect,
  to: Rect,
  // The part of the movement that was unexpected.
  by: Offset,
  // True if it only went along with its parent.
  is_carried: Bool,
}

// A shift, with what it takes to add it to an episode.
pub data Disturbance { shift: Shift, regions: List<Region> }

pub fn find_disturbance(step: Step) -> Disturbance? {
  proved require step.before.viewport == step.after.viewport
  claim if result is some(found) { found.shift.at == step.after.frame.at }
  claim if result is some(found) { have_happened(step.frames(), found.shift.causes) }
  claim if result is some(found) { not found.shift.causes.is_empty() }
  claim is_told_by(step, result?.shift)
  claim if result is some(found) {
    is_measured(found.shift, found.regions, step.frames(), step.after.viewport)
  }

  is_calm = every index in 0..step.after.size() { step.jump(index) == Offset {} }
  if is_calm { return none }

  boxes = expected_boxes(step)
  Sightings { jumps, regions, is_seen } = sight_jumps(step, boxes)
  if jumps.is_empty() { return none }

  area = covered_area(regions, step.after.viewport)
  proof same_area(regions, comparison_of(step, boxes))
  score = score_of(jumps, area, step.after.viewport)
  causes = trace_causes(step, is_seen)
  shift = Shift { at: step.after.frame.at, jumps, area, score, causes }
  prove comparison_of(step, boxes).gives(shift, regions)
  Disturbance { shift, regions }
}

// Says whether a shift, or the lack of one, has only a step's jumps, and each that ends in view.
pub spec fn is_told_by(step: Step, found: Shift?) -> Bool {
  jumps = found?.jumps else []
  (if found is some(shift) {
    shift.at == step.after.frame.at and not shift.jumps.is_empty()
  })
    and (every jump in jumps {
      any index in 0..step.after.frame.elements.size { has_jump(step, jump, index) }
    })
    and every index in 0..step.after.frame.elements.size {
      if jumps_into_view(step, index) {
        any jump in jumps { has_jump(step, jump, index) }
      }
    }
}

// Says whether an element that's in both frames has jumped, and is now in view.
spec fn jumps_into_view(step: Step, index: Int) -> Bool {
  step.frames().old_index(index) is not none
    and (step.has_jumped(index, :across) or step.has_jumped(index, :down))
    and view_of(step.after.frame, step.after.viewport).is_in_view(index)
}

spec fn has_jump(step: Step, jump: Jump, index: Int) -> Bool {
  step.after.frame.elements.get(index)?.id == jump.element
    and (jump.by.x != 0 or jump.by.y != 0)
    and jump.by.x == step.jump_along(index, :across)
    and jump.by.y == step.jump_along(index, :down)
}

// The jumps that could be seen, the regions that they disturbed, and which elements made them.
type Sightings { jumps: List<Jump>, regions: List<Region>, is_seen: List<Bool> }

fn sight_jumps(step: Step, boxes: [Region]) -> Sightings {
  spec comparison = comparison_of(step, boxes)
  proved require step.before.viewport == step.after.viewport and is_met_by(step, boxes)
  claim comparison.lists(result.jumps, step.after.size())
  claim comparison.is_covered_by(result.regions, step.after.size())
  claim result.jumps.is_empty()
    or shows_a_jump(step, result.is_seen, :across)
    or shows_a_jump(step, result.is_seen, :down)

  expected = step.before.visible_if_at(boxes)
  var jumps = List<Jump>(), regions = List<Region>()
  var is_seen = List.filled(step.after.size(), false)
  for index, element in step.after.frame.elements {
    invariant is_seen.size == step.after.size()
    invariant comparison.lists(jumps, index) and comparison.is_covered_by(regions, index)
    invariant jumps.is_empty() or any at in 0..index {
      is_seen[at] and (step.has_jumped(at, :across) or step.has_jumped(at, :down))
    }

    old_index = step.old_indexes[index] else continue
    if step.jump(index) == Offset {} { continue }

    (was_due, now) = (expected[old_index], step.after.visible[index])
    prove every pixel: Pixel {
      comparison.disturbs(index, pixel) == (is_inside(was_due, pixel) or is_inside(now, pixel))
    }

    places = [was_due, now].filter(place => not place.is_empty())
    prove every pixel: Pixel {
      comparison.disturbs(index, pixel) == covers(places, pixel.x, pixel.y)
    }

    if places.is_empty() { continue }

    prove comparison.disturbs(index, Pixel { x: places[0].left, y: places[0].top })
    is_seen[index] = true
    regions.extend(places)
    jump = Jump {
      element: element.id,
      from: step.before.element(old_index).rect,
      to: element.rect,
      by: step.jump(index),
      is_carried: step.travel(index, :across).is_carried()
        and step.travel(index, :down).is_carried(),
    }

    prove comparison.describes(jump, index) and comparison.is_seen_to_jump(index)
    jumps.push(jump)
  }

  Sightings { jumps, regions, is_seen }
}

proof fn same_area(regions: [Region], comparison: Comparison) {
  spec viewport = comparison.viewport

  require comparison.is_covered_by(regions, comparison.frames.after.elements.size)

  claim pixels_in(regions, 0, viewport.width, viewport.height) == comparison.area()
}

// Returns the furthest that any of them goes along either axis.
pub fn longest_jump(jumps: [Jump]) -> Int {
  claim result == longest_of(jumps)

  var longest = 0
  for jump in jumps {
    longest = max(longest, max(jump.by.x.abs(), jump.by.y.abs()))
  }

  longest
}

// Something was visible, so the screen isn't empty.
fn score_of(jumps: [Jump], area: Int, viewport: Viewport) -> F64 {
  longest = longest_jump(jumps)
  side = max(viewport.width, viewport.height)
  F64(area) / F64(viewport.width * viewport.height) * F64(min(longest, side)) / F64(side)
}
