// The simplest cases of audit's claims, said without the terms in src/terms/. A slip in those that
// made a claim say too little would show here. The last claim compares two audits.

import ./src/geometry { Axis, Region, Viewport }
import ./src/lemmas/foresight { same_indexes }
import ./src/terms/animations { Range }
import ./src/terms/consistency { is_a_tree }
import ./src/terms/disturbance { Comparison }
import ./src/terms/explanation { Reading }
import ./src/terms/frames { Pair, index_of }
import ./src/terms/keeping { may_stretch_unseen }
import ./src/terms/motion { Motion }
import ./src/terms/reports { all_shifts, has_nothing_explained }
import ./src/terms/surprises { are_alike, is_as_declared, is_element_as_declared }
import ./src/terms/timing { unexpected_in }
import ./src/terms/views { Pixel, view_of }
import ./src/terms/waiving { are_parts_of }
import ./src/terms/wrapping { is_wrapper }
import ./stability { Element, Frame, Jump, Options, Recording, Shift, audit }

// Says whether every element is where the page's scrolling has taken it, and is otherwise the same.
pub spec fn only_scrolls(before: Frame, after: Frame) -> Bool {
  after.elements.size == before.elements.size and every index, now in after.elements {
    was = before.elements[index]
    now == Element { ..was, rect: now.rect }
      and now.placement == :in_flow
      and (now.rect.width, now.rect.height) == (was.rect.width, was.rect.height)
      and now.rect.x + after.scroll.x == was.rect.x + before.scroll.x
      and now.rect.y + after.scroll.y == was.rect.y + before.scroll.y
  }
}

pub proof fn scrolling_is_never_a_fault(recording: Recording, options: Options) {
  spec frames = recording.frames

  require recording.animations.is_empty()
  require every at in 1..frames.size { only_scrolls(frames[at - 1], frames[at]) }

  claim if audit(recording, options) returns report {
    report.episodes.is_empty()
      and report.waived_shifts.is_empty()
      and report.responses.is_empty()
      and report.wrong_presses.is_empty()
  }

  if every frame in frames { is_a_tree(frame) } {
    prove every at in 1..frames.size { is_as_declared(recording, options.tolerance, at) } by {
      prove every axis: Axis {
        every index in 0..frames[at].elements.size {
          is_element_as_declared(
            Reading { recording, tolerance: options.tolerance, at, axis },
            index,
          )
        }
      } by {
        scrolling_explains(Reading { recording, tolerance: options.tolerance, at, axis }, index)
      }
    }

    prove every shift: Shift {
      not has_nothing_explained(shift, recording, options.tolerance)
    }
  }
}

proof fn scrolling_explains(reading: Reading, index: Int) {
  spec frames = reading.motion().frames

  require reading.recording.animations.is_empty(), reading.tolerance >= 0
  require is_a_tree(frames.after), only_scrolls(frames.before, frames.after)
  require 0 <= index < frames.after.elements.size
  decreases index

  claim is_element_as_declared(reading, index)

  same_indexes(frames.before, frames.after)
  if reading.motion().parent(index) is some(parent) { scrolling_explains(reading, parent) }
}

// An element of the page that has no animation moves up or down by more than the scrolling, and its
// top left corner lands on the screen.
pub proof fn a_push_is_found(
  recording: Recording,
  options: Options,
  at: Int,
  old_index: Int,
  index: Int,
) {
  require 1 <= at < recording.frames.size

  spec before = recording.frames[at - 1]
  spec after = recording.frames[at]

  require 0 <= old_index < before.elements.size, 0 <= index < after.elements.size

  spec was = before.elements[old_index]
  spec now = after.elements[index]

  require now.id == was.id, now.parent is none, now.placement == :in_flow, was.placement == :in_flow
  require every animation in recording.animations { animation.element != now.id }
  require (now.rect.y - was.rect.y).abs() > options.tolerance
  require (now.rect.y + after.scroll.y - was.rect.y - before.scroll.y).abs() > options.tolerance
  require now.rect.width > 0, 0 <= now.rect.x < recording.viewport.width
  require now.rect.height > 0, 0 <= now.rect.y < recording.viewport.height

  // One that reaches the top of the screen in both frames may be a wrapper, or have grown above it.
  require (was.parent is none and was.rect.y > 0)
    or now.rect.y > 0
    or (now.rect.height == was.rect.height
      and every child in after.elements { child.parent != now.id })

  claim if audit(recording, options) returns report {
    any shift in report.episodes.flat_map(episode => episode.shifts)
        + report.waived_shifts
        + report.responses {
      shift.at == after.at and any jump in shift.jumps { jump.element == now.id and jump.by.y != 0 }
    }
  }

  reading = Reading { recording, tolerance: options.tolerance, at, axis: :down }
  prove view_of(after, recording.viewport).shows(index, Pixel { x: now.rect.x, y: now.rect.y })
  prove if is_a_tree(before) {
    index_of(before, now.id) == old_index and reading.is_unexplained(index)
  }

  if is_a_tree(before) { is_not_let_off(reading.motion(), index, old_index) }
}

proof fn is_not_let_off(motion: Motion, index: Int, old_index: Int) {
  spec before = motion.frames.before
  spec after = motion.frames.after

  require 0 <= index < after.elements.size, motion.frames.old_index(index) == old_index
  require motion.axis == :down, motion.tolerance >= 0, not motion.stays_on_screen(index)

  spec was = before.elements[old_index]
  spec now = after.elements[index]

  require now.parent is none
  require (was.parent is none and was.rect.y > 0)
    or now.rect.y > 0
    or (now.rect.height == was.rect.height
      and every child in after.elements { child.parent != now.id })

  claim not is_wrapper(motion, index) and not may_stretch_unseen(motion, index)
}

// A sticky box of the page stays still through a scroll. Any move of a sticky child is then a jump,
// with the scroll or against it.
pub proof fn a_push_in_a_stuck_box_is_found(recording: Recording, at: Int, outer: Int, index: Int) {
  require 1 <= at < recording.frames.size, recording.animations.is_empty()

  spec before = recording.frames[at - 1]
  spec after = recording.frames[at]

  require are_alike(before, after), 0 <= outer < index < after.elements.size

  spec stuck = after.elements[outer]
  spec was = before.elements[index]
  spec now = after.elements[index]

  require stuck == before.elements[outer],
    stuck.parent is none,
    stuck.placement == :sticky,
    not stuck.clips
  require now.parent == stuck.id, now.placement == :sticky, now.rect.y != was.rect.y
  require now.rect.width > 0, 0 <= now.rect.x < recording.viewport.width
  require now.rect.height > 0, 0 <= now.rect.y < recording.viewport.height

  claim if audit(recording, Options {}) returns report {
    any shift in report.episodes.flat_map(episode => episode.shifts)
        + report.waived_shifts
        + report.responses {
      shift.at == after.at and any jump in shift.jumps { jump.element == now.id and jump.by.y != 0 }
    }
  }

  if is_a_tree(before) and is_a_tree(after) {
    reading = Reading { recording, tolerance: 0, at, axis: :down }
    same_indexes(before, after)
    prove reading.motion().parent(index) == outer and reading.motion().moved(outer) == 0
    prove view_of(after, recording.viewport).shows(index, Pixel { x: now.rect.x, y: now.rect.y })
    prove reading.is_settled(outer)
    prove reading.most_sticking(index) == Range {}
    prove reading.is_unexplained(index)
  }
}

// The page's only box keeps its width, and doesn't reach from the top of the screen to the bottom
// in both frames.
pub spec fn has_a_lone_box(before: Frame, after: Frame, viewport: Viewport) -> Bool {
  if before.elements.size != 1 or after.elements.size != 1 { return false }

  (was, now) = (before.elements[0].rect, after.elements[0].rect)
  was.width == now.width
    and (max(was.y, now.y) > 0 or min(was.y + was.height, now.y + now.height) < viewport.height)
}

// Says whether a pixel is where a box is, or where it would have been without its jump, at the size
// that it had.
pub spec fn is_in_either_place(jump: Jump, x: Int, y: Int) -> Bool {
  (from, to) = (jump.from, jump.to)
  (0 <= x - to.x < to.width and 0 <= y - to.y < to.height)
    or (0 <= x - to.x + jump.by.x < from.width and 0 <= y - to.y + jump.by.y < from.height)
}

pub spec fn area_of_both_places(jump: Jump, viewport: Viewport) -> Int {
  range_list(0, viewport.width)
    .sum(x => range_list(0, viewport.height).count(y => is_in_either_place(jump, x, y)))
}

// With no scrolling, such a box disturbs just those two places, however its height changes.
pub proof fn an_area_is_exact_without_scrolling(recording: Recording, options: Options) {
  spec frames = recording.frames
  spec viewport = recording.viewport

  require frames.size == 2, frames[0].scroll == frames[1].scroll
  require has_a_lone_box(frames[0], frames[1], viewport)

  claim if audit(recording, options) returns report {
    every shift in all_shifts(report) {
      every jump in shift.jumps { shift.area == area_of_both_places(jump, viewport) }
    }
  }

  pair = Pair { before: frames[0], after: frames[1] }
  prove every expected: List<Region> {
    every jump: Jump {
      gives_both_places(Comparison { frames: pair, viewport, expected }, jump)
    }
  } by {
    disturbs_both_places(Comparison { frames: pair, viewport, expected }, jump)
  }
}

spec fn gives_both_places(comparison: Comparison, jump: Jump) -> Bool {
  if comparison.keeps_sizes() and comparison.describes(jump, 0) and comparison.is_seen_to_jump(0) {
    comparison.area() == area_of_both_places(jump, comparison.viewport)
  }
}

proof fn disturbs_both_places(comparison: Comparison, jump: Jump) {
  spec frames = comparison.frames

  require frames.before.scroll == frames.after.scroll
  require has_a_lone_box(frames.before, frames.after, comparison.viewport)

  claim gives_both_places(comparison, jump)

  if comparison.keeps_sizes() and comparison.describes(jump, 0) and comparison.is_seen_to_jump(0) {
    prove every x in 0..comparison.viewport.width {
      every y in 0..comparison.viewport.height {
        comparison.is_disturbed(Pixel { x, y }) == is_in_either_place(jump, x, y)
      }
    }
  }
}

// Each shift and flash of an audit with no waivers is listed just once, and nothing else changes.
pub proof fn waivers_lose_nothing(recording: Recording, options: Options) {
  claim if audit(recording, options) returns report {
    if audit(recording, Options { ..options, waivers: [] }) returns plain {
      are_parts_of(unexpected_in(report), report.waived_shifts, unexpected_in(plain))
        and are_parts_of(report.flashes, report.waived_flashes, plain.flashes)
        and identical(report.responses, plain.responses)
        and report.wrong_presses == plain.wrong_presses
    }
  }

  prove if audit(recording, Options { ..options, waivers: [] }) returns plain {
    plain.waived_shifts.is_empty() and plain.waived_flashes.is_empty()
  }
}
