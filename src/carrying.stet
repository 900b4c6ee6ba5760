// Carries boxes through a step, to where they would be if nothing had jumped.

import ./geometry { Axis, Offset, Region }
import ./recording { Frame }
import ./scene { Scene }
import ./step { Step }
import ./terms/disturbance { Comparison }
import ./terms/frames { index_of }
import ./timeline { Timeline }
import ./travel { Travel }

// Returns the box that each element of the earlier frame would have had, to measure a shift by or
// to see whether it went in view. A box keeps the size that it was seen at, and one that's gone
// only goes with what's around it.
pub fn expected_boxes(step: Step) -> List<Region> {
  claim is_met_by(step, result)

  var boxes = step.before.frame.elements.map(element => element.rect.region())
  carry(
    step,
    step.before,
    step.new_indexes,
    edit boxes,
    growth_of: travel => travel.unseen_growth(),
    move_while_missing: _ => Offset {},
  )

  prove every at, box in boxes { is_expected(step, at, box) }
  prove every index, old_index in step.old_indexes {
    if old_index is some(at) { step.new_indexes[at] == index }
  }

  boxes
}

// Moves on the boxes that a press expects of a scene, which may be several steps back. A person
// allows for more than a shift does: a box also grows as declared, and slides on while it's gone.
pub fn carry_forward(step: Step, earlier: Scene, edit boxes: [Region], timeline: Timeline) {
  claim are_carried_forward(step, earlier.frame, old boxes, boxes)

  new_indexes = List.filled_by(
    earlier.size(),
    at => step.new_indexes[try step.before.find_near(earlier.element(at).id, at)],
  )

  carry(
    step,
    earlier,
    new_indexes,
    edit boxes,
    growth_of: travel => travel.expected_growth(),
    move_while_missing: id => timeline.move_while_missing(id, step.period()),
  )
}

// `new_indexes` has where each of a scene's elements is now, if it's in both of the step's frames.
fn carry(
  step: Step,
  scene: Scene,
  new_indexes: [Int?],
  edit boxes: [Region],
  growth_of: pure fn(Travel) -> Int,
  move_while_missing: fn(Str) -> Offset,
) {
  var moves = List<Offset>()
  moves.reserve(new_indexes.size)
  for at, new_index in new_indexes {
    if new_index is some(index) {
      (across, down) = (step.travel(index, :across), step.travel(index, :down))
      moves.push(Offset { x: across.expected_move(), y: down.expected_move() })
      boxes[at] = boxes[at].grown_by(Offset { x: growth_of(across), y: growth_of(down) })
    } else {
      own_move = move_while_missing(scene.element(at).id)
      moves.push(move_if_gone(step, scene, at, new_indexes, moves).plus(own_move))
    }

    boxes[at] = boxes[at].moved_by(moves[at])
  }
}

// An element that's gone would have stayed with what was around it. `moves` has those of the
// elements before it.
fn move_if_gone(step: Step, scene: Scene, at: Int, new_indexes: [Int?], moves: [Offset]) -> Offset {
  if scene.element(at).placement == :fixed { return Offset {} }

  var container: Int? = none
  if scene.parents[at] is some(parent) { container = new_indexes[parent] else return moves[parent] }

  Offset {
    x: move_of_contents(step, container, :across),
    y: move_of_contents(step, container, :down),
  }
}

fn move_of_contents(step: Step, container: Int?, axis: Axis) -> Int {
  judgment = step.judgment(axis)
  if judgment.kept.containers.has(container) { return 0 }

  index = container else return step.scrolled(none, axis)
  carried = judgment.wrappers.get(index)?.around.distance else judgment.travels[index].explained()
  carried + step.scrolled(index, axis)
}

pub spec fn comparison_of(step: Step, expected: [Region]) -> Comparison {
  Comparison { frames: step.frames(), viewport: step.after.viewport, expected }
}

// Says whether a box is the one that's expected of an element of the earlier frame.
spec fn is_expected(step: Step, at: Int, box: Region) -> Bool {
  comparison = comparison_of(step, [])
  comparison.keeps_size(at, box.left, box.right, :across)
    and comparison.keeps_size(at, box.top, box.bottom, :down)
    and if step.new_indexes.get(at) is some(some(index))
        and step.after.frame.elements.get(index) is some(now) {
          now.rect.x - box.left == step.jump_along(index, :across)
            and now.rect.y - box.top == step.jump_along(index, :down)
        }
}

// Says whether each element's jump is how far it is from its box among these.
pub spec fn is_met_by(step: Step, expected: [Region]) -> Bool {
  comparison = comparison_of(step, expected)
  comparison.keeps_sizes() and every index in 0..step.after.frame.elements.size {
    if step.frames().old_index(index) is not none {
      comparison.miss(index, :across) == step.jump_along(index, :across)
        and comparison.miss(index, :down) == step.jump_along(index, :down)
    }
  }
}

// Says whether the boxes of an earlier frame's elements got just what was foreseen of their moves
// and growth, if they're in both of a step's frames.
pub spec fn are_carried_forward(step: Step, earlier: Frame, was: [Region], now: [Region]) -> Bool {
  now.size == was.size
    and earlier.elements.size <= was.size
    and every at, element in earlier.elements {
      if index_of(step.before.frame, element.id) is not none
          and index_of(step.after.frame, element.id) is some(index) {
        step.travels_along(:across).get(index) is some(x)
          and step.travels_along(:down).get(index) is some(y)
          and has_expected_edges(was[at].left, was[at].right, now[at].left, now[at].right, x)
          and has_expected_edges(was[at].top, was[at].bottom, now[at].top, now[at].bottom, y)
      }
    }
}

spec fn has_expected_edges(
  start: Int,
  end: Int,
  new_start: Int,
  new_end: Int,
  travel: Travel,
) -> Bool {
  move = travel.moved - if travel.is_let_off { 0 } else { travel.jump }
  unseen_growth = match travel.far_edge {
    :follows => 0
    :grows(growth) => growth
    :stays => -move
  }

  new_start == start + move
    and new_end - new_start == end - start + travel.foreseen_growth + unseen_growth
}
