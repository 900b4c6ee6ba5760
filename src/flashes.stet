// Finds the elements that came and went, or went and came back, in a moment.

import ./carrying { expected_boxes }
import ./geometry { Rect }
import ./recording { Millis }
import ./scene { Scene }
import ./step { Step }
import ./timeline { Timeline }

pub data Flash {
  element: Text,
  kind: FlashKind,
  // The times of the frame that made the change, and of the one that undid it.
  start: Millis,
  end: Millis,
  // Where the element was when it appeared or vanished.
  rect: Rect,
}

// What the element did for that moment.
pub type FlashKind = appeared | vanished

pub type FlashFinder {
  limit: Millis,
  // Each element's last coming or going, if that happened in view.
  last_toggles: Map<Text, Toggle> = Map(),
  flashes: List<Flash> = [],
}

type Toggle { at: Millis, rect: Rect, is_animated: Bool }

pub fn FlashFinder.new(limit: Millis) -> FlashFinder { FlashFinder { limit } }

pub fn FlashFinder.watch(edit self, step: Step, timeline: Timeline) {
  came = only_in(step.after, step.before, step.old_indexes)
  if came.has(true) {
    sights = step.after.visible.map(part => if part.is_empty() { Sight.unseen } else { :seen })
    @note(step, timeline, step.after, came, sights, undoes: :vanished)
  }

  went = only_in(step.before, step.after, step.new_indexes)
  if went.has(true) {
    @note(step, timeline, step.before, went, sights_of_going(step), undoes: :appeared)
  }
}

// Whether an element came or went in view. A sticky one may have either stuck or scrolled away, so
// its going only counts if it's soon back in view.
type Sight = seen | seen_if_stuck | unseen

// What's dropped as it scrolls out of view doesn't vanish before anyone's eyes.
fn sights_of_going(step: Step) -> List<Sight> {
  expected = step.before.visible_if_at(expected_boxes(step))
  var sights = List<Sight>(), may_have_stuck = List<Bool>()
  for index, parent in step.before.parents {
    is_sticky = step.before.element(index).placement == :sticky
    is_held = is_sticky or (parent is some(at) and may_have_stuck[at])
    may_have_stuck.push(is_held and step.new_indexes[index] is none)
    sights.push(
      if not expected[index].is_empty() {
        :seen
      } else if may_have_stuck[index] and not step.before.visible[index].is_empty() {
        :seen_if_stuck
      } else {
        :unseen
      }
    )
  }

  sights
}

// Returns the flashes in order of their starts.
pub fn FlashFinder.finish(take self) -> List<Flash> { @flashes.sorted_by(flash => flash.start) }

// Says which of a scene's elements are shown in it, and not in the other. An empty box isn't shown.
fn only_in(scene: Scene, other: Scene, other_indexes: [Int?]) -> List<Bool> {
  List.filled_by(scene.size(), index => {
    is_in_other = other_indexes[index] is some(found) and is_shown(other, found)
    is_shown(scene, index) and not is_in_other
  })
}

fn is_shown(scene: Scene, index: Int) -> Bool { not scene.element(index).rect.region().is_empty() }

// A flash that's ending, and the index of the nearest one that an ancestor is ending.
type Ending { start: Millis, outer: Int? }

// Says whether an ending, or any that's around it, began at a time.
fn has_start(endings: [Ending], innermost: Int?, start: Millis) -> Bool {
  var next = innermost
  while next is some(index) {
    if endings[index].start == start { return true }
    next = endings[index].outer
  }

  false
}

// Records that some of a scene's elements came or went, which may end their flashes.
fn FlashFinder.note(
  edit self,
  step: Step,
  timeline: Timeline,
  scene: Scene,
  has_toggled: [Bool],
  sights: [Sight],
  undoes: FlashKind,
) {
  at = step.after.frame.at

  // For each element, which of the endings is its own, or else its nearest ancestor's.
  var endings = List<Ending>(), nearest = List<Int?>()
  for index, element in scene.frame.elements {
    outer = if scene.parents[index] is some(parent) { nearest[parent] } else { none }
    nearest.push(outer)
    if not has_toggled[index] { continue }

    last_toggle = @last_toggles.swap_remove(element.id)
    if sights[index] == :unseen { continue }

    // Rounding or an ancestor's free animation may empty or fill a box, but not add or remove it.
    is_animated = timeline.has_running_or_starting(element.id, step.period())
      or step.has_foreseen_size(element.id)
    @last_toggles[element.id] = Toggle { at, rect: element.rect, is_animated }
    if sights[index] != :seen { continue }

    last = last_toggle else continue
    if at - last.at > @limit or has_start(endings, outer, last.at) { continue }

    nearest[index] = endings.size
    endings.push(Ending { start: last.at, outer })
    if is_animated and last.is_animated { continue }

    @flashes.push(Flash {
      element: element.id,
      kind: undoes,
      start: last.at,
      end: at,
      rect: last.rect,
    })
  }
}
