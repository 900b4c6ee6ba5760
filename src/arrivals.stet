// Keeps track of the elements that were added out of view, while presses are under way. Nobody saw
// them come, so a press expects them though they weren't in the frame that it was aimed at.

import ./carrying { carry_forward, expected_boxes }
import ./geometry { Region, Viewport }
import ./recording { Frame, Millis }
import ./scene { Scene }
import ./shifts { Jump }
import ./step { Step }
import ./terms/surprises { are_alike }
import ./timeline { Timeline }

// What one frame added out of view.
pub type Arrival {
  pub readonly whole: read Frame,
  // Just those elements and their ancestors, which carry and clip them.
  part: Frame,
  viewport: Viewport,
  pub readonly is_new: List<Bool>,
  // Where each is expected to be by now.
  pub readonly boxes: List<Region>,
}

pub fn find_arrival(step: Step, frame: Frame) -> Arrival? {
  from frame
  proved require frame == step.after.frame
  claim if result is some(arrival) {
    arrival.whole.at == step.after.frame.at and not are_alike(step.before.frame, step.after.frame)
  }

  scene = step.after
  is_new = List.filled_by(scene.size(), index => {
    step.old_indexes[index] is none and scene.visible[index].is_empty()
  })

  if not is_new.has(true) { return none }

  var is_needed = copy is_new, indexes = List<Int>()
  for index, parent in reverse scene.parents {
    if not is_needed[index] { continue }

    indexes.push(index)
    if parent is some(at) { is_needed[at] = true }
  }

  indexes.reverse()
  Arrival {
    whole: frame,
    part: Frame { at: frame.at, elements: indexes.map(index => scene.element(index)) },
    viewport: scene.viewport,
    is_new: indexes.map(index => is_new[index]),
    boxes: indexes.map(index => scene.element(index).rect.region()),
  }
}

pub fn Arrival.scene(self) -> Scene { scene_of(@part, @viewport) }

fn scene_of(part: Frame, viewport: Viewport) -> Scene {
  Scene(part, viewport) catch _ { panic("a part of a tree with its ancestors is a tree") }
}

pub fn Arrival.follow(edit self, step: Step, timeline: Timeline) {
  carry_forward(step, scene_of(@part, @viewport), edit @boxes, timeline)
}

// Returns one of these, and all that was behind it.
pub fn Arrival.ids_up_to(self, id: Str) -> Set<Str> {
  from self

  last = @whole.elements.find_where(element => element.id == id) else panic("it's in its frame")
  Set.of(@whole.elements[..last + 1].map(element => element.id[..]))
}

// When each element was last seen to jump, and to go.
pub type SeenChanges { jumps: Map<Text, Millis> = Map(), goings: Map<Text, Millis> = Map() }

pub fn SeenChanges.new() -> SeenChanges { SeenChanges {} }

pub fn SeenChanges.watch(edit self, step: Step, jumps: [Jump]) {
  now = step.after.frame.at
  for jump in jumps { @jumps[jump.element] = now }

  has_gone = List.filled_by(step.before.size(), at => {
    step.new_indexes[at] is none and not step.before.visible[at].is_empty()
  })

  if not has_gone.has(true) { return }

  // What's dropped as it scrolls out of view isn't seen to go.
  for at, part in step.before.visible_if_at(expected_boxes(step)) {
    if has_gone[at] and not part.is_empty() { @goings[step.before.element(at).id] = now }
  }
}

pub fn SeenChanges.saw_jump(self, id: Str, since: Millis) -> Bool {
  @jumps.get(id) is some(at) and at > since
}

pub fn SeenChanges.saw_go(self, id: Str, since: Millis) -> Bool {
  @goings.get(id) is some(at) and at > since
}
