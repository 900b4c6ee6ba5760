// Judges a press when elements have been added out of view since it was aimed. Each such frame adds
// a layer to what the press expects, and it's meant for whatever is in front among them all.

part of presses

// What a press expects of some elements: those that it was aimed at, or those of a later arrival.
type Layer { aim: Aim, is_expected: List<Bool>, foreseen: List<Region> }
  claim @foreseen.size == @aim.seen.size() and @aim.view().has_parts(@foreseen)

fn Layer.new(take aim: Aim, take is_expected: List<Bool>) -> Layer {
  foreseen = aim.seen.visible_if_at(aim.boxes)
  Layer { aim, is_expected, foreseen }
}

// `since` is the time of the frame that the press was aimed at. The layers are in order of time,
// and `front` is the one that has what it was meant for.
type Outlook { press: Press, since: Millis, layers: List<Layer>, front: Int = 0 }
  claim every layer in @layers { layer.aim.press == @press }

fn Outlook.new(take aim: Aim) -> Outlook {
  everything = List.filled(aim.seen.size(), true)
  Outlook { press: aim.press, since: aim.seen.frame.at, layers: [Layer(aim, everything)] }
}

fn Outlook.is_pressed(self, part: Region) -> Bool { part.has(@press.point.x, @press.point.y) }

fn Outlook.add(edit self, arrival: Arrival, scene: Scene, changes: SeenChanges) {
  from arrival
  claim @press == old @press

  aim = Aim { press: @press, seen: arrival.scene(), boxes: copy arrival.boxes }
  layer = Layer(aim, copy arrival.is_new)
  if layer.foreseen.find_last_where(part => @is_pressed(part)) is some(index)
      and layer.is_expected[index]
      and not @hides(arrival, layer.aim.seen.element(index).id, scene, changes)
      and @passes_up_as_expected(layer, index)
      and not @has_lost_its_target(layer, index, scene, changes) {
    @front = @layers.size
  }

  @layers.push(layer)
}

// Says whether something that's expected under the press is in front of an element that arrived.
// What has made way where nobody could see, as a list's spacer does, isn't.
fn Outlook.hides(self, arrival: Arrival, id: Str, scene: Scene, changes: SeenChanges) -> Bool {
  behind = arrival.ids_up_to(id)
  for layer in @layers {
    for index, other in layer.aim.seen.frame.elements {
      if not layer.is_expected[index] or not @is_pressed(layer.foreseen[index]) { continue }

      has_made_way = if scene.find(other.id) is some(now) {
        not @is_pressed(scene.visible[now]) and layer.aim.has_jumped(other.id, scene)
      } else {
        true
      }

      was_seen = changes.saw_jump(other.id, @since) or changes.saw_go(other.id, @since)
      if (was_seen or not has_made_way) and not behind.has(other.id) { return true }
    }
  }

  false
}

// An element that passes a press up to an ancestor doesn't make up for a surprise in that one.
fn Outlook.passes_up_as_expected(self, layer: Layer, front: Int) -> Bool {
  var index = front
  loop {
    element = layer.aim.seen.element(index)
    if not layer.is_expected[index] {
      if @find(element.id) is some((at, found)) {
        (earlier, box) = (@layers[at].aim, layer.aim.boxes[index])
        if earlier.seen.element(found).is_pressable != element.is_pressable { return false }
        if element.is_pressable {
          return (earlier.boxes[found].left, earlier.boxes[found].top) == (box.left, box.top)
        }
      } else if element.is_pressable {
        return false
      }
    }

    if element.is_pressable { return true }

    index = layer.aim.seen.parents[index] else return true
  }
}

// Says whether the press has so far missed an element that jumped in view. One that's only covered
// by its own new descendant hasn't been missed.
fn Outlook.has_lost_its_target(
  self,
  layer: Layer,
  index: Int,
  scene: Scene,
  changes: SeenChanges,
) -> Bool {
  front = @layers[@front]
  wrong = front.aim.mistake_on(scene) else return false
  face = face_of(wrong.intended else return false, wrong.point, front.aim.seen, front.foreseen)
  changes.saw_jump(face, @since)
    and (scene.find(face) is none or front.aim.has_jumped(face, scene))
    and not (wrong.reason == :covered and is_inside(layer.aim.seen, index, face))
}

fn is_inside(scene: Scene, index: Int, ancestor: Str) -> Bool {
  var at = index
  while scene.element(at).id != ancestor { at = scene.parents[at] else return false }

  true
}

// Returns the last layer that expects an element, and its index there.
fn Outlook.find(self, id: Str) -> (Int, Int)? {
  for at, layer in reverse @layers {
    if layer.aim.seen.find(id) is some(index) and layer.is_expected[index] { return (at, index) }
  }

  none
}

fn Outlook.mistake_on(self, scene: Scene) -> WrongPress? {
  claim if result is some(wrong) { wrong.at == @press.at }

  front = @layers[@front]
  Press { at, point } = @press
  intended = target_at(point, front.aim.seen, front.foreseen, proof_only(front.aim.view()))
  if intended is not none { return front.aim.mistake_on(scene) }

  // What intrudes may be from any layer.
  hit = try target_at(point, scene, scene.visible, proof_only(view_of(scene.frame, scene.viewport)))
  (known, _) = try @find(face_of(hit, point, scene, scene.visible))
  reason = try @layers[known].aim.intrusion_of(hit, scene, @layers[known].foreseen)
  WrongPress { at, point, intended, hit, reason }
}
