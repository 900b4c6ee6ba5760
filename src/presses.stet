// Finds the presses that probably hit the wrong element.
//
// A person aims at what they saw one reaction time before they press, and allows for scrolling and
// animation. So that frame is carried forward by the expected changes of place and size alone, and
// what would then have been hit is compared with what was. What has been added out of view since is
// carried forward in the same way, from the frame that added it.

part outlook

import ./arrivals { Arrival, SeenChanges, find_arrival }
import ./carrying { carry_forward }
import ./geometry { Point, Region }
import ./lemmas/foresight { is_foreseen, is_up_to_date, same_target, stays_up_to_date }
import ./recording { Frame, Input, Millis }
import ./scene { Scene }
import ./shifts { Jump }
import ./step { Step }
import ./terms/timing { are_by_time }
import ./terms/views { Pixel, View, pressable_around, view_of }
import ./timeline { Timeline }

pub data WrongPress {
  at: Millis,
  point: Point,
  // Each of these is a pressable element, or none if there wasn't one at that point.
  intended: Text?,
  hit: Text?,
  reason: PressReason,
}

// What happened to the intended element. It counts as removed if it's no longer pressable, and as
// resized if it's clipped away. `intruded` means that there was none, and that the element that was
// hit jumped to the point. Where a descendant overflows either one, it's the descendant that
// counts.
pub type PressReason = moved | covered | removed | resized | intruded

data Press { at: Millis, point: Point }

// A press that has been aimed but hasn't landed. `boxes` has where each element of `seen` is
// expected to be by now, before any clipping.
type Aim { press: Press, seen: Scene, boxes: List<Region> }

spec fn Aim.view(self) -> View {
  View { frame: @seen.frame, viewport: @seen.viewport, boxes: @boxes }
}

pub type PressChecker {
  pub readonly reaction_time: Millis,
  // Both are in order of time.
  upcoming: Deque<Press>,
  aims: Deque<Aim>,
  // In order of time, as far back as the oldest aim.
  arrivals: List<Arrival> = [],
  seen_changes: SeenChanges = SeenChanges(),
  wrong_presses: List<WrongPress> = [],
  // The times of the frames that brought anything unforeseen.
  pub readonly surprises: ProofOnly<List<Millis>> = proof_only([]),
}
  claim are_in_order(@aims.items().map(aim => aim.press) + @upcoming.items())
  claim every press in @wrong_presses { is_caught_out(press.at, @surprises, @reaction_time) }
  claim every arrival in @arrivals { @surprises.has(arrival.whole.at) }

spec fn are_in_order(presses: [Press]) -> Bool {
  every later in 0..presses.size {
    every earlier in 0..later { presses[earlier].at <= presses[later].at }
  }
}

// Says whether a surprise came between a press's being aimed and its landing.
pub spec fn is_caught_out(at: Int, surprises: [Millis], reaction_time: Int) -> Bool {
  any time in surprises { at - reaction_time < time <= at }
}

// Says whether each press that's under way was aimed before a time, and either expects just what's
// in a scene or has been caught out.
pub spec fn PressChecker.has_followed(self, scene: Scene, until: Int) -> Bool {
  every aim in @aims.items() {
    aim.press.at - @reaction_time < until
      and aim.seen.viewport == scene.viewport
      and (is_up_to_date(aim.view(), scene.frame)
        or is_caught_out(aim.press.at, @surprises, @reaction_time))
  }
}

pub spec fn PressChecker.is_idle(self) -> Bool { @aims.items().size == 0 }

pub spec fn PressChecker.has_landed(self, until: Int) -> Bool {
  every aim in @aims.items() { aim.press.at >= until }
}

pub fn PressChecker.new(sorted_inputs: [Input], reaction_time: Millis) -> PressChecker {
  proved require are_by_time(sorted_inputs)
  claim result.reaction_time == reaction_time and result.surprises == [] and result.is_idle()

  var upcoming = Deque<Press>()
  for done, input in sorted_inputs {
    invariant every press in upcoming.items() {
      any earlier in 0..done { press.at == sorted_inputs[earlier].at }
    }

    if input.press is some(point) { upcoming.push_back(Press { at: input.at, point }) }
  }

  PressChecker { reaction_time, upcoming, aims: Deque() }
}

// Lands and aims the presses that do so while a scene is on the screen.
pub fn PressChecker.show(edit self, take scene: Scene, until: Millis) {
  proved require @has_followed(scene, until)
  claim @has_followed(old scene, until) and @has_landed(until)
  claim @surprises == old @surprises and @reaction_time == old @reaction_time

  @land(scene, until)

  while @upcoming.first() is some(press) and press.at - @reaction_time < until {
    // A press that's aimed at a frame and lands on it can't go wrong.
    if press.at >= until {
      boxes = scene.frame.elements.map(element => element.rect.region())
      @aims.push_back(Aim { press, seen: scene, boxes })
    }

    _ = @upcoming.pop_front()
  }
}

// `frame` is the step's later one, which outlives it. `jumps` has those that could be seen.
pub fn PressChecker.follow(edit self, step: Step, frame: Frame, timeline: Timeline, jumps: [Jump]) {
  from frame
  spec now = step.after.frame.at
  proved require @has_followed(step.before, now) and @has_landed(now)
  proved require step.before.viewport == step.after.viewport and frame == step.after.frame
  claim @has_followed(step.after, now) and @reaction_time == old @reaction_time
  claim @surprises == if is_foreseen(step) { old @surprises } else { old @surprises + [now] }

  for index in 0..@aims.size {
    spec was = (old self).aims.items()

    invariant @aims.items().size == was.size
    invariant every at in index..was.size { identical(@aims.items()[at], was[at]) }
    invariant every at in 0..index { @aims.items()[at].has_followed(was[at], step) }

    @aims[index].follow(step, timeline)
  }

  @surprises =
    proof_only(if is_foreseen(step) { @surprises } else { @surprises + [step.after.frame.at] })

  oldest = @aims.first()?.seen.frame.at else step.after.frame.at
  @arrivals.retain(arrival => arrival.whole.at > oldest)
  if @aims.is_empty() { return }

  for edit arrival in @arrivals { arrival.follow(step, timeline) }
  if find_arrival(step, frame) is some(arrival) { @arrivals.push(arrival) }
  @seen_changes.watch(step, jumps)
}

// The last frame stays on the screen for any presses that are left.
pub fn PressChecker.finish(edit self, last: Scene) -> List<WrongPress> {
  proved require @has_followed(last, Int.max_value())
  claim every press in result { is_caught_out(press.at, old @surprises, old @reaction_time) }

  @land(last, Int.max_value())
  @wrong_presses
}

// Judges the presses that come while a scene is on the screen.
fn PressChecker.land(edit self, scene: Scene, until: Int) {
  proved require @has_followed(scene, until)
  claim @has_followed(scene, until) and @has_landed(until)
  claim @surprises == old @surprises and @reaction_time == old @reaction_time

  while @aims.first() is some(aim) and aim.press.at < until {
    invariant @has_followed(scene, until)

    proof same_target(aim.view(), scene.frame, Pixel { x: aim.press.point.x, y: aim.press.point.y })
    if @mistake_of(aim, scene) is some(wrong_press) { @wrong_presses.push(wrong_press) }
    _ = @aims.pop_front()
  }
}

fn PressChecker.mistake_of(self, aim: Aim, scene: Scene) -> WrongPress? {
  claim if result is some(wrong) { wrong.at == aim.press.at }

  first = @arrivals.find_where(arrival => is_during(arrival, aim.press, @reaction_time))
    else return aim.mistake_on(scene)

  var outlook = Outlook(aim)
  for arrival in @arrivals[first..] { outlook.add(arrival, scene, @seen_changes) }
  outlook.mistake_on(scene)
}

fn is_during(arrival: Arrival, press: Press, reaction_time: Millis) -> Bool {
  press.at - reaction_time < arrival.whole.at <= press.at
}

fn Aim.follow(edit self, step: Step, timeline: Timeline) {
  claim @has_followed(old self, step)

  carry_forward(step, @seen, edit @boxes, timeline)
  proof stays_up_to_date(step, (old self).view(), @boxes)
}

spec fn Aim.has_followed(self, was: Aim, step: Step) -> Bool {
  @press == was.press
    and @seen.viewport == was.seen.viewport
    and if is_foreseen(step) and is_up_to_date(was.view(), step.before.frame) {
      is_up_to_date(@view(), step.after.frame)
    }
}

fn Aim.mistake_on(self, scene: Scene) -> WrongPress? {
  spec pixel = Pixel { x: @press.point.x, y: @press.point.y }
  spec meant = @view().target(pixel)
  spec reached = view_of(scene.frame, scene.viewport).target(pixel)

  // A press that misses what it was meant for is always listed, and one that doesn't never is.
  claim if meant is not none and reached != meant { result is not none }
  claim if result is some(wrong) {
    (wrong.at, wrong.point) == (@press.at, @press.point)
      and wrong.intended == meant
      and wrong.hit == reached
      and reached != meant
  }

  point = @press.point
  foreseen = @seen.visible_if_at(@boxes)
  intended = target_at(point, @seen, foreseen, proof_only(@view()))
  hit = target_at(point, scene, scene.visible, proof_only(view_of(scene.frame, scene.viewport)))
  if intended == hit { return none }

  reason = if intended is some(id) {
    @fate_of(id, scene, foreseen)
  } else {
    try @intrusion_of(try hit, scene, foreseen)
  }

  WrongPress { at: @press.at, point, intended, hit, reason }
}

fn Aim.fate_of(self, intended: Str, scene: Scene, foreseen: [Region]) -> PressReason {
  if not scene.element(scene.find(intended) else return :removed).is_pressable { return :removed }

  face = face_of(intended, @press.point, @seen, foreseen)
  index = scene.find(face) else return :removed
  if scene.element(index).rect.region().is_empty() { return :removed }
  if scene.visible[index].has(@press.point.x, @press.point.y) { return :covered }

  if @has_jumped(face, scene) { :moved } else { :resized }
}

// A press on something new isn't called wrong when nothing else was there to press, since people
// and scripts often wait for a button at its known place.
fn Aim.intrusion_of(self, hit: Str, scene: Scene, foreseen: [Region]) -> PressReason? {
  face = face_of(hit, @press.point, scene, scene.visible)
  seen_index = try @seen.find(face)
  was_due = foreseen[seen_index].has(@press.point.x, @press.point.y)
  if not was_due and @has_jumped(face, scene) { :intruded } else { none }
}

// Returns the element that a point's target shows there: itself, or a descendant that overflows it.
fn face_of(target: Str, point: Point, scene: Scene, parts: [Region]) -> Text {
  index = scene.find(target) else panic("a target is in its scene")
  if parts[index].has(point.x, point.y) { return target }

  front = parts.find_last_where(part => part.has(point.x, point.y))
  scene.element(front else panic("something takes the press")).id
}

fn Aim.has_jumped(self, id: Str, scene: Scene) -> Bool {
  expected = @boxes[@seen.find(id) else panic("the element was seen")]
  actual = scene.element(scene.find(id) else panic("the element is still there")).rect
  actual.x != expected.left or actual.y != expected.top
}

// The frontmost element at a point takes a press, and passes it up to the first that's pressable.
fn target_at(point: Point, scene: Scene, parts: [Region], view: ProofOnly<View>) -> Text? {
  spec pixel = Pixel { x: point.x, y: point.y }
  proved require view.frame == scene.frame and parts.size == scene.size() and view.has_parts(parts)
  claim result == view.target(pixel)

  prove every at, part in parts { part.has(point.x, point.y) == view.shows(at, pixel) }
  front = try parts.find_last_where(region => region.has(point.x, point.y))
  prove view.target(pixel) == pressable_around(scene.frame, front)
  var index = front
  while not scene.element(index).is_pressable { index = try scene.parents[index] }

  scene.element(index).id
}
