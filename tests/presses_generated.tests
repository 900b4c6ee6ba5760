// Presses all over every frame of a generated page. The audit has to list the presses that would
// have reached something else on the foreseen copy that they were aimed at.

import stability {
  Animation, Element, Frame, Input, Options, Point, PressReason, Recording, Rect, WrongPress, audit,
}
import ./support/helpers { shifts_in }
import ./support/pages {
  Node, Page, Pick, Play, Precision, Turn, Undeclared, count, frame_time, id_of, most_turns, side,
}

// The box that a point's target shows there.
fn Page.face(self, point: Point) -> Int? {
  target = try @target(point)
  if @is_visible_at(target, point) { target } else { @front(point) }
}

// Where there was nothing to press, only an element that jumped there makes a press wrong.
fn mistake_at(point: Point, foreseen: Page, real: Page) -> PressReason? {
  intended = foreseen.face(point) else {
    hit = try real.face(point)
    has_intruded = foreseen.shows(hit)
      and not foreseen.is_visible_at(hit, point)
      and real.corner(hit) != foreseen.corner(hit)
    return if has_intruded { :intruded } else { none }
  }

  if real.target(point) == foreseen.target(point) { return none }

  shape = real.shapes[intended]
  if not real.shows(intended) or shape.width == 0 or shape.height == 0 { return :removed }
  if real.is_visible_at(intended, point) { return :covered }

  if real.corner(intended) != foreseen.corner(intended) { :moved } else { :resized }
}

type Delay = Int where 0 <= it < frame_time
type Reaction = Int where 0 <= it <= frame_time * (most_turns + 1)
type Inset = Int where 0 <= it <= 4

// Presses come `delay` after each frame.
data Presser { delay: Delay, reaction_time: Reaction, inset: Inset }

// There's one in each square unit, which on an exact page is every pixel.
fn Presser.points(self, precision: Precision) -> List<Point> {
  unit = precision.unit
  List.filled_by(side * side, square => Point {
    x: square % side * unit + @inset % unit,
    y: square / side * unit + @inset % unit,
  })
}

// Returns the presses that go wrong on the latest frame.
fn Play.mistakes(self, presser: Presser) -> List<WrongPress> {
  at = (@frames.size - 1) * frame_time + presser.delay
  foreseen = @foreseen[presser.aimed_frame(at)]
  presser.points(@real.precision).filter_map(point => WrongPress {
    at,
    point,
    reason: try mistake_at(point, foreseen, @real),
    intended: id_of(foreseen.target(point)),
    hit: id_of(@real.target(point)),
  })
}

fn Play.audit_presses(self, presser: Presser) -> List<WrongPress> {
  recording = Recording {
    ..@recording(),
    inputs: @frames.flat_map(frame => {
      presser.points(@real.precision)
        .map(point => Input { at: frame.at + presser.delay, press: point })
    }),
  }

  options = Options { reaction_time: presser.reaction_time, tolerance: @real.precision.tolerance }
  audit(recording, options).wrong_presses
}

test "no press is wrong on a page that only scrolls, slides and zooms as declared" (
  nodes: [Node; count],
  turns: List<Turn>,
  precision: Precision,
  presser: Presser,
) {
  var play = Play(nodes, none, precision)
  for turn in turns.first_items(most_turns) { play.take_turn(Turn { ..turn, undeclared: :rest }) }

  expect play.audit_presses(presser) == []
}

test "a press is wrong just if the undeclared changes sent it elsewhere" (
  nodes: [Node; count],
  late: Pick?,
  turns: List<Turn>,
  precision: Precision,
  presser: Presser,
) {
  var play = Play(nodes, late, precision), mistakes = List<WrongPress>()
  var on_arrivals = Set<(Int, Point)>(), on_jumpers = List<WrongPress>()
  for turn in turns.first_items(most_turns) {
    play.take_turn(turn)
    latest = play.mistakes(presser)
    on_arrivals.extend(play.presses_on_arrivals(presser))
    on_jumpers.append(latest.filter(press => play.saw_target_leave(press, presser)))
    mistakes.append(latest)
  }

  found = play.audit_presses(presser)
  expect found.filter(press => not on_arrivals.has((press.at, press.point)))
    == mistakes.filter(press => not on_arrivals.has((press.at, press.point)))

  // The copies don't have those arrivals, but none excuses a press that missed what jumped in view.
  for press in on_jumpers {
    expect found.any(wrong => (wrong.at, wrong.point) == (press.at, press.point))
  }
}

fn Presser.aimed_frame(self, at: Int) -> Int { max(at - @reaction_time, 0) / frame_time }

// Returns the latest frame's presses that land where something is, or is due, that has been added
// out of view since they were aimed.
fn Play.presses_on_arrivals(self, presser: Presser) -> List<(Int, Point)> {
  at = (@frames.size - 1) * frame_time + presser.delay
  since = @arrivals.filter(((frame, _)) => frame > presser.aimed_frame(at))
  presser.points(@real.precision)
    .filter(point => since.any(((frame, index)) => {
      @real.is_visible_at(index, point) or @foreseen[frame].is_visible_at(index, point)
    }))
    .map(point => (at, point))
}

// Says whether a press missed an element that was seen to jump away after it was aimed.
fn Play.saw_target_leave(self, press: WrongPress, presser: Presser) -> Bool {
  aimed = presser.aimed_frame(press.at)
  if press.reason != :moved or @arrivals.is_empty() { return false }

  face = id_of(@foreseen[aimed].face(press.point))
  shifts_in(@recording(), Options { tolerance: @real.precision.tolerance }).any(shift => {
    shift.at > aimed * frame_time and shift.jumps.any(jump => jump.element == face)
  })
}

// The page scrolls a box off the screen in two turns, and starts back in the third. Only what's in
// that box does anything undeclared, and only from then on.
test "a press fares the same on a box that's added out of view as on one that was always there" (
  nodes: [Node; count],
  late: Pick,
  turns: [Turn; most_turns],
  precision: Precision,
  presser: Presser,
) {
  var lowered = nodes
  lowered[late].rect.1 = 6 + nodes[late].rect.1 % 5

  var play = Play(lowered, none, precision), mistakes = List<WrongPress>()
  added = List.filled_by(count, index => index).filter(index => play.real.is_within(index, late))
  for at, turn in turns {
    is_allowed = match turn.undeclared {
      :push(index, _, _) | :resize(index, _, _) => at >= 2 and play.real.is_within(index, late)
      :rest | :toggle(_) => false
    }

    undeclared = if is_allowed { turn.undeclared } else { Undeclared.rest }
    scroll = if at < 2 { (0, -2) } else if at == 2 { (0, 2) } else { turn.scroll }
    play.take_turn(Turn { ..turn, undeclared, scroll })
    if at == 1 and added.any(index => play.real.is_in_view(index)) { return }

    mistakes.append(play.mistakes(presser))
  }

  for edit frame in play.frames[..2] {
    frame.elements.retain(element => added.all(index => id_of(index) != element.id))
  }

  expect play.audit_presses(presser) == mistakes
}

// Makes each of some elements an empty box, with a child that has the box that it had.
fn hollowed(frame: Frame, ids: [Text]) -> Frame {
  elements = frame.elements.flat_map(element => {
    if not ids.has(element.id) { return [element] }

    face = Element { id: "face of {element.id}", rect: element.rect, parent: element.id }
    [
      Element {
        ..element,
        rect: Rect { ..element.rect, width: 0, height: 0 },
        clips: false,
        scroll: Point {},
      },
      face,
    ]
  })

  Frame { ..frame, elements }
}

test "a press fares the same on a box as on a child that stands in for it" (
  nodes: [Node; count],
  turns: List<Turn>,
  presser: Presser,
) {
  var play = Play(nodes, none, :exact)
  for turn in turns.first_items(most_turns) { play.take_turn(turn) }

  elements = play.frames[0].elements
  leaves =
    elements.map(element => element.id).filter(id => elements.all(other => other.parent != id))
  hollow = Play { ..play, frames: play.frames.map(frame => hollowed(frame, leaves)) }
  expect hollow.audit_presses(presser) == play.audit_presses(presser)
}

// Puts a box inside a new, empty wrapper that's where it is.
fn wrapped(frame: Frame, id: Str) -> Frame {
  elements = frame.elements.flat_map(element => {
    if element.id != id { return [element] }

    wrapper = Element {
      id: "wrapper",
      rect: Rect { ..element.rect, width: 0, height: 0 },
      parent: element.parent,
    }

    [wrapper, Element { ..element, parent: wrapper.id }]
  })

  Frame { ..frame, elements }
}

test "a press fares the same when a box's animation is that of a new wrapper around it" (
  nodes: [Node; count],
  index: Pick,
  turn: Turn,
  presser: Presser,
) {
  var flowing = nodes
  flowing[index].placement = :in_flow
  var play = Play(flowing, none, :exact)
  play.take_turn(turn, is_forced: true)
  if not play.real.shows(index) { return }

  animations = play.animations.map(animation => {
    if animation.element == "{index}" {
      Animation { ..animation, element: "wrapper" }
    } else {
      animation
    }
  })

  moved = Play { ..play, frames: [play.frames[0], wrapped(play.frames[1], "{index}")], animations }
  expect moved.audit_presses(presser) == play.audit_presses(presser)
}
