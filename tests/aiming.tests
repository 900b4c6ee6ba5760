// Plays generated changes on a page. Each frame also starts a foreseen copy of the page, which from
// then on gets only the scrolling and the declared animations. Every pixel of every frame is
// pressed, and the audit has to list the presses that would have reached something else on the copy
// that they were aimed at.

import stability {
  Animation, Element, Frame, Input, Offset, Options, Pace, Point, PressReason, Recording, Rect,
  Viewport, WrongPress, audit,
}

const side = 14
const count = 4
const most_turns = 5
const frame_time = 10

type Pick = Int where 0 <= it < count
type Small = Int where 0 <= it <= 10
type Sway = Int where -2 <= it <= 2
type Nudge = Int where -1 <= it <= 1

// What's declared moves by even distances and a push by odd ones, so they never cancel by chance.
const stride = 2
const push_distance = 3

data Node {
  // Picks one of the earlier nodes, or the page.
  parent: Pick,
  rect: (Small, Small, Small, Small),
  is_fixed: Bool,
  clips: Bool,
  is_pressable: Bool,
}

// A zoom moves each box of a subtree inside its parent, and gives it a new size.
data Reshape { x: Sway, y: Sway, width: Small, height: Small }
type Declared = rest | slide(Pick, Sway, Sway, is_steady: Bool) | zoom(Pick, [Reshape; count])
type Undeclared = rest | push(Pick, Nudge, Nudge) | resize(Pick, Small, Small) | toggle(Pick)

// What happens between two frames.
data Turn { scroll: Sway, declared: Declared, undeclared: Undeclared }

// `moved` is inside the parent. A foreseen size can be less than zero.
data Shape { moved: Offset = Offset {}, width: Int, height: Int, is_hidden: Bool = false }
type Page { nodes: [Node; count], shapes: List<Shape>, scroll: Int = 0 }

fn Page.parent(self, index: Int) -> Int? {
  pick = @nodes[index].parent % (index + 1)
  if pick == index { none } else { pick }
}

// The node that carries and clips this one.
fn Page.holder(self, index: Int) -> Int? {
  if @nodes[index].is_fixed { none } else { @parent(index) }
}

fn Page.is_within(self, index: Int, ancestor: Int) -> Bool {
  index == ancestor or (@parent(index) is some(parent) and @is_within(parent, ancestor))
}

fn Page.shows(self, index: Int) -> Bool {
  every at in 0..count { not (@shapes[at].is_hidden and @is_within(index, at)) }
}

fn Page.move(edit self, index: Int, x: Int, y: Int) {
  @shapes[index].moved.x += x
  @shapes[index].moved.y += y
}

fn Page.corner(self, index: Int) -> Point {
  var corner = Point { x: @nodes[index].rect.0, y: @nodes[index].rect.1 }, at = index
  loop {
    corner = Point { x: corner.x + @shapes[at].moved.x, y: corner.y + @shapes[at].moved.y }
    if @nodes[at].is_fixed { return corner }
    at = @parent(at) else return Point { ..corner, y: corner.y - @scroll }
  }
}

fn Page.is_visible_at(self, index: Int, point: Point) -> Bool {
  var at = index
  loop {
    corner = @corner(at)
    is_inside =
      0 <= point.x - corner.x < @shapes[at].width and 0 <= point.y - corner.y < @shapes[at].height
    if not is_inside and (at == index or @nodes[at].clips) { return false }
    at = @holder(at) else return @shows(index)
  }
}

fn Page.target(self, point: Point) -> Int? {
  var index = try all_nodes().last_where(at => @is_visible_at(at, point))
  while not @nodes[index].is_pressable { index = try @parent(index) }
  index
}

fn all_nodes() -> List<Int> { List.filled_by(count, index => index) }

fn id_of(index: Int?) -> Text? { "{try index}" }

fn Page.frame(self, at: Int) -> Frame {
  elements = all_nodes().filter(index => @shows(index)).map(index => Element {
    id: "{index}",
    rect: Rect(@corner(index).x, @corner(index).y, @shapes[index].width, @shapes[index].height),
    parent: id_of(@parent(index)),
    placement: if @nodes[index].is_fixed { :fixed } else { :in_flow },
    clips: @nodes[index].clips,
    is_pressable: @nodes[index].is_pressable,
  })

  Frame { at, elements, scroll: Point { y: @scroll } }
}

type Play {
  real: Page,
  // There's one of each for every frame so far.
  foreseen: List<Page>,
  frames: List<Frame>,
  animations: List<Animation> = [],
}

fn Play.new(nodes: [Node; count], late: Pick?) -> Play {
  shapes = List.filled_by(count, index => {
    Shape { width: nodes[index].rect.2, height: nodes[index].rect.3, is_hidden: late == index }
  })

  page = Page { nodes, shapes }
  Play { real: page, foreseen: [page], frames: [page.frame(0)] }
}

// No audit could tell a change from an animation that allows the very same at the same time.
fn Play.passes_for_animation(self, turn: Turn) -> Bool {
  match (turn.declared, turn.undeclared) {
    (:zoom(root, _), :resize(index, _, _) | :push(index, _, _)) => @real.is_within(index, root)
    (:slide(root, _, _, false), :push(index, _, _)) => index == root
    else => false
  }
}

fn Play.take_turn(edit self, turn: Turn) {
  before = copy @real
  if not @passes_for_animation(turn) { @disturb(turn.undeclared) }

  end = @frames.size * frame_time
  start = end - frame_time
  match turn.declared {
    :rest => {}
    :slide(index, x, y, is_steady) => {
      pace = if is_steady { Pace.steady } else { Pace.eased }
      (dx, dy) = (x * stride, y * stride)
      @animations.push(Animation { element: "{index}", start, end, dx, dy, pace })
      @move(index, dx, dy)
    }
    :zoom(root, reshapes) => {
      @animations.push(Animation { element: "{root}", start, end, pace: :free })
      for index, reshape in reshapes {
        // Nothing says what a zoom would have done to a box that isn't in both frames.
        stays = before.shows(index) and @real.shows(index)
        if stays and @real.is_within(index, root) { @reshape(index, reshape) }
      }
    }
  }

  @real.scroll += turn.scroll * stride
  for edit page in @foreseen { page.scroll = @real.scroll }
  @foreseen.push(@real)
  @frames.push(@real.frame(end))
}

fn Play.disturb(edit self, change: Undeclared) {
  match change {
    :rest => {}
    :push(index, x, y) => @real.move(index, x * push_distance, y * push_distance)
    :resize(index, width, height) => @real.shapes[index] = Shape {
      ..@real.shapes[index],
      width,
      height,
    }
    :toggle(index) => @real.shapes[index].is_hidden = not @real.shapes[index].is_hidden
  }
}

fn Play.move(edit self, index: Int, x: Int, y: Int) {
  @real.move(index, x, y)
  for edit page in @foreseen { page.move(index, x, y) }
}

fn Play.reshape(edit self, index: Int, reshape: Reshape) {
  @move(index, reshape.x * stride, reshape.y * stride)
  was = copy @real.shapes[index]
  for edit page in @foreseen {
    page.shapes[index].width += reshape.width - was.width
    page.shapes[index].height += reshape.height - was.height
  }

  @real.shapes[index] = Shape { ..was, width: reshape.width, height: reshape.height }
}

// Where there was nothing to press, only an element that jumped there makes a press wrong.
fn mistake_at(point: Point, foreseen: Page, real: Page) -> PressReason? {
  intended = foreseen.target(point) else {
    hit = try real.target(point)
    has_intruded = foreseen.shows(hit)
      and not foreseen.is_visible_at(hit, point)
      and real.corner(hit) != foreseen.corner(hit)
    return if has_intruded { :intruded } else { none }
  }

  if real.target(point) == intended { return none }

  shape = real.shapes[intended]
  if not real.shows(intended) or shape.width == 0 or shape.height == 0 { return :removed }
  if real.is_visible_at(intended, point) { return :covered }

  if real.corner(intended) != foreseen.corner(intended) { :moved } else { :resized }
}

fn all_points() -> List<Point> {
  List.filled_by(side * side, pixel => Point { x: pixel % side, y: pixel / side })
}

type Delay = Int where 0 <= it < frame_time
type Reaction = Int where 0 <= it <= frame_time * (most_turns + 1)

// Presses come `delay` after each frame.
data Presser { delay: Delay, reaction_time: Reaction }

// Returns the presses that go wrong on the latest frame.
fn Play.mistakes(self, presser: Presser) -> List<WrongPress> {
  at = (@frames.size - 1) * frame_time + presser.delay
  foreseen = @foreseen[max(at - presser.reaction_time, 0) / frame_time]
  all_points().filter_map(point => WrongPress {
    at,
    point,
    reason: try mistake_at(point, foreseen, @real),
    intended: id_of(foreseen.target(point)),
    hit: id_of(@real.target(point)),
  })
}

fn Play.audit_presses(self, presser: Presser) -> List<WrongPress> {
  recording = Recording {
    viewport: Viewport { width: side, height: side },
    frames: @frames,
    animations: @animations,
    inputs: @frames.flat_map(frame => {
      all_points().map(point => Input { at: frame.at + presser.delay, press: point })
    }),
  }

  audit(recording, Options { reaction_time: presser.reaction_time }).wrong_presses
}

test "no press is wrong on a page that only scrolls, slides and zooms as declared" (
  nodes: [Node; count],
  turns: List<(Sway, Declared)>,
  presser: Presser,
) {
  var play = Play(nodes, none)
  for (scroll, declared) in turns.first_items(most_turns) {
    play.take_turn(Turn { scroll, declared, undeclared: :rest })
  }

  expect play.audit_presses(presser) == []
}

test "a press is wrong just if the undeclared changes sent it elsewhere" (
  nodes: [Node; count],
  late: Pick?,
  turns: List<Turn>,
  presser: Presser,
) {
  var play = Play(nodes, late), mistakes = List<WrongPress>()
  for turn in turns.first_items(most_turns) {
    play.take_turn(turn)
    mistakes.append(play.mistakes(presser))
  }

  expect play.audit_presses(presser) == mistakes
}
