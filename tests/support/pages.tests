// Plays generated changes on a page, and records it. Each frame also starts a foreseen copy of the
// page, which from then on gets only the scrolling and the declared animations.

import stability {
  Animation, Element, Frame, Offset, Pace, Placement, Point, Recording, Rect, Viewport,
}

// The screen's side, in units.
pub const side = 14
pub const count = 4
pub const most_turns = 5
pub const frame_time = 10

pub type Pick = Int where 0 <= it < count
type Small = Int where 0 <= it <= 10
type Sway = Int where -2 <= it <= 2
pub type Shove = Int where -5 <= it <= 5
type Strides = Int where 0 <= it <= 3
type Turns = Int where 1 <= it <= 4

// What's declared moves by even numbers of units and a push by odd ones, so they never cancel by
// chance. On a page whose positions are rounded, a unit is more than all the errors together.
pub table Precision | unit: Int | tolerance: Int {
  exact             | 1         | 0
  rounded           | 5         | 1
}

pub fn Precision.stride(self) -> Int { 2 * @unit }

pub fn Precision.push(self, shove: Shove) -> Int { (2 * shove - shove.sign()) * @unit }

pub data Node {
  // Picks one of the earlier nodes, or the page.
  parent: Pick,
  rect: (Small, Small, Small, Small),
  placement: Placement,
  clips: Bool,
  is_pressable: Bool,
}

// A zoom moves each box of a subtree inside its parent, and gives it a new size.
pub data Reshape { x: Sway, y: Sway, width: Small, height: Small }

// An animation that starts with a turn. A slide is given by how far it goes in an average turn.
pub type Declared = rest | slide(Pick, Sway, Sway, Turns, is_steady: Bool) | zoom(Pick, Turns)
pub type Undeclared = rest | push(Pick, Shove, Shove) | resize(Pick, Small, Small) | toggle(Pick)

// What happens between two frames.
pub data Turn {
  scroll: (Sway, Sway)?,
  inner_scroll: (Pick, Sway, Sway)?,
  // How much each sticky box sits out of the scrolling that would still move it.
  sticking: Strides,
  // Whether the fixed boxes go along with their parents, as they do in one that's transformed.
  carries_fixed: Bool,
  declared: Declared,
  // How many average turns' worth each eased slide goes, and what each zoom does.
  haste: Strides,
  reshapes: [Reshape; count],
  undeclared: Undeclared,
  // Whether each box is now rounded up along each axis, on a page that's rounded.
  rounding: [(Bool, Bool); count],
}

fn Turn.scrolls(self) -> Bool { @scroll is not none or @inner_scroll is not none }

// `moved` is inside the parent. A foreseen size can be less than zero.
pub data Shape {
  moved: Offset = Offset {},
  width: Int,
  height: Int,
  scroll: Point = Point {},
  is_hidden: Bool = false,
  rounding: Offset = Offset {},
  // All the scrolling that it has sat out, as it was rounded.
  stuck: Offset = Offset {},
}

pub data Page {
  precision: Precision,
  nodes: [Node; count],
  shapes: List<Shape>,
  scroll: Point = Point {},
}

pub fn Page.parent(self, index: Int) -> Int? {
  pick = @nodes[index].parent % (index + 1)
  if pick == index { none } else { pick }
}

pub fn Page.is_fixed(self, index: Int) -> Bool { @nodes[index].placement == :fixed }

// The node that carries and clips this one.
fn Page.clipping_parent(self, index: Int) -> Int? {
  if @is_fixed(index) { none } else { @parent(index) }
}

pub fn Page.is_within(self, index: Int, ancestor: Int) -> Bool {
  index == ancestor or (@parent(index) is some(parent) and @is_within(parent, ancestor))
}

pub fn Page.shows(self, index: Int) -> Bool {
  every at in 0..count { not (@shapes[at].is_hidden and @is_within(index, at)) }
}

fn Page.move(edit self, index: Int, x: Int, y: Int) {
  @shapes[index].moved.x += x
  @shapes[index].moved.y += y
}

fn Page.stick(edit self, index: Int, x: Int, y: Int) {
  if @nodes[index].placement != :sticky { return }

  @shapes[index].stuck.x += x
  @shapes[index].stuck.y += y
}

fn Page.start_of(self, index: Int) -> Point {
  Point { x: @nodes[index].rect.0 * @precision.unit, y: @nodes[index].rect.1 * @precision.unit }
}

pub fn Page.corner(self, index: Int) -> Point {
  origin = if @is_fixed(index) { Point {} } else { @origin_in(@parent(index)) }
  Point {
    x: origin.x + @start_of(index).x + @shapes[index].moved.x,
    y: origin.y + @start_of(index).y + @shapes[index].moved.y,
  }
}

fn Page.moved_since(self, before: Page, index: Int) -> Offset {
  (was, now) = (before.corner(index), @corner(index))
  Offset { x: now.x - was.x, y: now.y - was.y }
}

// How far a node, or else the page, has taken its contents from where they began.
pub fn Page.origin_in(self, container: Int?) -> Point {
  index = container else return Point { x: -@scroll.x, y: -@scroll.y }
  corner = @corner(index)
  Point {
    x: corner.x - @start_of(index).x - @shapes[index].scroll.x,
    y: corner.y - @start_of(index).y - @shapes[index].scroll.y,
  }
}

// The sum of the scroll positions that a box in the flow would be moved by, less what its ancestors
// have sat out.
fn Page.scroll_around(self, index: Int) -> Point {
  parent = @parent(index) else return @scroll
  outer = if @is_fixed(parent) { Point {} } else { @scroll_around(parent) }
  Shape { scroll, stuck, .. } = @shapes[parent]
  Point { x: outer.x + scroll.x - stuck.x, y: outer.y + scroll.y - stuck.y }
}

fn Page.scroll_and_place(edit self, before: Page, staying: [Int], turn: Turn) {
  if turn.scroll is some((x, y)) { @scroll = @scrolled(@scroll, x, y) }
  if turn.inner_scroll is some((index, x, y)) and staying.has(index) {
    @shapes[index].scroll = @scrolled(@shapes[index].scroll, x, y)
  }

  for index in staying { @place(index, before, turn) }
}

fn Page.scrolled(self, scroll: Point, x: Sway, y: Sway) -> Point {
  Point { x: scroll.x + x * @precision.stride(), y: scroll.y + y * @precision.stride() }
}

// Moves a sticky or a fixed box as a turn says, once the boxes around it have moved.
fn Page.place(edit self, index: Int, before: Page, turn: Turn) {
  match @nodes[index].placement {
    :in_flow => {}
    :sticky => {
      (was, now) = (before.scroll_around(index), @scroll_around(index))
      (most, stride) = (turn.sticking, @precision.stride())
      x = ((now.x - was.x) / stride).clamp(-most, most) * stride
      y = ((now.y - was.y) / stride).clamp(-most, most) * stride
      @move(index, x, y)
      @stick(index, x, y)
    }
    :fixed => if turn.carries_fixed {
      (was, now) = (before.origin_in(@parent(index)), @origin_in(@parent(index)))
      @move(index, now.x - was.x, now.y - was.y)
    }
  }
}

pub fn Page.is_visible_at(self, index: Int, point: Point) -> Bool {
  var at = index
  loop {
    corner = @corner(at)
    is_inside =
      0 <= point.x - corner.x < @shapes[at].width and 0 <= point.y - corner.y < @shapes[at].height
    if not is_inside and (at == index or @nodes[at].clips) { return false }
    at = @clipping_parent(at) else return @shows(index)
  }
}

pub fn Page.is_in_view(self, index: Int) -> Bool {
  (corner, shape, pixels) = (@corner(index), @shapes[index], side * @precision.unit)
  any x in max(corner.x, 0)..min(corner.x + shape.width, pixels) {
    any y in max(corner.y, 0)..min(corner.y + shape.height, pixels) {
      @is_visible_at(index, Point { x, y })
    }
  }
}

pub fn Page.front(self, point: Point) -> Int? {
  all_nodes().last_where(at => @is_visible_at(at, point))
}

pub fn Page.target(self, point: Point) -> Int? {
  var index = try @front(point)
  while not @nodes[index].is_pressable { index = try @parent(index) }
  index
}

fn all_nodes() -> List<Int> { List.filled_by(count, index => index) }

pub fn id_of(index: Int?) -> Text? { "{try index}" }

fn Page.frame(self, at: Int) -> Frame {
  elements = all_nodes().filter(index => @shows(index)).map(index => Element {
    id: "{index}",
    rect: Rect(@corner(index).x, @corner(index).y, @shapes[index].width, @shapes[index].height),
    parent: id_of(@parent(index)),
    placement: @nodes[index].placement,
    clips: @nodes[index].clips,
    is_pressable: @nodes[index].is_pressable,
    scroll: @shapes[index].scroll,
  })

  Frame { at, elements, scroll: @scroll }
}

// An animation that ran in the latest turn.
pub data Run {
  index: Int,
  pace: Pace,
  turns_left: Int,
  distance: Offset = Offset {},
  average: Offset = Offset {},
  gain: Offset = Offset {},
  left: Offset = Offset {},
  // Whether the frames have shown just how far it has gone.
  is_plain: Bool = true,
}

// An eased slide waits while its box is missing, unless its time is up.
fn Run.next_gain(self, haste: Strides, is_staying: Bool) -> Offset {
  if @pace != :eased { return @average }
  if @turns_left == 1 { return @left }
  if not is_staying { return Offset {} }

  Offset {
    x: (@average.x * haste).clamp(-@left.x.abs(), @left.x.abs()),
    y: (@average.y * haste).clamp(-@left.y.abs(), @left.y.abs()),
  }
}

pub data Play {
  real: Page,
  // There's one of each for every frame so far.
  foreseen: List<Page>,
  frames: List<Frame>,
  animations: List<Animation> = [],
  runs: List<Run> = [],
  // The frame and the node of each addition that was out of view.
  arrivals: List<(Int, Int)> = [],
}

pub fn Play.new(nodes: [Node; count], late: Pick?, precision: Precision) -> Play {
  shapes = List.filled_by(count, index => {
    (_, _, width, height) = nodes[index].rect
    Shape {
      width: width * precision.unit,
      height: height * precision.unit,
      is_hidden: late == index,
    }
  })

  page = Page { precision, nodes, shapes }
  Play { real: page, foreseen: [page], frames: [page.frame(0)] }
}

// No audit could tell a change from one that's expected, and allows the very same at the same time.
fn Play.passes_for_expected(self, turn: Turn) -> Bool {
  match turn.undeclared {
    :rest => false
    // Nor could it follow a missing box through the rest of a slide, unless it knew what was left.
    :toggle(toggled) => @runs.any(run => {
      is_known = run.is_plain and (run.pace != :eased or @real.precision == :exact)
      not is_known and @real.is_within(run.index, toggled)
    })
    :resize(index, _, _) => @is_zoomed(index)
    :push(pushed, _, _) => @is_zoomed(pushed)
      or @is_eased(pushed)
      or (turn.carries_fixed and @real.is_fixed(pushed))
      or any index in 0..count { @real.is_within(index, pushed) and @is_loose(index, turn) }
  }
}

// Says whether a box might fairly have moved as far as it did without its parent's help.
fn Play.is_loose(self, index: Int, turn: Turn) -> Bool {
  match @real.nodes[index].placement {
    :in_flow => false
    :sticky => turn.scrolls()
    :fixed => turn.carries_fixed and (@is_zoomed(index) or @is_eased(index))
  }
}

pub fn Play.is_zoomed(self, index: Int) -> Bool {
  @runs.any(run => run.pace == :free and @real.is_within(index, run.index))
}

pub fn Play.is_eased(self, index: Int) -> Bool {
  @runs.any(run => run.pace == :eased and run.index == index)
}

// An undeclared change that could pass for an expected one is left out, unless it's forced.
pub fn Play.take_turn(edit self, turn: Turn, is_forced: Bool = false) {
  @runs.retain(run => run.turns_left > 0)
  @start(turn.declared)
  before = copy self
  change = if is_forced or not @passes_for_expected(turn) { turn.undeclared } else { :rest }
  @disturb(change)

  // Nothing says how a box that isn't in both frames would have zoomed, scrolled or stuck.
  staying = all_nodes().filter(index => before.real.shows(index) and @real.shows(index))
  for index in staying {
    if @is_zoomed(index) { @reshape(index, turn.reshapes[index]) }
    if @real.precision == :rounded { @round(index, turn.rounding[index], change) }
  }

  gains = @runs.map(run => run.next_gain(turn.haste, staying.has(run.index)))
  for at, gain in gains { @move(@runs[at].index, gain.x, gain.y) }

  @real.scroll_and_place(before.real, staying, turn)
  for at in 0..@foreseen.size {
    @foreseen[at].scroll_and_place(before.foreseen[at], staying, turn)
  }

  @advance_runs(gains, before.real, turn)
  for index in 0..count {
    if @real.shows(index) and not staying.has(index) and not @real.is_in_view(index) {
      @arrivals.push((@frames.size, index))
    }
  }

  @foreseen.push(@real)
  @frames.push(@real.frame(@frames.size * frame_time))
}

fn Play.start(edit self, declared: Declared) {
  stride = @real.precision.stride()
  run = match declared {
    :rest => return
    :zoom(index, turns) => Run { index, pace: :free, turns_left: turns }
    :slide(index, x, y, turns, is_steady) => Run {
      index,
      pace: if is_steady { :steady } else { :eased },
      turns_left: turns,
      average: Offset { x: x * stride, y: y * stride },
      distance: Offset { x: x * stride * turns, y: y * stride * turns },
    }
  }

  start = (@frames.size - 1) * frame_time
  end = start + run.turns_left * frame_time
  (dx, dy) = (run.distance.x, run.distance.y)
  @animations.push(Animation { element: "{run.index}", start, end, dx, dy, pace: run.pace })
  @runs.push(Run { ..run, left: run.distance })
}

fn Play.advance_runs(edit self, gains: [Offset], before: Page, turn: Turn) {
  for at, gain in gains {
    run = copy @runs[at]
    @runs[at] = Run {
      ..run,
      turns_left: run.turns_left - 1,
      gain,
      left: Offset { x: run.left.x - gain.x, y: run.left.y - gain.y },
      is_plain: run.is_plain and (run.pace != :eased or @shows_gain(run.index, gain, before, turn)),
    }
  }
}

// Says whether nothing but an eased slide's gain could be behind what its box just did.
fn Play.shows_gain(self, index: Int, gain: Offset, before: Page, turn: Turn) -> Bool {
  if gain == Offset {} and @real.precision == :exact { return true }

  parent = @real.parent(index)
  is_placed_plainly = match @real.nodes[index].placement {
    :in_flow => true
    :sticky => not turn.scrolls()
    :fixed => @real.origin_in(parent) == before.origin_in(parent)
  }

  // What stays still, on the screen or in its parent, needs no slide to explain it.
  moved = @real.moved_since(before, index)
  parent_moved = if parent is some(at) { @real.moved_since(before, at) } else { Offset {} }
  tolerance = @real.precision.tolerance
  is_placed_plainly
    and not @is_zoomed(index)
    and @runs.count(run => run.pace == :eased and run.index == index) == 1
    and (gain.x == 0 or min(moved.x.abs(), (moved.x - parent_moved.x).abs()) > tolerance)
    and (gain.y == 0 or min(moved.y.abs(), (moved.y - parent_moved.y).abs()) > tolerance)
}

fn Play.disturb(edit self, change: Undeclared) {
  precision = @real.precision
  match change {
    :rest => {}
    :push(index, x, y) => @real.move(index, precision.push(x), precision.push(y))
    :resize(index, width, height) => @real.shapes[index] = Shape {
      ..@real.shapes[index],
      width: width * precision.unit,
      height: height * precision.unit,
    }
    :toggle(index) => @real.shapes[index].is_hidden = not @real.shapes[index].is_hidden
  }
}

fn Play.move(edit self, index: Int, x: Int, y: Int) {
  @real.move(index, x, y)
  for edit page in @foreseen { page.move(index, x, y) }
}

// A jump is measured with its rounding error, so a box that's pushed is only rounded anew along an
// axis on which it has an eased slide to take that up.
fn Play.round(edit self, index: Int, is_up: (Bool, Bool), change: Undeclared) {
  was = copy @real.shapes[index].rounding
  var now = Offset { x: Int(is_up.0), y: Int(is_up.1) }
  if change is :push(pushed, _, _) and @real.is_within(index, pushed) {
    slides = @runs.filter(run => run.pace == :eased and run.index == index)
    if slides.all(run => run.left.x == 0) { now.x = was.x }
    if slides.all(run => run.left.y == 0) { now.y = was.y }
  }

  @real.shapes[index].rounding = now
  @move(index, now.x - was.x, now.y - was.y)
  @real.stick(index, now.x - was.x, now.y - was.y)
  for edit page in @foreseen { page.stick(index, now.x - was.x, now.y - was.y) }
}

fn Play.reshape(edit self, index: Int, reshape: Reshape) {
  precision = @real.precision
  @move(index, reshape.x * precision.stride(), reshape.y * precision.stride())
  was = copy @real.shapes[index]
  (width, height) = (reshape.width * precision.unit, reshape.height * precision.unit)
  for edit page in @foreseen {
    page.shapes[index].width += width - was.width
    page.shapes[index].height += height - was.height
  }

  @real.shapes[index] = Shape { ..was, width, height }
}

pub fn Play.recording(self) -> Recording {
  pixels = side * @real.precision.unit
  viewport = Viewport { width: pixels, height: pixels }
  Recording { viewport, frames: @frames, animations: @animations }
}
