// Plays generated changes on a page, and records it. Each frame also starts a foreseen copy of the
// page, which from then on gets only the scrolling and the declared animations.

import stability { Animation, Element, Frame, Offset, Pace, Point, Recording, Rect, Viewport }

pub const side = 14
pub const count = 4
pub const most_turns = 5
pub const frame_time = 10

pub type Pick = Int where 0 <= it < count
type Small = Int where 0 <= it <= 10
pub type Sway = Int where -2 <= it <= 2
type Nudge = Int where -1 <= it <= 1

// What's declared moves by even distances and a push by odd ones, so they never cancel by chance.
const stride = 2
const push_distance = 3

pub data Node {
  // Picks one of the earlier nodes, or the page.
  parent: Pick,
  rect: (Small, Small, Small, Small),
  is_fixed: Bool,
  clips: Bool,
  is_pressable: Bool,
}

// A zoom moves each box of a subtree inside its parent, and gives it a new size.
pub data Reshape { x: Sway, y: Sway, width: Small, height: Small }
pub type Declared = rest | slide(Pick, Sway, Sway, is_steady: Bool) | zoom(Pick, [Reshape; count])
pub type Undeclared = rest | push(Pick, Nudge, Nudge) | resize(Pick, Small, Small) | toggle(Pick)

// What happens between two frames.
pub data Turn { scroll: Sway, declared: Declared, undeclared: Undeclared }

// `moved` is inside the parent. A foreseen size can be less than zero.
pub data Shape { moved: Offset = Offset {}, width: Int, height: Int, is_hidden: Bool = false }
pub data Page { nodes: [Node; count], shapes: List<Shape>, scroll: Int = 0 }

fn Page.parent(self, index: Int) -> Int? {
  pick = @nodes[index].parent % (index + 1)
  if pick == index { none } else { pick }
}

// The node that carries and clips this one.
fn Page.holder(self, index: Int) -> Int? {
  if @nodes[index].is_fixed { none } else { @parent(index) }
}

fn Page.is_within(self, index: Int, ancestor: Int) -> Bool {
  index == ancestor or (@parent(index) is some(parent) and @is_within(parent, ancestor))
}

pub fn Page.shows(self, index: Int) -> Bool {
  every at in 0..count { not (@shapes[at].is_hidden and @is_within(index, at)) }
}

fn Page.move(edit self, index: Int, x: Int, y: Int) {
  @shapes[index].moved.x += x
  @shapes[index].moved.y += y
}

pub fn Page.corner(self, index: Int) -> Point {
  var corner = Point { x: @nodes[index].rect.0, y: @nodes[index].rect.1 }, at = index
  loop {
    corner = Point { x: corner.x + @shapes[at].moved.x, y: corner.y + @shapes[at].moved.y }
    if @nodes[at].is_fixed { return corner }
    at = @parent(at) else return Point { ..corner, y: corner.y - @scroll }
  }
}

pub fn Page.is_visible_at(self, index: Int, point: Point) -> Bool {
  var at = index
  loop {
    corner = @corner(at)
    is_inside =
      0 <= point.x - corner.x < @shapes[at].width and 0 <= point.y - corner.y < @shapes[at].height
    if not is_inside and (at == index or @nodes[at].clips) { return false }
    at = @holder(at) else return @shows(index)
  }
}

pub fn Page.target(self, point: Point) -> Int? {
  var index = try all_nodes().last_where(at => @is_visible_at(at, point))
  while not @nodes[index].is_pressable { index = try @parent(index) }
  index
}

fn all_nodes() -> List<Int> { List.filled_by(count, index => index) }

pub fn id_of(index: Int?) -> Text? { "{try index}" }

fn Page.frame(self, at: Int) -> Frame {
  elements = all_nodes().filter(index => @shows(index)).map(index => Element {
    id: "{index}",
    rect: Rect(@corner(index).x, @corner(index).y, @shapes[index].width, @shapes[index].height),
    parent: id_of(@parent(index)),
    placement: if @nodes[index].is_fixed { :fixed } else { :in_flow },
    clips: @nodes[index].clips,
    is_pressable: @nodes[index].is_pressable,
  })

  Frame { at, elements, scroll: Point { y: @scroll } }
}

pub data Play {
  real: Page,
  // There's one of each for every frame so far.
  foreseen: List<Page>,
  frames: List<Frame>,
  animations: List<Animation> = [],
}

pub fn Play.new(nodes: [Node; count], late: Pick?) -> Play {
  shapes = List.filled_by(count, index => {
    Shape { width: nodes[index].rect.2, height: nodes[index].rect.3, is_hidden: late == index }
  })

  page = Page { nodes, shapes }
  Play { real: page, foreseen: [page], frames: [page.frame(0)] }
}

// No audit could tell a change from an animation that allows the very same at the same time.
fn Play.passes_for_animation(self, turn: Turn) -> Bool {
  match (turn.declared, turn.undeclared) {
    (:zoom(root, _), :resize(index, _, _) | :push(index, _, _)) => @real.is_within(index, root)
    (:slide(root, _, _, false), :push(index, _, _)) => index == root
    else => false
  }
}

pub fn Play.take_turn(edit self, turn: Turn) {
  before = copy @real
  if not @passes_for_animation(turn) { @disturb(turn.undeclared) }

  end = @frames.size * frame_time
  start = end - frame_time
  match turn.declared {
    :rest => {}
    :slide(index, x, y, is_steady) => {
      pace = if is_steady { Pace.steady } else { Pace.eased }
      (dx, dy) = (x * stride, y * stride)
      @animations.push(Animation { element: "{index}", start, end, dx, dy, pace })
      @move(index, dx, dy)
    }
    :zoom(root, reshapes) => {
      @animations.push(Animation { element: "{root}", start, end, pace: :free })
      for index, reshape in reshapes {
        // Nothing says what a zoom would have done to a box that isn't in both frames.
        stays = before.shows(index) and @real.shows(index)
        if stays and @real.is_within(index, root) { @reshape(index, reshape) }
      }
    }
  }

  @real.scroll += turn.scroll * stride
  for edit page in @foreseen { page.scroll = @real.scroll }
  @foreseen.push(@real)
  @frames.push(@real.frame(end))
}

fn Play.disturb(edit self, change: Undeclared) {
  match change {
    :rest => {}
    :push(index, x, y) => @real.move(index, x * push_distance, y * push_distance)
    :resize(index, width, height) => @real.shapes[index] = Shape {
      ..@real.shapes[index],
      width,
      height,
    }
    :toggle(index) => @real.shapes[index].is_hidden = not @real.shapes[index].is_hidden
  }
}

fn Play.move(edit self, index: Int, x: Int, y: Int) {
  @real.move(index, x, y)
  for edit page in @foreseen { page.move(index, x, y) }
}

fn Play.reshape(edit self, index: Int, reshape: Reshape) {
  @move(index, reshape.x * stride, reshape.y * stride)
  was = copy @real.shapes[index]
  for edit page in @foreseen {
    page.shapes[index].width += reshape.width - was.width
    page.shapes[index].height += reshape.height - was.height
  }

  @real.shapes[index] = Shape { ..was, width: reshape.width, height: reshape.height }
}

pub fn Play.recording(self) -> Recording {
  viewport = Viewport { width: side, height: side }
  Recording { viewport, frames: @frames, animations: @animations }
}
