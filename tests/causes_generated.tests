// Lays out a generated column of nested boxes as a browser would, before and after some of them
// come, go or change size. The audit has to blame the changes that pushed something, and no others.

import stability { Cause, Change, Element, Recording, Rect, Viewport, audit }
import ./support/helpers { frame, record, row }

const count = 7
const screen = 400

type Pick = Int where 0 <= it < count
type Length = Int where 2 <= it <= 9
type Margin = Int where 0 <= it <= 2
type Edit = rest | insert | remove | resize(Length)

// `parent` picks one of the earlier nodes, or the page. A box has its children, and then `length`
// more. Only one with no children is resized by itself. A fixed one takes no room.
data Node { parent: Pick, length: Length, change: Edit, is_fixed: Bool }

// A flow runs down or across, and starts at its near edge or hangs from its far one.
data Flow { nodes: List<Node>, margin: Margin, is_across: Bool = false, is_hanging: Bool = false }

type Time = before | after

fn Flow.indexes(self) -> List<Int> { List.filled_by(@nodes.size, index => index) }

fn Flow.parent(self, index: Int) -> Int? {
  pick = @nodes[index].parent % (index + 1)
  if pick == index { none } else { pick }
}

fn Flow.has(self, index: Int, time: Time) -> Bool {
  if @nodes[index].change == if time == :before { Edit.insert } else { Edit.remove } {
    return false
  }

  @has(@parent(index) else return true, time)
}

fn Flow.stays(self, index: Int) -> Bool { @has(index, :before) and @has(index, :after) }

// The boxes that take room in a node, or else in the page.
fn Flow.contents(self, parent: Int?) -> List<Int> {
  @indexes().filter(index => @parent(index) == parent and not @nodes[index].is_fixed)
}

fn Flow.room_for(self, indexes: [Int], time: Time) -> Int {
  indexes.filter(index => @has(index, time)).sum(index => @length(index, time) + @margin)
}

fn Flow.length(self, index: Int, time: Time) -> Int {
  if not @has(index, time) { return 0 }

  contents = @contents(index)
  if contents.is_empty() and time == :after and @nodes[index].change is :resize(length) {
    return length
  }

  @room_for(contents, time) + @nodes[index].length
}

// How far a box's near end is from the edge that the flow starts at.
fn Flow.start(self, index: Int, time: Time) -> Int {
  if @nodes[index].is_fixed { return 0 }

  parent = @parent(index)
  earlier = @contents(parent).filter(sibling => sibling < index)
  @room_for(earlier, time) + (parent.map(at => @start(at, time)) else 0)
}

fn Flow.elements(self, time: Time) -> List<Element> {
  @indexes().filter(index => @has(index, time)).map(index => {
    length = @length(index, time)
    start = if @is_hanging { screen - @start(index, time) - length } else { @start(index, time) }
    Element {
      id: "{index}",
      rect: if @is_across { Rect(start, 0, length, 20) } else { Rect(0, start, 20, length) },
      parent: @parent(index).map(parent => "{parent}"),
      placement: if @nodes[index].is_fixed { :fixed } else { :in_flow },
    }
  })
}

fn Flow.audited_causes(self) -> List<Cause> {
  report = audit(Recording {
    viewport: Viewport { width: screen, height: screen },
    frames: [frame(0, @elements(:before)), frame(16, @elements(:after))],
  })

  causes = report.episodes.flat_map(episode => episode.causes)
  causes.sorted_by(cause => cause.element[..])
}

fn Flow.growth(self, index: Int) -> Int { @length(index, :after) - @length(index, :before) }

fn Flow.moved(self, index: Int) -> Int { @start(index, :after) - @start(index, :before) }

// Says whether a box's change of length moved something its own way: a later sibling, or else
// whatever its parent's change of length did.
fn Flow.has_pushed(self, index: Int) -> Bool {
  way = @growth(index).sign()
  parent = @parent(index)
  if way == 0 or @nodes[index].is_fixed or (parent is some(at) and not @stays(at)) { return false }

  carried = parent.map(at => @moved(at)) else 0
  has_pushed_sibling = @contents(parent).any(sibling => {
    moved = @moved(sibling)
    sibling > index and @stays(sibling) and moved != 0 and (moved - carried).sign() == way
  })

  has_pushed_sibling or (parent is some(at) and @growth(at).sign() == way and @has_pushed(at))
}

// A container that only fits its contents isn't a cause itself.
fn Flow.cause(self, index: Int) -> Cause? {
  if @stays(index) and not @contents(index).is_empty() { return none }

  change = if @stays(index) {
    Change.resized
  } else if @has(index, :after) {
    :inserted
  } else {
    :removed
  }

  Cause { element: "{index}", change, distance: @growth(index).abs() }
}

fn Flow.causes(self) -> List<Cause> {
  @indexes().filter(index => @has_pushed(index)).filter_map(index => @cause(index))
}

test "in a column, the blame goes to each innermost change that pushed something" (
  nodes: [Node; count],
  margin: Margin,
) {
  flow = Flow { nodes, margin }
  expect flow.audited_causes() == flow.causes()
}

test "in a row, the blame goes to each change that pushed something" (
  nodes: [Node; count],
  margin: Margin,
) {
  row = List.filled_by(count, index => Node { ..nodes[index], parent: index })
  flow = Flow { nodes: row, margin, is_across: true }
  expect flow.audited_causes() == flow.causes()
}

// A box that grows there moves its own top edge, and so does each one around it.
test "in a column that hangs from the bottom, a lone change takes all of the blame" (
  nodes: [Node; count],
  changed: Pick,
  margin: Margin,
) {
  column = List.filled_by(count, index => {
    Node {
      ..nodes[index],
      change: if index == changed { nodes[index].change } else { :rest },
      is_fixed: false,
    }
  })

  flow = Flow { nodes: column, margin, is_hanging: true }
  has_moved_any = flow.indexes().any(index => {
    flow.stays(index) and flow.moved(index) + flow.growth(index) != 0
  })

  expect flow.audited_causes() == if has_moved_any { [try flow.cause(changed)] } else { [] }
}

type Depth = Int where 0 <= it <= 40

// The header is `depth` into the story, and sticks to the top of the screen.
fn story_under(banner: Depth, scroll: Depth, depth: Depth) -> List<Element> {
  top = banner - scroll
  header = row("header", max(top + depth, 0), 10, "story")
  [row("banner", -scroll, banner), row("story", top, 150), Element { ..header, placement: :sticky }]
}

test "wherever a sticky header is, the banner that pushes its story takes all of the blame" (
  banners: (Depth, Depth),
  scrolls: (Depth, Depth),
  depth: Depth,
) {
  report = audit(record([
    frame(0, story_under(banners.0, scrolls.0, depth), scrolls.0),
    frame(16, story_under(banners.1, scrolls.1, depth), scrolls.1),
  ]))

  for episode in report.episodes {
    expect episode.causes.map(cause => cause.element) == ["banner"]
    expect episode.shifts[0].jumps.all(jump => jump.is_carried == (jump.element == "header"))
  }
}
