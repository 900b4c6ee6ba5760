// Lays out generated pages as a browser would, from known scrolls, animations and pushes, and
// checks that an audit recovers the pushes and nothing else.

import stability {
  Animation, Element, Frame, Input, Offset, Pace, Placement, Point, Recording, Rect, Viewport,
  audit,
}

const side = 48
const most_nodes = 6

type Small = Int where 0 <= it <= 40
type Sway = Int where -2 <= it <= 2
type Push = Int where 0 <= it <= 2

// Scrolls and slides come in strides that are longer than all the pushes together, so a push is
// never canceled by chance.
const stride = 16

data Node {
  // Picks one of the earlier nodes, or the page.
  parent: Small,
  x: Small,
  y: Small,
  width: Small,
  height: Small,
  clips: Bool,
  is_pressable: Bool,
  scroll: (Sway, Sway),
  slide: (Sway, Sway),
  push: (Push, Push),
}

fn parent_of(nodes: [Node], index: Int) -> Int? {
  pick = nodes[index].parent % (index + 1)
  if pick == index { none } else { pick }
}

// The node and its ancestors.
fn line_of(nodes: [Node], index: Int) -> List<Int> {
  var line: List<Int> = [index], at = index
  while parent_of(nodes, at) is some(parent) {
    line.push(parent)
    at = parent
  }

  line
}

fn element_of(nodes: [Node], index: Int, moved: Offset, scroll: Point) -> Element {
  node = nodes[index]
  Element {
    id: "{index}",
    rect: Rect(node.x + moved.x, node.y + moved.y, node.width, node.height),
    parent: parent_of(nodes, index).map(parent => "{parent}"),
    clips: node.clips,
    is_pressable: node.is_pressable,
    scroll,
  }
}

fn slides_of(nodes: [Node], end: Int, pace: Pace) -> List<Animation> {
  List.filled_by(nodes.size, index => {
    (x, y) = nodes[index].slide
    Animation { element: "{index}", start: 0, end, dx: x * stride, dy: y * stride, pace }
  })
}

// Each node's total push, which goes backward if `direction` is -1.
fn push_of(nodes: [Node], index: Int, direction: Int) -> Offset {
  line = line_of(nodes, index)
  Offset {
    x: direction * line.sum(at => nodes[at].push.0),
    y: direction * line.sum(at => nodes[at].push.1),
  }
}

fn scrolled_frame(nodes: [Node], page: (Sway, Sway), direction: Int) -> Frame {
  elements = List.filled_by(nodes.size, index => {
    line = line_of(nodes, index)
    x = line.sum(at => nodes[at].slide.0) - line[1..].sum(at => nodes[at].scroll.0) - page.0
    y = line.sum(at => nodes[at].slide.1) - line[1..].sum(at => nodes[at].scroll.1) - page.1
    push = push_of(nodes, index, direction)
    scroll = Point { x: nodes[index].scroll.0 * stride, y: nodes[index].scroll.1 * stride }
    element_of(nodes, index, Offset { x: x * stride + push.x, y: y * stride + push.y }, scroll)
  })

  Frame { at: 10, elements, scroll: Point { x: page.0 * stride, y: page.1 * stride } }
}

fn pixels_of(nodes: [Node], frame: Frame, index: Int) -> List<(Int, Int)> {
  bounds = line_of(nodes, index)
    .filter(at => at == index or nodes[at].clips)
    .map(at => frame.elements[at].rect)
  var pixels = List<(Int, Int)>()
  for x in 0..side {
    for y in 0..side {
      if bounds.all(rect => 0 <= x - rect.x < rect.width and 0 <= y - rect.y < rect.height) {
        pixels.push((x, y))
      }
    }
  }

  pixels
}

test "every visible push is found and measured, whatever scrolls and slides with it" (
  drawn: List<Node>,
  page: (Sway, Sway),
  is_backward: Bool,
) {
  nodes = drawn.first_items(most_nodes)
  direction = if is_backward { -1 } else { 1 }
  first = Frame {
    at: 0,
    elements: List.filled_by(nodes.size, index => element_of(nodes, index, Offset {}, Point {})),
  }

  unpushed = scrolled_frame(nodes, page, 0)
  pushed = scrolled_frame(nodes, page, direction)

  var jumps = List<(Text, Offset, Bool)>(), disturbed = Set<(Int, Int)>(), movers = Set<Text>()
  for index, node in nodes {
    push = push_of(nodes, index, direction)
    pixels = pixels_of(nodes, unpushed, index) + pixels_of(nodes, pushed, index)
    if push == Offset {} or pixels.is_empty() { continue }

    jumps.push(("{index}", push, node.push == (0, 0)))
    disturbed.extend(pixels)
    movers.extend(line_of(nodes, index).filter(at => nodes[at].push != (0, 0)).map(at => "{at}"))
  }

  report = audit(Recording {
    viewport: Viewport { width: side, height: side },
    frames: [first, pushed],
    animations: slides_of(nodes, 10, :steady),
  })

  expect report.episodes.size == min(jumps.size, 1)
  for episode in report.episodes {
    expect episode.shifts[0].jumps.map(jump => (jump.element, jump.by, jump.is_carried)) == jumps
    expect episode.area == disturbed.size and episode.shifts[0].area == disturbed.size

    longest = try jumps.map(((_, by, _)) => max(by.x.abs(), by.y.abs())).max()
    expect (episode.score * F64(side * side * side)).round() == F64(disturbed.size * longest)
    expect not episode.causes.is_empty()
    expect episode.causes.all(cause => cause.change == :moved and movers.has(cause.element))
  }
}

// The page at one moment. Every scroll position is its node's own times `scrolled`, and every slide
// has gained `gain` parts of its way since the last moment.
data Instant { scrolled: Sway, gain: Small }

// A sticky node stops at the top or left edge of the screen, if scrolling would take it further.
fn calm_frame(
  nodes: [Node],
  placements: [Placement],
  at: Int,
  scrolled: Int,
  done: Int,
  whole: Int,
) -> Frame {
  var elements = List<Element>(), slid = List<Offset>(), rolled = List<Offset>()
  for index, node in nodes {
    var slide = Offset {
      x: node.slide.0 * stride * done / whole,
      y: node.slide.1 * stride * done / whole,
    }

    var roll = Offset { x: -3 * scrolled, y: -7 * scrolled }
    if placements[index] == :fixed {
      roll = Offset {}
    } else if parent_of(nodes, index) is some(parent) {
      slide = Offset { x: slide.x + slid[parent].x, y: slide.y + slid[parent].y }
      inner = elements[parent].scroll
      roll = Offset { x: rolled[parent].x - inner.x, y: rolled[parent].y - inner.y }
    }

    if placements[index] == :sticky {
      roll = Offset { x: max(roll.x, -node.x), y: max(roll.y, -node.y) }
    }

    slid.push(slide)
    rolled.push(roll)
    scroll = Point { x: node.scroll.0 * 5 * scrolled, y: node.scroll.1 * 5 * scrolled }
    element = element_of(nodes, index, Offset { x: slide.x + roll.x, y: slide.y + roll.y }, scroll)
    elements.push(Element { ..element, placement: placements[index] })
  }

  Frame { at, elements, scroll: Point { x: 3 * scrolled, y: 7 * scrolled } }
}

test "a page that only scrolls and slides is stable, wherever it's pressed" (
  drawn: List<(Node, Placement)>,
  moments: List<Instant>,
  presses: List<(Small, Small, Small)>,
  is_steady: Bool,
) {
  nodes = drawn.first_items(most_nodes).map(pair => pair.0)
  placements = drawn.map(pair => pair.1)
  gains = moments.map(moment => if is_steady { 1 } else { Int(moment.gain) })
  whole = max(gains.sum(), 1)

  var frames: List<Frame> = [calm_frame(nodes, placements, 0, 0, 0, whole)]
  for index, moment in moments {
    frames.push(
      calm_frame(
        nodes,
        placements,
        (index + 1) * 50,
        moment.scrolled,
        gains[..index + 1].sum(),
        whole,
      )
    )
  }

  report = audit(Recording {
    viewport: Viewport { width: side, height: side },
    frames,
    inputs: presses.map(((at, x, y)) => Input { at: at * 25, press: Point { x, y } }),
    animations: slides_of(nodes, moments.size * 50, if is_steady { :steady } else { :eased }),
  })

  expect report.is_stable() and report.responses == []
}
