// Shows, hides and empties the boxes of a generated page as it scrolls, and compares the audit's
// flashes with those of a plain model, which looks at one box's whole history at a time.

import stability { Animation, Element, Flash, Frame, Options, Pace, Rect, audit }
import ./support/helpers { frame, record }

const count = 4
const frame_count = 7

type Pick = Int where 0 <= it < count
type Time = Int where 0 <= it <= 15
type Wait = Int where 1 <= it <= 3
type Limit = Int where 0 <= it <= 9

// Heights on the page come in quarters of the screen's.
const quarter = 50
type Quarters = Int where 0 <= it <= 4

// `parent` picks one of the earlier nodes, or the page.
data Node { parent: Pick, top: Quarters, is_fixed: Bool, clips: Bool }
type State = shown | missing | empty
data Instant { wait: Wait, scroll: Quarters, states: [State; count] }

// An animation that goes nowhere.
data Fade { index: Pick, start: Time, duration: Time, is_free: Bool }

fn Fade.end(self) -> Int { @start + @duration }

data Film { nodes: [Node; count], instants: [Instant; frame_count], fades: List<Fade> }

fn Film.time(self, moment: Int) -> Int { @instants[..moment].sum(instant => instant.wait) }

fn Film.parent(self, index: Int) -> Int? {
  pick = @nodes[index].parent % (index + 1)
  if pick == index { none } else { pick }
}

fn Film.ancestors(self, index: Int) -> List<Int> {
  parent = @parent(index) else return []
  @ancestors(parent) + [parent]
}

// The box and the ancestors that may clip it, up to the first that's fixed.
fn Film.line(self, index: Int) -> List<Int> {
  if @parent(index) is some(parent) and not @nodes[index].is_fixed {
    @line(parent) + [index]
  } else {
    [index]
  }
}

fn Film.is_listed(self, index: Int, moment: Int) -> Bool {
  (@ancestors(index) + [index]).all(at => @instants[moment].states[at] != :missing)
}

fn Film.is_shown(self, index: Int, moment: Int) -> Bool {
  @is_listed(index, moment) and @instants[moment].states[index] == :shown
}

// The box as it was at one moment, where the scrolling would put it at another.
fn Film.rect(self, index: Int, moment: Int, scrolled_at: Int) -> Rect {
  scroll = if @nodes[@line(index)[0]].is_fixed { 0 } else { @instants[scrolled_at].scroll }
  height = if @instants[moment].states[index] == :empty { 0 } else { 2 * quarter }
  Rect(0, (@nodes[index].top - scroll) * quarter, 100, height)
}

fn Film.frame(self, moment: Int) -> Frame {
  listed = List.filled_by(count, index => index).filter(index => @is_listed(index, moment))
  elements = listed.map(index => Element {
    id: "{index}",
    rect: @rect(index, moment, moment),
    parent: @parent(index).map(parent => "{parent}"),
    placement: if @nodes[index].is_fixed { :fixed } else { :in_flow },
    clips: @nodes[index].clips,
  })

  frame(@time(moment), elements, scroll: @instants[moment].scroll * quarter)
}

// The moments at which a box came or went.
fn Film.toggles(self, index: Int) -> List<Int> {
  List
    .filled_by(frame_count - 1, step => step + 1)
    .filter(moment => @is_shown(index, moment) != @is_shown(index, moment - 1))
}

// Of the two frames around a box's coming or going, the one that shows it.
fn Film.showing(self, index: Int, toggle: Int) -> Int {
  if @is_shown(index, toggle) { toggle } else { toggle - 1 }
}

fn Film.is_watched(self, index: Int, toggle: Int) -> Bool {
  bounds = @line(index)
    .filter(at => at == index or @nodes[at].clips)
    .map(at => @rect(at, @showing(index, toggle), toggle))
  any y in 0..4 * quarter by quarter { bounds.all(rect => 0 <= y - rect.y < rect.height) }
}

// A box may have come or gone at any time since the frame before.
fn Film.is_fading(self, index: Int, toggle: Int) -> Bool {
  any time in @time(toggle - 1) + 1..=@time(toggle) {
    @fades.any(fade => fade.index == index and fade.start <= time <= fade.end())
  }
}

// A free animation may empty or fill any box inside its own, once it has had time to.
fn Film.is_zooming(self, index: Int, toggle: Int) -> Bool {
  (from, to) = (@time(toggle - 1), @time(toggle))
  @is_listed(index, toggle - 1) and @is_listed(index, toggle) and @fades.any(fade => {
    has_run = from < fade.end() and (fade.start < to or fade.end() == to)
    fade.is_free and has_run and @ancestors(index).has(fade.index)
  })
}

fn Film.is_declared(self, index: Int, toggle: Int) -> Bool {
  @is_fading(index, toggle) or @is_zooming(index, toggle)
}

// The pairs of moments between which a box was briefly there, or briefly missing.
fn Film.blinks(self, index: Int, limit: Int) -> List<(Int, Int)> {
  toggles = @toggles(index)
  List
    .filled_by(max(toggles.size - 1, 0), at => (toggles[at], toggles[at + 1]))
    .filter(((start, end)) => @time(end) - @time(start) <= limit)
    .filter(((start, end)) => @is_watched(index, start) and @is_watched(index, end))
}

fn Film.flashes(self, index: Int, limit: Int) -> List<Flash> {
  @blinks(index, limit).filter_map(((start, end)) => {
    has_appeared = @is_shown(index, start)
    is_with_ancestor = @ancestors(index).any(ancestor => {
      @blinks(ancestor, limit).has((start, end)) and @is_shown(ancestor, start) == has_appeared
    })

    if is_with_ancestor or (@is_declared(index, start) and @is_declared(index, end)) { return none }

    showing = @showing(index, start)
    Flash {
      element: "{index}",
      kind: if has_appeared { :appeared } else { :vanished },
      start: @time(start),
      end: @time(end),
      rect: @rect(index, showing, showing),
    }
  })
}

test "the flashes are those that each box's own history gives" (film: Film, flash_limit: Limit) {
  frames = List.filled_by(frame_count, moment => film.frame(moment))
  animations = film.fades.map(fade => {
    pace = if fade.is_free { Pace.free } else { :eased }
    Animation { element: "{fade.index}", start: fade.start, end: fade.end(), pace }
  })

  flashes = audit(record(frames, animations), Options { flash_limit }).flashes
  expect flashes.map(flash => flash.start).is_sorted()
  for index in 0..count {
    expect flashes.filter(flash => flash.element == "{index}") == film.flashes(index, flash_limit)
  }
}

test "the boxes that stay on the screen vanish alike, whether they're fixed or stuck" (
  film: Film,
  flash_limit: Limit,
) {
  var pinned = film
  for index in 0..count { pinned.nodes[index].is_fixed = film.parent(index) is none }

  fixed = List.filled_by(frame_count, moment => pinned.frame(moment))
  var stuck = fixed
  for edit frame in stuck {
    for edit element in frame.elements {
      if element.placement == :fixed { element.placement = :sticky }
    }
  }

  expect vanishings_in(stuck, flash_limit) == vanishings_in(fixed, flash_limit)
}

fn vanishings_in(take frames: List<Frame>, flash_limit: Limit) -> List<Flash> {
  audit(record(frames), Options { flash_limit }).flashes.filter(flash => flash.kind == :vanished)
}
