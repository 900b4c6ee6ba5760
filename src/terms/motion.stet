// Which movements from one frame to the next fit the scrolling and the declared animations.

import ../geometry { Axis, Point, Viewport }
import ../recording { Animation, Placement }
import ./animations { Range, Span, animations_of, up_to }
import ./frames { Pair, parent_of }
import ./keeping { may_be_kept_in_a_scroll }
import ./wrapping { drift_of, is_unwrapped }

// Two frames, seen along one axis. An index is into the later one, and a container is an element,
// or none for the page.
pub spec data Motion {
  frames: Pair,
  viewport: Viewport,
  animations: [Animation],
  axis: Axis,
  tolerance: Int,
}

pub spec fn Motion.span(self) -> Span {
  Span { from: @frames.before.at, to: @frames.after.at, axis: @axis }
}

pub spec fn Motion.moved(self, index: Int) -> Int? { @frames.distance(index, @axis) }

pub spec fn Motion.parent(self, index: Int) -> Int? { parent_of(@frames.after, index) }

pub spec fn Motion.own_animations(self, index: Int) -> [Animation] {
  element = @frames.after.elements.get(index) else return []
  animations_of(@animations, element.id)
}

pub spec fn Motion.steady(self, index: Int) -> Range { @span().steady(@own_animations(index)) }

// From not moving at all to the furthest that an element's own animations could take it.
pub spec fn Motion.reach(self, index: Int) -> Range {
  furthest = @span().reach(@own_animations(index))
  Range { low: min(furthest.low, 0), high: max(furthest.high, 0) }
}

// Says whether an eased or a steady animation runs on an element itself.
pub spec fn Motion.slides(self, index: Int) -> Bool { @span().has_slide(@own_animations(index)) }

// Says whether a free animation runs on an element or on an ancestor.
pub spec fn Motion.is_free(self, index: Int) -> Bool {
  decreases index

  @span().has_free(@own_animations(index)) or (@parent(index) is some(parent) and @is_free(parent))
}

// An element whose placement changes counts as sticky.
pub spec fn Motion.placement(self, index: Int) -> Placement? {
  placement = (try @frames.after.elements.get(index)).placement
  old_index = @frames.old_index(index) else return placement
  if @frames.before.elements[old_index].placement == placement { placement } else { :sticky }
}

// How far a container's scrolling has moved its contents.
pub spec fn Motion.scrolled(self, container: Int?) -> Int {
  index = container else return @along(@frames.before.scroll) - @along(@frames.after.scroll)
  old_index = @frames.old_index(index) else return 0
  @along(@frames.before.elements[old_index].scroll) - @along(@frames.after.elements[index].scroll)
}

pub spec fn Motion.along(self, point: Point) -> Int {
  if @axis == :across { point.x } else { point.y }
}

// What would undo all the scrolling around a container's contents. That includes what's around a
// fixed ancestor, which may have gone along with it.
pub spec fn Motion.undoing(self, container: Int?) -> Range {
  claim result.low <= 0 <= result.high
  decreases (container else -1) + 1

  own = up_to(-@scrolled(container))
  index = container else return own
  if index < 0 { own } else { own.plus(@undoing(@parent(index))) }
}

// The least that an element has undone of the scrolling around it, by sticking or staying still, if
// its eased animations allow this much.
pub spec fn Motion.undone(self, index: Int, eased: Range) -> Int? {
  if @placement(index) == :fixed or @is_free(index) { return none }

  rounding = if @slides(index) { @tolerance } else { 0 }
  @steady(index).plus(eased).widened(rounding).excess(try @own_move(index))
}

// The least and the most that's left to undo, once an element has undone this much. A move within
// the tolerance may be a rounding error.
pub spec fn Motion.least_after(self, index: Int, sticking: Range, undone: Int) -> Range {
  if undone.abs() > @tolerance or @placement(index) == :sticky {
    sticking.less(undone)
  } else {
    sticking
  }
}

pub spec fn Motion.most_after(self, sticking: Range, undone: Int) -> Range {
  if undone.abs() > @tolerance { sticking.less(undone) } else { sticking.widened(@tolerance) }
}

// Says whether an element is sticky, and enough has scrolled for it to have sat out a distance.
pub spec fn Motion.may_sit_out(self, index: Int, distance: Int) -> Bool {
  undoing = @undoing(@parent(index))
  @placement(index) == :sticky and distance.abs() <= undoing.high - undoing.low
}

// The parent that an element is measured against, if there is one.
pub spec fn Motion.carrier(self, index: Int) -> Int? {
  if is_unwrapped(self, index) { none } else { @parent(index) }
}

// How far an element's parent moved, if that's in both frames. The page never does, and a wrapper
// is taken to have gone with the scrolling.
pub spec fn Motion.carried(self, index: Int) -> Int? {
  parent = @parent(index) else return 0
  if is_unwrapped(self, index) { drift_of(self, parent).distance } else { @moved(parent) }
}

// How far an element moved inside its parent, apart from scrolling.
pub spec fn Motion.own_move(self, index: Int) -> Int? {
  try @moved(index) - try @carried(index) - @scrolled(@parent(index))
}

// What's allowed to an element beyond its scrolling and steady animations: how far its eased ones
// may go, and what it may undo of the scrolling if it's sticky.
pub spec data Slack { eased: Range, sticking: Range }

pub spec fn Motion.fits_parent(self, index: Int, slack: Slack) -> Bool {
  own_move = @own_move(index) else return false
  @steady(index).plus(slack.eased).plus(@own_sticking(index, slack)).has(own_move, @tolerance)
}

pub spec fn Motion.own_sticking(self, index: Int, slack: Slack) -> Range {
  if @placement(index) == :sticky { slack.sticking } else { Range {} }
}

// Says whether an element's move can't be one of the small ones that add up. That takes an eased or
// a steady animation of its own, and a move that only fits that with the help of rounding.
pub spec fn Motion.adds_nothing(self, index: Int, slack: Slack) -> Bool {
  moved = @moved(index) else return true
  if not @slides(index) or @is_free(index) or moved == 0 or moved == @carried(index) { return true }

  // This is empty if a steady animation is between two pixels, and no eased one makes up for that.
  sure = Range { low: @steady(index).high, high: @steady(index).low }.plus(slack.eased)
  (@placement(index) == :fixed and sure.has(moved, 0))
    or (@own_move(index) is some(own_move)
      and sure.plus(@own_sticking(index, slack)).has(own_move, 0))
}

// Says whether an element's own animations could have made all of its move on the screen.
pub spec fn Motion.is_animated_on_screen(self, index: Int, slack: Slack) -> Bool {
  @moved(index) is some(moved) and @steady(index).plus(slack.eased).has(moved, @tolerance)
}

pub spec fn Motion.fits_screen(self, index: Int, slack: Slack) -> Bool {
  @placement(index) == :fixed and @is_animated_on_screen(index, slack)
}

pub spec fn Motion.stays_on_screen(self, index: Int) -> Bool {
  @moved(index) is some(moved) and moved.abs() <= @tolerance
}

pub spec fn Motion.stays_in_parent(self, index: Int) -> Bool {
  @moved(index) is some(moved)
    and @carried(index) is some(carried)
    and (moved - carried).abs() <= @tolerance
}

// Says whether an element's move is accounted for, whatever its parent did. Staying still is,
// unless it's only to within the tolerance, and the parent's moves may be as small and have added
// up.
pub spec fn Motion.is_excused(self, index: Int, slack: Slack) -> Bool {
  @moved(index) == 0
    or (@stays_on_screen(index) and @carried(index) is some(carried) and carried.abs() > @tolerance)
    or (@fits_screen(index, slack) and not @is_free(index))
}

// Says whether it's accounted for so long as nothing that holds it has jumped, wherever that went.
pub spec fn Motion.is_unbound(self, index: Int) -> Bool {
  @is_free(index) or @stays_on_screen(index)
}

// Says whether an element's move is accounted for, so long as its parent's is.
pub spec fn Motion.follows_parent(self, index: Int, slack: Slack) -> Bool {
  @stays_in_parent(index) or @fits_parent(index, slack)
}

// Says whether an element's move isn't accounted for, even if its parent's is.
pub spec fn Motion.strays(self, index: Int, slack: Slack) -> Bool {
  @own_move(index) is not none
    and not @is_unbound(index)
    and not @is_excused(index, slack)
    and not @follows_parent(index, slack)
    and not (@is_animated_on_screen(index, slack) and may_be_kept_in_a_scroll(self, @parent(index)))
}

// Says whether an element in the flow went along with its parent, apart from its animations.
pub spec fn Motion.is_tied(self, index: Int, slack: Slack) -> Bool {
  @placement(index) == :in_flow and @is_only_animated(index, slack)
}

// Says whether an element that moved did nothing inside its parent but what was declared for it. A
// fixed one may not have been carried at all.
pub spec fn Motion.is_only_animated(self, index: Int, slack: Slack) -> Bool {
  own_move = @own_move(index) else return false
  if @stays_on_screen(index) or @placement(index) == :fixed { return false }
  if @is_free(index) { return true }

  animated = @steady(index).plus(slack.eased)
  is_animated = animated.low < 0 or animated.high > 0
  @fits_parent(index, slack) and (is_animated or (own_move == 0 and @placement(index) == :in_flow))
}

// The furthest each way that an element's eased animations can be taken to have gone. There's no
// telling inside a parent that's new.
pub spec fn Motion.eased_move(self, index: Int) -> Range? {
  moved = @moved(index) else return Range {}
  own_move = try @own_move(index)
  is_on_screen = @placement(index) == :fixed or may_be_kept_in_a_scroll(self, @parent(index))
  other_move = if is_on_screen { moved } else { own_move }
  Range {
    low: min(own_move, other_move) - @steady(index).high,
    high: max(own_move, other_move) - @steady(index).low,
  }
}
