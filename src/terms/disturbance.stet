// What a shift has to say, given where its elements were expected to be.

import ../area { covers }
import ../geometry { Axis, Region, Viewport }
import ../shifts { Jump, Shift }
import ./frames { Pair, index_of, parent_of }
import ./views { Pixel, View, edges_of, spans_view, starts_out_of_view, view_of }

// `expected` has a box for each element of the earlier frame. An index is into the later one.
pub spec data Comparison { frames: Pair, viewport: Viewport, expected: [Region] }

// How far an element is from where it was expected. A new one isn't expected anywhere.
pub spec fn Comparison.miss(self, index: Int, axis: Axis) -> Int {
  old_index = @frames.old_index(index) else return 0
  box = @expected.get(old_index) else return 0
  rect = @frames.after.elements[index].rect
  if axis == :across { rect.x - box.left } else { rect.y - box.top }
}

// An element that has jumped disturbs the pixels that it shows in, and those it would have.
pub spec fn Comparison.disturbs(self, index: Int, pixel: Pixel) -> Bool {
  old_index = @frames.old_index(index) else return false
  foreseen = View { frame: @frames.before, viewport: @viewport, boxes: @expected }
  (@miss(index, :across) != 0 or @miss(index, :down) != 0)
    and (view_of(@frames.after, @viewport).shows(index, pixel) or foreseen.shows(old_index, pixel))
}

pub spec fn Comparison.is_disturbed(self, pixel: Pixel) -> Bool {
  any index in 0..@frames.after.elements.size { @disturbs(index, pixel) }
}

pub spec fn Comparison.area(self) -> Int {
  range_list(0, @viewport.width).sum(x => @area_in_column(x))
}

pub spec fn Comparison.area_in_column(self, x: Int) -> Int {
  range_list(0, @viewport.height).count(y => @is_disturbed(Pixel { x, y }))
}

pub spec fn Comparison.is_seen_to_jump(self, index: Int) -> Bool {
  any pixel: Pixel { @disturbs(index, pixel) }
}

// Says whether the expected boxes have only been moved. One that may have changed size out of view
// can instead end where it did, or where it does.
pub spec fn Comparison.keeps_sizes(self) -> Bool {
  @expected.size == @frames.before.elements.size and every at, box in @expected {
    @keeps_size(at, box.left, box.right, :across) and @keeps_size(at, box.top, box.bottom, :down)
  }
}

pub spec fn Comparison.keeps_size(self, at: Int, start: Int, end: Int, axis: Axis) -> Bool {
  was = edges_of(@frames.before, at, axis)
  if end - start == was.high - was.low { return true }

  element = @frames.before.elements.get(at) else return false
  index = index_of(@frames.after, element.id) else return false
  may_resize_unseen(@frames, @viewport, index, axis)
    and (end == was.high or end == edges_of(@frames.after, index, axis).high)
}

// Says whether an element changed size, and either spans the view in both frames, or starts out of
// view in one of them while something around it scrolls.
pub spec fn may_resize_unseen(frames: Pair, viewport: Viewport, index: Int, axis: Axis) -> Bool {
  old_index = frames.old_index(index) else return false
  spans = spans_view(frames.before, viewport, old_index, axis)
    and spans_view(frames.after, viewport, index, axis)
  starts_out = starts_out_of_view(frames.before, viewport, old_index, axis)
    or starts_out_of_view(frames.after, viewport, index, axis)
  frames.growth(index, axis) != 0
    and (spans or (starts_out and frames.scrolls_in(parent_of(frames.after, index), axis)))
}

pub spec fn Comparison.describes(self, jump: Jump, index: Int) -> Bool {
  old_index = @frames.old_index(index) else return false
  jump.element == @frames.after.elements[index].id
    and jump.from == @frames.before.elements[old_index].rect
    and jump.to == @frames.after.elements[index].rect
    and jump.by.x == @miss(index, :across)
    and jump.by.y == @miss(index, :down)
}

// Says whether some jumps are just those that can be seen among a frame's first few elements.
pub spec fn Comparison.lists(self, jumps: [Jump], size: Int) -> Bool {
  (every jump in jumps {
    any index in 0..size { @is_seen_to_jump(index) and @describes(jump, index) }
  })
    and every index in 0..size {
      if @is_seen_to_jump(index) {
        any jump in jumps { @describes(jump, index) }
      }
    }
}

// Says whether some regions cover just what a frame's first few elements disturb.
pub spec fn Comparison.is_covered_by(self, regions: [Region], size: Int) -> Bool {
  every pixel: Pixel {
    covers(regions, pixel.x, pixel.y) == any index in 0..size { @disturbs(index, pixel) }
  }
}

pub spec fn Comparison.gives(self, shift: Shift, regions: [Region]) -> Bool {
  size = @frames.after.elements.size
  @keeps_sizes()
    and @lists(shift.jumps, size)
    and @is_covered_by(regions, size)
    and shift.area == @area()
}

// Says whether a shift lists and measures just what missed some set of expected places, and whether
// some regions cover just the pixels that it disturbed.
pub spec fn is_measured(shift: Shift, regions: [Region], frames: Pair, viewport: Viewport) -> Bool {
  any expected: List<Region> {
    Comparison { frames, viewport, expected }.gives(shift, regions)
  }
}
