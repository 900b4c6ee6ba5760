// Positions and rectangles in whole pixels. x grows to the right, and y grows downward.

import ./terms/animations { Range }

// Any area up to this size on each side fits in an Int.
const max_pixels = 1_000_000_000

pub type Coordinate = Int where -max_pixels <= it <= max_pixels
pub type Length = Int where 0 <= it <= max_pixels

// A box as callers give it. It holds the pixel at (x, y), but not the one at (x + width, y).
pub data Rect { x: Coordinate, y: Coordinate, width: Length, height: Length }

pub fn Rect.new(x: Coordinate, y: Coordinate, width: Length, height: Length) -> Rect {
  Rect { x, y, width, height }
}

internal fn Rect.region(self) -> Region {
  Region { left: @x, top: @y, right: @x + @width, bottom: @y + @height }
}

// The size of the screen, whose top left pixel is (0, 0).
pub data Viewport { width: Length, height: Length }

internal fn Viewport.region(self) -> Region {
  Region { left: 0, top: 0, right: @width, bottom: @height }
}

// The pixels between four edges, which may have crossed. Unlike a Rect, it can be moved and clipped
// freely.
pub data Region { left: Int, top: Int, right: Int, bottom: Int }

pub fn Region.has(self, x: Int, y: Int) -> Bool { @left <= x < @right and @top <= y < @bottom }

pub fn Region.is_empty(self) -> Bool { @left >= @right or @top >= @bottom }

pub fn Region.clipped_to(self, clip: Region) -> Region {
  Region {
    left: max(@left, clip.left),
    top: max(@top, clip.top),
    right: min(@right, clip.right),
    bottom: min(@bottom, clip.bottom),
  }
}

pub fn Region.moved_by(self, offset: Offset) -> Region {
  Region {
    left: @left + offset.x,
    top: @top + offset.y,
    right: @right + offset.x,
    bottom: @bottom + offset.y,
  }
}

// Keeps the top left corner. Shrinking may cross the edges, and later growth makes up for that.
pub fn Region.grown_by(self, growth: Offset) -> Region {
  Region { ..self, right: @right + growth.x, bottom: @bottom + growth.y }
}

// A movement.
pub data Offset { x: Int = 0, y: Int = 0 }

internal fn Offset.plus(self, other: Offset) -> Offset {
  Offset { x: @x + other.x, y: @y + other.y }
}

pub data Point { x: Coordinate = 0, y: Coordinate = 0 }

pub type Axis = across | down

pub fn Axis.of(self, x: Int, y: Int) -> Int {
  if self == :across { x } else { y }
}

pub fn Axis.other(self) -> Axis {
  if self == :across { :down } else { :across }
}

// A region's edges along one axis.
pub data Extent { start: Int, end: Int }

pub fn Region.along(self, axis: Axis) -> Extent {
  Extent { start: axis.of(@left, @top), end: axis.of(@right, @bottom) }
}

pub fn Extent.size(self) -> Int { @end - @start }

pub spec fn Extent.range(self) -> Range { Range { low: @start, high: @end } }

pub fn Extent.clipped_to(self, clip: Extent) -> Extent {
  Extent { start: max(@start, clip.start), end: min(@end, clip.end) }
}

pub fn Extent.spans(self, other: Extent) -> Bool { @start <= other.start and other.end <= @end }

pub fn Extent.overlaps(self, other: Extent) -> Bool { @start < other.end and other.start < @end }
