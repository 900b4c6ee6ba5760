// Measures how much of the screen a set of overlapping regions covers.

import ./geometry { Length, Region, Viewport }

// Counts the pixels of the screen that are in at least one region.
//
// The screen is cut into strips at the regions' left and right edges. All the columns of a strip
// look alike, so only its first is measured.
pub fn covered_area(regions: [Region], viewport: Viewport) -> Int {
  from_top = regions.sorted_by(region => region.top)
  var area = 0, x = 0
  while x < viewport.width {
    end = strip_end(from_top, x, viewport.width)
    area += covered_height(from_top, x, viewport.height) * (end - x)
    x = end
  }

  area
}

// Returns the first edge to the right of column x, or else the screen's.
fn strip_end(regions: [Region], x: Int, width: Length) -> Int {
  var end: Int = width
  for region in regions {
    if region.left > x { end = min(end, region.left) }
    if region.right > x { end = min(end, region.right) }
  }

  end
}

// Counts the covered pixels in column x. The regions have to be sorted by their tops.
fn covered_height(from_top: [Region], x: Int, height: Length) -> Int {
  var covered = 0, reached = 0
  for region in from_top {
    top = max(region.top, reached)
    bottom = min(region.bottom, height)
    if region.left <= x < region.right and top < bottom {
      covered += bottom - top
      reached = bottom
    }
  }

  covered
}
