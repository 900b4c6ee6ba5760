// Measures how much of the screen a set of overlapping regions covers.

import ./geometry { Length, Region, Viewport }

// Counts the pixels of the screen that are in at least one region.
pub fn covered_area(regions: [Region], viewport: Viewport) -> Int {
  var from_top = copy regions
  from_top.sort_by_int(region => region.top)
  covered_in_strip(from_top, 0, viewport.width, viewport.height)
}

// Counts the covered pixels in the columns from `left` up to `right`. The strip is halved until no
// region starts or ends inside it. Then its columns all look alike, so only the first is measured.
fn covered_in_strip(from_top: [Region], left: Length, right: Length, height: Length) -> Int {
  if left >= right { return 0 }

  touching = from_top.filter(region => region.left < right and region.right > left)
  if touching.all(region => region.left <= left and region.right >= right) {
    return covered_height(touching, height) * (right - left)
  }

  middle = (left + right) / 2
  covered_in_strip(touching, left, middle, height)
    + covered_in_strip(touching, middle, right, height)
}

// Counts the rows of the screen that some region reaches. They have to be sorted by their tops.
fn covered_height(from_top: [Region], height: Length) -> Int {
  var covered = 0, reached = 0
  for region in from_top {
    top = max(region.top, reached)
    bottom = min(region.bottom, height)
    if top < bottom {
      covered += bottom - top
      reached = bottom
    }
  }

  covered
}
