// Measures how much of the screen a set of overlapping regions covers.

import ./geometry { Length, Region, Viewport }

// Counts the pixels of the screen that are in at least one region.
pub fn covered_area(regions: [Region], viewport: Viewport) -> Int {
  claim result == pixels_in(regions, 0, viewport.width, viewport.height)

  var from_top = copy regions
  from_top.sort_by_int(region => region.top)
  proof same_pixels(regions, from_top, 0, viewport.width, viewport.height)
  covered_in_strip(from_top, 0, viewport.width, viewport.height)
}

// Counts the covered pixels in the columns from `left` up to `right`. The strip is halved until no
// region starts or ends inside it. Then its columns all look alike, so only one is measured.
fn covered_in_strip(from_top: [Region], left: Length, right: Length, height: Length) -> Int {
  proved require is_from_top(from_top)
  claim result == pixels_in(from_top, left, right, height)
  claim terminates
  decreases right - left

  if left >= right { return 0 }

  touching = from_top.filter(region => region.left < right and region.right > left)
  proof same_pixels(from_top, touching, left, right, height)
  if touching.all(region => region.left <= left and region.right >= right) {
    proof like_columns(touching, left, right, height)
    return covered_height(touching, height) * (right - left)
  }

  middle = (left + right) / 2

  // allow(deep-input): The widest screen can only be halved 30 times.
  covered_in_strip(touching, left, middle, height)
    + covered_in_strip(touching, middle, right, height)
}

// Counts the rows of the screen that some region reaches.
fn covered_height(from_top: [Region], height: Length) -> Int {
  proved require is_from_top(from_top)
  claim result == rows_in(from_top, height)

  var covered = 0, reached = 0
  for at, region in from_top {
    invariant covered == rows_in(from_top[..at], height)
    invariant every y in reached..height { not reaches(from_top[..at], y) }
    invariant at == from_top.size
      or every y in max(from_top[at].top, 0)..reached { reaches(from_top[..at], y) }

    top = max(region.top, reached)
    bottom = min(region.bottom, height)
    proof more_rows(from_top[..at], from_top[..at + 1], top, bottom, height)
    if top < bottom {
      covered += bottom - top
      reached = bottom
    }
  }

  covered
}

// The plain meaning of an area: visit each pixel, and count it if any region has it.
pub spec fn pixels_in(regions: [Region], left: Int, right: Int, height: Int) -> Int {
  range_list(left, right).sum(x => pixels_in_column(regions, x, height))
}

spec fn pixels_in_column(regions: [Region], x: Int, height: Int) -> Int {
  range_list(0, height).count(y => covers(regions, x, y))
}

pub spec fn covers(regions: [Region], x: Int, y: Int) -> Bool {
  any region in regions {
    region.left <= x < region.right and region.top <= y < region.bottom
  }
}

spec fn rows_in(regions: [Region], height: Int) -> Int {
  range_list(0, height).count(y => reaches(regions, y))
}

spec fn reaches(regions: [Region], y: Int) -> Bool {
  any region in regions { region.top <= y < region.bottom }
}

spec fn is_from_top(regions: [Region]) -> Bool {
  every i in 0..regions.size {
    every j in i..regions.size { regions[i].top <= regions[j].top }
  }
}

proof fn same_pixels(a: [Region], b: [Region], left: Int, right: Int, height: Int) {
  require every region in a {
    region.left >= right or region.right <= left or b.has(region)
  }

  require every region in b { a.has(region) }
  claim pixels_in(a, left, right, height) == pixels_in(b, left, right, height)

  prove every x in left..right {
    pixels_in_column(a, x, height) == pixels_in_column(b, x, height)
  }
}

proof fn like_columns(regions: [Region], left: Int, right: Int, height: Int) {
  require left <= right, every region in regions { region.left <= left and region.right >= right }
  decreases right - left
  claim pixels_in(regions, left, right, height) == rows_in(regions, height) * (right - left)

  if left < right {
    like_columns(regions, left, right - 1, height)
    count_same(range_list(0, height), y => covers(regions, right - 1, y), y => reaches(regions, y))
  }
}

// Reaching the new rows from `top` up to `bottom` adds just that many.
proof fn more_rows(fewer: [Region], more: [Region], top: Int, bottom: Int, height: Int) {
  require top >= 0
  require every y in 0..height {
    if top <= y < bottom {
      reaches(more, y) and not reaches(fewer, y)
    } else {
      reaches(more, y) == reaches(fewer, y)
    }
  }

  decreases height
  claim rows_in(more, height) == rows_in(fewer, height) + max(min(bottom, height) - top, 0)

  if height > 0 { more_rows(fewer, more, top, bottom, height - 1) }
}
