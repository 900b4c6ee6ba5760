import ./geometry { Rect }

const screen = Viewport { width: 100, height: 100 }

fn area_of(rects: [Rect]) -> Int { covered_area(rects.map(rect => rect.region()), screen) }

expect area_of([]) == 0
expect area_of([Rect(5, 5, 0, 10)]) == 0

test "an overlap is counted once" {
  expect area_of([Rect(0, 0, 10, 10), Rect(5, 5, 10, 10)]) == 175
  expect area_of([Rect(0, 0, 10, 10), Rect(0, 0, 10, 10), Rect(2, 2, 3, 3)]) == 100
}

test "what's off the screen isn't counted" {
  expect area_of([Rect(-5, -5, 10, 10), Rect(98, 97, 10, 10), Rect(0, 100, 10, 10)]) == 31
}

test "the largest screen is measured exactly" {
  side = 1_000_000_000
  regions = [Rect(0, 0, side, side - 1).region(), Rect(1, 1, side, side).region()]
  expect covered_area(regions, Viewport { width: side, height: side }) == side * side - 1
}

type Edge = Int where -2 <= it <= 14

test "the area is what painting each pixel gives" (edges: List<(Edge, Edge, Edge, Edge)>) {
  var painted = Set<(Int, Int)>()
  for (left, top, right, bottom) in edges {
    for x in max(left, 0)..min(right, 12) {
      for y in max(top, 0)..min(bottom, 10) { painted.add((x, y)) }
    }
  }

  regions = edges.map(((left, top, right, bottom)) => Region { left, top, right, bottom })
  expect covered_area(regions, Viewport { width: 12, height: 10 }) == painted.size
}
