// Which change gets the blame for a shift.

import stability { Element, Rect, audit }
import ./support/helpers { frame, record, row }

fn causes_over(frames: [List<Element>]) -> List<Text> {
  report = audit(record(List.filled_by(frames.size, index => frame(index * 16, frames[index]))))
  report.episodes[0].causes.map(cause => "{cause.element} {cause.change.name} {cause.distance}")
}

fn causes(take before: List<Element>, take after: List<Element>) -> List<Text> {
  causes_over([before, after])
}

fn cell(id: Str, x: Int, y: Int, width: Int, take parent: Text? = none) -> Element {
  Element { id, rect: Rect(x, y, width, 10), parent }
}

test "a banner is blamed as a whole, and what it pushed isn't" {
  without = [row("story", 0, 90), row("text", 10, 20, "story"), row("footer", 90, 10)]
  with_banner = [
    row("banner", 0, 30),
    row("logo", 0, 30, "banner"),
    row("story", 34, 90),
    row("text", 44, 20, "story"),
    row("footer", 124, 10),
  ]

  expect causes(without, with_banner) == ["banner inserted 30"]
  expect causes(with_banner, without) == ["banner removed 30"]
}

test "a container's growth is traced to what grew inside it" {
  expect causes(
    [
      row("card", 0, 20),
      row("figure", 0, 0, "card"),
      row("photo", 0, 0, "figure"),
      row("next", 20, 9),
    ],
    [
      row("card", 0, 60),
      row("figure", 0, 40, "card"),
      row("photo", 0, 40, "figure"),
      row("next", 60, 9),
    ],
  ) == ["photo resized 40"]
}

test "a container is blamed when what's inside it is too small a reason" {
  expect causes(
    [row("card", 0, 20), row("next", 20, 9)],
    [row("card", 0, 60), row("icon", 0, 5, "card"), row("next", 60, 9)],
  ) == ["card resized 40"]
}

test "each of two banners is found, the larger first" {
  expect causes(
    [row("a", 0, 10), row("b", 10, 10)],
    [row("small", 0, 10), row("a", 10, 10), row("large", 20, 30), row("b", 50, 10)],
  ) == ["large inserted 30", "small inserted 10"]
}

test "what's below, in another column, or fixed isn't blamed for a push down" {
  expect causes(
    [cell("a", 0, 20, 50)],
    [
      cell("a", 0, 30, 50),
      cell("below", 0, 90, 50),
      cell("aside", 50, 0, 50),
      Element { ..cell("toast", 0, 0, 50), placement: :fixed },
    ],
  ) == ["a moved 10"]
}

test "a change that's too small shares the blame with the element" {
  expect causes([row("a", 10, 10)], [row("line", 0, 2), row("a", 50, 10)])
    == ["a moved 40", "line inserted 2"]
}

test "of the siblings that jump together for no visible reason, the first is blamed" {
  expect causes([row("b", 10, 10), row("a", 0, 10)], [row("b", 15, 10), row("a", 5, 10)])
    == ["a moved 5"]
}

test "a child is a cause only for what it adds to its parent's jump" {
  before = [row("card", 0, 50), row("carried", 0, 9, "card"), row("loose", 20, 9, "card")]
  after = [row("card", 10, 50), row("carried", 10, 9, "card"), row("loose", 33, 9, "card")]
  expect causes(before, after) == ["card moved 10", "loose moved 3"]
}

test "a parent that can't be seen is still blamed in place of its child" {
  expect causes(
    [row("anchor", 0, 0), row("a", 0, 9, "anchor")],
    [row("anchor", 7, 0), row("a", 7, 9, "anchor")],
  ) == ["anchor moved 7"]
}

test "a jump that nobody could see adds no cause" {
  expect causes([row("a", 0, 9), row("far", 500, 9)], [row("a", 5, 9), row("far", 600, 9)])
    == ["a moved 5"]
}

test "a new message pushes the older ones up" {
  expect causes([row("old", 180, 20)], [row("old", 160, 20), row("new", 180, 20)])
    == ["new inserted 20"]
}

test "a centered dialog jumps because of what was added to it" {
  expect causes(
    [row("dialog", 80, 40), row("title", 80, 40, "dialog")],
    [row("dialog", 70, 60), row("title", 70, 40, "dialog"), row("error", 110, 20, "dialog")],
  ) == ["error inserted 20"]
}

test "a card that's added to a grid explains the rows below it too" {
  expect causes(
    [cell("a", 0, 0, 50), cell("b", 50, 0, 50), cell("c", 0, 10, 50)],
    [cell("ad", 0, 0, 50), cell("a", 50, 0, 50), cell("b", 0, 10, 50), cell("c", 50, 10, 50)],
  ) == ["ad inserted 50"]
}

test "a parent that gets wider is blamed for what's centered in it" {
  expect causes(
    [cell("bar", 0, 0, 60), cell("title", 20, 0, 20, "bar")],
    [cell("bar", 0, 0, 100), cell("title", 40, 0, 20, "bar")],
  ) == ["bar resized 40"]
}

test "an episode adds up each cause over its shifts" {
  expect causes_over([
    [row("ad", 0, 0), row("a", 0, 9)],
    [row("ad", 0, 20), row("a", 20, 9)],
    [row("ad", 0, 20), row("tip", 20, 30), row("a", 50, 9)],
    [row("ad", 0, 45), row("tip", 45, 30), row("a", 75, 9)],
  ]) == ["ad resized 45", "tip inserted 30"]
}

// The header is stuck at the top of the screen, until the banner pushes the story's top past it.
test "a sticky child that its parent carries part of the way isn't blamed" {
  header = Element { ..row("header", 0, 10, "story"), placement: :sticky }
  without = [row("story", -20, 150), header]
  with_banner = [
    row("banner", -20, 60),
    row("story", 40, 150),
    Element { ..header, rect: Rect(0, 40, 100, 10) },
  ]

  expect causes(without, with_banner) == ["banner inserted 60"]
  expect causes(with_banner, without) == ["banner removed 60"]
}
