# stability

A Stet package that audits a recording of a screen. You give it timed frames of boxes, with the
scrolling, inputs and animations that went with them. It reports unexpected jumps, grouped into
episodes and traced to their likely causes, brief flashes, and presses that probably hit the wrong
element.

Add it to a project with `stet add PATH_TO_THIS_FOLDER ui/stability`, and then:

```stet
import ui/stability { Element, Frame, Input, Point, Recording, Rect, Viewport, audit }

fn main() {
  banner = Element { id: "banner", rect: Rect(0, 0, 400, 60) }
  buy = Element { id: "buy", rect: Rect(0, 0, 400, 40), is_pressable: true }
  report = audit(Recording {
    viewport: Viewport { width: 400, height: 800 },
    frames: [
      Frame { at: 0, elements: [buy] },
      Frame { at: 900, elements: [banner, Element { ..buy, rect: Rect(0, 60, 400, 40) }] },
    ],
    inputs: [Input { at: 1000, press: Point { x: 200, y: 20 } }],
  })

  Console.print("{report}")
}
```
```text
900 ms: 1 shift disturbed 32000 px, score 0.0075
  cause: banner inserted (60 px)
1000 ms: a press meant for buy hit nothing (moved)
```

demo/main.stet is a fuller example. Build it with `stet build demo/main.stet -o tmp/demo`, and run
`tmp/demo` for a sample shop page, or `tmp/demo FILE` for a recording in JSON with the fields below.
It exits with 1 unless the screen is stable.

## What you supply

Times are whole milliseconds, and positions are whole pixels from the screen's top left corner.
Fields in brackets are optional.

| Type | Fields |
|-|-|
| `Recording` | `viewport` (`width`, `height`), `frames` in order of time, [`inputs`], [`animations`] |
| `Frame` | `at`, `elements`, [`scroll`] (`x`, `y`) for the page's scroll position |
| `Element` | `id`, `rect` (`x`, `y`, `width`, `height`), [`parent`], [`placement`]: `in_flow`, `sticky` or `fixed`, [`is_pressable`], [`clips`], [`scroll`] for its own contents |
| `Input` | `at`, [`press`] (`x`, `y`), which a key doesn't have |
| `Animation` | `element`, `start`, `end`, [`dx`], [`dy`], [`pace`] |

List a frame's elements from back to front, each parent before its children, and leave out what's
hidden. A `rect` is where the box is on the screen after scrolling, as `getBoundingClientRect` gives
it. A scrolling container should also set `clips`. To audit a page load, begin with an empty frame.

An animation takes its element's descendants along. Its `pace` is one of these:
- `eased`, the default, covers its distance at any speed, but never backward or past the end.
- `steady` keeps one speed.
- `free` lets the element and its descendants go anywhere and take any size, for a shake, a zoom or
  an accordion.

`audit` fails with an `InvalidRecording` if frames are out of order, an id is repeated in a frame, a
parent isn't listed before its child, or an animation ends before it starts.

## What you get

A `Report` prints as above, and can be written as JSON. In a test, check `report.is_stable()`, or
set a budget for `report.worst_score()`.

| Field | What's in it |
|-|-|
| `episodes` | Runs of unexpected `shifts`, each with its `start`, `end`, `area`, `score` and `causes`. A shift is one frame's `jumps`, with its own `area`, `score` and `causes` |
| `responses` | The shifts that came just after an input, which don't count against the screen |
| `flashes` | Elements that briefly `appeared` or `vanished` |
| `wrong_presses` | Presses with the element that was `intended`, the one that was `hit`, and a `reason` |

A shift's `area` is the visible pixels that its elements cover, or would have covered if they hadn't
jumped. Its `score` is that area's share of the screen, times the longest jump's share of the
screen's longer side. A cause is an element that was `inserted`, `removed` or `resized` beside what
jumped, or else one that `moved` by itself. Causes are inferred from the boxes, so they're likely
and not certain.

A wrong press's `intended` is what would have been at its point, had only the scrolling and the
declared animations happened since it was aimed. So a press allows for what a free animation covers,
uncovers and clips, but not for any other change of size, or for an element that comes or goes.

`audit(recording, Options { … })` changes these:

| Option | Default | Meaning |
|-|-|-|
| `tolerance` | 0 px | A jump this small is ignored. Use 1 if you rounded the positions |
| `response_time` | 500 ms | A shift this soon after an input is a response |
| `episode_gap` | 1000 ms | A pause this long ends an episode |
| `episode_limit` | 5000 ms | An episode is shorter than this |
| `flash_limit` | 250 ms | What's there, or missing, for no longer than this has flashed |
| `reaction_time` | 300 ms | A press is aimed at what was on the screen this long before |

## What's proved, and what's tested

Proved, for every call that returns:
- An area is exactly the number of the screen's pixels that are in at least one of the disturbed
  boxes. Choosing and clipping those boxes is only tested.
- A movement is a jump exactly when it's outside the expected range by more than the tolerance,
  unless the element stayed still on the screen or in a parent that didn't jump. Working out that
  range from the scrolling and animations is only tested, and so are free animations.
- A child that moves exactly as far as its parent has no jump of its own, and only an element with a
  jump of its own is blamed as `moved`. Matching elements between frames is only tested.
- Grouping into episodes loses, repeats and reorders no shift. Where an episode ends is only tested.

Everything else is only tested: causes, flashes, presses, responses, scores and refusals. The tests
include simulated pages with known pushes, whose pixels are counted one by one, pages whose every
pixel is pressed and compared with a copy that got only the declared changes, and arbitrary
recordings. A number's range is checked at run time, as it's stored or read from JSON: coordinates
and sizes may reach a billion pixels, and times 2^53.

A recording of 600 frames of 2,000 elements that scroll or unfold takes about 0.1 s. One of 300
frames in which all 2,000 jump every time takes about 1 s.
