# Reviews

## 2027-01-09, of 9dfcafd

Three bugs. In each, something changes above the screen and the browser scrolls to keep the screen
in place.

**Tried, with no fault found:**
- 16,000 generated pages that only scroll and slide as declared, exact or rounded from fractions,
  with presses. All were stable. In 6,000 with one push, no other frame had a shift and no other
  element was blamed for moving, leaving aside pushes along an eased slide (see below).
- 3,000 drafts from up to four arbitrary recordings, with the largest coordinates and times. Each
  list cleared its recordings, had no limit to spare, and survived reordering, a repeat and a redraft.
- The demo with files that are cut short, missing, not UTF-8, linked or piped from itself.
- 200,000 frames, 50,000 nested boxes, and 500 presses on a windowed list: under 1 s each.

### Bugs

The viewport is 400 by 800, the options are the defaults, and a box is (x, y, width, height). Each
was run as a JSON file through the demo.

**1. As older rows load above a feed that clips, what happens low on the screen is missed.**

| Element | 0 ms, page scroll y = 100 | 900 ms, page scroll y = 600 |
|-|-|-|
| `feed`, with `clips` | (0, -100, 400, 1000) | (0, -600, 400, 1500) |
| `older`, in `feed` | not listed | (0, -600, 400, 500) |
| `story`, in `feed` | (0, -100, 400, 600) | the same |
| `buy`, in `feed`, pressable | (0, 750, 400, 40) | (0, 810, 400, 40) |

There's a press at (200, 770) at 1000 ms.

- Right: a shift of 16,000 px, and "a press meant for buy hit nothing (moved)". `buy` was in full
  view and jumped off the screen, and a visible jump is never missed, even in a scroll (NOTES.md,
  rule 2). `feed` covers the whole screen in both frames, so it hides nothing. Without `clips`, or
  without the older rows and their scroll, the audit reports both.
- Got: `stable`, and exit code 0.

These variants go wrong too. Each gets the right answer without `clips`.

| Change to the input | Right | Got |
|-|-|-|
| `buy` goes from y = 600 to 660, and the press is at (200, 620) | 32,000 px (rule 3), and a wrong press | 16,000 px, and no wrong press |
| `buy` stays at y = 750, and a fixed, pressable `popup` comes in front at 900 ms, at (0, 700, 400, 100) | meant for `buy`, hit `popup` (covered) | `stable` |
| No `buy` or press. A frame at 800 ms is the first one plus `spin` in `feed`, at (180, 600, 40, 40) | `spin` appeared for 100 ms | `stable` |
| `buy` stays at y = 750, and a fixed, pressable `backdrop` at (0, 0, 400, 800) is listed first in both frames | `stable`, since rows were only added out of view (rule 11) | meant for `backdrop`, hit `buy` (covered) |

**2. Two adverts that collapse above the screen give a large shift, though nothing on it changes.**

| Element | 0 ms, page scroll y = 600 | 900 ms, page scroll y = 100 |
|-|-|-|
| `top` | (0, -600, 400, 600) | (0, -100, 400, 100) |
| `ad1`, in `top` | (0, -600, 400, 250) | (0, -100, 400, 0) |
| `nav`, in `top` | (0, -350, 400, 100) | (0, -100, 400, 100) |
| `ad2`, in `top` | (0, -250, 400, 250) | (0, 0, 400, 0) |
| `story` | (0, 0, 400, 2000) | the same |

- Right: `stable`. Both frames show only `story`, in the same place, and the spec measures the
  visible area disturbed. The same boxes without `top` around them are `stable`.
- Got: `900 ms: 1 shift disturbed 140000 px, score 0.1367`, and exit code 1. Its jumps are `nav` and
  `ad2`, which have no pixel on the screen in either frame.

**3. A good press is said to be meant for an advert that was never on the screen.**

| Element | 0 ms, page scroll y = 300 | 900 ms, page scroll y = 50 |
|-|-|-|
| `buy`, pressable | (0, 100, 200, 40) | the same |
| `ad`, pressable | (0, -300, 400, 250) | (0, -50, 400, 0) |

There's a press at (100, 120) at 1000 ms.

- Right: `stable`. Both frames show only `buy`, in the same place, and the press hit it. README.md's
  limit on unseen jumps is about one that changes what later scrolls in, and here nothing does.
- Got: `1000 ms: a press meant for ad hit buy (removed)`, and exit code 1. With `ad` listed first, a
  press beside `buy` at (300, 120) gives `meant for ad hit nothing (removed)`.

### For the owner to decide

Each of these was seen, and looks deliberate or follows from a stated limit.

1. **`--draft` can destroy a file, with exit code 0 and no message.** `demo --draft a1.json a2.json`,
   as from a glob with the list's name forgotten, replaces the recording a1.json. And
   `demo --waivers known.json --draft known.json`, with the recordings forgotten, replaces the list
   with the sample page's `banner`, `photo` and `spinner`. Should these be refused?
2. **A waiver can hide a new jump along the other axis.** `slot` grows by 50 px and pushes `text` and
   `buy` down, while `buy` also jumps 200 px sideways. With `slot` waived for 250 px it's `stable`,
   and `slot` pays 200. A list that's drafted from several loads often has that much to spare.
3. **A push along an eased slide makes shifts of the rest of the slide.** `card` is declared to slide
   100 px, and goes 20 px a frame. A banner pushes it 200 px in the second frame. That gives four
   shifts, and the last three are blamed on `card`, so waiving `banner` doesn't clear it.
4. **Rows whose push the browser has already undone can take the blame.** In bug 1 without `clips`,
   the only cause of `buy`'s jump is `older`, though `story` lies between them and stayed still.
5. **A person's scroll in the same frame as the browser's gives a false shift.** Loading 300 px above
   while scrolling up by 10 is a jump of 300 px. That's how a chat's history usually loads.
6. **Any key excuses any shift for 500 ms.** A banner that pushes the page 400 ms after a key is
   `stable`, so a recording of steady typing can't fail on a shift.
7. **A press on a stuck bar that goes during a scroll isn't listed,** though it hit nothing.
