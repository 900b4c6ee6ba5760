# Reviews

## 2027-01-09, of 94fc70e

Three more bugs, none of which needs the browser's own scroll. I left the cases of the review below
alone, and the code hasn't changed since.

**Tried, with no fault found:**
- 12,000 generated pages laid out by a browser's rules, with sticky, fixed and scrolling boxes inside
  each other. With only scrolling, and 20 presses each, all were stable. I then grew one box in each
  during the scroll. Every jump that ended in view and was missed had stayed still on the screen, or
  was of a sticky box or inside one. One page got a false jump, on a sticky box inside another.
- The package from another project, by `stet add`, with its reports written as JSON.
- Drafting and auditing with ids that are empty, or have quotes, selectors, newlines or emoji. JSON
  with nulls, fractions or a byte order mark, and a viewport of no size.
- A table of 13,000 boxes whose columns keep changing, a growing feed with presses (135 MB), a chart
  of 1,900 jumping bars and 20,000 nested flashes: 2 s or less each.

### Bugs

The viewport is 400 by 800, the options are the defaults, and a box is (x, y, width, height). Each
was run as a JSON file through the demo.

**1. A plain scroll gives a shift and a wrong press, if the contents' wrapper stays where it was.**

This is a windowed list that moves one wrapper down to its first row, scrolled by exactly one row.

| Element | 0 ms, page scroll y = 1000 | 900 ms, page scroll y = 1100 |
|-|-|-|
| `page` | (0, -1000, 400, 9000) | (0, -1100, 400, 9000) |
| `rows`, in `page` | (0, -100, 400, 1000) | the same |
| `rN`, in `rows`, pressable | `r9` to `r18`, at (0, 100 N - 1000, 400, 100) | `r10` to `r19`, at (0, 100 N - 1100, 400, 100) |

There's a press at (200, 450) at 1000 ms.

- Right: `stable`. Every row moved by exactly the scroll, as `page` did, and rows only came and went
  out of view. Movement that scrolling fully explains never counts as a shift (SPEC.md, and rules 1
  and 11 in NOTES.md). The same rows directly in `page` are `stable`.
- Got: `1 shift disturbed 320000 px, score 0.1250`, in which `r10` to `r17` each jump by -100, and
  `a press meant for r14 hit r15 (moved)`. The exit code is 1.

A wrapper with `display: contents` does the same in a scroll of the page, since
`getBoundingClientRect` gives it (0, 0, 0, 0) in every frame. Let that be `app`, with a pressable
child `buy` at (0, 300, 400, 40). Outside it is `footer`, at (0, 600, 400, 100). At 900 ms the page
has scrolled by 100, and `buy` and `footer` are 100 px higher. There's a press at (200, 220) at
1000 ms. That should be `stable`, and gives `buy moved (100 px)` and
`a press meant for nothing hit buy (intruded)`.

**2. A sticky box inside a stuck one can jump against the scroll, and nothing is reported.**

| Element | 0 ms, page scroll y = 500 | 900 ms, page scroll y = 700 |
|-|-|-|
| `story` | (100, -500, 300, 3000) | (100, -700, 300, 3000) |
| `side`, sticky | (0, 0, 100, 800) | the same |
| `ad`, in `side`, pressable | not listed | (0, 0, 100, 150) |
| `toc`, in `side`, sticky, pressable | (0, 0, 100, 40) | (0, 150, 100, 40) |

There's a press at (50, 20) at 1000 ms.

- Right: a shift of 8,000 px caused by `ad`, and "a press meant for toc hit ad (moved)". The scroll
  moves things up, and sticking can only stop that. Neither can take `toc` 150 px down the screen,
  and a visible jump is never missed, even in a scroll (rule 2). The audit reports both if `side` is
  fixed, if `toc` is in the flow, or if nothing scrolls.
- Got: `stable`, and exit code 0.

**3. What leaves the screen by a declared slide is called a flash, if it's dropped as it gets there.**

`slide` has a steady animation from 0 to 200 ms, with dx = -400. Its picture loads on the way out.

| Element | 0 ms | 100 ms | 200 ms |
|-|-|-|-|
| `slide` | (0, 0, 400, 200) | (-200, 0, 400, 200) | not listed |
| `img`, in `slide` | not listed | (-200, 0, 400, 200) | not listed |

- Right: `stable`. A flash has to end in view, and a missing element follows its own steady
  animations (both in NOTES.md), so `img` is off the screen at 200 ms. It's `stable` if both are
  listed there and dropped at 216 ms, or if the animation is that of a track around `slide`.
- Got: `100 ms: img appeared for 100 ms`, and exit code 1. An eased slide gives the same.

### For the owner to decide

Each of these was seen, and looks deliberate or follows from a stated rule.

1. **A see-through layer in front hides every wrong press.** A popup that covers `buy` just before a
   press is reported. With an empty, fixed `toasts` at (0, 0, 400, 800) listed last, it's `stable`.
   Such layers usually have `pointer-events: none`, which a recording can't say, and README.md
   doesn't warn to leave them out.
2. **A wrapper's corner that's out of view can disturb the whole screen.** Scroll to 1110 in bug 1,
   so that `rows` is at y = -110 and each row again goes with the scroll. That gives 320,000 px and
   `rows moved (100 px)`. So mending bug 1 alone wouldn't let such a list pass.
3. **Rounding can be blamed, and defeat a waiver.** With a tolerance of 1, `banner` pushes `article`
   and `footer` by 60.4 px. Rounding their edges makes `article` and its child `para` 1 px taller.
   `para resized (1 px)` is then a cause, though it only moved with its parent, and `banner` 1000
   waives nothing. NOTES.md allows that, but README.md says that such a change of size is ignored.
4. **A sticky box is excused by a scroll that it can't stick against.** An insertion pushes the sticky
   heading of a clipping panel down by 150 px, as the page scrolls by 200 and the panel's contents
   don't. That's `stable`, and a press that missed the heading isn't listed. In a browser, it would
   only stick against the panel's own scroll.
5. **A spinner that's declared to spin never flashes.** It's shown for 80 ms with a free animation
   over that time, and the audit is `stable`, though a spin can't make a box come or go.
6. **A sticky box that its container's growth releases is blamed itself.** `feed` grows by 500 px, so
   the sticky `side` next to it comes down by 100 from the end of their parent. The only cause is
   `side moved`, and a waiver on `feed` doesn't cover it.

## 2027-01-09, of 9dfcafd

Three bugs. In each, something changes above the screen and the browser scrolls to keep the screen
in place.

**Tried, with no fault found:**
- 16,000 generated pages that only scroll and slide as declared, exact or rounded from fractions,
  with presses. All were stable. In 6,000 with one push, no other frame had a shift and no other
  element was blamed for moving, leaving aside pushes along an eased slide (see below).
- 3,000 drafts from up to four arbitrary recordings, with the largest coordinates and times. Each
  list cleared its recordings, had no limit to spare, and survived reordering, a repeat and a redraft.
- The demo with files that are cut short, missing, not UTF-8, linked or piped from itself.
- 200,000 frames, 50,000 nested boxes, and 500 presses on a windowed list: under 1 s each.

### Bugs

The viewport is 400 by 800, the options are the defaults, and a box is (x, y, width, height). Each
was run as a JSON file through the demo.

**1. As older rows load above a feed that clips, what happens low on the screen is missed.**

| Element | 0 ms, page scroll y = 100 | 900 ms, page scroll y = 600 |
|-|-|-|
| `feed`, with `clips` | (0, -100, 400, 1000) | (0, -600, 400, 1500) |
| `older`, in `feed` | not listed | (0, -600, 400, 500) |
| `story`, in `feed` | (0, -100, 400, 600) | the same |
| `buy`, in `feed`, pressable | (0, 750, 400, 40) | (0, 810, 400, 40) |

There's a press at (200, 770) at 1000 ms.

- Right: a shift of 16,000 px, and "a press meant for buy hit nothing (moved)". `buy` was in full
  view and jumped off the screen, and a visible jump is never missed, even in a scroll (NOTES.md,
  rule 2). `feed` covers the whole screen in both frames, so it hides nothing. Without `clips`, or
  without the older rows and their scroll, the audit reports both.
- Got: `stable`, and exit code 0.

These variants go wrong too. Each gets the right answer without `clips`.

| Change to the input | Right | Got |
|-|-|-|
| `buy` goes from y = 600 to 660, and the press is at (200, 620) | 32,000 px (rule 3), and a wrong press | 16,000 px, and no wrong press |
| `buy` stays at y = 750, and a fixed, pressable `popup` comes in front at 900 ms, at (0, 700, 400, 100) | meant for `buy`, hit `popup` (covered) | `stable` |
| No `buy` or press. A frame at 800 ms is the first one plus `spin` in `feed`, at (180, 600, 40, 40) | `spin` appeared for 100 ms | `stable` |
| `buy` stays at y = 750, and a fixed, pressable `backdrop` at (0, 0, 400, 800) is listed first in both frames | `stable`, since rows were only added out of view (rule 11) | meant for `backdrop`, hit `buy` (covered) |

**2. Two adverts that collapse above the screen give a large shift, though nothing on it changes.**

| Element | 0 ms, page scroll y = 600 | 900 ms, page scroll y = 100 |
|-|-|-|
| `top` | (0, -600, 400, 600) | (0, -100, 400, 100) |
| `ad1`, in `top` | (0, -600, 400, 250) | (0, -100, 400, 0) |
| `nav`, in `top` | (0, -350, 400, 100) | (0, -100, 400, 100) |
| `ad2`, in `top` | (0, -250, 400, 250) | (0, 0, 400, 0) |
| `story` | (0, 0, 400, 2000) | the same |

- Right: `stable`. Both frames show only `story`, in the same place, and the spec measures the
  visible area disturbed. The same boxes without `top` around them are `stable`.
- Got: `900 ms: 1 shift disturbed 140000 px, score 0.1367`, and exit code 1. Its jumps are `nav` and
  `ad2`, which have no pixel on the screen in either frame.

**3. A good press is said to be meant for an advert that was never on the screen.**

| Element | 0 ms, page scroll y = 300 | 900 ms, page scroll y = 50 |
|-|-|-|
| `buy`, pressable | (0, 100, 200, 40) | the same |
| `ad`, pressable | (0, -300, 400, 250) | (0, -50, 400, 0) |

There's a press at (100, 120) at 1000 ms.

- Right: `stable`. Both frames show only `buy`, in the same place, and the press hit it. README.md's
  limit on unseen jumps is about one that changes what later scrolls in, and here nothing does.
- Got: `1000 ms: a press meant for ad hit buy (removed)`, and exit code 1. With `ad` listed first, a
  press beside `buy` at (300, 120) gives `meant for ad hit nothing (removed)`.

### For the owner to decide

Each of these was seen, and looks deliberate or follows from a stated limit.

1. **`--draft` can destroy a file, with exit code 0 and no message.** `demo --draft a1.json a2.json`,
   as from a glob with the list's name forgotten, replaces the recording a1.json. And
   `demo --waivers known.json --draft known.json`, with the recordings forgotten, replaces the list
   with the sample page's `banner`, `photo` and `spinner`. Should these be refused?
2. **A waiver can hide a new jump along the other axis.** `slot` grows by 50 px and pushes `text` and
   `buy` down, while `buy` also jumps 200 px sideways. With `slot` waived for 250 px it's `stable`,
   and `slot` pays 200. A list that's drafted from several loads often has that much to spare.
3. **A push along an eased slide makes shifts of the rest of the slide.** `card` is declared to slide
   100 px, and goes 20 px a frame. A banner pushes it 200 px in the second frame. That gives four
   shifts, and the last three are blamed on `card`, so waiving `banner` doesn't clear it.
4. **Rows whose push the browser has already undone can take the blame.** In bug 1 without `clips`,
   the only cause of `buy`'s jump is `older`, though `story` lies between them and stayed still.
5. **A person's scroll in the same frame as the browser's gives a false shift.** Loading 300 px above
   while scrolling up by 10 is a jump of 300 px. That's how a chat's history usually loads.
6. **Any key excuses any shift for 500 ms.** A banner that pushes the page 400 ms after a key is
   `stable`, so a recording of steady typing can't fail on a shift.
7. **A press on a stuck bar that goes during a scroll isn't listed,** though it hit nothing.
