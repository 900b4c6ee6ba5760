# stability

A Stet package that audits a recording of a screen. You give it timed frames of boxes, with the
scrolling, inputs and animations that went with them. It reports unexpected jumps, grouped into
episodes and traced to their likely causes, brief flashes, and presses that probably hit the wrong
element.

Its main rules on shifts, areas and waivers are proved. Finding flashes and wrong presses, and
choosing which change to blame, are only tested. [The details](#whats-proved-and-whats-tested) are
below, after [the limits](#limits).

Add it to a project with `stet add PATH_TO_THIS_FOLDER ui/stability`, and then call `audit`:

```stet
import ui/stability { Element, Frame, Input, Point, Recording, Rect, Viewport, audit }

fn main() {
  banner = Element { id: "banner", rect: Rect(0, 0, 400, 60) }
  buy = Element { id: "buy", rect: Rect(0, 0, 400, 40), is_pressable: true }
  report = audit(Recording {
    viewport: Viewport { width: 400, height: 800 },
    frames: [
      Frame { at: 0, elements: [buy] },
      Frame { at: 900, elements: [banner, Element { ..buy, rect: Rect(0, 60, 400, 40) }] },
    ],
    inputs: [Input { at: 1000, press: Point { x: 200, y: 20 } }],
  })

  Console.print("{report}")
}
```
```text
900 ms: 1 shift disturbed 32000 px, score 0.0075
  cause: banner inserted (60 px)
1000 ms: a press meant for buy hit nothing (moved)
```

## Auditing a recording in JSON

demo/main.stet is a command that's built on the package. It audits a recording such as
demo/recordings/page.json, in which an advert fills its slot and pushes the text down:

```json
{
  "viewport": {"width": 400, "height": 800},
  "frames": [
    {"at": 0, "elements": [
      {"id": "slot", "rect": {"x": 0, "y": 100, "width": 400, "height": 0}},
      {"id": "text", "rect": {"x": 0, "y": 100, "width": 400, "height": 100}}
    ]},
    {"at": 900, "elements": [
      {"id": "slot", "rect": {"x": 0, "y": 100, "width": 400, "height": 90}},
      {"id": "ad-7f", "rect": {"x": 0, "y": 100, "width": 400, "height": 90}, "parent": "slot"},
      {"id": "text", "rect": {"x": 0, "y": 190, "width": 400, "height": 100}}
    ]}
  ]
}
```

Run these from this folder:

```sh
stet build demo/main.stet -o tmp/demo
tmp/demo demo/recordings/page.json
```
```text
900 ms: 1 shift disturbed 76000 px, score 0.0267
  cause: ad-7f inserted (90 px)
```

The demo exits with 1 unless the screen is stable. With no file, it audits a made-up shop page. An
audit takes one file, and exits with 2 if it's given more.

## What you supply

Times are whole milliseconds, and positions are whole pixels from the screen's top left corner.
Fields in brackets are optional.

| Type | Fields |
|-|-|
| `Recording` | `viewport` (`width`, `height`), `frames` in order of time, [`inputs`], [`animations`] |
| `Frame` | `at`, `elements`, [`scroll`] (`x`, `y`) for the page's scroll position |
| `Element` | `id`, `rect` (`x`, `y`, `width`, `height`), [`parent`], [`placement`]: `in_flow`, `sticky` or `fixed`, [`is_pressable`], [`clips`], [`scroll`] for its own contents |
| `Input` | `at`, [`press`] (`x`, `y`), which a key doesn't have |
| `Animation` | `element`, `start`, `end`, [`dx`], [`dy`], [`pace`] |

List a frame's elements from back to front, each parent before its children, and leave out what's
hidden. **Also leave out a see-through layer that takes no presses,** such as an empty container for
toasts with `pointer-events: none`. A `rect` is where the box is on the screen after scrolling, as
`getBoundingClientRect` gives it. A scrolling container should also set `clips`. To audit a page
load, begin with an empty frame.

An animation moves its element inside its parent, and takes its descendants along. Its `pace` is one
of these:
- `eased`, the default, covers its distance at any speed, but never backward or past the end.
- `steady` keeps one speed.
- `free` lets the element and its descendants go anywhere and take any size, for a shake, a zoom or
  an accordion.

An eased or steady animation excuses its distance, and one frame's allowance for rounding. Small
moves beyond that add up while it runs, and are a jump once their sum passes that allowance.

A wrapper's box needn't go with its contents. A windowed list moves one to its first row, and one
with `display: contents` has no box of its own. So this rule applies along each axis, to within the
tolerance:
- It's about a parent in the flow that either stays still through a scroll, or spans the view in
  both frames. To span it is to reach both ends of the screen, or of what its ancestors' clipping
  leaves of that.
- Look at its children in view and in the flow. If one did only what the scrolling around it says,
  and none went along with the parent, then the parent hasn't jumped. Its contents are measured
  against that scrolling, for shifts, flashes and presses alike.
- Any other parent's jump counts, and its contents are measured against its box.

`audit` fails with an `InvalidRecording` if frames are out of order, an id is repeated in a frame, a
parent isn't listed before its child, or an animation ends before it starts. It fails with a
`DuplicateWaiver` if two waivers name the same element.

## What you get

A `Report` prints as above, and can be written as JSON. In a test, check `report.is_stable()`, or
set a budget for `report.worst_score()`.

| Field | What's in it |
|-|-|
| `episodes` | Runs of unexpected `shifts`, each with its `start`, `end`, `area`, `score` and `causes`. A shift is one frame's `jumps`, with its own `area`, `score` and `causes` |
| `responses` | The shifts that came just after an input, which don't count against the screen |
| `flashes` | Elements that briefly `appeared` or `vanished` |
| `wrong_presses` | Presses with the element that was `intended`, the one that was `hit`, and a `reason` |
| `waived_shifts`, `waived_flashes` | What was waived, in full. These don't count against the screen either |
| `waivers` | Each `waiver` in the order given, with the `distance` and `flashes` that it used |

A shift's `area` is the visible pixels that its elements cover, or would have covered if they hadn't
jumped. Its `score` is that area's share of the screen, times the longest jump's share of the
screen's longer side. A cause is an element that was `inserted`, `removed` or `resized` beside what
jumped, or else one that `moved` by itself. Causes are inferred from the boxes, so they're likely
and not certain.

A wrong press's `intended` is what would have been at its point, had only the scrolling and the
declared animations happened since it was aimed. So a press allows for what a free animation covers,
uncovers and clips, for a wrapper that spans the view, and for what changes size above a screen
that the browser keeps in place. It doesn't allow for any other change of size, or for an element
that comes or goes.

The exception is an element that's wholly out of view in the frame that adds it, as a windowed
list's rows are. It's expected from then on, as if it had been there when the press was aimed, and
its later undeclared changes count like any other's. It never excuses a press that missed an element
which jumped in view.

`audit(recording, Options { … })` changes these:

| Option | Default | Meaning |
|-|-|-|
| `tolerance` | 0 px | A jump or a change of size this small is ignored, unless such jumps add up during an animation. Use 1 if you rounded the positions, or 2 if a container may then scroll while it moves |
| `response_time` | 500 ms | A shift this soon after an input is a response |
| `episode_gap` | 1000 ms | A pause this long ends an episode |
| `episode_limit` | 5000 ms | An episode is shorter than this |
| `flash_limit` | 250 ms | What's there, or missing, for no longer than this has flashed |
| `reaction_time` | 300 ms | A press is aimed at what was on the screen this long before |
| `waivers` | none | Known problems, which don't count |

## Waiving known problems

List the problems that you can't fix yet, and the audit fails only on the others. A `Waiver` has an
`element`, and may have a `distance` in pixels and a number of `flashes`. Both are 0 by default, and
are totals for one whole recording. A `List<Waiver>` can be read and written as JSON.

These steps use the demo as it was built above, and the recordings in demo/recordings/.

1. Name the boxes whose contents get new ids on each load, such as an advert's slot. If there are
   none, skip this and the `--waivers` in the next step.
   ```sh
   echo '[{"element": "slot"}]' > tmp/known.json
   ```
2. Record several loads, fast and slow, since no two are alike. Draft the list from all of them,
   read it and keep it with your tests.
   ```sh
   tmp/demo demo/recordings/load-*.json --waivers tmp/known.json --draft tmp/known.json
   ```
   If a file can't be read or is refused, the demo names it, exits with 1 and saves nothing. It does
   the same unless the file after `--draft` is new, has no bytes or already reads as a list of
   waivers. Drafting with no recording is a usage error, and exits with 2.
3. Audit each new recording with it.
   ```sh
   tmp/demo demo/recordings/page.json --waivers tmp/known.json
   ```
   ```text
   stable
   waiver slot: 90 of 250 px, 0 of 0 flashes
   ```
4. As problems get fixed, lower or remove the waivers that no load uses in full. Drafting again does
   that too, but it also waives whatever is new.

In code, you draft with `waivers = draft_waivers_for_all(recordings, options)`, and audit with
`audit(recording, Options { ..options, waivers })`. `draft_waivers(recording, options)` drafts from
just one recording.

### How waivers are used and drafted

- **A waiver covers its element and everything inside it.** A cause or a flash goes to its element's
  own waiver, or else its nearest ancestor's, and never on to another when that one is short.
  Ancestors are those in the last frame that lists the element, up to the shift or the flash's end.
  A waiver may name an element that's in no frame.
- **Each cause costs its distance,** but no more than its shift's longest jump along either axis. If
  the costs add up to less than that jump, the first cause pays the rest too.
- **A shift is waived whole or not at all,** in order of time. Each of its causes needs a waiver
  with enough left for all that the shift costs it. Otherwise it counts, and uses nothing. Episodes
  are made from the shifts that count.
- **A flash is waived if its waiver has one left,** in the order that they start.
- **A response uses nothing, and a wrong press is never waived.**
- **A draft** takes the ids of the options' waivers, whatever their limits, and adds the element of
  each cause or flash that those don't cover, leaving responses aside. Each gets exactly what it
  would use if all had no limit. Those that would use nothing are dropped, and the rest are sorted
  by id. It refuses what an audit refuses.
- **A draft from several** adds the missing ids of all of them first. Each waiver then gets the most
  pixels that any one recording would use, and the most flashes, which may be another's. They're
  never added up. The viewports may differ, and no recordings give an empty list.
- **A draft from several gives no list if any is refused.** A `DuplicateWaiver` comes first, even
  with no recordings. Otherwise it fails with a `RefusedRecording` for the first one that
  contradicts itself. That has its `number`, counting from 1, and the `InvalidRecording` as its
  `reason`, and prints as
  `recording 2: the frame at 900 ms lists text twice`.

## Limits

The audit sees only boxes, so it can't tell apart two things that leave the same boxes behind. Three
things matter most. Leave out see-through layers, or they hide wrong presses. Declare animations no
longer or freer than they are, since they excuse whatever they could have done. And keep waivers
tight, since they go by causes that are only likely. tests/limits.tests has a case of each limit.

### Layers and wrappers
- **A see-through layer in front hides every wrong press under it,** since it's taken to get them.
  Leave out any layer that takes no presses.
- **Boxes can't always tell a wrapper from something that's seen.** If a background that spans the
  view jumps and leaves its children behind, that's missed. And a real wrapper can still give a
  shift or a wrong press if it moves without spanning the view, or if a child in view goes along
  with it. So it can if no child in view does only what the scrolling says, as when all its rows are
  new, an ancestor slides, or the browser keeps the screen in place.

### Scrolling and sticking
- **A person's scroll in the same frame as the browser's own gives a shift.** A scroll that keeps
  the screen in place is recognized by what stays still. If nothing does, all that's in view is said
  to jump.
- **A box that collapses above the screen during its own slide or zoom** isn't taken to have been
  made up for by the browser's scroll, so it or its contents can be expected in view.
- **A push on a sticky box can pass for sticking,** up to what its ancestors have left of the
  scrolling. That goes for a scroll that it couldn't stick against, such as the page's around a
  panel that clips, and for the browser's own.

### Animations
- **A change that a running animation could itself have made is the animation's,** so it's no shift
  and makes no press wrong. That covers any move or resize inside a free animation, and a push that
  stays within what an eased one has left. It doesn't cover an ancestor's jump.
- **An eased animation may end short,** since interrupted ones are common. If a slide of 100 px ends
  after 40 because of a push of 60 the other way, there's no shift and no wrong press.
- **A push along an eased slide makes shifts of the rest of that slide,** blamed on what slides.
- **An eased animation isn't used up where it can't be seen to go:** while its element is missing or
  free, or stays still during a scroll that no sibling goes with.
- **Small moves don't add up outside an element's own eased or steady animations, or down a tree.**
  With a tolerance of 1, a creep of 1 px a frame is never a shift there, and nor is a jump of 30 px
  that's made of 1 px in each of 30 nested boxes.

### Flashes
- **What's declared to spin never flashes,** if its animation covers its coming and its going.
- **What loads as its parent slides off the screen can be called a flash,** if both are dropped just
  as they get there.

### Inputs and presses
- **Any key or press excuses any shift** for the `response_time`, so steady typing hides them all.
- **A missing element keeps its last size,** and goes along with its parent, the scrolling and its
  own slides, as NOTES.md describes. So a good press can be called wrong on an element that blinks
  while it's eased, free or stuck. A stuck one that goes for good during a scroll is taken to have
  scrolled away, which can hide a flash, or a press that was meant for it.
- **A row that's added out of view can cover a target that jumped in view,** though the target is
  still under the press. The press is good if the row is inside that target, as in a feed, and
  otherwise it's wrong, as `covered`.
- **A jump that nobody could see can make a press wrong,** like any undeclared change. If a row
  that's added out of view pushes another down, a press on the new row is good, but one on the
  pushed row can be wrong once that scrolls in.

### Causes
- **Rounding can be blamed,** as a resize within the tolerance, and that can defeat a waiver.
- **Rows whose push the browser has already undone can be blamed** for a jump below them.
- **A sticky box that its container's growth releases is blamed itself,** and not what grew.

### Waivers
- **A waiver relies on causes, which are only likely.** A new jump that's blamed on a waived element
  is waived while that has pixels left, so keep the limits tight. A known one that's blamed on
  something else isn't waived.
- **A waiver can hide a new jump along the other axis,** if it has the pixels to spare.
- **A draft has no margin.** A later load fails if it needs more than any that was drafted from.

## What's proved, and what's tested

In short, these are proved for every recording and all options, in calls that don't panic:
- A recording is refused exactly when it contradicts itself, or its waivers name an element twice.
- A move that scrolling or a declared animation explains is never a shift, and an unexplained jump
  that ends in view is reported. Each has harder cases that are only tested, listed below.
- An area counts each disturbed pixel once.
- Every shift names a cause that really happened, and none moved just as far as its parent.
- Each shift is listed once. Waivers lose nothing, and are never overdrawn.
- No press is called wrong unless something undeclared happened after it was aimed.

These are only tested:
- Wrong presses and flashes are found, and scores are right.
- The right change gets the blame, and the right waiver pays for it.
- A drafted list is just enough for its recordings.
- A change above a screen that's kept in place neither hides nor invents a finding.

The rest of this section says exactly where each proof stops. The claims are about `audit` itself,
unless they name something else, and what they say of shifts goes for responses and waived shifts
too. They're in stability.stet and proved.stet, and the terms that they use are in src/terms/.
`stet prove` checks them, and `stet test --scripts` runs the tests.

### Refusals
**Proved.** A recording is refused exactly when it has one of the four faults above, or its waivers
name an element twice, and the reason given is true. A refusal comes with no report. The same is
proved of `draft_waivers` and `draft_waivers_for_all`. The last is also proved to refuse the waivers
first, and otherwise to give the number of the first recording at fault.

### Explained moves
**Proved.** An explained move is never a shift. Along each axis, a move is explained if scrolling,
sticking, being fixed and the declared animations account for it, to within the tolerance. An
animation explains a move inside the parent, never the parent's jump. Sticking explains only what
the box's ancestors have left of the scrolling. A wrapper's own move is never a shift, and its
children are explained by the scrolling, unless they go along with it.

**Only tested.** The proof leaves out these cases:
- a move that needs rounding to fit an eased or steady animation, its own or an ancestor's
- eased animations that overlap, or whose element is sticky or fixed
- a move inside a parent that's new
- an animated move while the browser scrolls to keep the screen in place
- sticking against what scrolls around a parent that's fixed or free, or whose own parent's move
  isn't proved to be explained
- the start of a box that changed size above a screen that's kept in place

### Unexplained jumps
**Proved.** An unexplained jump that ends in view is reported, unless it's a wrapper's own. That's a
move which misses all of those explanations by more than the tolerance, inside a parent whose move
is proved to be explained. Staying still, on the screen or in the parent, is no jump. A descendant
in the flow that the jump carries is reported too, if it ends in view and does only what's declared.

**Only tested.** The proof leaves out these:
- a jump that ends out of view, and the size of any jump
- a jump inside a parent that's new, has jumped or needed rounding
- that an animation excuses its distance only once, and that small moves add up. The proof allows an
  eased one its whole distance in every frame
- a jump that looks like the element's animation, while something stays still through a scroll in
  its parent, or beside a parent that changed size
- a jump of a box that starts out of view in both frames and changes size, while something in or
  around it stays still through a scroll
- that a scroll is undone only once, past an ancestor that's fixed or new, or that isn't proved to
  be explained. The proof also lets each ancestor add the tolerance, and an eased one's sticking
  pass for its slide

### Areas
**Proved.** A shift's area is exactly the number of pixels in which its elements show, or would have
shown at their earlier sizes without their reported jumps, after clipping. An episode's area counts
each of its shifts' pixels once.

**Only tested.** The proof doesn't say where an ancestor that's gone would have clipped them. Nor
does it fix the end of a box that changes size along an axis, if that box spans the view in both
frames, or starts out of view in either while something around it scrolls. It lets that end go with
the start, stay where it was, or be where it is.

### Causes
**Proved.** Every shift and every episode names a cause, and an episode names just those of its
shifts. Each cause really was inserted, removed, resized or moved in its shift's frame, and none
only moved exactly as far as its parent.

**Only tested.** The proof doesn't say which of the changes gets the blame, or what its distance is.
Nor does it cover sparing a carried child whose parent is new, or that also scrolled, slid or stuck
inside its parent.

### Episodes
**Proved.** A shift is listed once: as a response if it comes just after an input, and otherwise as
waived or in one episode. An episode ends exactly where `episode_gap` or `episode_limit` says.

### Waivers
**Proved.** Each shift and flash of an audit without waivers is listed exactly once with them,
unchanged, and the responses and wrong presses are the same. No waiver is overdrawn. The waived
shifts' longest jumps add up to no more than the pixels used, and the flashes used are as many as
were waived. A flash, and each cause of a shift, needs a waiver on its element or an ancestor to be
waived.

**Only tested.** The proof doesn't say which waiver pays or how much, or that all that can be paid
for is waived.

### Drafts
**Proved.** Drafting from a list of one recording gives exactly what `draft_waivers` does, and from
an empty list gives no waivers. The step that combines the recordings' needs gives each limit the
highest of them. The demo changes no file but by a save that follows its check of that file.

**Only tested.** Finding the ids and those needs isn't proved. So it's only tested that a draft
leaves its recordings no episode or flash, that no limit is higher than one of them needs, and that
neither their order nor a repeat changes it. What the demo's check accepts, and that a draft which
fails changes nothing, are only tested too.

### Presses
**Proved.** A press is only called wrong if, between its being aimed and its landing, some element
did one of these things. That can be any element, even one that's out of view or far from the press.
- It came or went, or changed its order, parent, placement, clipping or pressability.
- It changed size beyond the tolerance, outside a free animation.
- It made a move that isn't proved to be explained, as above.

That a wrong press is reported isn't proved of `audit`. Only these steps toward it are:
- An animation doesn't hide an ancestor's jump. An element in the flow that moves beyond the
  tolerance, and does only what's declared, is at least as far from its expected place as its parent
  is. That leaves out a parent that's new or a wrapper, and a box whose own move is let off.
- A change of size beyond the tolerance is only expected under a free animation, or of a box whose
  end the proof on areas doesn't fix.
- The boxes that a press expects get just the expected moves and growth, while their elements are
  listed.
- If those boxes give a press a target and it reaches something else, it's judged wrong. That leaves
  out a press during which something was added out of view.

**Only tested.** It's only tested that each press is judged, against the right frames, that a wrong
one gets into the report, and that the undeclared change is what sent it wrong. So are a press's
`reason`, a press where nothing was pressable, one on an element that's missing, and all that's said
above of an element that's added out of view.

### Flashes, scores and expected places
**Only tested.** Nothing is proved of finding flashes, or of scores. The audit moves a box as the
scrolling and animations say, and where it "would have been" isn't proved to match what a person
saw. That a change above a screen that's kept in place neither hides nor invents a finding is only
tested, and so is what a wrapper does to flashes and presses.

### The generated tests
Each file in tests/ is named for its subject. These ones generate their cases, in whole or in part:

| Tests | What they generate |
|-|-|
| tests/shifts_generated_one_push.tests | One push on a page that scrolls, sticks, slides and zooms over several frames, with or without rounding errors |
| tests/presses_generated.tests | Presses all over every frame of such a page, compared with a copy that got only the declared changes, or that always had a box which was added out of view |
| tests/kept_in_place.tests | A scroll that keeps such a page in place, compared with the page that didn't need one |
| tests/kept_in_place_resizing.tests | Nested boxes that change size above the screen, compared with the screen that had no such change |
| tests/wrappers.tests | Windowed lists that are flung, compared with the same rows without their wrapper |
| tests/sticking.tests | Lines of sticky, fixed and scrolling boxes, the last of which is pushed |
| tests/animations_used_up.tests | Long runs of small moves against animations, slides that scrolls hide, and slow animations that are rounded from fractions |
| tests/shifts_generated_many_pushes.tests | Several pushes at once, whose pixels are counted one by one |
| tests/causes_generated.tests | Laid-out columns and rows, in which the changes that pushed something are known |
| tests/flashes_generated.tests | Boxes that come and go, compared with a plain model of flashes |
| tests/any_recording.tests | Any recording at all |
| tests/waivers_generated.tests | Such recordings with waivers, and drafts from one or several of them, compared with a plain model |

## Sizes and speed

A number's range is checked at run time, as it's stored or read from JSON: coordinates and sizes may
reach a billion pixels, and times 2^53. A waiver's limits can't be negative.

A recording of 600 frames of 2,000 elements that scroll or unfold takes about 0.15 s, or 0.3 s if
each has a slide of its own. A windowed list of that size with 1,000 presses takes about 1 s, and so
do 300 frames in which all 2,000 jump every time, if they're small. Drafting or waiving
600,000 flashes takes about 0.5 s. A draft from several takes about as long as drafting from each in
turn, with all of them in memory at once. Three things cost more:
- Many wide boxes that jump with no edges in line. If those 2,000 are half the screen wide, that
  recording takes over 20 s.
- Siblings in view that all change size and jump, since each is compared with each. 20,000 of them
  take 0.5 s in a frame.
- Many animations of one element, since each is looked at in every frame. 40,000 over as many
  frames take 7 s.

## Finding your way in the code

src/survey.stet goes through a recording one step at a time, where a step is a frame and the one
before it. These modules in src/ do the work, in this order:

| Modules | What they do |
|-|-|
| scene, step | Look up a frame's ids and clipping, and match its elements with the last frame's |
| scrolling, wrappers, kept | Work out the scrolling, the wrappers, and what the browser kept in place |
| judging, moves, surroundings | Go down the tree, and split each move into what was expected and a jump |
| carrying | Move boxes to where they would be if nothing had jumped |
| shifts, causes, flashes, presses | Turn all that into findings |
| ledger, episodes, drafting | Waive and group the findings, or draft waivers for them |
