// Audits generated recordings with generated waivers, and drafts from one or several of them. Both
// are compared with a plain model that starts from the audit without any waivers.

import random
import stability {
  Options, Recording, Report, Shift, Waiver, WaiverUse, audit, draft_waivers, draft_waivers_for_all,
}
import ./support/edits { Edit, Name, Small, recording_of }

// A frame ends after every few edits, so that most recordings have several findings.
data Scenario {
  frames: List<(Edit, Edit, Edit?)>,
  limits: Map<Name, (Small, Small, Bool)>,
  is_tolerant: Bool,
}

fn Scenario.recording(self) -> Recording {
  var edits = List<Edit>()
  for (first, second, third) in @frames {
    edits.extend([first, second, third else Edit.next_frame(0), Edit.next_frame(0)])
  }

  recording_of(edits)
}

fn Scenario.options(self) -> Options {
  waivers = @limits.map((name, limits) => {
    Waiver { element: name.name, distance: limits.0 * limits.1, flashes: Int(limits.2) }
  })

  Options { tolerance: Int(@is_tolerant), response_time: 1, flash_limit: 900, waivers }
}

fn plain_audit(recording: Recording, options: Options) -> Report {
  audit(recording, Options { ..options, waivers: [] })
}

fn counted_shifts(report: Report) -> List<Shift> {
  report.episodes.flat_map(episode => episode.shifts)
}

fn longest_in(shift: Shift) -> Int {
  distances = shift.jumps.flat_map(jump => [jump.by.x, -jump.by.x, jump.by.y, -jump.by.y])
  distances.max() else panic("a shift has a jump")
}

// Returns the place in a list of the waiver that an element goes to.
fn place_of(id: Str, at: Int, waivers: [Waiver], recording: Recording) -> Int? {
  frame = recording.frames.last_where(frame => {
    frame.at <= at and frame.elements.any(element => element.id == id)
  }) else panic("a finding's element has been listed")

  var next: Text? = id
  while next is some(ancestor) {
    if waivers.find_where(waiver => waiver.element == ancestor) is some(place) { return place }
    next = frame.elements.first_where(element => element.id == ancestor)?.parent
  }

  none
}

// Returns the uses as they'd be after a shift, however far beyond their limits.
fn charged(take uses: List<WaiverUse>, shift: Shift, recording: Recording) -> List<WaiverUse>? {
  waivers = uses.map(used => used.waiver)
  longest = longest_in(shift)
  total = shift.causes.sum(cause => min(cause.distance, longest))
  for index, cause in shift.causes {
    place = try place_of(cause.element, shift.at, waivers, recording)
    uses[place].distance += min(cause.distance, longest)
    if index == 0 and total < longest { uses[place].distance += longest - total }
  }

  uses
}

// Returns just what's waived, and the uses.
fn modeled(plain: Report, waivers: [Waiver], recording: Recording) -> Report {
  var report = Report { waivers: waivers.map(waiver => WaiverUse { waiver }) }
  for shift in counted_shifts(plain) {
    after = charged(report.waivers, shift, recording) else continue
    if after.any(used => used.distance > used.waiver.distance) { continue }

    report.waivers = after
    report.waived_shifts.push(shift)
  }

  for flash in plain.flashes {
    place = place_of(flash.element, flash.end, waivers, recording) else continue
    if report.waivers[place].flashes >= waivers[place].flashes { continue }

    report.waivers[place].flashes += 1
    report.waived_flashes.push(flash)
  }

  report
}

test "what's waived, and what that uses, is as a plain model says" (scenario: Scenario) {
  (recording, options) = (scenario.recording(), scenario.options())
  Report { waived_shifts, waived_flashes, waivers, .. } = audit(recording, options)
  expect Report { waived_shifts, waived_flashes, waivers }
    == modeled(plain_audit(recording, options), options.waivers, recording)
}

test "waivers lose nothing" (scenario: Scenario) {
  (recording, options) = (scenario.recording(), scenario.options())
  (plain, report) = (plain_audit(recording, options), audit(recording, options))
  expect counted_shifts(report)
    == counted_shifts(plain).filter(shift => not report.waived_shifts.has(shift))
  expect report.waived_shifts
    == counted_shifts(plain).filter(shift => report.waived_shifts.has(shift))
  expect report.flashes == plain.flashes.filter(flash => not report.waived_flashes.has(flash))
  expect report.waived_flashes == plain.flashes.filter(flash => report.waived_flashes.has(flash))
  expect report.responses == plain.responses and report.wrong_presses == plain.wrong_presses
}

test "no waiver is overdrawn, and none lets off more than it used" (scenario: Scenario) {
  report = audit(scenario.recording(), scenario.options())
  for used in report.waivers {
    expect used.distance <= used.waiver.distance and used.flashes <= used.waiver.flashes
  }

  expect report.waived_shifts.sum(longest_in) <= report.waivers.sum(used => used.distance)
  expect report.waived_flashes.size == report.waivers.sum(used => used.flashes)
}

fn modeled_draft(recordings: [Recording], options: Options) -> List<Waiver> {
  var ids = options.waivers.map(waiver => waiver.element)
  for recording in recordings {
    plain = plain_audit(recording, options)
    named = counted_shifts(plain)
        .flat_map(shift => shift.causes.map(cause => (cause.element, shift.at)))
      + plain.flashes.map(flash => (flash.element, flash.end))

    for (id, at) in named {
      if place_of(id, at, options.waivers, recording) is none { ids.push_unique(id) }
    }
  }

  unlimited = ids.sorted().map(element => Waiver { element, distance: 1 << 60, flashes: 1 << 60 })
  uses = recordings.flat_map(recording => {
    modeled(plain_audit(recording, options), unlimited, recording).waivers
  })

  most_used(unlimited, uses).filter(waiver => waiver.distance + waiver.flashes > 0)
}

// Returns some waivers with each limit set to the most that's in any of their uses.
fn most_used(waivers: [Waiver], uses: [WaiverUse]) -> List<Waiver> {
  waivers.map(waiver => {
    own = uses.filter(used => used.waiver == waiver)
    Waiver {
      element: waiver.element,
      distance: own.map(used => used.distance).max() else 0,
      flashes: own.map(used => used.flashes).max() else 0,
    }
  })
}

test "a draft has what the given and the uncovered elements would use with no limit" (
  scenario: Scenario,
) {
  (recording, options) = (scenario.recording(), scenario.options())
  expect draft_waivers(recording, options) == modeled_draft([recording], options)
}

test "a recording's own draft leaves no episode or flash, and is used in full" (
  scenario: Scenario,
) {
  (recording, options) = (scenario.recording(), scenario.options())
  report = audit(recording, Options { ..options, waivers: draft_waivers(recording, options) })
  expect report.episodes == [] and report.flashes == []
  for used in report.waivers {
    expect used.distance == used.waiver.distance and used.flashes == used.waiver.flashes
  }
}

// Several recordings of the same few elements, with one set of options.
data Loads { first: Scenario, others: List<List<(Edit, Edit, Edit?)>> }

fn Loads.recordings(self) -> List<Recording> {
  [@first.recording()] + @others.map(frames => Scenario { ..@first, frames }.recording())
}

test "a draft from several has the most that any one would use with no limit" (loads: Loads) {
  (recordings, options) = (loads.recordings(), loads.first.options())
  expect draft_waivers_for_all(recordings, options) == modeled_draft(recordings, options)
}

test "a draft from several leaves none an episode or a flash, and one uses each limit in full" (
  loads: Loads,
) {
  (recordings, options) = (loads.recordings(), loads.first.options())
  waivers = draft_waivers_for_all(recordings, options)
  reports = recordings.map(recording => audit(recording, Options { ..options, waivers }))
  expect reports.all(report => report.episodes == [] and report.flashes == [])
  expect most_used(waivers, reports.flat_map(report => report.waivers)) == waivers
}

test "neither the order of the recordings nor a repeat changes a draft" (loads: Loads, seed: u64) {
  (recordings, options) = (loads.recordings(), loads.first.options())
  var rng = random.new(seed)
  var mixed = recordings + [recordings[rng.below(recordings.size)]]
  rng.shuffle(edit mixed)
  expect draft_waivers_for_all(mixed, options) == draft_waivers_for_all(recordings, options)
}

test "a draft from a list of just one recording is that recording's own draft" (
  scenario: Scenario,
) {
  (recording, options) = (scenario.recording(), scenario.options())
  expect draft_waivers_for_all([recording], options) == draft_waivers(recording, options)
}
