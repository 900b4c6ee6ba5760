// Audits a recording of a screen for unexpected jumps, flashes of content and presses that probably
// hit the wrong element.

pub module

import ./src/geometry
import ./src/recording as recordings
import ./src/report
import ./src/scene { Scene }
import ./src/shifts
import ./src/step { Step }
import ./src/timeline { Timeline }

// What a tester supplies.
pub type Recording = recordings.Recording
pub type Frame = recordings.Frame
pub type Element = recordings.Element
pub type Placement = recordings.Placement
pub type Animation = recordings.Animation
pub type Pace = recordings.Pace
pub type Millis = recordings.Millis
pub type Viewport = geometry.Viewport
pub type Rect = geometry.Rect
pub type Point = geometry.Point
pub type Coordinate = geometry.Coordinate
pub type Length = geometry.Length

// What an audit answers.
pub type Report = report.Report
pub type Shift = shifts.Shift
pub type Jump = shifts.Jump
pub type Offset = geometry.Offset
pub type InvalidRecording = recordings.InvalidRecording

pub data Options {
  // A jump of no more than this many pixels along an axis is ignored. Use 1 if the positions were
  // rounded from fractions.
  tolerance: Length = 0,
}

pub fn audit(recording: Recording, options: Options = Options {}) -> Report fails InvalidRecording {
  var timeline = Timeline(recording.animations)
  var found = List<Shift>()
  first = recording.frames.first() else return Report { shifts: [] }
  var before = Scene(first, recording.viewport)
  for frame in recording.frames[1..] {
    if frame.at <= before.frame.at { fail :frame_out_of_order(frame.at, before.frame.at) }

    after = Scene(frame, recording.viewport)
    step = Step(before, after, edit timeline, options.tolerance)
    if shifts.find_disturbance(step) is some(disturbance) { found.push(disturbance.shift) }
    before = after
  }

  Report { shifts: found }
}
