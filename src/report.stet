// What an audit finds.

import json { Json }
import ./episodes { Episode }
import ./flashes { Flash }
import ./presses { WrongPress }
import ./shifts { Shift }
import ./waivers { WaiverUse }

// Each list of findings is in order of time.
pub data Report {
  episodes: List<Episode> = [],
  // The shifts that came just after an input. They're taken to be the screen's answer to it, so
  // they're in no episode.
  responses: List<Shift> = [],
  flashes: List<Flash> = [],
  wrong_presses: List<WrongPress> = [],
  // The shifts and flashes that waivers paid for. They're in no other list.
  waived_shifts: List<Shift> = [],
  waived_flashes: List<Flash> = [],
  // What each waiver used, in the order that they were given.
  waivers: List<WaiverUse> = [],
}

Report is Json

// A line for each episode, cause, flash, wrong press and waiver.
Report is Shown {
  fn text(self) -> Text {
    var lines = List<Text>()
    if @is_stable() { lines.push("stable") }

    for episode in @episodes {
      lines.push(describe_episode(episode))
      for cause in episode.causes {
        lines.push("  cause: {cause.element} {cause.change.name} ({cause.distance} px)")
      }
    }

    for flash in @flashes {
      lines.push(
        "{flash.start} ms: {flash.element} {flash.kind.name} for {flash.end - flash.start} ms"
      )
    }

    for press in @wrong_presses { lines.push(describe_press(press)) }
    for used in @waivers { lines.push(describe_use(used)) }
    lines.join("\n")
  }
}

fn describe_episode(episode: Episode) -> Text {
  time = if episode.start == episode.end {
    "{episode.start}"
  } else {
    "{episode.start}-{episode.end}"
  }

  shifts = episode.shifts.size.with_noun("shift", "shifts")
  "{time} ms: {shifts} disturbed {episode.area} px, score {episode.score.to_fixed(4)}"
}

fn describe_press(press: WrongPress) -> Text {
  hit = press.hit else "nothing"
  intended = press.intended else "nothing"
  "{press.at} ms: a press meant for {intended} hit {hit} ({press.reason.name})"
}

fn describe_use(used: WaiverUse) -> Text {
  pixels = "{used.distance} of {used.waiver.distance} px"
  "waiver {used.waiver.element}: {pixels}, {used.flashes} of {used.waiver.flashes} flashes"
}

// Responses to input don't count against a screen, and nor does what's waived.
pub fn Report.is_stable(self) -> Bool {
  @episodes.is_empty() and @flashes.is_empty() and @wrong_presses.is_empty()
}

// Returns the highest score of any episode, which is 0 if there are none.
pub fn Report.worst_score(self) -> F64 {
  @episodes.max_by(episode => episode.score)?.score else 0.0
}
