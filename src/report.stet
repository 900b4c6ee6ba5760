// What an audit finds.

import ./episodes { Episode }
import ./flashes { Flash }
import ./presses { WrongPress }
import ./shifts { Shift }

// Each list is in order of time.
pub data Report {
  episodes: List<Episode> = [],
  // The shifts that came just after an input. They're taken to be the screen's answer to it, so
  // they're in no episode.
  responses: List<Shift> = [],
  flashes: List<Flash> = [],
  wrong_presses: List<WrongPress> = [],
}

// Returns the highest score of any episode, which is 0 if there are none.
pub fn Report.worst_score(self) -> F64 {
  @episodes.max_by(episode => episode.score)?.score else 0.0
}
