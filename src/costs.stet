// What a shift costs its causes, and so their waivers.

import ./coverage { Coverage }
import ./shifts { Shift, longest_jump }
import ./terms/waiving { longest_of }

// Returns what a shift costs each waiver, or none if one of its causes has no waiver.
pub fn bill_for(shift: Shift, coverage: Coverage) -> Map<Text, Int>? {
  claim if result is some(bill) { bill.values().sum() >= longest_of(shift.jumps) }
  claim (result is not none) == is_covered(shift, coverage)

  var bill = Map<Text, Int>()
  for index, cost in costs_of(shift) {
    waiver = try coverage.waiver_for(shift.causes[index].element, shift.at)
    bill.get_or_insert(waiver, 0) += cost
  }

  bill
}

pub spec fn is_covered(shift: Shift, coverage: Coverage) -> Bool {
  every cause in shift.causes { coverage.waiver_for(cause.element, shift.at) is not none }
}

// A cause can be far larger than the jump, as when it replaces a placeholder, or smaller, as when
// it has margins. Either way, the costs add up to at least the longest jump.
fn costs_of(shift: Shift) -> List<Int> {
  require not shift.causes.is_empty()
  claim result.size == shift.causes.size and result.sum() >= longest_of(shift.jumps)

  longest = longest_jump(shift.jumps)
  var costs = shift.causes.map(cause => min(cause.distance, longest))
  costs[0] += max(longest - costs.sum(), 0)
  costs
}
