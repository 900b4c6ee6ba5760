// Pays for shifts and flashes out of the waivers that cover them.

import ./costs { bill_for, is_covered }
import ./coverage { Coverage }
import ./flashes { Flash }
import ./shifts { Disturbance, Shift }
import ./terms/timing { are_in_order }
import ./terms/waiving { are_distinct, are_parts_of, is_within_limits, longest_of, total_jumped }
import ./waivers { Waiver, WaiverUse }

// What each waiver has used so far, by its element's id and in the order given.
pub type Ledger { pub readonly accounts: Map<Text, WaiverUse> }
  claim every _, account in @accounts { is_within_limits(account) }
  claim every method { @waivers() == (old self).waivers() }

pub spec fn Ledger.waivers(self) -> [Waiver] { @accounts.values().map(account => account.waiver) }

pub spec fn Ledger.pixels_used(self) -> Int { @accounts.values().sum(account => account.distance) }

pub spec fn Ledger.flashes_used(self) -> Int { @accounts.values().sum(account => account.flashes) }

pub fn Ledger.new(waivers: [Waiver]) -> Ledger {
  proved require are_distinct(waivers)
  claim result.waivers() == waivers and result.pixels_used() == 0 and result.flashes_used() == 0

  Ledger { accounts: Map.of(waivers, waiver => (waiver.element, WaiverUse { waiver })) }
}

// Returns the disturbances that still count, and the shifts that were waived.
pub fn Ledger.waive_shifts(
  edit self,
  take disturbances: List<Disturbance>,
  coverage: Coverage,
) -> (List<Disturbance>, List<Shift>) {
  spec all = (old disturbances).map(each => each.shift)
  claim are_parts_of(result.0.map(each => each.shift), result.1, all)
  claim every each in result.0 {
    any other in old disturbances { identical(each, other) }
  }

  claim if are_in_order(all) {
    are_in_order(result.0.map(each => each.shift)) and are_in_order(result.1)
  }

  claim every shift in result.1 { is_covered(shift, coverage) }
  claim @pixels_used() >= (old self).pixels_used() + total_jumped(result.1)
  claim @flashes_used() == (old self).flashes_used()

  var counted = List<Disturbance>(), waived = List<Shift>()
  for each in take disturbances {
    if @pay_for_shift(each.shift, coverage) { waived.push(each.shift) } else { counted.push(each) }
  }

  (counted, waived)
}

// A shift is paid for in full, or else uses nothing.
fn Ledger.pay_for_shift(edit self, shift: Shift, coverage: Coverage) -> Bool {
  claim if result {
    is_covered(shift, coverage)
      and @pixels_used() >= (old self).pixels_used() + longest_of(shift.jumps)
  } else {
    identical(self, old self)
  }

  claim @flashes_used() == (old self).flashes_used()

  bill = bill_for(shift, coverage) else return false
  for waiver, cost in bill {
    account = @accounts[waiver]
    if cost > account.waiver.distance - account.distance { return false }
  }

  for waiver, cost in bill {
    invariant every id, account in @accounts {
      is_within_limits(account)
        and if _rest.has(id) { account.distance + bill[id] <= account.waiver.distance }
    }

    invariant @pixels_used() + _rest.entry_list().sum(entry => entry.value)
      == (old self).pixels_used() + bill.values().sum()

    @accounts[waiver].distance += cost
  }

  true
}

// Returns the flashes that still count, and those that were waived.
pub fn Ledger.waive_flashes(
  edit self,
  take flashes: List<Flash>,
  coverage: Coverage,
) -> (List<Flash>, List<Flash>) {
  claim are_parts_of(result.0, result.1, old flashes)
  claim every flash in result.1 { coverage.waiver_for(flash.element, flash.end) is not none }
  claim @flashes_used() == (old self).flashes_used() + result.1.size
  claim @pixels_used() == (old self).pixels_used()

  var counted = List<Flash>(), waived = List<Flash>()
  for flash in take flashes {
    if @pay_for_flash(flash, coverage) { waived.push(flash) } else { counted.push(flash) }
  }

  (counted, waived)
}

fn Ledger.pay_for_flash(edit self, flash: Flash, coverage: Coverage) -> Bool {
  waiver = coverage.waiver_for(flash.element, flash.end) else return false
  edit account = @accounts[waiver]
  if account.flashes == account.waiver.flashes { return false }

  account.flashes += 1
  true
}
