// Pays for shifts and flashes out of the waivers that cover them.

import ./costs { bill_for }
import ./coverage { Coverage }
import ./flashes { Flash }
import ./shifts { Disturbance, Shift }
import ./waivers { Waiver, WaiverUse }

// What each waiver has used so far, by its element's id and in the order given.
pub type Ledger { pub readonly accounts: Map<Text, WaiverUse> }

pub fn Ledger.new(waivers: [Waiver]) -> Ledger {
  Ledger { accounts: Map.of(waivers, waiver => (waiver.element, WaiverUse { waiver })) }
}

// Returns the disturbances that still count, and the shifts that were waived.
pub fn Ledger.waive_shifts(
  edit self,
  take disturbances: List<Disturbance>,
  coverage: Coverage,
) -> (List<Disturbance>, List<Shift>) {
  var counted = List<Disturbance>(), waived = List<Shift>()
  for each in take disturbances {
    if @pay_for_shift(each.shift, coverage) { waived.push(each.shift) } else { counted.push(each) }
  }

  (counted, waived)
}

// A shift is paid for in full, or else uses nothing.
fn Ledger.pay_for_shift(edit self, shift: Shift, coverage: Coverage) -> Bool {
  bill = bill_for(shift, coverage) else return false
  for waiver, cost in bill {
    account = @accounts[waiver]
    if cost > account.waiver.distance - account.distance { return false }
  }

  for waiver, cost in bill { @accounts[waiver].distance += cost }
  true
}

// Returns the flashes that still count, and those that were waived.
pub fn Ledger.waive_flashes(
  edit self,
  take flashes: List<Flash>,
  coverage: Coverage,
) -> (List<Flash>, List<Flash>) {
  var counted = List<Flash>(), waived = List<Flash>()
  for flash in take flashes {
    if @pay_for_flash(flash, coverage) { waived.push(flash) } else { counted.push(flash) }
  }

  (counted, waived)
}

fn Ledger.pay_for_flash(edit self, flash: Flash, coverage: Coverage) -> Bool {
  waiver = coverage.waiver_for(flash.element, flash.end) else return false
  edit account = @accounts[waiver]
  if account.flashes == account.waiver.flashes { return false }

  account.flashes += 1
  true
}
