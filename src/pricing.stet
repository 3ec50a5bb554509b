// What each time entry is billed at.
import ./entries { Entry, Money }

// One entry as it's billed. Every amount that the service reports is a sum of these.
pub type Charge { pub readonly entry: Entry, pub readonly billed: Money }

pub fn Charge.new(take entry: Entry) -> Charge { Charge { billed: entry.value(), entry } }

pub spec fn cents_billed(charges: [Charge]) -> Int { charges.sum(charge => charge.billed.units) }
