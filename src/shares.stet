// The lawyers' shares of a bill: what each recorded, and what each is credited with.
import json { Json }
import ./client_version
import ./entries { Hours, Money }
import ./pricing { cents_billed, Charge, hundredths_billed }

pub data Share {
  lawyer: Text,
  recorded_hours: Hours,
  recorded_value: Money,
  billed_hours: Hours,
  credited: Money,
}

pub data Shares is Json { shares: List<Share>, total: Money }

spec fn Share.adds_up(self, charges: [Charge]) -> Bool {
  @recorded_hours.units == charges.sum(charge => charge.entry.hours.units)
    and @recorded_value.units == charges.sum(charge => charge.recorded.units)
    and @billed_hours.units == hundredths_billed(charges)
    and @credited.units == cents_billed(charges)
}

fn share(lawyer: Str, charges: [Charge]) -> Share {
  claim result.lawyer == lawyer and result.adds_up(charges)

  Share {
    lawyer,
    recorded_hours: charges.sum(charge => Hours(charge.entry.hours)),
    recorded_value: charges.sum(charge => charge.recorded),
    billed_hours: charges.sum(charge => Hours(charge.hours)),
    credited: charges.sum(charge => charge.billed),
  }
}

pub fn of(charges: [Charge]) -> Shares {
  claim result.total.units == cents_billed(charges)
  claim result.total.units == result.shares.sum(share => share.credited.units)

  // Each lawyer has one share, whose hours and amounts are those of their own entries.
  claim result.shares.all_distinct(share => share.lawyer)
  claim every charge in charges {
    result.shares.any(share => share.lawyer == charge.entry.lawyer)
  }

  claim every each in result.shares {
    each.adds_up(charges.filter(charge => charge.entry.lawyer == each.lawyer))
  }

  by_lawyer = charges.group_by(charge => charge.entry.lawyer)
  proof sum_by_groups(
    charges,
    charge => charge.entry.lawyer,
    by_lawyer,
    charge => charge.billed.units,
  )
  shares = by_lawyer.map((lawyer, group) => share(lawyer, group))
  Shares { shares, total: charges.sum(charge => charge.billed) }
}

pub proof fn shares_add_up_to_the_billed_total(charges: [Charge]) {
  claim of(charges).shares.sum(share => share.credited.units)
    == client_version.of(charges).total.units
}
