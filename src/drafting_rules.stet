// What a draft's reductions and charges have to be like. Only claims use these.
part of drafting

// Each agreed discount, write-down and cap is taken once, unless an earlier twin stands for it, and
// nothing else is.
pub spec fn are_to_be_taken(taken: [Reduction], plan: Plan, edition: Edition) -> Bool {
  agreed = plan.reductions()
  taken.all_distinct(each => each.instruction)
    and (every each in taken { agreed.has(each) })
    and every at, each in agreed {
      taken.has(each)
        != (edition.includes(:all_by_coverage)
          and has_earlier_twin(agreed, at, plan.coverage.places))
    }
}

pub spec fn are_doubles(one: Reduction, other: Reduction, places: [Place]) -> Bool {
  (one.method, other.method) is (:discount(_), :discount(_)) | (:write_down(_), :write_down(_))
    and cover_alike(one.on, other.on, places)
}

// The same entries aren't discounted twice, or written down twice.
pub spec fn none_is_doubled(taken: [Reduction], places: [Place]) -> Bool {
  every one in taken {
    every other in taken {
      one.instruction == other.instruction or not are_doubles(one, other, places)
    }
  }
}

pub spec fn removes_hours_by(plan: Plan, number: Int) -> Bool {
  any each in plan.agreed { each.number == number and each.action is :remove_hours(_) }
}

pub spec fn sets_rate_by(plan: Plan, number: Int, lawyer: Str) -> Bool {
  any each in plan.agreed {
    each.number == number and each.action is :set_rate(asked) and asked.lawyer == lawyer
  }
}

// The charge has the hours, the rate and the task that were agreed.
pub spec fn follows_plan(charge: Charge, plan: Plan) -> Bool {
  is_left_with(charge.entry, charge.hours, plan.agreed)
    and is_billed_at(charge.entry, charge.rate, plan.agreed)
    and is_sent_to(charge.entry, charge.placing.task, plan.agreed)
}

// Each entry has one charge, which holds it just as it was recorded.
pub spec fn are_charges_for(charges: [Charge], entries: [Entry]) -> Bool {
  charges.size == entries.size and every at, entry in entries {
    charges[at].entry == entry
      and charges[at].recorded.units == (entry.hours.units * entry.rate.units + 50) / 100
  }
}

spec fn stands_at_its_fee(charge: Charge, plan: Plan) -> Bool {
  follows_plan(charge, plan)
    and charge.billed.units == charge.fee_cents()
    and every cut in charge.cuts {
      removes_hours_by(plan, cut.instruction)
        or sets_rate_by(plan, cut.instruction, charge.entry.lawyer)
    }
}
