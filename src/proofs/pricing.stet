// Lemmas for the claims in pricing.stet.
part of pricing

proof fn one_more_reduction(before: [Charge], after: [Charge], reductions: [Reduction], at: Int) {
  require 0 <= at < reductions.size, reductions.all_distinct(reduction => reduction.instruction)
  require is_reduced_by(before, reductions[..at])
  require every charge in before { charge.lost_to(reductions[at].instruction) == 0 }
  require is_lowered(after, before), is_applied(after, before, reductions[at])
  claim is_reduced_by(after, reductions[..at + 1])

  prove every done in 0..at { is_spread(after, reductions[done], reductions[..done]) } by {
    stays_spread(before, after, reductions[done], reductions[..done])
  }

  is_now_spread(before, after, reductions[at], reductions[..at])
}

spec fn stood_alike(after: [Charge], before: [Charge], earlier: [Reduction]) -> Bool {
  after.size == before.size and every i in 0..before.size {
    after[i].cents_after(earlier) == before[i].cents_after(earlier)
  }
}

proof fn stays_spread(
  before: [Charge],
  after: [Charge],
  reduction: Reduction,
  earlier: [Reduction],
) {
  require is_lowered(after, before),
    stood_alike(after, before, earlier),
    is_spread(before, reduction, earlier)
  require every i in 0..before.size {
    after[i].lost_to(reduction.instruction) == before[i].lost_to(reduction.instruction)
  }

  claim is_spread(after, reduction, earlier)

  prove every i in 0..before.size {
    after[i].is_in(reduction.on) == before[i].is_in(reduction.on)
  }
}

proof fn is_now_spread(
  before: [Charge],
  after: [Charge],
  reduction: Reduction,
  earlier: [Reduction],
) {
  require is_lowered(after, before),
    stood_alike(after, before, earlier),
    is_applied(after, before, reduction)
  require every charge in before {
    charge.lost_to(reduction.instruction) == 0
      and charge.billed.units == charge.cents_after(earlier)
  }

  claim is_spread(after, reduction, earlier)

  prove every i in 0..before.size {
    after[i].is_in(reduction.on) == before[i].is_in(reduction.on)
  }

  prove after.sum(charge => if charge.is_in(reduction.on) {
    charge.cents_after(earlier)
  } else {
    0
  }) == cents_in(before, reduction.on)

  prove every n in 0..before.size + 1 {
    after[..n].sum(charge => charge.lost_to(reduction.instruction))
      == cents_billed(before[..n]) - cents_billed(after[..n])
  }
}
