// The fixed order in which reductions apply.
import ./coverage { Coverage, Place }
import ./editions { Edition }
import ./reductions { Reduction, Scope }

// Discounts come first, then write-downs, then caps, and each kind goes from its narrowest scope to
// its widest.
pub spec fn is_in_order(reductions: [Reduction], places: [Place], edition: Edition) -> Bool {
  every later in 0..reductions.size {
    every earlier in 0..later {
      not goes_before(reductions[later], reductions[earlier], places, edition)
    }
  }
}

pub spec fn goes_before(
  one: Reduction,
  other: Reduction,
  places: [Place],
  edition: Edition,
) -> Bool {
  match (one.method, other.method) {
    (:discount(_), :write_down(_) | :cap(_)) | (:write_down(_), :cap(_)) => true
    (:discount(_), :discount(_)) | (:write_down(_), :write_down(_)) | (:cap(_), :cap(_)) => {
      if edition.includes(:all_by_coverage)
          or (edition is :caps_by_coverage and one.method is :cap(_)) {
        breadth(one.on, places) < breadth(other.on, places)
      } else {
        names_less(one.on, other.on)
      }
    }
    else => false
  }
}

pub spec fn names_less(one: Scope, other: Scope) -> Bool {
  match (one, other) {
    (:entries(own), :entries(others)) => own.sorted.size < others.sorted.size
    (:entries(_), _) | (:task(_), :bill) => true
    else => false
  }
}

pub spec fn breadth(scope: Scope, places: [Place]) -> Int {
  opaque

  places.count(place => place.is_covered_by(scope))
}

// The rank also breaks ties, so that no amount depends on who wrote first.
pub fn in_order(reductions: [Reduction], coverage: Coverage, edition: Edition) -> List<Reduction> {
  claim is_permutation(result, reductions) and is_in_order(result, coverage.places, edition)

  reductions.sorted_by(reduction => rank(reduction, coverage, edition))
}

data Rank {
  stage: Int,
  level: Int = 0,
  breadth: Int = 1,
  size: Int,
  names: List<Text> = [],
  leaves_out: List<Bool> = [],  // for each entry, earliest first
}

Rank is Ordered

spec fn Rank.is_rank_of(self, reduction: Reduction, places: [Place], edition: Edition) -> Bool {
  opaque

  stage = match reduction.method {
    :discount(_) => 1
    :write_down(_) => 2
    :cap(_) => 3
  }

  @stage == stage and match reduction.on {
    _ if edition.includes(:all_by_coverage) or (edition is :caps_by_coverage and stage == 3) =>
      @level == 0 and @breadth == breadth(reduction.on, places)
    :entries(ids) => @level == 1 and @breadth == ids.sorted.size
    :task(_) => @level == 2
    :bill => @level == 3
  }
}

fn rank(reduction: Reduction, coverage: Coverage, edition: Edition) -> Rank {
  claim result.is_rank_of(reduction, coverage.places, edition)

  (stage, size) = match reduction.method {
    :discount(percent) => (1, percent.units)
    :write_down(amount) => (2, amount.units)
    :cap(limit) => (3, limit.units)
  }

  if edition.includes(
    if reduction.method is :cap(_) { :caps_by_coverage } else { :all_by_coverage }
  ) {
    rank_by_coverage(stage, size, reduction.on, coverage)
  } else {
    rank_by_naming(stage, size, reduction.on)
  }
}

fn rank_by_naming(stage: Int, size: Int, scope: Scope) -> Rank {
  match scope {
    :entries(ids) => Rank {
      stage,
      level: 1,
      breadth: ids.sorted.size,
      size,
      names: ids.sorted.map(id => Text(id)),
    }
    :task(task) => Rank { stage, level: 2, size, names: [task] }
    :bill => Rank { stage, level: 3, size }
  }
}

// A reduction has to follow those of its kind inside it, however each names its entries. If a cap
// went first, the inner one would then take the entries below the outer one's amount. If a
// write-down did, it could leave too little for the inner one.
fn rank_by_coverage(stage: Int, size: Int, scope: Scope, coverage: Coverage) -> Rank {
  claim result.breadth == breadth(scope, coverage.places)

  leaves_out = coverage.under(scope).map(is_covered => not is_covered)
  Rank { stage, breadth: leaves_out.count(is_out => not is_out), size, leaves_out }
}
