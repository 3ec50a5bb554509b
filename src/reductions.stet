// The ways to take money off some entries, and the fixed order in which they apply.
import ./entries { EntryIds, Money }
import ./names { Name }

pub type Amount = Money where 0 <= it <= 1_000_000_000_000
pub type Percentage = Decimal(2)
pub type Percent = Percentage where 0 < it <= 100

// The entries that a reduction covers.
pub type Scope = entries(EntryIds) | task(Name) | bill

pub type Method = discount(Percent) | write_down(Amount) | cap(Amount)

// `instruction` is the number of the instruction that asked for it.
pub data Reduction { instruction: Int, on: Scope, method: Method }

// The rule for `takes_from`, in cents. Half a cent of discount goes to the client.
pub spec fn Method.cents_from(self, subtotal: Int) -> Int {
  match self {
    :discount(percent) => (subtotal * percent.units + 5_000) / 10_000
    :write_down(amount) => min(amount.units, subtotal)
    :cap(limit) => max(subtotal - limit.units, 0)
  }
}

// How much comes off entries that stand at `subtotal`.
pub fn Method.takes_from(self, subtotal: Money) -> Money {
  require subtotal >= 0
  claim 0 <= result <= subtotal
  claim result.units == @cents_from(subtotal.units)

  match self {
    :discount(percent) => subtotal.mul_div(percent.units, 100_00, :half_up) else never
    :write_down(amount) => if amount < subtotal { amount } else { subtotal }
    :cap(limit) => if subtotal > limit { subtotal - limit } else { 0 }
  }
}

// Discounts come first, then write-downs, then caps, and each kind goes from its narrowest scope to
// its widest.
pub spec fn is_in_order(reductions: [Reduction]) -> Bool {
  every later in 0..reductions.size {
    every earlier in 0..later { not reductions[later].goes_before(reductions[earlier]) }
  }
}

pub spec fn Reduction.goes_before(self, other: Reduction) -> Bool {
  match (@method, other.method) {
    (:discount(_), :write_down(_) | :cap(_)) | (:write_down(_), :cap(_)) => true
    (:discount(_), :discount(_)) | (:write_down(_), :write_down(_)) | (:cap(_), :cap(_)) => match (
      @on,
      other.on,
    ) {
      (:entries(own), :entries(others)) => own.sorted.size < others.sorted.size
      (:entries(_), _) | (:task(_), :bill) => true
      else => false
    }
    else => false
  }
}

// The rank also breaks ties, so that it never matters who wrote first.
pub fn in_order(reductions: [Reduction]) -> List<Reduction> {
  claim is_permutation(result, reductions) and is_in_order(result)

  reductions.sorted_by(reduction => reduction.rank())
}

data Rank { stage: Int, level: Int, breadth: Int, size: Int, names: List<Text> }
Rank is Ordered

fn Reduction.rank(self) -> Rank {
  (stage, size) = match @method {
    :discount(percent) => (1, percent.units)
    :write_down(amount) => (2, amount.units)
    :cap(limit) => (3, limit.units)
  }

  match @on {
    :entries(ids) => Rank {
      stage,
      level: 1,
      breadth: ids.sorted.size,
      size,
      names: ids.sorted.map(id => Text(id)),
    }
    :task(task) => Rank { stage, level: 2, breadth: 1, size, names: [task] }
    :bill => Rank { stage, level: 3, breadth: 1, size, names: [] }
  }
}
