// The ways to take money off some entries.
import ./entries { EntryIds, Money }
import ./names { Name }

pub type Amount = Money where 0 <= it <= 1_000_000_000_000
pub type Percentage = Decimal(2)
pub type Percent = Percentage where 0 < it <= 100

// The entries that a reduction covers.
pub type Scope = entries(EntryIds) | task(Name) | bill

pub type Method = discount(Percent) | write_down(Amount) | cap(Amount)

// `instruction` is the number of the instruction that asked for it.
pub data Reduction { instruction: Int, on: Scope, method: Method }

// The rule for `takes_from`, in cents. Half a cent of discount goes to the client.
pub spec fn Method.cents_from(self, subtotal: Int) -> Int {
  match self {
    :discount(percent) => (subtotal * percent.units + 5_000) / 10_000
    :write_down(amount) => min(amount.units, subtotal)
    :cap(limit) => max(subtotal - limit.units, 0)
  }
}

// How much comes off entries that stand at `subtotal`.
pub fn Method.takes_from(self, subtotal: Money) -> Money {
  require subtotal >= 0
  claim 0 <= result <= subtotal
  claim result.units == @cents_from(subtotal.units)

  match self {
    :discount(percent) => subtotal.mul_div(percent.units, 100_00, :half_up) else never
    :write_down(amount) => if amount < subtotal { amount } else { subtotal }
    :cap(limit) => if subtotal > limit { subtotal - limit } else { 0 }
  }
}
