// Lemmas for the claims in tracing.stet.
part of tracing

proof fn all_cuts_are_counted(charges: [Charge], numbers: [Int]) {
  require numbers.all_distinct(number => number)
  require every charge in charges {
    every cut in charge.cuts { numbers.has(cut.instruction) }
  }

  claim numbers.sum(number => cents_taken(charges, number))
    == charges.sum(charge => charge.recorded.units - charge.billed.units)

  prove every charge in charges {
    charge.recorded.units - charge.billed.units == numbers.sum(number => charge.lost_to(number))
  } by {
    sum_by_rows_or_columns(
      charge.cuts,
      numbers,
      (cut, number) => if cut.instruction == number { cut.amount.units } else { 0 },
      cut => cut.amount.units,
      number => charge.lost_to(number),
    )
  }

  sum_by_rows_or_columns(
    charges,
    numbers,
    (charge, number) => charge.lost_to(number),
    charge => charge.recorded.units - charge.billed.units,
    number => cents_taken(charges, number),
  )
}
