// Lemmas for the claims in statement.stet.
part of statement

proof fn reductions_take_the_rest(draft: Draft) {
  claim draft.order.sum(number => cents_taken(draft.charges, number))
    == cents_in_fees(draft.charges) - cents_billed(draft.charges)

  sum_by_rows_or_columns(
    draft.charges,
    draft.order,
    (charge, number) => charge.lost_to(number),
    charge => charge.fee_cents() - charge.billed.units,
    number => cents_taken(draft.charges, number),
  )
}
