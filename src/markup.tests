import ./earlier_bills

test "each instruction of a bill that an earlier build approved is still applied" {
  for state in [
    earlier_bills.written_down_twice(),
    earlier_bills.discounted_differently(),
    earlier_bills.capped_on_an_empty_task(),
    earlier_bills.written_down_list_first(),
  ] {
    shown = markup(state, earlier_bills.partner(state))
    expect shown.instructions.all(each => each.status is :applied and each.same_as is none)
    expect shown.conflicts.is_empty()
  }
}
