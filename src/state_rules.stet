// The test behind each rule in `State.rules`. Each looks at the rows that one change has touched.
//
// Those that are `inline` have to be, or they aren't proved for the routes that add rows in a loop.
part of state

// An instruction that was removed, or can't be opened by its bill's team, doesn't pass.
fn all_new_instructions(before: State, after: State, passes: fn(Text, Action) -> Bool) -> Bool {
  after.instructions.all_changes(before.instructions, ((bill_id, _), _, row) => {
    given = row?.read(private_rows.read_as(bill_id)) else return false
    passes(bill_id, given.action)
  })
}

// ## What stays as it is

fn bills_stay(before: State, after: State) -> Bool {
  after.bills.all_old_rows(before.bills, _ => false)
}

fn entries_stay(before: State, after: State) -> Bool {
  after.entries.all_old_rows(before.entries, _ => false)
}

fn history_stays(before: State, after: State) -> Bool {
  after.instructions.all_old_rows(before.instructions, _ => false)
    and after.endings.all_old_rows(before.endings, _ => false)
    and after.approvals.all_old_rows(before.approvals, _ => false)
}

// ## Who may do what

fn State.is_responsible(self, bill_id: Str, tx: Tx) -> Bool {
  @role(bill_id, tx.user_id) == :responsible_partner
}

fn State.may_revise(self, bill_id: Str, tx: Tx) -> Bool {
  @role(bill_id, tx.user_id) is not none and not @approvals.has(bill_id)
}

fn partner_picks_team(before: State, after: State, tx: Tx) -> Bool {
  after.seats.all_changes(before.seats, ((bill_id, _), old_seat, new_seat) => {
    not before.bills.has(bill_id)
      or (before.is_responsible(bill_id, tx)
        and old_seat?.role != :responsible_partner
        and new_seat?.role != :responsible_partner)
  })
}

inline fn team_revises(before: State, after: State, tx: Tx) -> Bool {
  after.entries.all_changes(before.entries, (key, _, _) => before.may_revise(key.0, tx))
    and after.instructions.all_changes(
      before.instructions,
      (key, _, _) => before.may_revise(key.0, tx),
    )
    and after.endings.all_changes(before.endings, (key, _, _) => before.may_revise(key.0, tx))
}

inline fn author_or_partner_ends(before: State, after: State, tx: Tx) -> Bool {
  after.endings.all_changes(before.endings, ((bill_id, number), _, _) => {
    given = before.instructions.get((bill_id, number)) else return false
    before.is_responsible(bill_id, tx)
      or given.read(private_rows.read_as(bill_id))?.author.member_id == tx.user_id
  })
}

fn rulings_stand(before: State, after: State, tx: Tx) -> Bool {
  all_new_instructions(before, after, (bill_id, action) => {
    before.is_responsible(bill_id, tx)
      or not before.has_overruled(private_rows.read_as(bill_id), action)
  })
}

fn partner_approves(before: State, after: State, tx: Tx) -> Bool {
  after.approvals.all_changes(
    before.approvals,
    (bill_id, _, _) => before.is_responsible(bill_id, tx),
  )
}

// ## What a new row may hold

fn State.open_entry(self, bill_id: Str, id: Str) -> Entry? {
  claim result == @entry(bill_id, id)

  row = try @entries.get((bill_id, id))
  try row.read(private_rows.read_as(bill_id))
}

fn State.can_follow(self, bill_id: Str, action: Action) -> Bool {
  claim result == @has_what_is_named(bill_id, action)

  action.named_entries()
    .all(id => @open_entry(bill_id, id) is some(entry) and action.removed_hours() <= entry.hours)
}

fn entries_are_filed_by_id(before: State, after: State) -> Bool {
  after.entries.all_changes(before.entries, ((bill_id, id), _, _) => {
    after.open_entry(bill_id, id) is some(entry) and entry.id == id
  })
}

// Older rows may have control characters, so the names' types can't refuse them.
fn new_names_are_plain(before: State, after: State) -> Bool {
  after.bills.all_changes(before.bills, (bill_id, _, row) => {
    bill = row?.read(private_rows.read_as(bill_id)) else return false
    not bill.client.has_controls() and not bill.matter.has_controls()
  })
    and after.entries.all_changes(before.entries, ((bill_id, id), _, _) => {
      after.open_entry(bill_id, id) is some(entry) and entry.has_plain_names()
    })
    and all_new_instructions(before, after, (_, action) => {
      not (action is :move(move) and move.task.has_controls())
    })
}

// Pricing would panic on one that can't, and so leave the bill's reports unreadable.
fn instructions_can_be_followed(before: State, after: State) -> Bool {
  all_new_instructions(before, after, (bill_id, action) => after.can_follow(bill_id, action))
}
