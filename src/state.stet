// The stored data, and the list of rules that every change to it follows.
import server/private_rows { Private, Reader }
import server/saved_state { Tx }
import server/store
import ./conflicts
import ./editions { Edition }
import ./empty_tasks
import ./entries { Entry }
import ./instructions { Action, Instruction }
import ./names { Name }

part state_rules

pub const max_team_size = 200

// `opened_under` only serves to work out the revision, and doesn't choose the bill's rules. Builds
// up to `all_by_coverage` didn't save it, and added nothing to a revision for a new edition. So
// their bills count as opened under that one, which leaves them the revisions that they had.
pub data Bill { client: Name, matter: Name, opened_under: Edition = :all_by_coverage }

// A reviewer is any other partner, or a member of the billing staff.
pub type Role = responsible_partner | reviewer

// A place on a bill's team. Accounts are never renamed, so the name can be kept here.
pub data Seat { name: Text, role: Role }

pub data SeatIndexes { member: store.Index<Text> }

pub SeatIndexes is store.Indexes<(Text, Text), Seat> {
  fn add_keys(edit self, key: (Text, Text), _seat: Seat) { @member.add(key.1) }
}

// Who did something, and when.
pub data Signature { member_id: Text, name: Text, at: Moment }

pub data Given { author: Signature, action: Action }

// An instruction that has ended stays in the history, but no longer counts.
pub type Ending = withdrawn(Signature) | overruled(Signature)

// `edition` has the rules that the bill keeps from now on. The earliest builds didn't save it, and
// followed `by_naming`.
pub data Approval { member_id: Text, name: Text, at: Moment, edition: Edition = :by_naming }

// The field was added when editions differed only in the order of caps, and rows still have that
// name.
pub Approval is store.Row { edition as "cap_order" }

// Every key begins with a bill's id, which is also the owner of each `Private` row.
pub type State {
  pub bills: store.Table<Text, Private<Bill>> = store.Table(),
  pub seats: store.Table<(Text, Text), Seat, store.InMemory, SeatIndexes> = store.Table(),
  pub entries: store.Table<(Text, Text), Private<Entry>> = store.Table(),
  pub instructions: store.Table<(Text, Int), Private<Given>> = store.Table(),
  pub endings: store.Table<(Text, Int), Private<Ending>> = store.Table(),
  pub approvals: store.Table<Text, Private<Approval>> = store.Table(),
}

pub State is store.Tables

pub const database = saved_state.Database<State>.new()

pub fn State.role(self, bill_id: Str, member_id: Str) -> Role? {
  // The rules and the routes both call this, so only this claim would notice a mistake in it.
  claim result == @seats.row((bill_id, member_id))?.role

  @seats.get((bill_id, member_id))?.role
}

// These rows are only ever added, so their count goes up whenever the bill changes.
pub fn State.change_count(self, bill_id: Str) -> Int {
  @entries.count_under(bill_id) + @instructions.count_under(bill_id) + @endings.count_under(bill_id)
}

pub spec fn State.entry(self, bill_id: Text, id: Text) -> Entry? {
  (try @entries.row((bill_id, id))).read(private_rows.read_as(bill_id))
}

pub spec fn State.given(self, bill_id: Text, number: Int) -> Given? {
  (try @instructions.row((bill_id, number))).read(private_rows.read_as(bill_id))
}

pub spec fn State.is_overruled(self, bill_id: Text, number: Int) -> Bool {
  @endings.row((bill_id, number)) is some(row)
    and row.read(private_rows.read_as(bill_id)) is some(:overruled(_))
}

// Whether an equal instruction was overruled on the reader's bill.
pub fn State.has_overruled(self, reader: Reader, action: Action) -> Bool {
  claim result == any number: Int {
    @is_overruled(reader.owner, number)
      and @given(reader.owner, number)?.action.intent() == action.intent()
  }

  intent = action.intent()
  @endings.all().under(reader.owner).keys().any(key => {
    @endings.get(key)?.read(reader) is some(:overruled(_))
      and @instructions.get(key)?.read(reader)?.action.intent() == intent
  })
}

// The list has the bill's entries, and no others.
pub spec fn State.has_entries(self, bill_id: Text, listed: [Entry]) -> Bool {
  (every entry in listed {
    any id: Text { @entry(bill_id, id) == entry }
  })
    and every id: Text {
      if @entry(bill_id, id) is some(entry) { listed.has(entry) }
    }
}

// The list has the bill's instructions that haven't ended, and no others.
pub spec fn State.has_standing(self, bill_id: Text, listed: [Instruction]) -> Bool {
  (every each in listed {
    @given(bill_id, each.number)?.action == each.action
      and @endings.row((bill_id, each.number)) is none
  })
    and every number: Int {
      if @given(bill_id, number) is some(given) and @endings.row((bill_id, number)) is none {
        any each in listed { each.number == number and each.action == given.action }
      }
    }
}

// The bill has each entry that the action names, and any hours that it removes.
pub spec fn State.has_what_is_named(self, bill_id: Text, action: Action) -> Bool {
  every id in action.named_entries() {
    @entry(bill_id, id) is some(entry) and action.removed_hours() <= entry.hours
  }
}

pub spec fn State.files_entries_by_id(self) -> Bool {
  every bill_id: Text {
    every id: Text {
      if @entry(bill_id, id) is some(entry) { entry.id == id }
    }
  }
}

pub spec fn State.has_what_instructions_name(self) -> Bool {
  every bill_id: Text {
    every number: Int {
      if @given(bill_id, number) is some(given) { @has_what_is_named(bill_id, given.action) }
    }
  }
}

// None of the bill's standing instructions contradict each other, or reduce an empty task.
pub spec fn State.is_settled(self, bill_id: Text) -> Bool {
  any entries: List<Entry> {
    any standing: List<Instruction> {
      @has_entries(bill_id, entries)
        and @has_standing(bill_id, standing)
        and conflicts.are_settled(entries, standing)
        and empty_tasks.none_is_reduced(entries, standing)
    }
  }
}

// A new server starts out valid, and `rules` has it proved that every change keeps it so.
pub spec fn State.is_valid(self) -> Bool {
  @files_entries_by_id() and @has_what_instructions_name()
}

pub proof fn a_new_state_is_valid() { claim State {}.is_valid() }

pub State is saved_state.Stored {
  keeps_members = true

  // What each rule means is in state_rules.stet.
  fn rules(before: State, after: State, edit tx: Tx) {
    // A new table won't compile until it's listed here, so give it its rules then.
    State { bills: _, seats: _, entries: _, instructions: _, endings: _, approvals: _ } = after

    kept_bills = tx.keeps_rule("a bill keeps its client and matter", bills_stay(before, after))
    proved require kept_bills

    kept_seats = tx.keeps_rule(
      "a bill keeps its responsible partner, who picks its team",
      partner_picks_team(before, after, tx),
    )
    proved require kept_seats

    kept_entries =
      tx.keeps_rule("a time entry stays as it was recorded", entries_stay(before, after))
    proved require kept_entries

    kept_history =
      tx.keeps_rule("a bill's history is never rewritten", history_stays(before, after))
    proved require kept_history

    kept_revisers = tx.keeps_rule(
      "only a bill's team revises it, and only until it's approved",
      team_revises(before, after, tx),
    )
    proved require kept_revisers

    kept_endings = tx.keeps_rule(
      "only the responsible partner overrules a colleague",
      author_or_partner_ends(before, after, tx),
    )
    proved require kept_endings

    kept_rulings = tx.keeps_rule(
      "only the responsible partner brings back what was overruled",
      rulings_stand(before, after, tx),
    )
    proved require kept_rulings

    kept_approvals = tx.keeps_rule(
      "only the responsible partner approves a bill",
      partner_approves(before, after, tx),
    )
    proved require kept_approvals

    kept_ids = tx.keeps_rule(
      "an entry is stored under its bill and its id",
      entries_are_filed_by_id(before, after),
    )
    proved require kept_ids

    kept_names =
      tx.keeps_rule("a new name has no control characters", new_names_are_plain(before, after))
    proved require kept_names

    can_be_followed = instructions_can_be_followed(before, after)
    tx.guard_rule("an instruction only names entries and hours that its bill has", can_be_followed)

    if not tx.skips_proof {
      proved require if before.is_valid() { can_be_followed }
      proved require if before.is_valid() { after.is_valid() }

      // A held bill can't be approved. This isn't also guarded, since that would merge it twice.
      proved require every id: Text {
        if before.is_valid()
            and before.approvals.row(id) is none
            and after.approvals.row(id) is not none {
          after.is_settled(id)
        }
      }
    }
  }
}
