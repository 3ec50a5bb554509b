// Time entries, as the lawyers recorded them.
import json { Json }
import time
import ./names { Name, Wording }

pub const max_entries = 10_000     // on one bill
pub const max_named_entries = 200  // in one instruction

pub type Money = Decimal(2)
pub type Hours = Decimal(2)

// With these limits a whole bill has under 15 digits, which any JSON reader takes exactly.
pub type EntryHours = Hours where 0 <= it <= 1_000
pub type Rate = Money where 0 <= it <= 100_000

// The id that the firm's timekeeping system gave the entry.
pub type EntryId = Text where 1 <= it.size <= 64

// The entries that an instruction names. They're kept sorted, so that two people who list the same
// entries in different orders give equal instructions.
pub type EntryIds { pub readonly sorted: List<EntryId> }
  claim @sorted.is_sorted() and 1 <= @sorted.size <= max_named_entries
  claim @sorted.all_distinct(id => id)

pub fn EntryIds.of(take ids: List<EntryId>) -> EntryIds? {
  ids.sort()
  ids.dedup()
  if 1 <= ids.size <= max_named_entries { EntryIds { sorted: ids } } else { none }
}

pub fn EntryIds.has(self, id: Str) -> Bool {
  claim result == @sorted.any(each => each == id)

  @sorted.get(@sorted.partition_point(each => each < id)) is some(found) and found == id
}

pub EntryIds is StandIn {
  rejection = "must name 1 to 200 entries"
  fn stand_in(self) -> List<EntryId> { copy @sorted }
  fn from_stand_in(take ids: List<EntryId>) -> EntryIds? { EntryIds.of(ids) }
}

pub data Entry is Json {
  id: EntryId,
  date: time.Date,
  lawyer: Name,
  task: Name,
  hours: EntryHours,
  rate: Rate,
  description: Wording,
}

pub spec fn have_own_ids(entries: [Entry]) -> Bool { entries.all_distinct(entry => entry.id) }

pub fn Entry.has_plain_names(self) -> Bool {
  not (@id.has_controls() or @lawyer.has_controls() or @task.has_controls())
}

// Half a cent rounds up.
pub fn value_of(hours: EntryHours, rate: Rate) -> Money {
  claim result.units == (hours.units * rate.units + 50) / 100

  rate.mul(hours, :half_up) else panic("the limits keep this in range")
}

pub fn Entry.value(self) -> Money { value_of(@hours, @rate) }

expect value_of(1.5, 400) == 600
expect value_of(0.1, 333.35) == 33.34
expect value_of(0.1, 333.34) == 33.33
expect value_of(1_000, 100_000) == 100_000_000

expect EntryIds.of(["b", "a", "b"]) == EntryIds.of(["a", "b"])
expect EntryIds.of([]) is none
