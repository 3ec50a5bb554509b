// Time entries and instructions for tests.
import time
import ./entries { Entry, EntryId, EntryIds, EntryHours, Rate }
import ./instructions { Action, Instruction }

pub fn entry(
  id: Str,
  lawyer: Str,
  task: Str,
  hours: EntryHours,
  rate: Rate,
  day: Int = 4,
) -> Entry {
  date = time.Date.of(2027, 1, day) else panic("that's a day in January")
  Entry { id, date, lawyer, task, hours, rate, description: "Work on {id}" }
}

pub fn ids(take named: List<EntryId>) -> EntryIds {
  EntryIds.of(named) else panic("a test names a few entries")
}

// The instructions of a bill that was given these actions, in this order.
pub fn numbered(actions: [Action]) -> List<Instruction> {
  List.filled_by(actions.size, at => Instruction { number: at + 1, action: actions[at] })
}

// Research comes to 2,500, and Drafting to 1,500. Ann has 2,000 of that, Bo 1,800 and Cy 200.
pub fn month() -> List<Entry> {
  [
    entry("a", "Ann", "Research", 2, 500),
    entry("b", "Bo", "Research", 5, 300),
    entry("c", "Ann", "Drafting", 2, 500, day: 5),
    entry("d", "Bo", "Drafting", 1, 300, day: 6),
    entry("e", "Cy", "Drafting", 1, 200, day: 7),
  ]
}

// Research has a and b, worth 1,000 and 1,500. Drafting has c, worth 1,000.
pub fn week() -> List<Entry> {
  [
    entry("a", "Ann", "Research", 2, 500),
    entry("b", "Bo", "Research", 5, 300, day: 5),
    entry("c", "Cy", "Drafting", 4, 250, day: 6),
  ]
}

// The week and d, worth 400, which Bo recorded at a lower rate than b. They come to 3,900.
pub fn two_rates() -> List<Entry> { week() + [entry("d", "Bo", "Drafting", 2, 200, day: 7)] }
