// The number by which the responsible partner says which version of a bill they read.
import ./editions { Edition }
import ./entries { max_entries }
import ./instructions { max_instructions }

// What each new edition adds to a draft's revision. It's more than a bill can have changes, so no
// two editions share a revision. Approved bills keep theirs, so this can never change.
const step = 100_000

// `changes` counts the bill's entries, instructions and endings, and `edition` is the one that it
// follows now.
pub fn of(changes: Int, opened_under: Edition, edition: Edition) -> Int {
  claim if opened_under.includes(edition) { result == changes }

  changes + step * max(Int(edition) - Int(opened_under), 0)
}

spec fn can_be_counted(changes: Int) -> Bool { 0 <= changes <= max_entries + 2 * max_instructions }

// Whatever else is done to a draft, it has no revision under new rules that it had under older
// ones. So a revision stands for one set of rules, even if an upgrade is rolled back.
pub proof fn new_rules_raise_the_revision(
  opened_under: Edition,
  older: Edition,
  newer: Edition,
  changes_then: Int,
  changes_now: Int,
) {
  require can_be_counted(changes_then), can_be_counted(changes_now)
  require not opened_under.includes(newer), not older.includes(newer)
  claim of(changes_now, opened_under, newer) > of(changes_then, opened_under, older)
}
