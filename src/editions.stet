// The editions of the rules by which a bill is merged, priced and shown. A bill's reports are
// worked out each time that it's read, so an approved bill stays under the edition that its partner
// saw. Drafts follow the latest, and each new one raises their revisions (revisions.stet).
//
// Any change to those rules needs a new edition. To add one:
// 1. Add its case at the end of `Edition`. Never reorder or remove one, since revisions go by their
//    positions.
// 2. Put the new rule behind `edition.includes`, in the code and in its claims, and keep the old
//    one.
// 3. Give model.tests the rule, and add the edition's checksum to editions.tests. The others must
//    stay as they are.
// 4. Run `stet accept`, since editions are saved. Earlier builds will refuse data that has the new
//    one.
// 5. Say in NOTES.md what bills that were approved before it still do.
import server/store

// Each builds on the one before. Each is named for what goes by the entries that a reduction
// covers, and not by how it names them.
pub type Edition =
  // Reductions of one kind go from named entries to tasks to the whole bill.
  | by_naming
  // Caps that cover the fewest entries go first (ordering.stet).
  | caps_by_coverage
  // So do discounts and write-downs. Two that cover the same entries count once, or are held
  // (duplicates.stet). A reduction on a task with no entries is held too (empty_tasks.stet).
  | all_by_coverage
  // A statement has `parts_of_lines` (statement.stet), and reductions that cover the same entries
  // share a description (describing.stet).
  | statement_by_coverage

// The order of caps was once the only rule that an approval saved, as `by_naming` or `by_coverage`.
// Those rows are still stored, so the case keeps that name on the disk.
pub Edition is store.Row { caps_by_coverage as "by_coverage" }

// Drafts follow this one.
pub const latest = Edition.all[Edition.all.size - 1]

// Whether it has the rules that `other` brought in.
pub fn Edition.includes(self, other: Edition) -> Bool { Int(self) >= Int(other) }

// The code and its claims both call `includes`, so only this one would notice a mistake in it.
claim every edition: Edition {
  latest.includes(edition) and edition.includes(latest) == (edition == latest)
}
