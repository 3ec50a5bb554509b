// The editions of the rules by which a bill is merged and priced. An approved bill is final, so it
// stays under the one that its partner saw, and a new one raises each draft's revision. So any
// change to how a bill is merged, priced or shown needs a new one.
import server/store

// They go from the oldest to the newest, and each builds on the one before. Each is named for what
// goes by the entries that a reduction covers, and not by how it names them.
pub type Edition = by_naming | caps_by_coverage | all_by_coverage | statement_by_coverage
pub Edition is store.Row { caps_by_coverage as "by_coverage" }

// Drafts follow this one.
pub const latest = Edition.all[Edition.all.size - 1]

// Whether it has the rules that `other` brought in.
pub fn Edition.includes(self, other: Edition) -> Bool { Int(self) >= Int(other) }

// The code and its claims both call `includes`, so only this one would notice a mistake in it.
claim every edition: Edition {
  latest.includes(edition) and edition.includes(latest) == (edition == latest)
}
