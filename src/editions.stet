// The editions of the rules by which a bill is merged and priced. An approved bill is final, so it
// stays under the one that its partner saw. A rule that could change such a bill needs a new one.
import server/store

// Each is named for the reductions that go by the entries that they cover, and not by how they name
// them.
pub type Edition = by_naming | caps_by_coverage | all_by_coverage
pub Edition is store.Row { caps_by_coverage as "by_coverage" }

// Drafts follow this one.
pub const latest = Edition.all_by_coverage
