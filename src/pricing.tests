import ./editions
import ./entries { EntryId }
import ./ordering { in_order }
import ./reductions { Method }
import ./samples

fn priced(entries: [Entry], asked: [(Scope, Method)]) -> List<Charge> {
  var reductions = List<Reduction>()
  for at, (on, method) in asked {
    reductions.push(Reduction { instruction: at + 1, on, method })
  }

  at_fees = entries.map(entry => {
    Charge(entry, Placing { task: entry.task, line: entry.id, wording: entry.description }, none)
  })

  places = entries.map(entry => Place { id: entry.id, task: entry.task, has_hours: true })
  coverage = Coverage(places)
  reduce(at_fees, in_order(reductions, coverage, editions.latest), coverage)
}

// What each of the sample entries is billed at. They start at 1,000, 1,500, 1,000, 300 and 200.
fn billed(asked: [(Scope, Method)]) -> List<Money> {
  priced(samples.month(), asked).map(charge => charge.billed)
}

fn named(ids: [EntryId]) -> Scope { :entries(samples.ids(ids)) }

test "a reduction falls on the entries that it covers, in proportion" {
  expect billed([(:task("Research"), :cap(2_000))]) == [800, 1_200, 1_000, 300, 200]
  expect billed([(:bill, :discount(12.5))]) == [875, 1_312.5, 875, 262.5, 175]
  expect billed([(named(["d", "e"]), :write_down(50))]) == [1_000, 1_500, 1_000, 270, 180]
}

test "a cap that's already met takes nothing, and a write-down stops at zero" {
  expect billed([(:task("Research"), :cap(each(2_500, 9_000)))]) == billed([])
  expect billed([(named(["e"]), :write_down(500))]) == [1_000, 1_500, 1_000, 300, 0]
  expect billed([(:bill, :discount(100)), (:bill, :write_down(1))]) == [0, 0, 0, 0, 0]
}

test "discounts come before write-downs, and caps come last" {
  e = named(["e"])
  expect billed([(e, :write_down(20)), (:bill, :discount(50))])[4] == 80
  charges = priced(samples.month(), [(e, :cap(50)), (e, :write_down(20)), (:bill, :discount(50))])
  expect charges[4].cuts.map(cut => (cut.instruction, cut.amount)) == [(3, 100), (2, 20), (1, 30)]
}

test "a narrow cap comes before a wide one, so that both are met exactly" {
  expect billed([(:bill, :cap(2_000)), (:task("Research"), :cap(1_000))])
    == [320, 480, 800, 240, 160]
}

test "a cap on a task comes before one on a list that includes the task" {
  expect billed([(named(["a", "b", "c"]), :cap(2_000)), (:task("Research"), :cap(1_000))])
    == [400, 600, 1_000, 300, 200]
}

test "of caps that partly overlap, the later can leave the earlier with room to spare" {
  expect billed([(named(["b", "c"]), :cap(1_000)), (:task("Research"), :cap(1_000))])
    == [400, 375, 625, 300, 200]
}

test "odd cents go to the entries that rounding favored least, and then to the earliest" {
  thirds = ["a", "b", "c"].map(id => samples.entry(id, id, "Research", 1, 100))
  expect priced(thirds, [(:bill, :write_down(1))]).map(charge => charge.billed)
    == [99.66, 99.67, 99.67]
  expect billed([(:bill, :write_down(0.01))]) == [1_000, 1_499.99, 1_000, 300, 200]
}
