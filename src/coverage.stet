// Finds the entries that a reduction covers: those in its scope that have hours to bill.
import ./reductions { Method, Reduction, Scope }

// Where an entry stands after the agreed moves and removals of hours.
pub data Place { id: Text, task: Text, has_hours: Bool }

pub spec fn Place.is_covered_by(self, scope: Scope) -> Bool {
  @has_hours and match scope {
    :entries(ids) => ids.sorted.any(id => id == @id)
    :task(task) => @task == task
    :bill => true
  }
}

pub spec fn is_cover_of(covered: [Bool], scope: Scope, places: [Place]) -> Bool {
  covered.size == places.size
    and every at, place in places { covered[at] == place.is_covered_by(scope) }
}

// They cover exactly the same entries, and at least one.
pub spec fn cover_alike(one: Scope, other: Scope, places: [Place]) -> Bool {
  (any place in places { place.is_covered_by(one) })
    and every place in places { place.is_covered_by(one) == place.is_covered_by(other) }
}

type Positions = Map<Text, List<Size>>

spec fn is_index_of(positions: Positions, keys: [Text]) -> Bool {
  (every key, listed in positions {
    every at in listed { keys.get(at) == key }
  }) and every at, key in keys { positions.get(key) is some(listed) and listed.has(at) }
}

fn index_of(keys: [Text]) -> Positions {
  claim is_index_of(result, keys)

  var positions = Positions()
  for at, key in keys { positions.get_or_insert(key, []).push(at) }
  positions
}

// The places are indexed, since testing each against each scope takes seconds on the largest bill.
pub type Coverage { pub readonly places: List<Place>, by_id: Positions, by_task: Positions }
  claim is_index_of(@by_id, @places.map(place => place.id))
  claim is_index_of(@by_task, @places.map(place => place.task))

pub fn Coverage.new(take places: List<Place>) -> Coverage {
  claim result.places == old places

  by_id = index_of(places.map(place => place.id))
  by_task = index_of(places.map(place => place.task))
  Coverage { places, by_id, by_task }
}

// An entry with no hours left is still in its task.
pub fn Coverage.has_task(self, task: Str) -> Bool {
  claim result == @places.any(place => place.task == task)

  (@by_task.get(task)?.size else 0) > 0
}

// Whether the scope covers each entry.
pub fn Coverage.under(self, scope: Scope) -> List<Bool> {
  claim is_cover_of(result, scope, @places)

  match scope {
    :entries(ids) => @only(ids.sorted.flat_map(id => @by_id.get(id) else []))
    :task(task) => @only(@by_task.get(task) else [])
    :bill => @places.map(place => place.has_hours)
  }
}

fn Coverage.only(self, positions: [Size]) -> List<Bool> {
  claim result.size == @places.size
  claim every at, place in @places { result[at] == (place.has_hours and positions.has(at)) }

  var covered = List.filled(@places.size, false)
  for at in positions { covered[at] = @places[at].has_hours }
  covered
}

// What a reduction does, however it names its entries: its type and size, and whether it covers
// each entry.
pub data Likeness { method: Method, covered: List<Bool> }

pub spec fn Likeness.is_of(self, reduction: Reduction, places: [Place]) -> Bool {
  @method == reduction.method and is_cover_of(@covered, reduction.on, places)
}

pub fn Coverage.likeness_of(self, reduction: Reduction) -> Likeness {
  claim result.is_of(reduction, @places)

  Likeness { method: reduction.method, covered: @under(reduction.on) }
}
