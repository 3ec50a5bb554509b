// Works out which entries share a line. If one person combines a with b, and another b with c,
// then all three are one line.
import graph { UnionFind }
import ./entries { EntryId }
import ./instructions { Combine, Instruction }

// `entries` is sorted, and `combines` has the instructions that joined them, by number.
pub data CombinedLine { entries: List<Text>, combines: List<(Int, Combine)> }

pub spec fn CombinedLine.includes(self, instruction: Instruction) -> Bool {
  instruction.action is :combine(combine) and @combines.has((instruction.number, combine))
}

pub fn lines(intentions: [Instruction]) -> List<CombinedLine> {
  claim every line in result {
    every (number, combine) in line.combines {
      any each in intentions { each.number == number and each.action == :combine(combine) }
    }
  }

  // Each combination is on a line, which has all of its entries.
  claim every each in intentions {
    if each.action is :combine(_) {
      any line in result { line.includes(each) }
    }
  }

  claim every line in result {
    every (_, combine) in line.combines {
      every id in combine.entries.sorted { line.entries.has(id) }
    }
  }

  // No entry is on a line unless a combination names it, and none is on two.
  claim every line in result {
    every id in line.entries {
      any each in intentions {
        each.action is :combine(combine) and combine.entries.sorted.any(named => named == id)
      }
    }
  }

  claim every i, line in result {
    every j in 0..i {
      every id in line.entries { not result[j].entries.has(id) }
    }
  }

  combines = intentions.filter_map(each => {
    :combine(combine) = each.action else return none
    (each.number, combine)
  })

  (roots, first_to_name) = join(combines)
  var by_root = Map<Size, CombinedLine>()
  for at, combine in combines {
    invariant every i in 0..at {
      by_root.get(roots[i]) is some(line) and line.combines.has(combines[i])
    }

    invariant every root, line in by_root {
      line.entries.is_empty() and every each in line.combines {
        any i in 0..combines.size { combines[i] == each and roots[i] == root }
      }
    }

    by_root.get_or_insert(roots[at], CombinedLine { entries: [], combines: [] }).combines
      .push(combine)
  }

  ids = first_to_name.keys().sorted()
  prove every id, _ in first_to_name { ids.has(id) }
  for at, id in ids {
    invariant every i in 0..combines.size {
      by_root.get(roots[i]) is some(line) and line.combines.has(combines[i])
    }

    invariant every root, line in by_root {
      every each in line.combines {
        any i in 0..combines.size { combines[i] == each and roots[i] == root }
      }
    }

    invariant every root, line in by_root {
      every each in line.entries {
        first_to_name.get(each) is some(first) and roots.get(first) == root
      }
    }

    invariant every each in ids[..at] {
      first_to_name.get(each) is some(first)
        and roots.get(first) is some(root)
        and by_root.get(root) is some(line)
        and line.entries.has(each)
    }

    by_root[roots[first_to_name[id]]].entries.push(id)
  }

  prove every id, first in first_to_name {
    roots.get(first) is some(root) and by_root.get(root) is some(line) and line.entries.has(id)
  }

  prove every i in 0..combines.size {
    every id in combines[i].1.entries.sorted {
      by_root.get(roots[i]) is some(line) and line.entries.has(id)
    }
  }

  prove every _, line in by_root {
    every (_, combine) in line.combines {
      every id in combine.entries.sorted { line.entries.has(id) }
    }
  }

  by_root.values()
}

// Gives each combination a root, which those that share an entry have in common. The map has the
// position of the first one that names each entry.
fn join(combines: [(Int, Combine)]) -> (List<Size>, Map<Text, Size>) {
  claim result.0.size == combines.size
  claim every id, _ in result.1 { is_named(id, combines) }
  claim every at, (_, combine) in combines {
    every id in combine.entries.sorted {
      result.1.get(id) is some(first) and result.0.get(first) == result.0.get(at)
    }
  }

  var joined = UnionFind(), first_to_name = Map<Text, Size>()
  for at, (_, combine) in combines {
    invariant every _, first in first_to_name { first < combines.size }

    for done, id in combine.entries.sorted {
      invariant every i in 0..at {
        are_joined(joined, first_to_name, combines[i].1.entries.sorted, i)
      }

      invariant are_joined(joined, first_to_name, combine.entries.sorted[..done], at)

      _ = joined.union(at, first_to_name.get_or_insert(id, at))
    }
  }

  (joined.labels(combines.size), first_to_name)
}

spec fn is_named(id: Str, combines: [(Int, Combine)]) -> Bool {
  any (_, combine) in combines { combine.entries.sorted.any(named => named == id) }
}

spec fn are_joined(
  joined: UnionFind,
  first_to_name: Map<Text, Size>,
  ids: [EntryId],
  at: Int,
) -> Bool {
  every id in ids {
    first_to_name.get(id) is some(first)
      and joined.smallest_in_set(first) == joined.smallest_in_set(at)
  }
}

// The wordings that were given for the whole line, each with its instruction's number.
pub fn CombinedLine.wordings(self) -> List<(Int, Text)> {
  @combines.filter_map(((number, combine)) => (number, Text(try combine.description)))
}
