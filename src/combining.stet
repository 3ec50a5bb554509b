// Works out which entries share a line. If one person combines a with b, and another b with c,
// then all three are one line.
import graph { UnionFind }
import ./instructions { Combine, Instruction }

// `entries` is sorted, and `combines` has the instructions that joined them, by number.
pub data CombinedLine { entries: List<Text>, combines: List<(Int, Combine)> }

pub fn lines(intentions: [Instruction]) -> List<CombinedLine> {
  claim every line in result {
    every (number, combine) in line.combines {
      any each in intentions { each.number == number and each.action == :combine(combine) }
    }
  }

  combines = intentions.filter_map(each => {
    :combine(combine) = each.action else return none
    (each.number, combine)
  })

  var joined = UnionFind(), first_to_name = Map<Text, Size>()
  for at, (_, combine) in combines {
    for id in combine.entries.sorted { _ = joined.union(at, first_to_name.get_or_insert(id, at)) }
  }

  var by_root = Map<Size, CombinedLine>()
  for at, combine in combines {
    by_root.get_or_insert(joined.find(at), CombinedLine { entries: [], combines: [] }).combines
      .push(combine)
  }

  for id in first_to_name.keys().sorted() {
    by_root[joined.find(first_to_name[id])].entries.push(id)
  }

  by_root.values()
}

// The wordings that were given for the whole line, each with its instruction's number.
pub fn CombinedLine.wordings(self) -> List<(Int, Text)> {
  @combines.filter_map(((number, combine)) => (number, Text(try combine.description)))
}
