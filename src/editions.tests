// Notices a change of rules that has no edition of its own. The model can't, since it's changed
// along with the code.
import crc
import json
import random
import ./client_version
import ./drafting
import ./instructions { Action }
import ./samples
import ./shares
import ./statement
import ./tracing

// Leave these as they are, since the checksums depend on them.
const actions: List<Text> = [
  `{"type":"combine","entries":["a","b"]}`,
  `{"type":"combine","entries":["c","d"],"description":"Brief"}`,
  `{"type":"combine","entries":["d","e"]}`,
  `{"type":"reword","entry":"d","description":"Memo"}`,
  `{"type":"move","entry":"a","task":"Drafting"}`,
  `{"type":"move","entry":"b","task":"Filing"}`,
  `{"type":"move","entry":"c","task":"Research"}`,
  `{"type":"remove_hours","entry":"b","hours":1}`,
  `{"type":"remove_hours","entry":"b","hours":5}`,
  `{"type":"remove_hours","entry":"e","hours":1}`,
  `{"type":"set_rate","lawyer":"Bo","rate":0}`,
  `{"type":"set_rate","lawyer":"Bo","rate":250.05}`,
  `{"type":"discount","on":"bill","percent":33.33}`,
  `{"type":"discount","on":{"task":"Research"},"percent":10}`,
  `{"type":"discount","on":{"entries":["a","b"]},"percent":10,"description":"Goodwill"}`,
  `{"type":"discount","on":{"entries":["b","c","d"]},"percent":20}`,
  `{"type":"write_down","on":{"task":"Drafting"},"amount":100,"description":"Courtesy"}`,
  `{"type":"write_down","on":{"entries":["c","d","e"]},"amount":100}`,
  `{"type":"write_down","on":{"entries":["a","b"]},"amount":1400}`,
  `{"type":"write_down","on":{"task":"Research"},"amount":2000}`,
  `{"type":"cap","on":{"entries":["a"]},"amount":500}`,
  `{"type":"cap","on":{"entries":["a","b"]},"amount":1000}`,
  `{"type":"cap","on":{"task":"Research"},"amount":1000,"description":"Budget"}`,
  `{"type":"cap","on":{"task":"Research"},"amount":1000,"description":"Estimate"}`,
  `{"type":"cap","on":{"entries":["a","b","c","d","e"]},"amount":2000}`,
]

// Sums up all that's reported about 300 bills, which are the same in every run.
fn checksum(edition: Edition) -> u32 {
  var rng = random.new(1), sum: u32 = 0
  for _ in 0..300 {
    drawn = List.filled_by(8, _ => json.decode<Action>(actions[rng.below(actions.size)]))
    draft = drafting.draft(samples.month(), samples.numbered(drawn), edition)
    for text in [
      "{draft.plan.conflicts}",
      json.encode(client_version.of(draft.charges)),
      json.encode(shares.of(draft.charges)),
      json.encode(tracing.of(draft)),
      json.encode(statement.of(draft)),
    ] {
      sum = crc.crc32(sum, text)
    }
  }

  sum
}

// Once an edition has shipped, its number must not change. Add an edition instead.
table shipped_checksum(edition: Edition) -> u32 {
  :by_naming             => 3_764_354_240
  :caps_by_coverage      => 1_615_819_144
  :all_by_coverage       => 3_061_357_263
  :statement_by_coverage => 4_079_936_946
}

test "each edition reports just what it did when it shipped" {
  expect Edition.all.map(checksum) == Edition.all.map(shipped_checksum)
}
