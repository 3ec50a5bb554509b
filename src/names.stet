// The kinds of text that people give the service.
import error
import unicode

// A client, a matter, a lawyer or a task. Names are matched exactly, so a stray space around one
// would make it a different lawyer or task.
pub type Name = Text
  where 1 <= it.size <= 200 and unicode.trim(it) == it,
    "must have 1 to 200 bytes, with no space around them"

// What the client reads about some work.
pub type Wording = Text
  where not it.is_blank() and it.size <= 2_000 and it.bytes.all(is_printable_or_space),
    "must have 1 to 2,000 bytes of text, with no control characters"

// This lets U+007F to U+009F through, and has to, since stored wordings may have them.
fn is_printable_or_space(byte: u8) -> Bool { byte >= ' ' or byte is '\t' | '\n' | '\r' }

// ## New text
// The types above also have to hold what earlier builds stored, which may have control characters.
// So a route checks new text itself.

const tabs_and_line_breaks = ascii_set("\t\n\r")

// Call this before the write. `Wording` refuses the other control characters as the body is read,
// whoever sends it and to whatever bill, and these have to get the same reply. A `where` can't take
// its message from a constant, so it's repeated here, and a test compares the two.
pub fn check_new_wording(field: Str, wording: Wording) {
  if wording.split_in(tabs_and_line_breaks).any(piece => piece.has_controls()) {
    fail refusal(field, "must have 1 to 2,000 bytes of text, with no control characters")
  }
}

// Call this inside the write, so that an approved bill, or the retry of a request that stored such
// a name, keeps its reply.
pub fn check_new_name(field: Str, name: Str) {
  if name.has_controls() { fail refusal(field, "must have no control characters") }
}

fn refusal(field: Str, take rule: error.Sentence) -> error.Error {
  error.with_field(error.bad_request(rule), field)
}
