// The kinds of text that people give the service.
import error
import unicode

// A client, a matter, a lawyer or a task. Names are matched exactly, so a stray space around one
// would make it a different lawyer or task.
pub type Name = Text
  where 1 <= it.size <= 200 and unicode.trim(it) == it,
    "must have 1 to 200 bytes, with no space around them"

// What the client reads about some work.
pub type Wording = Text
  where not it.is_blank() and it.size <= 2_000 and it.bytes.all(is_printable_or_space),
    "must have 1 to 2,000 bytes of text, with no control characters"

fn is_printable_or_space(byte: u8) -> Bool { byte >= ' ' or byte is '\t' | '\n' | '\r' }

// Stored wordings may have these control characters, so `Wording` can't refuse them. A route calls
// this on each new one, to give the refusal that `Wording` would.
pub fn check_new_wording(field: Str, wording: Wording) {
  if wording.char_list().any(char => char is '\u{7f}'..='\u{9f}') {
    refusal = error.bad_request("must have 1 to 2,000 bytes of text, with no control characters")
    fail error.with_field(refusal, field)
  }
}

// Stored names and ids may have control characters, and instructions can still use those, so their
// types can't refuse them. Call this inside the write, so that an approved bill, or the retry of a
// request that stored such a name, keeps its reply.
pub fn check_new_name(field: Str, name: Str) {
  if name.has_controls() {
    fail error.with_field(error.bad_request("must have no control characters"), field)
  }
}
