// The kinds of text that people give the service.
import unicode

// A client, a matter, a lawyer or a task. Names are matched exactly, so a stray space around one
// would make it a different lawyer or task.
pub type Name = Text
  where 1 <= it.size <= 200 and unicode.trim(it) == it,
    "must have 1 to 200 bytes, with no space around them"
