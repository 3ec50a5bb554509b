// The routes that put time entries on a bill, and show them as they were recorded.
import error
import json { Json }
import server/http { Created, Request, Response, SignedIn }
import server/private_rows { Private }
import server/verbs { Verbs }
import ./access
import ./entries { Entry, max_entries }
import ./names { check_new_name, check_new_wording }
import ./state { database, State }

pub fn add_routes(edit router: http.Router<Text>) {
  router.read("GET /bills/:id/entries", list)
  router.with(http.Options { max_body: 2_000_000 }, group => {
    // allow(mass-assignment): every field of an entry comes from the firm's timekeeping system
    group.write("POST /bills/:id/entries", add)
  })
}

data Entries is Json { entries: List<Entry> }
data Added is Json { added: Int }

fn list(caller: SignedIn<Text>, request: Request, id: Str) -> Entries {
  database.read(request, state => {
    Entries { entries: access.viewer_for(state, caller, id).entries(state) }
  })
}

// A batch is checked in two passes, since a bad description is refused before the write, and a bad
// name inside it. names.stet says why.
fn check_descriptions(entries: [Entry]) {
  for at, entry in entries {
    check_new_wording("entries[{at}].description", entry.description)
  }
}

fn check_names(entries: [Entry]) {
  claim succeeds == entries.all(entry => entry.has_plain_names())

  for at, entry in entries {
    check_new_name("entries[{at}].id", entry.id)
    check_new_name("entries[{at}].lawyer", entry.lawyer)
    check_new_name("entries[{at}].task", entry.task)
  }
}

fn add(caller: SignedIn<Text>, request: Request, id: Str, new: Entries) -> Response {
  check_descriptions(new.entries)
  database.write(request, caller, (state, tx) => {
    _ = access.reviser_for(state, tx, id)
    check_names(new.entries)
    if state.entries.count_under(id) + new.entries.size > max_entries {
      fail error.conflict("a bill has at most {max_entries} entries", code: "bill_full")
    }

    record(edit state, id, new.entries)
    Created(Added { added: new.entries.size }).respond()
  })
}

// Only new rows differ, and each holds one of these entries under its own id.
spec fn has_gained(after: State, before: State, entries: [Entry]) -> Bool {
  every key: (Text, Text) {
    after.entries.row(key) == before.entries.row(key)
      or (before.entries.row(key) is none
        and after.entry(key.0, key.1) is some(added)
        and added.id == key.1
        and entries.has(added))
  }
}

fn record(edit state: State, id: Str, entries: [Entry]) {
  claim has_gained(state, old state, entries)

  for at, entry in entries {
    invariant has_gained(state, old state, entries)

    if state.entries.has((id, entry.id)) {
      taken = error.conflict("the bill already has an entry with that id", code: "duplicate_entry")
      fail error.with_field(taken, "entries[{at}].id")
    }

    state.entries.insert((id, entry.id), Private(id, entry))
  }
}
