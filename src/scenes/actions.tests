// The JSON of each kind of instruction. It's written out here, and not encoded from an `Action`, so
// that the scenes notice if the API changes. A scene spells out its own only to test the spelling.
import json

// It has one place more than the service takes, so that a scene can send too many.
pub type Number = Decimal(3)

pub type On = entries(List<Text>) | task(Text) | bill

pub const research = On.task("Research")
pub const drafting = On.task("Drafting")
pub const a_and_b = On.entries(["a", "b"])

fn of_type(name: Str) -> json.Writer { json.object().put("type", name) }

fn reduction(name: Str, on: On) -> json.Writer {
  match on {
    :entries(ids) => of_type(name).object("on", json.object().texts("entries", ids))
    :task(task) => of_type(name).object("on", json.object().put("task", task))
    :bill => of_type(name).put("on", "bill")
  }
}

fn written(number: Number) -> Text { number.text().without_trailing_zeros() }

pub fn reword(entry: Str, description: Str) -> Text {
  of_type("reword").put("entry", entry).put("description", description).finish()
}

pub fn combine(entries: [Text]) -> Text { of_type("combine").texts("entries", entries).finish() }

pub fn move(entry: Str, task: Str) -> Text {
  of_type("move").put("entry", entry).put("task", task).finish()
}

pub fn remove_hours(entry: Str, hours: Number) -> Text {
  of_type("remove_hours").put("entry", entry).raw("hours", written(hours)).finish()
}

pub fn set_rate(lawyer: Str, rate: Number) -> Text {
  of_type("set_rate").put("lawyer", lawyer).raw("rate", written(rate)).finish()
}

pub fn discount(on: On, percent: Number) -> Text {
  reduction("discount", on).raw("percent", written(percent)).finish()
}

pub fn write_down(on: On, amount: Number) -> Text {
  reduction("write_down", on).raw("amount", written(amount)).finish()
}

pub fn cap(on: On, amount: Number) -> Text {
  reduction("cap", on).raw("amount", written(amount)).finish()
}

// The same action, with a description.
pub fn described(action: Str, description: Str) -> Text {
  "{action.trim_suffix("}")},\"description\":{json.quote(description)}}"
}

expect described(cap(a_and_b, 0.5), "Budget")
  == `{"type":"cap","on":{"entries":["a","b"]},"amount":0.5,"description":"Budget"}`
