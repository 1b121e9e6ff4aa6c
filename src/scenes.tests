// What the scenes share.
import calls { ExportCall }
import time { Date }
import server/scenarios { TestClient }
import ../share/dates { Dates }

pub fn date(text: Str) -> Date { Date.parse(text) else panic("that isn't a date") }

pub fn between(first: Str, last: Str) -> Dates { Dates { first: date(first), last: date(last) } }

// Returns what the person is told when the call is refused.
pub fn refusal<T: Owned>(client: TestClient, call: ExportCall<T>) -> Text {
  _ = client.send(call) catch error { return error.message }
  "It wasn't refused."
}
