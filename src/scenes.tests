// What the scenes share.
import calls { ExportCall }
import time { Date }
import server/scenarios { TestClient }

pub fn date(text: Str) -> Date { Date.parse(text) else panic("that isn't a date") }

// Returns what the person is told when the call is refused.
pub fn refusal<T: Owned>(client: TestClient, call: ExportCall<T>) -> Text {
  _ = client.send(call) catch error { return error.message }
  "It wasn't refused."
}
