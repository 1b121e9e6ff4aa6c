// A list as it's written in a sentence, on the page and in mail alike.
pub fn listed(items: [Text]) -> Text {
  if items.size < 2 { return items.join("") }
  "{items[..items.size - 1].join(", ")} and {items[items.size - 1]}"
}

expect listed(["a"]) == "a"
expect listed(["a", "b", "c"]) == "a, b and c"
