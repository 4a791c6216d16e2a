test "text that can't get out of an isolate is left as it was written" {
  text = each("Gecko", "שממית", "Gecko\u{202E}", "a \u{2067}שלום!\u{2069} b")
  expect contained(text) == text
}

test "isolates are made to pair up, and a paragraph can't end" {
  expect contained("a\u{2069}b\u{2066}\u{2068}c") == "ab\u{2066}\u{2068}c\u{2069}\u{2069}"
  expect contained("a{each("\n", "\r", "\u{1D}", "\u{85}", "\u{2029}")}b") == "a b"
}

test "plain text gets marks only if it may need them" {
  expect isolated("Écrevisse") == "Écrevisse"
  expect isolated("שממית") == "\u{2068}שממית\u{2069}"
}
