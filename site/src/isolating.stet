// Keeps what a member wrote from turning round the words beside it. Use one of these wherever a
// title or a name shares a line with other text.

pub view Isolated(text: Str) { <bdi>{contained(text)}</bdi> }

// For where there's no markup, as in a tab's title. Hebrew is the first script in Unicode that runs
// from the right, and all the marks come later, so most text needs nothing round it.
pub fn isolated(text: Str) -> Text {
  if text.chars.all(character => character < '\u{590}') { return text }
  "{first_strong_isolate}{contained(text)}{end_of_isolate}"
}

const first_strong_isolate = '\u{2068}'
const end_of_isolate = '\u{2069}'

// An isolate's end also ends any other marks inside it. So text can only get out by ending the
// isolate or the paragraph early, or by leaving an isolate of its own open to use up that end.
fn contained(text: Str) -> Text {
  var kept = "", depth = 0
  for character in text.chars {
    if character is '\u{2066}'..='\u{2068}' { depth += 1 }
    if character == end_of_isolate {
      if depth == 0 { continue }
      depth -= 1
    }

    kept.push_char(if ends_paragraph(character) { ' ' } else { character })
  }

  kept + "{end_of_isolate}".repeat(depth)
}

fn ends_paragraph(character: Char) -> Bool {
  character is '\n' | '\r' | '\u{1C}'..='\u{1E}' | '\u{85}' | '\u{2029}'
}
