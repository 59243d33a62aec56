// Keeps a name or a title from changing the order in which the text around it is drawn.

// For text that can't have markup, such as a tooltip. Elsewhere the page draws an `Isolated`.
pub fn isolated(text: Str) -> Text {
  plain = without_controls(text)

  // Nothing that comes before Hebrew in Unicode runs from right to left.
  if plain.chars.all(it => it < '\u{590}') { plain } else { "\u{2068}{plain}\u{2069}" }
}

// Leaves out what overrides a direction, or could break out of an isolate or a <bdi>.
pub fn without_controls(text: Str) -> Text {
  var plain = ""
  for char in text.chars {
    match char {
      '\u{202a}'..='\u{202e}' | '\u{2066}'..='\u{2069}' => {}  // embeddings, overrides and isolates
      // paragraphs' ends
      '\n' | '\r' | '\u{1c}'..='\u{1e}' | '\u{85}' | '\u{2029}' => plain.push(' ')
      else => plain.push_char(char)
    }
  }

  plain
}

test isolated {
  "Zoë"                  => "Zoë"
  "דנה"                  => "\u{2068}דנה\u{2069}"
  "Bo\u{200f}"           => "\u{2068}Bo\u{200f}\u{2069}"
  "\u{202e}20\u{202c}27" => "2027"
  "א\u{2069}ב\u{2066}"   => "\u{2068}אב\u{2069}"
  "א\nב\u{85}ג\u{2029}ד" => "\u{2068}א ב ג ד\u{2069}"
  "علی\u{200c}رضا"       => "\u{2068}علی\u{200c}رضا\u{2069}"
}
