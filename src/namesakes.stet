// Says when two names count as the same.
import text_search
import unicode

// Names have the same key if they differ only in case, accents, spaces and invisible characters.
pub fn name_key(name: Str) -> Text {
  visible = without(name, is_unseen)
  letters = without(unicode.nfc(visible), is_loose_accent)
  text_search.fold(unicode.fold_full(letters))
}

fn without(text: Str, is_dropped: fn(Char) -> Bool) -> Text {
  var kept = ""
  for char in text.chars {
    if not is_dropped(char) { kept.push_char(char) }
  }

  kept
}

// Unicode calls these symbols or letters, but they draw nothing: a blank braille cell, the stand-in
// for an embedded object, two blank hieroglyphs and a null notehead.
const blank_symbols: [Char] = ['\u{2800}', '\u{fffc}', '\u{13441}', '\u{13442}', '\u{1d159}']

fn is_unseen(char: Char) -> Bool {
  char.is_space()
    or unicode.is_default_ignorable(char)
    or unicode.category(char) is :control | :format
    or blank_symbols.has(char)
}

// A mark that belongs to one script, such as a Hindi vowel sign, is part of the spelling.
fn is_loose_accent(char: Char) -> Bool { unicode.script(char) is :inherited }
