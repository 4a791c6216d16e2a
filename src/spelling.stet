// How members' names are compared, and which marks they can't have.
import unicode

// A name without its case, spaces and invisible characters. It's empty if the name can't be seen.
pub fn of(name: Str) -> Text {
  var seen = ""
  for character in name.chars {
    if not is_unseen(character) { seen.push_char(character) }
  }

  unicode.name_key(seen)
}

// These marks can have a name drawn backward, so that "nnA" reads as "Ann".
pub fn has_direction_mark(name: Str) -> Bool {
  name.chars.any(character => character is '\u{202A}'..='\u{202E}' | '\u{2066}'..='\u{2069}')
}

// Unicode counts these as symbols, letters or marks, but they're drawn as nothing: the blank
// Braille pattern, the stand-in for an object, two Egyptian blanks, a Khitan filler and a null
// notehead.
const blanks = "\u{2800}\u{FFFC}\u{13441}\u{13442}\u{16FE4}\u{1D159}"

fn is_unseen(character: Char) -> Bool {
  character.is_space()
    or unicode.is_default_ignorable(character)
    or unicode.category(character) is :control | :format
    or blanks.chars.any(blank => blank == character)
}
