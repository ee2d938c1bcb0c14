// Names and tags as a reader sees them. Pasted text can hold characters that show nothing.
import unicode

// Two labels that read the same, apart from case, have the same key.
pub fn key_of(label: Str) -> Text { unicode.name_key(unicode.words(visible(label)).join(" ")) }

pub fn looks_blank(label: Str) -> Bool { key_of(label).is_empty() }

// Leaves out the characters that show nothing, and has a plain space for each that leaves a gap.
pub fn visible(label: Str) -> Text {
  var shown = ""
  for c in label.chars {
    if c.is_space() or c == empty_braille_cell {
      shown.push(' ')
    } else if not shows_nothing(c) {
      shown.push_char(c)
    }
  }

  shown
}

const empty_braille_cell: Char = '\u{2800}'

// A document leaves this in its text where it had a picture.
const object_placeholder: Char = '\u{fffc}'

fn shows_nothing(c: Char) -> Bool {
  unicode.is_default_ignorable(c)
    or unicode.category(c) is :control | :format
    or c == object_placeholder
}
