// Says when two ids, grants, categories or columns have the same name.
import unicode

// Names that a person reads as the same have the same key. Text that's pasted into a spreadsheet
// often brings no-break spaces and invisible marks with it, so those don't count, and nor does
// case, or whether an apostrophe is curly. The key is in lower case, with one space between words.
pub fn key(name: Str) -> Text {
  folded = column_key(name)
  if folded.is_ascii() { folded } else { folded.replace("‘", "'").replace("’", "'") }
}

// No column that's read has an apostrophe, so matching those would only refuse more files.
pub fn column_key(name: Str) -> Text { unicode.name_key(tidy(name)) }

// How a category is shown. A key won't do for that, since it has ss for ß, and σ for a final ς.
pub fn shown(name: Str) -> Text { unicode.lower(tidy(name)) }

fn tidy(name: Str) -> Text {
  var visible = ""
  for character in name.chars {
    if not unicode.is_default_ignorable(character) { visible.push_char(character) }
  }

  unicode.words(visible).join(" ")
}

// Whether there's anything to see.
pub fn is_visible(text: Str) -> Bool {
  text.chars.any(
    character => not character.is_space() and not unicode.is_default_ignorable(character)
  )
}
