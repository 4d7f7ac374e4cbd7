// Says when two ids, grants, categories or columns have the same name.
import unicode

// Names that a person reads as the same have the same key. Text that's pasted into a spreadsheet
// often brings no-break spaces and invisible marks with it, so those don't count, and nor does
// case, or whether an apostrophe is curly. The key is in lower case, with one space between words.
pub fn key(name: Str) -> Text {
  folded = fold(name)
  if folded.is_ascii() { folded } else { folded.replace("‘", "'").replace("’", "'") }
}

// Like `key`, but a curly apostrophe isn't a straight one. Two columns with the same key are
// refused, and a file shouldn't be refused for having both Donor's and Donor’s, which are never
// read.
pub fn heading_key(heading: Str) -> Text { fold(heading) }

// How a category is shown. A key won't do for that, since it has ss for ß, and σ for a final ς.
pub fn shown(name: Str) -> Text { unicode.lower(tidy(name)) }

fn fold(name: Str) -> Text { unicode.name_key(tidy(name)) }

// Leaves out invisible characters, and has one space between words.
fn tidy(name: Str) -> Text {
  var visible = ""
  for character in name.chars {
    if not unicode.is_default_ignorable(character) { visible.push_char(character) }
  }

  unicode.words(visible).join(" ")
}

// Whether there's anything to see.
pub fn is_visible(text: Str) -> Bool {
  text.chars.any(
    character => not character.is_space() and not unicode.is_default_ignorable(character)
  )
}
