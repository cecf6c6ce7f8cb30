// The texts that people type, with their limits.
import error
import unicode

pub type Name = Text
  where not unicode.trim(it).is_empty() and it.char_count() <= 80, "must have 1 to 80 characters"

pub type Reference = Name  // a payment's
pub type Address = Text where it.char_count() <= 200, "can have up to 200 characters"
pub type Note = Text where it.char_count() <= 500, "can have up to 500 characters"

// Unicode calls these symbols or letters, but they draw nothing: a blank braille cell, the stand-in
// for an embedded object, two Egyptian blanks, a Khitan filler and a musical note with no head.
const blanks = "\u{2800}\u{fffc}\u{13441}\u{13442}\u{16fe4}\u{1d159}"

fn is_hidden(c: Char) -> Bool {
  match unicode.category(c) {
    :control | :format | :line_separator | :paragraph_separator => true
    :space_separator => c != ' '
    else => unicode.is_default_ignorable(c) or blanks.chars.has(c)
  }
}

// This isn't part of `Name`, since earlier versions stored names that fail it.
pub fn is_readable(name: Str) -> Bool { not name.chars.any(is_hidden) }

// Refuses a name that can't be read, unless its row has it already.
pub fn check_new(name: Name, stored: Name? = none, field: Str = "name") {
  claim succeeds == (name == stored or is_readable(name))

  if name != stored and not is_readable(name) {
    refusal = error.bad_request("That has a line break, or another control or invisible character.")
    fail error.with_field(refusal, field)
  }
}
