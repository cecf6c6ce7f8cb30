// The texts that people type, with their limits.
import unicode

pub type Name = Text
  where not unicode.trim(it).is_empty() and it.char_count() <= 80, "must have 1 to 80 characters"

pub type Reference = Name  // a payment's
pub type Address = Text where it.char_count() <= 200, "can have up to 200 characters"
pub type Note = Text where it.char_count() <= 500, "can have up to 500 characters"
