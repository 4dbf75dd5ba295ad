import unicode

// Whether a lens's name has a letter or a digit, in any script, and no control character.
pub fn is_readable(name: Str) -> Bool {
  name.chars.any(char => unicode.is_letter(char) or unicode.is_digit(char))
    and name.chars.all(char => unicode.category(char) is not :control)
}

// Two names are the same lens's if they have the same key.
pub fn key_of(name: Str) -> Text { unicode.trim(name).lower_ascii() }
