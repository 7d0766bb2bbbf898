import unicode

// Words of the secretary's that are printed again, so they can't be allowed to forge a line.
pub type Label = Text where is_label(it), "must be one line of text, and not blank"

fn is_label(text: Str) -> Bool {
  not unicode.trim(text).is_empty() and text.chars.all(char => not char.is_unsafe_to_print())
}
