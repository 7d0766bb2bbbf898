import unicode

// Words of the secretary's that are printed again, so they can't be allowed to forge a line.
pub type Label = Text where is_label(it), "must be one line of text, and not blank"

// Text that the program wrote with labels in it, and keeps in order to print it again.
pub type Lines = Text where it.split('\n').all(line => is_label(line)), "must be lines of text"

// What's left without the spaces and invisible characters, which pasted text often gains or loses.
pub fn visible(label: Label) -> List<Char> {
  label.char_list().filter(char => not (char.is_space() or unicode.is_default_ignorable(char)))
}

fn is_label(text: Str) -> Bool {
  not unicode.trim(text).is_empty() and text.chars.all(char => not char.is_unsafe_to_print())
}
