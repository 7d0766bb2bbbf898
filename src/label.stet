import unicode

// Words of the secretary's that are printed again, so they can't be allowed to forge a line.
pub type Label = Text where is_label(it), "must be one line of text, and not blank"

// Text that the program wrote with labels in it, and keeps in order to print it again.
pub type Lines = Text where it.split('\n').all(line => is_label(line)), "must be lines of text"

// A label without its spaces and invisible characters, which pasted text often gains or loses.
pub type Visible = List<Char>

pub fn visible(label: Label) -> Visible {
  label.char_list().filter(char => not (char.is_space() or unicode.is_default_ignorable(char)))
}

// Wherever such a character is put in or taken out, the same is left.
pub proof fn unseen_characters_are_left_out(was: Label, now: Label, at: Int, char: Char) {
  spec chars = was.char_list()

  require char.is_space() or unicode.is_default_ignorable(char)
  require 0 <= at <= chars.size and now.char_list() == chars[..at] + [char] + chars[at..]

  claim visible(now) == visible(was)
}

fn is_label(text: Str) -> Bool {
  not unicode.trim(text).is_empty() and text.chars.all(char => not char.is_unsafe_to_print())
}
