// Keeps the book in one file.
import io
import ./book { Book }

pub data BookFile { path: Path, if_missing: IfMissing }
pub type IfMissing = start_book | refuse

pub data NoBook { path: Text }

fn require_book(path: Path, is_found: Bool) {
  if not is_found { fail NoBook { path: path.display() } }
}

pub fn load(path: Path) -> Book {
  require_book(path, is_found: io.stat(path) is not none)
  book.decode(io.read(path))
}

// `outcome` is what the revision returned.
pub data Updated<T> { book: Book, is_new: Bool, outcome: T }

// Reads the book, revises it and saves it. Commands take turns, and the file is replaced whole, so
// all of a revision is saved or none of it.
pub fn update<T: Owned, E>(
  file: BookFile,
  revise: readonly fn(edit Book) -> T fails E,
) -> Updated<T> {
  // `io.update` would fail in its own words if the folder were missing too, or couldn't be written.
  needs_book = file.if_missing is :refuse
  if needs_book {
    require_book(file.path, is_found: io.stat(file.path) is not none)
  }

  var updated: Updated<T>? = none
  io.update(file.path, contents => {
    // The book may have gone while this waited for its turn.
    if needs_book { require_book(file.path, is_found: contents is not none) }
    var revised = open(contents)
    outcome = revise(edit revised)
    encoded = revised.encode()
    updated = Updated { book: revised, is_new: contents is none, outcome }
    encoded.into_bytes()
  })

  updated else panic("an update that succeeds has called its closure")
}

// Only a missing file gives a new book.
fn open(contents: [u8]?) -> Book {
  claim if succeeds and contents is not none {
    last book.decode returned read and identical(read, result)
  }

  if contents is some(saved) { book.decode(saved) } else { Book() }
}
