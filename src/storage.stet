// Keeps the book in one file.
import io
import ./book { Book, Cause, Changes }
import ./civil
import ./label { Lines }
import ./report

pub data NoBook { path: Text }

pub fn load(path: Path) -> Book {
  require_book(path)
  book.decode(io.read(path))
}

fn require_book(path: Path) {
  if io.stat(path) is none { fail NoBook { path: path.display() } }
}

pub data Change { after: Book, notices: List<Lines>, is_new_book: Bool }

// Every command that saves goes through here. Runs take turns, and the file is replaced whole, so
// a change and its notices are saved together or not at all.
pub fn change<E>(
  path: Path,
  cause: Cause,
  today: civil.Day,
  may_start_book: Bool,
  apply: readonly fn(edit Book) fails E,
) -> Change {
  // An update would fail in its own words if the folder were missing too, or couldn't be written.
  if not may_start_book { require_book(path) }

  var made: Change? = none
  io.update(path, contents => {
    if contents is none and not may_start_book { fail NoBook { path: path.display() } }
    before = open(contents)
    var after = copy before
    apply(edit after)
    notices = report.changed_notices(before, after, today)
    if not notices.is_empty() { after.latest_changes = Changes { cause, notices } }
    encoded = after.encode()
    made = Change { after, notices, is_new_book: contents is none }
    encoded.into_bytes()
  })

  made else panic("an update that succeeds has called its closure")
}

// Only a missing file gives a new book.
fn open(contents: [u8]?) -> Book {
  claim if succeeds and contents is not none {
    last book.decode returned read and identical(read, result)
  }

  if contents is some(saved) { book.decode(saved) } else { Book() }
}
