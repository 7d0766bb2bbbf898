// Keeps the book in one file.
import io
import ./book { Book, Cause, Changes }
import ./civil
import ./label { Lines }
import ./report

pub fn load(path: Path) -> Book { book.decode(io.read(path)) }

pub data Change { after: Book, notices: List<Lines>, is_new_book: Bool }

// Every command that saves goes through here. Runs take turns, and the file is replaced whole, so
// a change and its notices are saved together or not at all.
pub fn change<E>(
  path: Path,
  cause: Cause,
  today: civil.Day,
  apply: readonly fn(edit Book) fails E,
) -> Change {
  var made: Change? = none
  io.update(path, contents => {
    before = open(contents)
    var after = copy before
    apply(edit after)
    notices = report.changed_notices(before, after, today)
    if not notices.is_empty() { after.latest_changes = Changes { cause, notices } }
    encoded = after.encode()
    made = Change { after, notices, is_new_book: contents is none }
    encoded.into_bytes()
  })

  made else panic("an update that succeeds has called its closure")
}

// Only a missing file gives a new book.
fn open(contents: [u8]?) -> Book {
  claim if succeeds and contents is not none {
    last book.decode returned read and identical(read, result)
  }

  if contents is some(saved) { book.decode(saved) } else { Book() }
}
