// Reads the command line and the files, and prints what the other modules work out.
import cli
import io
import system
import time
import ./book { Book, Cause, Changes, Withdrawal }
import ./civil
import ./decision { Decision }
import ./events
import ./label { Label }
import ./lunar
import ./projection
import ./report
import ./sheet
import ./storage { BookFile }

// Keeps a lunar calendar from a committee's announcements.
data Options {
  book: cli.File?,    // where everything is kept, crescent.json by default
  today: time.Date?,  // report as of this date, and not today's in Malaysia
  command: Command,
}

type Command =
  | project(file: cli.File)  // replace the projected calendar with a CSV file's
  | events(file: cli.File)   // replace the events with those in a CSV file
  // record an official decision: a date, seen or not-seen
  | announce(month: lunar.Month, first_day: Decision, Announce)
  | withdraw(month: lunar.Month, Withdraw)  // take back a mistaken announcement
  | status                                  // print every notice, and what is outstanding
  | changes                                 // print the latest changed notices again
  | months                                  // list the announced and projected months
  | history                                 // list all that was recorded

fn Command.saves(self) -> Bool {
  match self {
    :project(_) | :events(_) | :announce(_, _, _) | :withdraw(_, _) => true
    :status | :changes | :months | :history => false
  }
}

// A command that builds on what's in the book, and finds none, is most likely in the wrong folder.
fn Command.if_no_book(self) -> storage.IfMissing {
  if self is :project(_) | :events(_) | :announce(_, :date(_), _) { :start_book } else { :refuse }
}

data Announce {
  source: Label?,  // who announced it, or where
}

data Withdraw {
  reason: Label,  // why, for the history
}

Options is cli.Cli {
  book as "--book FILE", today as "--today DATE", command as "COMMAND"
}

Announce is cli.Cli { source as "--source TEXT" }
Withdraw is cli.Cli { reason as "--reason TEXT" }

// Whatever a command does to the book, the history that it read is still there when it saves.
claim before Book.encode(saving) {
  last storage.open returned opened and opened.history.is_prefix_of(saving.history)
}

// The book that's saved has the notices of that very change, or if it has none, those that it had.
claim before Book.encode(saving) {
  last storage.open returned opened
    and last report.notices_for_change(was, now, _) returned notices
    and identical(was, opened)
    and saving.announced == now.announced
    and identical(saving.events, now.events)
    and saving.projection == now.projection
    and if notices.is_empty() {
      saving.latest_changes == opened.latest_changes
    } else {
      saving.latest_changes is some(kept) and kept.notices == notices
    }
}

claim never uses files except [files.read, storage.update]

// The committee's date, wherever this runs. Malaysia has one zone and no summer time.
fn date_in_malaysia() -> time.Date { time.date(Clock.now() + 8h) }

fn run(options: Options) -> Text {
  claim if options.command is :status | :changes | :months | :history {
    storage.update never called
  }

  path: Path = options.book?.path() else "crescent.json"
  book_file = BookFile { path, if_missing: options.command.if_no_book() }
  now = date_in_malaysia()
  today = (options.today else now).day_number()
  match options.command {
    :project(file) => {
      projected = projection.read_sheet(io.read_text(file.path()))
      enter(book_file, :projection, today, (edit book) => book.projection = projected)
    }
    :events(file) => {
      listed = events.read_sheet(io.read_text(file.path()))
      enter(book_file, :events, today, (edit book) => book.events = listed)
    }
    :announce(month, decided, announce) => {
      enter(book_file, :announcement(month), today, (edit book) => {
        book.announce_decision(month, decided, announce.source, now)
      })
    }
    :withdraw(month, withdraw) => {
      withdrawal = Withdrawal { month, reason: withdraw.reason }
      enter(book_file, :withdrawal(month), today, (edit book) => { book.withdraw(withdrawal, now) })
    }
    :status => {
      book = storage.load(path)
      "{report.all_notices(book)}\n{report.outstanding(book, today)}"
    }
    :changes => report.latest_changes(storage.load(path))
    :months => report.months(storage.load(path))
    :history => report.history(storage.load(path))
  }
}

// Every command that saves goes through here, so a change and its notices are saved together or not
// at all. Returns what's to be printed about the change.
fn enter<E>(
  file: BookFile,
  cause: Cause,
  today: civil.Day,
  apply: readonly fn(edit Book) fails E,
) -> Text {
  updated = storage.update(file, (edit book) => {
    before = copy book
    apply(edit book)
    notices = report.notices_for_change(before, book, today)
    if not notices.is_empty() { book.latest_changes = Changes { cause, notices } }
    report.changed_notices_section(notices)
  })

  opening = if updated.is_new { "Started a new book.\n\n" } else { "" }
  "{opening}{updated.outcome}\n{report.outstanding(updated.book, today)}"
}

fn no_book_message(path: Str, command: Command) -> Text {
  var message =
    "no book was found at {path}. Run this in the book's folder, or name the book with --book"
  if command is :announce(_, :sighting(_), _) {
    message.add(". If you have none yet, a new book's first announcement needs a date")
  }

  message
}

fn complain(exit_code: u8, message: Str) -> u8 {
  io.report(exit_code, "crescent: {system.unquoted_line(message)}")
}

fn main() -> u8 {
  options = cli.read<Options>("crescent") catch e { return cli.report(e) }
  output = run(options) catch e {
    return match e {
      book.Refusal(refusal) => complain(1, "{refusal}")
      decision.Undated(undated) => complain(1, "{undated}")
      sheet.Mistake(mistake) => complain(1, "the sheet has a mistake: {mistake.reason}")
      storage.NoBook(missing) => complain(2, no_book_message(missing.path, options.command))
      book.Damaged(damaged) => complain(2, "the book is damaged: {damaged.reason}")
      io.Error(reason) => complain(2, reason.unquoted())
    }
  }

  io.with_stdout(add => add(output)) catch e {
    advice = if options.command.saves() {
      ". Run `changes` for the latest changed notices"
    } else {
      ""
    }

    return complain(3, "any change was saved, but the output was lost: {e.text()}{advice}")
  }

  0
}
