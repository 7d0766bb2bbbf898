// The text that the commands print.
import unicode
import ./book { Book }
import ./civil { day_text }

pub fn history(book: Book) -> Text {
  if book.history.is_empty() { return "No announcement is recorded.\n" }
  var rows: List<List<Text>> = [["Entered", "Month", "Decision", "Note"]]
  for entry in book.history {
    rows.push(match entry.action {
      :announced(announcement) => [
        "{entry.entered_on}",
        "{announcement.month}",
        "starts {day_text(announcement.first_day.day_number())}",
        announcement.source else "",
      ]
    })
  }

  unicode.format_table(rows, [])
}
