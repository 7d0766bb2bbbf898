// Reads the CSV files that the secretary keeps in a spreadsheet.
import csv

pub data Mistake { reason: Text }

// The headings are checked even if there are no rows, so that an empty or unrelated file can't be
// taken for an empty list.
pub fn rows<T: csv.Csv + Owned>(text: Str, headings: [Str]) -> List<T> {
  var found = List<T>()
  {
    var reader = csv.named_reader(text, csv.guess_separator(text))
    reader.rename_columns(name => name.trim().lower_ascii())
    for heading in headings {
      if not reader.names.has(heading) { fail Mistake { reason: "no column is headed {heading}" } }
    }

    while reader.next() {
      if reader.row.all(cell => cell.is_blank()) { continue }
      found.push(reader.decode<T>(csv.RecordOptions { trim_cells: true }))
    }
  } catch e {
    fail match e {
      Mistake(mistake) => mistake
      csv.ParseError(error) => Mistake { reason: "{error}" }
      csv.RecordError(error) => Mistake { reason: "{error}" }
    }
  }

  found
}
