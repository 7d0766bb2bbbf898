// Reads the CSV files that the secretary keeps in a spreadsheet.
import csv

pub data Mistake { reason: Text }

// Reads just the columns with these headings. They're checked even if there are no rows, so that an
// empty or unrelated file can't be taken for an empty list.
pub fn rows<T: csv.Csv + Owned>(text: Str, headings: [Str]) -> List<T> {
  var found = List<T>()
  {
    var reader = csv.reader(text, separator_of(text, headings))
    names = read_names(edit reader)
    columns = headings.map(heading => column_of(names, heading))
    while reader.next() {
      if is_empty(reader.row) { continue }

      // A cell too many or too few may have moved the others into the wrong columns.
      if reader.row.size != names.size {
        fail csv.ParseError { line: reader.line, kind: :wrong_cell_count }
      }

      cells = columns.map(column => reader.row[column])
      if is_empty(cells) { continue }
      found.push(decode<T>(headings, cells, reader.line))
    }
  } catch e {
    fail match e {
      Mistake(mistake) => mistake
      csv.ParseError(error) => Mistake { reason: "{error}" }
      csv.RecordError(error) => Mistake { reason: "{error}" }
    }
  }

  found
}

const separators: [csv.Separator; 4] = [',', ';', '\t', '|']

// Goes by the headings alone, so that the text in other cells can't mislead it.
fn separator_of(text: Str, headings: [Str]) -> csv.Separator {
  separators.max_by(separator => {
    var reader = csv.reader(text, separator)
    names = read_names(edit reader) catch _ { return 0 }
    headings.count(heading => names.has(heading))
  }) else panic("there are separators")
}

// The headings are in the first row that isn't empty.
fn read_names(edit reader: csv.Reader) -> List<Text> {
  while reader.next() {
    if not is_empty(reader.row) { return reader.row.map(name => name.trim().lower_ascii()) }
  }

  []
}

fn column_of(names: [Text], heading: Str) -> Int {
  if names.count(name => name == heading) > 1 {
    fail Mistake { reason: "more than one column is headed {heading}" }
  }

  names.find(heading) else fail Mistake { reason: "no column is headed {heading}" }
}

fn is_empty(cells: [Text]) -> Bool { cells.all(cell => cell.is_blank()) }

// csv makes records only from text, so this hands it the cells as a sheet of one row.
fn decode<T: csv.Csv + Owned>(headings: [Str], cells: [Text], line: Int) -> T {
  var text = "{headings.join(",")}\n"
  csv.add_exact_row(edit text, cells, ',')
  var reader = csv.named_reader(text, ',')
  _ = reader.next()
  reader.decode<T>(csv.RecordOptions { trim_cells: true }) catch error {
    fail csv.RecordError { ..error, line }
  }
}
