// Reads the CSV files that the secretary keeps in a spreadsheet.
import csv

pub data Mistake { reason: Text }

// Reads just the columns with these headings. They're checked even if there are no rows, so that an
// empty or unrelated file can't be taken for an empty list.
pub fn rows<T: csv.Csv + Owned>(text: Str, headings: [Str]) -> List<T> {
  var found = List<T>()
  {
    separator = separator_of(text, headings)
    names = read_names(text, separator)
    var reader = csv.reader(text, separator)
    while reader.next() {
      // If the headings were joined to a row, the sheet has fewer columns than it seems to.
      refuse_joined_rows(reader, separator, names.size, fewest_columns: headings.size)
      if not is_empty(reader.row) { break }
    }

    columns = headings.map(heading => column_of(names, heading))
    while reader.next() {
      refuse_joined_rows(reader, separator, names.size, fewest_columns: names.size)
      if is_empty(reader.row) { continue }

      // A cell too many or too few may have moved the others into the wrong columns.
      if reader.row.size != names.size {
        fail csv.ParseError { line: reader.line, kind: :wrong_cell_count }
      }

      cells = columns.map(column => reader.row[column])
      if is_empty(cells) { continue }
      found.push(decode<T>(headings, cells, reader.line))
    }
  } catch e {
    fail match e {
      Mistake(mistake) => mistake
      csv.ParseError(error) => Mistake { reason: "{error}" }
      csv.RecordError(error) => Mistake { reason: "{error}" }
    }
  }

  found
}

const separators: [csv.Separator; 4] = [',', ';', '\t', '|']

// Goes by the headings alone, so that the text in other cells can't mislead it.
fn separator_of(text: Str, headings: [Str]) -> csv.Separator {
  separators.max_by(separator => {
    names = read_names(text, separator) catch _ { return 0 }
    headings.count(heading => names.has(heading))
  }) else panic("there are separators")
}

// The headings are in the first row that isn't empty.
fn read_names(text: Str, separator: csv.Separator) -> List<Text> {
  var reader = csv.reader(text, separator)
  while reader.next() {
    if not is_empty(reader.row) { return reader.row.map(name => name.trim().lower_ascii()) }
  }

  []
}

fn column_of(names: [Text], heading: Str) -> Int {
  if names.count(name => name == heading) > 1 {
    fail Mistake { reason: "more than one column is headed {heading}" }
  }

  names.find(heading) else fail Mistake { reason: "no column is headed {heading}" }
}

fn is_empty(cells: [Text]) -> Bool { cells.all(cell => cell.is_blank()) }

const line_breaks = ascii_set("\r\n")

// To CSV, all that's between two stray quote marks is one cell, even if they're in different rows.
fn refuse_joined_rows(
  reader: csv.Reader,
  separator: csv.Separator,
  columns: Int,
  fewest_columns: Int,
) {
  long_cells = reader.row.filter(cell => cell.bytes.find_in(line_breaks) is not none)
  if long_cells.is_empty() { return }

  // Ditto marks in several columns share the swallowed separators among several cells.
  between = "{Char(separator)}"
  if long_cells.any(cell => cell.count(between) >= columns - 1)
      or (reader.row.any(cell => has_lone_quote(cell, between))
        and holds_two_rows(reader.row.join(between), between, fewest_columns)) {
    fail Mistake {
      reason: "two rows seem to be joined into one, "
        + "so look for a stray quote mark in the row that begins on line {reader.line}",
    }
  }
}

// Whether the mark that opened or closed this cell stood alone, as a ditto mark does. A line break
// at the end is no sign of that, since a spreadsheet's cells often have one.
fn has_lone_quote(cell: Str, separator: Str) -> Bool {
  quoted = cell.trim_chars(" ")
  quoted.starts_with(separator)
    or quoted.ends_with(separator)
    or quoted.bytes.find_in(line_breaks) == 0
}

// Whether the text has a line break with the separators for a whole row on each side.
fn holds_two_rows(text: Str, separator: Str, columns: Int) -> Bool {
  total = text.count(separator)
  var before = 0
  for line in text.split_in(line_breaks) {
    before += line.count(separator)
    if before >= columns - 1 { return total - before >= columns - 1 }
  }

  false
}

// csv makes records only from text, so this hands it the cells as a sheet of one row.
fn decode<T: csv.Csv + Owned>(headings: [Str], cells: [Text], line: Int) -> T {
  var text = "{headings.join(",")}\n"
  csv.add_exact_row(edit text, cells, ',')
  var reader = csv.named_reader(text, ',')
  _ = reader.next()
  reader.decode<T>(csv.RecordOptions { trim_cells: true }) catch error {
    fail csv.RecordError { ..error, line }
  }
}
