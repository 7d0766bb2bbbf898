// Reads the CSV files that the secretary keeps in a spreadsheet.
import csv { Separator }

pub data Mistake { reason: Text }

// Reads just the columns with these headings. They're checked even if there are no rows, so that an
// empty or unrelated file can't be taken for an empty list.
pub fn rows<T: csv.Csv + Owned>(text: Str, headings: [Str]) -> List<T> {
  read_rows<T>(text, headings) catch e {
    fail match e {
      Mistake(mistake) => mistake
      csv.ParseError(error) => Mistake { reason: "{error}" }
      csv.RecordError(error) => Mistake { reason: "{error}" }
    }
  }
}

fn read_rows<T: csv.Csv + Owned>(text: Str, headings: [Str]) -> List<T> {
  separator = separator_of(text, headings)
  var reader = csv.reader(text, separator), found = List<T>()
  layout = read_layout(edit reader, separator, headings)
  while reader.next() {
    cells = layout.needed_cells(reader.row, reader.line)
    if not is_empty(cells) { found.push(decode<T>(headings, cells, reader.line)) }
  }

  found
}

const separators: [Separator; 4] = [',', ';', '\t', '|']

// Goes by the headings alone, so that the text in other cells can't mislead it.
fn separator_of(text: Str, headings: [Str]) -> Separator {
  separators.max_by(separator => {
    var reader = csv.reader(text, separator)
    top = read_top(edit reader) catch _ { return 0 }
    headings.count(heading => top.names.has(heading))
  }) else panic("there are separators")
}

// A sheet down to its headings, which are in the first row that isn't empty. Those of its rows that
// have line breaks are kept with their line numbers, since it takes the headings to judge them.
data Top { names: List<Text> = [], multiline_rows: List<(List<Text>, Int)> = [] }

fn read_top(edit reader: csv.Reader) -> Top {
  var top = Top {}
  while reader.next() {
    if reader.row.any(has_line_break) { top.multiline_rows.push((reader.row, reader.line)) }
    if not is_empty(reader.row) {
      top.names = reader.row.map(name => name.trim().lower_ascii())
      break
    }
  }

  top
}

// `width` counts all of the sheet's columns, and `needed` has the place of each that's read.
data Layout { separator: Separator, width: Int, needed: List<Int> }

// Leaves the reader just past the headings.
fn read_layout(edit reader: csv.Reader, separator: Separator, headings: [Str]) -> Layout {
  top = read_top(edit reader)
  width = top.names.size
  for (row, line) in top.multiline_rows {
    refuse_row_inside_cell(row, line, separator, width)

    // If the headings were joined to a row, the sheet may have no more than the needed columns.
    refuse_rows_joined_by_lone_quote(row, line, separator, width: headings.size)
  }

  Layout { separator, width, needed: headings.map(heading => column_of(top.names, heading)) }
}

fn column_of(names: [Text], heading: Str) -> Int {
  if names.count(name => name == heading) > 1 {
    fail Mistake { reason: "more than one column is headed {heading}" }
  }

  names.find(heading) else fail Mistake { reason: "no column is headed {heading}" }
}

// An empty row gives no cells, however many it has.
fn Layout.needed_cells(self, row: [Text], line: Int) -> List<Text> {
  if row.any(has_line_break) {
    refuse_row_inside_cell(row, line, @separator, @width)
    refuse_rows_joined_by_lone_quote(row, line, @separator, @width)
  }

  if is_empty(row) { return [] }

  // A cell too many or too few may have moved the others into the wrong columns.
  if row.size != @width { fail csv.ParseError { line, kind: :wrong_cell_count } }
  @needed.map(column => row[column])
}

fn is_empty(cells: [Text]) -> Bool { cells.all(cell => cell.is_blank()) }

const line_breaks = ascii_set("\r\n")

fn has_line_break(cell: Text) -> Bool { cell.bytes.find_in(line_breaks) is not none }

fn count_separators(text: Str, separator: Separator) -> Int {
  text.bytes.count(byte => byte == separator)
}

// To CSV, all that's between two stray quote marks is one cell, even if they're in different rows.
fn refuse_row_inside_cell(row: [Text], line: Int, separator: Separator, width: Int) {
  if row.any(cell => has_line_break(cell) and count_separators(cell, separator) >= width - 1) {
    fail joined_rows(line)
  }
}

// Ditto marks in several columns share the swallowed separators among several cells.
fn refuse_rows_joined_by_lone_quote(row: [Text], line: Int, separator: Separator, width: Int) {
  if row.any(cell => has_lone_quote(cell, separator)) and could_be_two_rows(row, separator, width) {
    fail joined_rows(line)
  }
}

fn joined_rows(line: Int) -> Mistake {
  Mistake {
    reason: "two rows seem to be joined into one, "
      + "so look for a stray quote mark in the row that begins on line {line}",
  }
}

// Whether the mark that opened or closed this cell stood alone, as a ditto mark does. A line break
// at the end is no sign of that, since a spreadsheet's cells often have one.
fn has_lone_quote(cell: Str, separator: Separator) -> Bool {
  quoted = cell.trim_chars(" ").bytes
  quoted.first() == separator or quoted.last() == separator or quoted.find_in(line_breaks) == 0
}

// Whether the row has a line break with the separators for a whole row on each side.
fn could_be_two_rows(row: [Text], separator: Separator, width: Int) -> Bool {
  text = row.join("{Char(separator)}")
  total = count_separators(text, separator)
  var before = 0
  for line in text.split_in(line_breaks) {
    before += count_separators(line, separator)
    if before >= width - 1 { return total - before >= width - 1 }
  }

  false
}

// csv makes records only from text, so this hands it the cells as a sheet of one row.
fn decode<T: csv.Csv + Owned>(headings: [Str], cells: [Text], line: Int) -> T {
  var text = "{headings.join(",")}\n"
  csv.add_exact_row(edit text, cells, ',')
  var reader = csv.named_reader(text, ',')
  _ = reader.next()
  reader.decode<T>(csv.RecordOptions { trim_cells: true }) catch error {
    fail csv.RecordError { ..error, line }
  }
}
