// Reads the CSV files that people keep in a spreadsheet.
import csv
import unicode
import ./wording

// A mistake in an input file, at the line where its row starts.
pub data Mistake { line: Int, message: Text }

// Passes on each row and its line. Rows with nothing in them are skipped.
pub fn each_row<T: csv.Csv + Owned>(
  text: Str,
  optional_columns: [Str],
  visit: fn(T, Int) fails Mistake,
) fails Mistake {
  options = csv.RecordOptions { allow_missing: optional_columns, trim_cells: true }
  {
    var reader = csv.named_reader(text, ',')
    reader.rename_columns(name => column_name(name))
    for column in csv.column_names<T>() {
      if not reader.names.has(column) and not optional_columns.has(column) {
        fail Mistake { line: reader.line, message: "the header has no {column} column" }
      }
    }

    while reader.next() {
      if reader.row.all(cell => is_blank(cell)) { continue }
      visit(reader.decode<T>(options), reader.line)
    }
  } catch failure {
    fail match failure {
      csv.ParseError(e) => Mistake { line: e.line, message: "{e.kind.message()}" }
      csv.RecordError(e) => Mistake { line: e.line, message: "{e.column}: {e.message}" }
      Mistake(mistake) => mistake
    }
  }
}

// The column that a cell of the header names.
pub fn column_name(cell: Str) -> Text { trim(cell).lower_ascii().replace(" ", "_") }

// Drops the whitespace around a cell, including the invisible characters that get pasted with it.
pub fn trim(cell: Str) -> Str { unicode.trim_where(cell, wording.is_spacing) }

pub fn is_blank(cell: Str) -> Bool { trim(cell).is_empty() }

// Returns a cell that has to be filled in, without the whitespace around it.
pub fn required(cell: Str, column: Str, line: Int) -> Text {
  value = trim(cell)
  if value.is_empty() { fail Mistake { line, message: "{column} is blank" } }
  value
}
