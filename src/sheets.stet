// Reads a CSV file that a person keeps, and says on which line a mistake is.
import csv
import unicode
import ./input { InputError }

pub type Sheet { reader: csv.Reader }

// The header must have exactly these columns, in any order and in any case.
pub fn Sheet.new(text: Str, columns: [Text]) -> Sheet {
  var reader = csv.named_reader(text, csv.guess_separator(text)) catch e { fail malformed(e) }
  reader.rename_columns(name => unicode.trim(name).lower_ascii()) catch e { fail malformed(e) }

  expected = "the columns must be {columns.join(", ")}"
  if columns.first_where(name => not reader.names.has(name)) is some(name) {
    fail InputError { message: "the column \"{name}\" is missing: {expected}" }
  }

  // A column that nobody reads could be a class of vehicles, which would then be lost.
  if reader.names.first_where(name => not columns.has(name)) is some(name) {
    fail InputError { message: "the column \"{name}\" is unknown: {expected}" }
  }

  Sheet { reader }
}

fn malformed(error: csv.ParseError) -> InputError {
  InputError { message: "line {error.line}: {error.kind.message()}" }
}

// Moves to the next row that has anything in it, and returns false if there's none.
pub fn Sheet.next(edit self) -> Bool {
  loop {
    has_row = @reader.next() catch e { fail malformed(e) }
    if not has_row { return false }
    if @reader.row.any(cell => not cell.is_blank()) { return true }
  }
}

pub fn Sheet.cell(self, column: Str) -> Str {
  unicode.trim(@reader.get(column) else panic("the header was checked for every column"))
}

pub fn Sheet.error(self, message: Str) -> InputError {
  InputError { message: "line {@reader.line}: {message}" }
}

pub fn Sheet.bad_cell(self, column: Str, expected: Str) -> InputError {
  @error("{column} must be {expected}, not \"{@cell(column)}\"")
}
