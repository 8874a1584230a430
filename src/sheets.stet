// Reads a CSV file that a person keeps, and says on which line a mistake is.
import csv
import unicode
import ./input { InputError }
import ./spacing

// A tab comes last, since it may just be a space beside one of the others.
const separators: List<csv.Separator> = [',', ';', '|', '\t']

pub type Sheet { reader: csv.Reader }

// Visits each row that has anything in it. The header must have exactly these columns, in any order
// and in any case.
pub fn each_row(file: Str, columns: [Text], visit: fn(Sheet) fails InputError) {
  text = file.trim_prefix("\u{feff}")
  separator = find_separator(text, columns)
  tidied = spacing.tidy(text, separator)
  var sheet = Sheet(if tidied is some(changed) { changed[..] } else { text }, separator, columns)
  while sheet.next() { visit(sheet) }
}

// Spaces can mislead the library's guess, so it's only used if no separator gives most of the
// columns' names.
fn find_separator(text: Str, columns: [Text]) -> csv.Separator {
  header = text.split('\n').first_where(line => not spacing.is_blank(line)) else ""
  names = header.replace("\"", "")
  for separator in separators {
    known = names.split(separator).filter(name => columns.has(column_name(name)))
    if 2 * known.size > columns.size { return separator }
  }

  csv.guess_separator(text)
}

fn column_name(heading: Str) -> Text { unicode.trim(heading).lower_ascii() }

fn Sheet.new(text: Str, separator: csv.Separator, columns: [Text]) -> Sheet {
  var reader = csv.named_reader(text, separator) catch e { fail malformed(e) }
  reader.rename_columns(column_name) catch e { fail malformed(e) }

  expected = "the columns must be {columns.join(", ")}"
  if columns.first_where(name => not reader.names.has(name)) is some(name) {
    fail InputError { message: "the column \"{name}\" is missing: {expected}" }
  }

  // A column that nobody reads could be a class of vehicles, which would then be lost.
  if reader.names.first_where(name => not columns.has(name)) is some(name) {
    fail InputError { message: "the column \"{name}\" is unknown: {expected}" }
  }

  Sheet { reader }
}

fn malformed(error: csv.ParseError) -> InputError {
  InputError { message: "line {error.line}: {error.kind.message()}" }
}

// Moves to the next row that has anything in it, and returns false if there's none.
fn Sheet.next(edit self) -> Bool {
  loop {
    has_row = @reader.next() catch e { fail malformed(e) }
    if not has_row { return false }
    if @reader.row.any(cell => not spacing.is_blank(cell)) { return true }
  }
}

pub fn Sheet.cell(self, column: Str) -> Str {
  unicode.trim(@reader.get(column) else panic("the header was checked for every column"))
}

pub fn Sheet.error(self, message: Str) -> InputError {
  InputError { message: "line {@reader.line}: {message}" }
}

pub fn Sheet.bad_cell(self, column: Str, expected: Str) -> InputError {
  @error("{column} must be {expected}, not \"{@cell(column)}\"")
}
