// Reads a CSV file a row at a time, with failures that name the line.
import csv
import time { Date }
import unicode
import ./cells { Code, Name, Stamp, to_code }

pub data InvalidRow { line: Int, problem: Text }

pub type Sheet { reader: csv.Reader, columns: List<Column>, width: Size }

// A column that's read, and its position if the file has it.
data Column { name: Text, at: Int? }

// Headings may be in any case and any order, and other columns are ignored.
pub fn Sheet.new(text: Str, required: [Str], optional: [Str]) -> Sheet {
  var reader = csv.reader(text, ',')
  _ = reader.next() catch e { fail malformed(e) }
  headings = reader.row.map(name => name.trim().lower_ascii())
  var columns = List<Column>()
  for name in required + optional {
    count = headings.count(heading => heading == name)
    if count > 1 {
      fail InvalidRow { line: reader.line, problem: "two columns are named {name}" }
    }

    if count == 0 and required.has(name) {
      fail InvalidRow { line: reader.line, problem: "there is no column named {name}" }
    }

    columns.push(Column { name, at: headings.find_where(heading => heading == name) })
  }

  Sheet { reader, columns, width: headings.size }
}

fn malformed(e: csv.ParseError) -> InvalidRow {
  InvalidRow { line: e.line, problem: "{e.kind.message()}" }
}

// Moves to the next row that has something in it, or returns false if there's none.
pub fn Sheet.next(edit self) -> Bool {
  loop {
    has_row = @reader.next() catch e { fail malformed(e) }
    if not has_row { return false }
    if @reader.row.all(cell => cell.is_blank()) { continue }
    if @reader.row.size == @width { return true }
    fail @invalid("a row has a different number of cells than the header")
  }
}

pub fn Sheet.line(self) -> Int { @reader.line }

pub fn Sheet.invalid(self, problem: Str) -> InvalidRow {
  InvalidRow { line: @reader.line, problem }
}

// A column that the file doesn't have reads as blank.
pub fn Sheet.text(self, column: Str) -> Text {
  known = @columns.first_where(one => one.name == column) else panic("it was named to `new`")
  at = known.at else return ""
  unicode.trim(@reader.row[at])
}

pub fn Sheet.required_name(self, column: Str) -> Name {
  name = Name(@text(column))
  if name.is_blank() { fail @invalid("{column} is blank") }
  name
}

pub fn Sheet.code(self, column: Str) -> Code {
  written = @text(column)
  if is_rounded(written) {
    fail @invalid("{column} {written} was rounded by a spreadsheet, so export that column as text")
  }

  to_code(written)
}

// A spreadsheet turns long numbers into the likes of 9.40011E+21, which many parcels would share.
// Digits around a bare E may be a real number.
fn is_rounded(written: Str) -> Bool {
  (mantissa, some(exponent)) = written.upper_ascii().cut('E') else return false
  is_marked = mantissa.has('.') or mantissa.has(',') or exponent.starts_with("+")
  is_marked and written.replace(",", ".").to_float() is not none
}

pub fn Sheet.stamp(self, column: Str) -> Stamp {
  Stamp.parse(@text(column))
    else fail @invalid("{column} must be a date and a time, such as 2027-01-04 09:30")
}

// Returns none if the cell is blank.
pub fn Sheet.date(self, column: Str) -> Date? {
  written = @text(column)
  if written.is_empty() { return none }
  if Date.parse(written) is some(date) { return date }
  fail @invalid("{column} must be a date, such as 2027-01-04")
}
