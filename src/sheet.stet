// Reads a CSV file a row at a time, with failures that name the line.
import csv
import unicode
import ./cells { Code, Stamp, to_code }

pub data InvalidRow { line: Int, problem: Text }

pub type Sheet { reader: csv.Reader }

// Headings may be in any case and any order, and other columns are ignored.
pub fn Sheet.new(text: Str, required_columns: [Str]) -> Sheet {
  var reader = csv.named_reader(text, ',') catch e { fail malformed(e) }
  reader.rename_columns(name => name.trim().lower_ascii()) catch e { fail malformed(e) }
  for column in required_columns {
    if not reader.names.any(name => name == column) {
      fail InvalidRow { line: 1, problem: "there is no column named {column}" }
    }
  }

  Sheet { reader }
}

fn malformed(e: csv.ParseError) -> InvalidRow {
  InvalidRow { line: e.line, problem: "{e.kind.message()}" }
}

// Moves to the next row that has something in it, or returns false if there's none.
pub fn Sheet.next(edit self) -> Bool {
  loop {
    has_row = @reader.next() catch e { fail malformed(e) }
    if not has_row or @reader.row.any(cell => not cell.is_blank()) { return has_row }
  }
}

pub fn Sheet.invalid(self, problem: Str) -> InvalidRow {
  InvalidRow { line: @reader.line, problem }
}

// A column that the file doesn't have reads as blank.
pub fn Sheet.text(self, column: Str) -> Text { unicode.trim(@reader.get(column) else "") }

pub fn Sheet.code(self, column: Str) -> Code {
  written = @text(column)
  if is_rounded(written) {
    fail @invalid("{column} {written} was rounded by a spreadsheet, so export that column as text")
  }

  to_code(written)
}

// A spreadsheet turns long numbers into the likes of 9.40011E+21, which many parcels would share.
// Digits around a bare E may be a real number.
fn is_rounded(written: Str) -> Bool {
  (mantissa, some(exponent)) = written.upper_ascii().cut('E') else return false
  is_marked = mantissa.has('.') or mantissa.has(',') or exponent.starts_with("+")
  is_marked and written.replace(",", ".").to_float() is not none
}

pub fn Sheet.stamp(self, column: Str) -> Stamp {
  Stamp.parse(@text(column))
    else fail @invalid("{column} must be a date and a time, such as 2027-01-04 09:30")
}
