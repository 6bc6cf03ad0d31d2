// The values that manifests and scan logs share. Each keeps what was written, for the report,
// beside the form in which it's compared.
import text_search
import time { Date }
import unicode
import zone

// A tracking number or a barcode, as `to_code` returns it.
pub type Code = Text

// Keeps only the letters, in upper case, and the digits, since carriers print numbers in groups and
// scanners add separators. The result is ASCII, so it can be cut at any position.
pub fn to_code(written: Str) -> Code {
  var kept = ""
  for c in written.chars {
    if unicode.is_letter(c) or unicode.is_digit(c) { kept.push_char(unicode.upper_char(c)) }
  }

  kept.percent_encode()
}

// A letter outside ASCII is one character, though it takes several bytes of a code.
pub fn character_count(code: Code) -> Int { (code.percent_decode() else code).char_count() }

// The name of a tenant or a carrier. Two spellings are the same name if their keys are equal.
pub data Name { written: Text, key: Text }

// The key ignores case, accents, spaces and punctuation. A gap between two digits still counts,
// because units 1-12 and 11-2 are different homes.
pub fn Name.new(written: Str) -> Name {
  var key = ""
  folded = text_search.fold(written)
  for word in unicode.split_where(
    folded,
    c => c.is_space() or unicode.is_punctuation_or_symbol(c),
  ) {
    first = word.bytes.first() else continue
    if first.is_digit() and key.bytes.last() is some(last) and last.is_digit() { key.push('-') }
    key.add(word)
  }

  Name { written, key }
}

pub fn Name.is_blank(self) -> Bool { @key.is_empty() }

// A time with no offset from UTC is stored as if it were in UTC, so it can only be compared with
// others that have none. `date` is the one that's written, whatever the offset.
pub data Stamp { written: Text, at: Moment, date: Date, has_offset: Bool }

const before_time = ascii_set(" Tt")

pub fn Stamp.parse(written: Str) -> Stamp? {
  // A date alone would be read as midnight, which is before any cart of that day.
  if not written.has(':') and not written.has('T') { return none }

  parsed = try zone.parse_iso8601(written)
  local = parsed.local_time()
  at = parsed.moment() else local.date.at(local.time)

  // The date is read by itself, since `local` has 24:00 on the next day.
  day = try zone.parse_iso8601(written[..written.find_in(before_time) else written.size])
  Stamp { written, at, date: day.local_time().date, has_offset: parsed.offset is not none }
}
