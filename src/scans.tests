import ./sheet { InvalidRow }

test "columns are found by name, and blank rows are skipped" {
  log = parse("\u{feff}Clerk, Barcode ,SCANNED\r\nJo, 1z-99 ,2027-01-04 09:10\r\n,,\r\n \r\n")
  expect log.size == 1
  expect log[0].barcode == "1Z99" and log[0].written == "1z-99"
  expect log[0].tenant.is_blank() and log[0].location == ""
}

test "a bad log is refused with its line" {
  expect parse("") fails InvalidRow { line: 1, problem: "there is no column named scanned" }
  expect parse("scanned,barcode\n2027-01-04 09:10,1\nnoon,2") fails InvalidRow { line: 3, .. }
  expect parse("scanned,barcode\n2027-01-04 09:10,1,2") fails InvalidRow { line: 2, .. }
  expect parse("scanned,barcode\n2027-01-04 09:10") fails InvalidRow { line: 2, .. }
  expect parse("scanned,barcode\n2027-01-04 09:10,4.20100E+29") fails InvalidRow { line: 2, .. }
}

test "a number in scientific notation is refused however it's spelled" {
  rounded = "9{each(".", ",")}{each("4", "40011")}{each("E", "e")}{each("+", "")}{each("9", "021")}"
  barcode = each(rounded, "9E+21")
  expect parse("scanned,barcode\n2027-01-04 09:10,\"{barcode}\"") fails InvalidRow { line: 2, .. }
}

test "a barcode that only has an E or a point in it is read" {
  barcode = each("12345E678", "1Z48X2E303", "99.60.131482", "99.60", "1.2E3A", "E+")
  expect parse("scanned,barcode\n2027-01-04 09:10,{barcode}")[0].written == barcode
}

test "two columns that are ignored may have the same heading" {
  expect parse("note,scanned,barcode,Note\nx,2027-01-04 09:10,1Z,y")[0].barcode == "1Z"
}

type Column = scanned | barcode | tenant | location | note | clerk

test "a heading may be repeated just when its column is ignored" (
  before: List<Column>,
  after: List<Column>,
) {
  columns = before + [:scanned, :barcode] + after
  cells = columns.map(column => if column is :scanned { "2027-01-04 09:10" } else { column.name })
  text = "{columns.map(column => column.name).join(",")}\n{cells.join(",")}"
  used = columns.filter(column => column is not :note | :clerk)
  if Set.of(used).size < used.size {
    expect parse(text) fails InvalidRow { line: 1, .. }
    return
  }

  scan = parse(text)[0]
  expect scan.written == "barcode"
  expect scan.tenant.name.written == if used.has(:tenant) { "tenant" } else { "" }
  expect scan.location == if used.has(:location) { "location" } else { "" }
}

type Place = dock | desk | shelf | locker

// A scan as it really happened, and which of three logs have it.
data Event { is_later: Bool, place: Place, is_in: [Bool; 3] }
type Events = List<Event> where it.size <= 12

fn log_of(rows: [(Bool, Place)]) -> List<Scan> {
  lines = rows.map(((is_later, place)) => "2027-01-04 12:0{Int(is_later)},SP1,{place.name}\n")
  parse("scanned,barcode,location\n{lines.join("")}")
}

fn keeps_order(whole: [Scan], log: [Scan]) -> Bool {
  var wanted = log.sorted_by(scan => scan.time.at).reversed()
  for scan in whole.sorted_by(scan => scan.time.at) {
    if wanted.last() == scan { _ = wanted.pop() }
  }

  wanted.is_empty()
}

fn most_copies(logs: [List<Scan>], scan: Scan) -> Int {
  logs.map(log => log.count(other => other == scan)).max() else 0
}

test "logs that are drawn from one history all keep their order, however they're named" (
  events: Events,
  owners: [Owner; 4],
) {
  // One log has every scan at each place, or else the logs wouldn't say how many there were.
  logs = List.filled_by(3, log => {
    own = events.filter(event => event.is_in[log] or owners[Int(event.place)] == log)
    log_of(own.map(event => (event.is_later, event.place)))
  })

  whole = combine(logs)
  expect whole.size == events.size
  for log in logs { expect keeps_order(whole, log) }
}

type Owner = Int where 0 <= it <= 2
type Rows = List<Place> where it.size <= 6
type Logs = List<Rows> where 2 <= it.size <= 4

test "whatever the logs say, no scan is lost or doubled, and the first longest log keeps its order" (
  written: Logs,
) {
  logs = written.map(rows => log_of(rows.map(place => (false, place))))
  whole = combine(logs)
  for scan in whole + logs.flat_map(log => log) {
    expect whole.count(other => other == scan) == most_copies(logs, scan)
  }

  expect keeps_order(whole, logs.sorted_by(log => -log.size)[0])
}
