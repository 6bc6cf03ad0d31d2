import ./sheet { InvalidRow }

test "columns are found by name, and blank rows are skipped" {
  log = parse("\u{feff}Clerk, Barcode ,SCANNED\r\nJo, 1z-99 ,2027-01-04 09:10\r\n,,\r\n \r\n")
  expect log.size == 1
  expect log[0].barcode == "1Z99" and log[0].written == "1z-99"
  expect log[0].tenant.is_blank() and log[0].location == ""
}

test "a bad log is refused with its line" {
  expect parse("") fails InvalidRow { line: 1, problem: "there is no column named scanned" }
  expect parse("scanned,barcode\n2027-01-04 09:10,1\nnoon,2") fails InvalidRow { line: 3, .. }
  expect parse("scanned,barcode\n2027-01-04 09:10,1,2") fails InvalidRow { line: 2, .. }
  expect parse("scanned,barcode\n2027-01-04 09:10") fails InvalidRow { line: 2, .. }
  expect parse("scanned,barcode\n2027-01-04 09:10,4.20100E+29") fails InvalidRow { line: 2, .. }
}

test "a number in scientific notation is refused however it's spelled" {
  rounded = "9{each(".", ",")}{each("4", "40011")}{each("E", "e")}{each("+", "")}{each("9", "021")}"
  barcode = each(rounded, "9E+21")
  expect parse("scanned,barcode\n2027-01-04 09:10,\"{barcode}\"") fails InvalidRow { line: 2, .. }
}

test "a barcode that only has an E or a point in it is read" {
  barcode = each("12345E678", "1Z48X2E303", "99.60.131482", "99.60", "1.2E3A", "E+")
  expect parse("scanned,barcode\n2027-01-04 09:10,{barcode}")[0].written == barcode
}

test "two columns that are ignored may have the same heading" {
  expect parse("note,scanned,barcode,Note\nx,2027-01-04 09:10,1Z,y")[0].barcode == "1Z"
}

type Column = scanned | barcode | tenant | location | note | clerk

test "a heading may be repeated just when its column is ignored" (
  before: List<Column>,
  after: List<Column>,
) {
  columns = before + [:scanned, :barcode] + after
  cells = columns.map(column => if column is :scanned { "2027-01-04 09:10" } else { column.name })
  text = "{columns.map(column => column.name).join(",")}\n{cells.join(",")}"
  used = columns.filter(column => column is not :note | :clerk)
  if Set.of(used).size < used.size {
    expect parse(text) fails InvalidRow { line: 1, .. }
    return
  }

  scan = parse(text)[0]
  expect scan.written == "barcode"
  expect scan.tenant.name.written == if used.has(:tenant) { "tenant" } else { "" }
  expect scan.location == if used.has(:location) { "location" } else { "" }
}
