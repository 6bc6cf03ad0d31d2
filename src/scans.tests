import ./sheet { InvalidRow }

test "columns are found by name, and blank rows are skipped" {
  log = parse("\u{feff}Clerk, Barcode ,SCANNED\r\nJo, 1z-99 ,2027-01-04 09:10\r\n,,\r\n")
  expect log.size == 1
  expect log[0].barcode == "1Z99" and log[0].written == "1z-99"
  expect log[0].tenant.is_blank() and log[0].location == ""
}

test "a bad log is refused with its line" {
  expect parse("") fails InvalidRow { line: 1, problem: "there is no column named scanned" }
  expect parse("scanned,barcode\n2027-01-04 09:10,1\nnoon,2") fails InvalidRow { line: 3, .. }
  expect parse("scanned,barcode\n2027-01-04 09:10,1,2") fails InvalidRow { line: 2, .. }
  expect parse("scanned,barcode\n2027-01-04 09:10,4.20100E+29") fails InvalidRow { line: 2, .. }
}
