test "a code ignores case, grouping and a scanner's separators" {
  expect to_code("1z 999-aa1\u{a0}01") == "1Z999AA101"
  expect to_code("(420)10001\u{1d}9400") == "420100019400"
  expect to_code("é1") != to_code("ü1")
}

test "a code is always ASCII" (written: Text) { expect to_code(written).bytes.is_ascii() }

test "a code has as many characters as were kept" {
  expect character_count(to_code(each("48 29-13", "é8291Ж"))) == 6
}

test "a time needs a date and a time of day" {
  expect Stamp.parse("2027-01-04 09:00")?.has_offset == false
  expect Stamp.parse("2027-01-04T09:00:00-05:00")?.has_offset == true
  expect Stamp.parse("2027-01-04T09:00:00-05:00")?.at == Stamp.parse("2027-01-04T14:00Z")?.at
  expect Stamp.parse(each("2027-01-04", "09:00", "2027-02-30 09:00", "")) is none
}

test "a time has the date that's written in it" {
  written = each(
    "2027-01-04 00:00",
    "2027-01-04t23:30-05:00",
    "2027-01-04 00:30 +09:00",
    "2027-01-04 24:00",
    "2027-01-04T23:59:60Z",
    "20270104T2400",
    "2027-W01-1T09:00",
    "2027-004 09:00",
  )
  expect Stamp.parse(written)?.date == Date.parse("2027-01-04")
}
