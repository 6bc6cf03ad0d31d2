import ./samples { listed }

test "a row has a master if it names another number, or has several boxes" {
  parcels = listed("""
    UPS,1,2027-01-04 09:00,A,,A,1
    UPS,1,2027-01-04 09:00,B,,M,
    UPS,1,2027-01-04 09:00,C,,,2
    """)
  expect parcels.map(parcel => parcel.master?.number.code else "") == ["", "M", "C"]
}

test "a bad row is refused with its line" {
  row = each(
    ",1,2027-01-04 09:00,A,,,",
    "UPS,,2027-01-04 09:00,A,,,",
    "UPS,1,2027-01-04,A,,,",
    "UPS,1,2027-01-04 09:00,--,,,",
    "UPS,1,2027-01-04 09:00,9.40011E+21,,,",
    "UPS,1,2027-01-04 09:00,A,,,0",
    "UPS,1,2027-01-04 09:00,A,,,two",
  )
  expect listed(row) fails InvalidRow { line: 2, .. }
}

test "a rounded number is refused with a decimal comma, or with no plus sign" {
  row = "UPS,1,2027-01-04 09:00,{each("\"9,40011E+21\"", "9.40011E21")},,,\n"
  expect listed(row.repeat(3)) fails InvalidRow { line: 2, .. }
}
