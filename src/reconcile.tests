import ./samples { cart, reconciled }

// One letter for each parcel: R for received, T for tentative and M for missing. Then a U for each
// unlisted parcel.
fn outcomes(carts: Str, rows: [Text]) -> Text {
  result = reconciled(carts, rows)
  letters = result.findings.map(finding => match finding.outcome {
    :received(_) => "R"
    :tentative(_, _) => "T"
    :missing => "M"
  })

  letters.join("") + "U".repeat(result.unlisted.size)
}

test "wrapped numbers are tentative until a third parcel supports their pattern" {
  carts = cart("1", "09:00", ["AAAAA1", "BBBBB2", "CCCCC3"])
  expect outcomes(carts, ["09:10,420AAAAA1", "09:11,420BBBBB2", "09:12,420AAAAA1"]) == "TTM"
  expect outcomes(carts, ["09:10,420AAAAA1", "09:11,420BBBBB2", "09:12,CCCCC3"]) == "TTR"
  expect outcomes(carts, ["09:10,420AAAAA1", "09:11,420BBBBB2", "09:12,420CCCCC3"]) == "RRR"
}

test "either side may be empty" {
  expect outcomes("", []) == ""
  expect outcomes("", ["09:10,X", "09:11,X"]) == "U"
  expect outcomes(cart("1", "09:00", ["AAAAA1"]), []) == "M"
}

test "a master label confirms no box, even one that shares its number" {
  scans: List<Text> = ["09:10,MASTER,Ann", "09:11,MASTER,Ann"]
  expect outcomes(cart("1", "09:00", ["BOX001,Ann,MASTER", "BOX002,Ann,MASTER"]), scans) == "MM"
  expect outcomes(cart("1", "09:00", ["MASTER,Ann", "BOX002,Ann,MASTER"]), scans) == "TM"
}

test "a wrong label just before the right one is pointed out, if it's the same tenant's" {
  (row, is_second_label) =
    each(("09:10,X,Ann", true), ("09:09,X,Ann", false), ("09:10,X,Bo", false))
  result = reconciled(cart("1", "09:00", ["A,Ann"]), [row, "09:11,A"])
  expect (result.unlisted[0].second_label_on is not none) == is_second_label
}

// The parcel that the one unlisted barcode may be another label on.
fn hint(carts: Str, rows: [Text]) -> Text? {
  [unlisted] = reconciled(carts, rows).unlisted else panic("one is unlisted")
  unlisted.second_label_on?.written
}

test "what may be a second label doesn't hide the same tenant's missing parcel" {
  carts = cart("1", "09:00", ["A,Ann", "B,Ann"])
  rows: List<Text> = ["09:10:00,X,Ann", "{each("09:10:05", "09:11:00", "09:09:00")},A,Ann"]
  expect outcomes(carts, rows) == "RMU" and hint(carts, rows) == "A"
  expect outcomes(carts, ["09:10:00,X,Ann", "{each("09:11:01", "09:08:59")},A,Ann"]) == "RT"
}

test "a second label is noticed across other scans, and put with the nearest parcel" {
  carts = cart("1", "09:00", ["A,Ann", "B,Bo", "C,Ann"])
  expect hint(carts, ["09:10:00,X,Ann", "09:10:05,B", "09:10:10,A"]) == "A"
  expect hint(carts, ["09:09:30,A", "09:10:00,X,Ann", "09:10:05,C"]) == "C"
  expect hint(carts, ["09:10,A", "09:10,B", "09:10,X,Ann", "09:10,C"]) == "C"
}

test "a second label is noticed on a parcel that was scanned after its window" {
  carts = cart("1", "09:00", ["A,Ann"]) + cart("2", "2027-01-08 09:00", ["B,Ann"])
  expect hint(carts, ["2027-01-08 09:10:00,X,Ann", "2027-01-08 09:10:05,A"]) == "A"
}

test "one carrier's master label doesn't confirm another's parcel that has the same number" {
  carts =
    cart("1", "09:00", ["BOX001,Ann,12345678"], "UPS") + cart("2", "09:30", ["12345678,Bo"], "DHL")
  expect outcomes(carts, ["10:00,12345678,Ann"]) == "MMU"
  expect outcomes(carts, ["10:00,12345678,Bo"]) == "MT"
}

test "short numbers that turn up in product labels, months away, teach no pattern" {
  carts = cart("1", "09:00", ["111111,Ann", "222222,Bo", "333333,Cy"])
  tenant = each("Zed", "")
  rows: List<Text> = [
    "2027-03-01 10:00,036111111452,{tenant}",
    "2027-05-01 10:00,741222222903,{tenant}",
    "2027-07-01 10:00,885333333017,{tenant}",
  ]
  expect outcomes(carts, rows) == "MMMUUU"
}

test "a third parcel supports a pattern by its tenant, or if there's none, by its time" {
  carts = cart("1", "09:00", ["AAAAA1", "BBBBB2", "CCCCC3,Cy"])
  (time, tenant, expected) = each(
    ("09:00", "", "RRR"),
    ("2027-01-05 09:00", "", "RRR"),
    ("2027-01-09 09:00", "Cy", "RRR"),
    ("08:59:59", "", "TTMU"),
    ("2027-01-05 09:00:01", "", "TTMU"),
    ("09:12", "Zed", "TTMU"),
  )
  expect outcomes(carts, ["09:10,420AAAAA1", "09:11,420BBBBB2", "{time},420CCCCC3,{tenant}"])
    == expected
}

test "another tenant's barcode supports no pattern, even if a repeat names nobody" {
  carts = cart("1", "09:00", ["AAAAA1", "BBBBB2", "CCCCC3,Cy"])
  rows: List<Text> = [
    "09:10,420AAAAA1", "09:11,420BBBBB2", "09:12,420CCCCC3,Zed", "10:00,420CCCCC3",
  ]
  expect outcomes(carts, rows) == "TTMU"
}

test "a courier's number in another carrier's routing digits doesn't block that pattern" {
  carts =
    cart("1", "09:00", ["9400111", "9400222", "9400333"]) + cart("2", "09:05", ["100019"], "Bike")
  rows: List<Text> = ["09:10,420100019400111", "09:11,420100019400222", "09:12,420100019400333"]
  expect outcomes(carts, rows) == "RRRM"
}

test "an unlisted parcel isn't taken for a repeat of a short number that's in its label" {
  carts = cart("1", "09:00", ["94000001", "94000002", "94000003"])
    + cart("2", "09:05", ["123456"], "Bike")
  rows: List<Text> = [
    "09:10,42094000001", "09:11,42094000002", "09:12,42094000003", "09:13,42094123456",
    "09:20,123456",
  ]
  expect outcomes(carts, rows) == "RRRRU"
}
