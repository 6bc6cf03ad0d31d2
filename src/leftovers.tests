import ./samples { cart, reconciled }

// Lists the guesses as PARCEL=BARCODE, with a ? after a tie.
fn guesses(carts: Str, rows: [Text]) -> Text {
  result = reconciled(carts, rows)
  result.findings
    .filter_map(finding => {
      :tentative(trail, :circumstances(_, is_tied)) = finding.outcome else return none
      "{finding.parcel.written}={trail.first_scan().barcode}{if is_tied { "?" } else { "" }}"
    })
    .join(" ")
}

test "a wrong label is paired with the same tenant's parcel, and never with another's" {
  carts = cart("1", "09:00", ["A", "B,Ann", "C"])
  expect guesses(carts, ["09:11,X,ANN"]) == "B=X"
  expect guesses(carts, ["09:11,X", "12:00,X,Ann"]) == "B=X"
  expect guesses(carts, ["09:10,A", "09:11,X,Bo", "09:12,C"]) == ""
}

test "the scan has to be within the window after the cart came" {
  carts = cart("1", "09:00", ["B,Ann"])
  expect guesses(carts, [each("09:00,X,Ann", "2027-01-05 09:00,X,Ann")]) == "B=X"
  outside = each("08:59:59", "2027-01-05 09:00:01", "9999-12-31 23:59", "0000-01-01 00:00")
  expect guesses(carts, ["{outside},X,Ann"]) == ""
}

test "with no tenant, a scan has to be next to the parcel's neighbor, in either direction" {
  carts = cart("1", "09:00", ["A", "B", "C", "D", "E"])
  expect guesses(carts, ["09:10,A", "09:11,X", "09:12,C", "09:13,D", "09:14,E"]) == "B=X"
  expect guesses(carts, ["09:10,E", "09:11,D", "09:12,C", "09:13,X", "09:14,A"]) == "B=X"
  expect guesses(carts, ["09:10,A", "09:11,C", "09:12,D", "09:13,X", "09:14,E"]) == ""
}

test "position chooses between one tenant's parcels on a cart" {
  carts = cart("1", "09:00", ["A", "B,Ann", "C", "D,Ann", "E"])
  expect guesses(carts, ["09:10,A", "09:11,C", "09:12,X,Ann", "09:13,E"]) == "D=X"
}

test "the cart that's being scanned outranks the one that came last" {
  carts = cart("1", "09:00", ["A", "B", "C", "D,Ann"]) + cart("2", "10:00", ["E,Ann"])
  expect guesses(carts, ["10:10,A", "10:11,X,Ann", "10:12,B", "10:13,C"]) == "D=X"
  expect guesses(carts, ["10:11,X,Ann"]) == "E=X"
}

test "the tenant outranks position" {
  carts = cart("1", "09:00", ["A", "B", "C", "D", "E,Ann"])
  expect guesses(carts, ["09:10,A", "09:11,X,Ann", "09:12,C", "09:13,D"]) == "E=X"
}

test "a repeated wrong label stands for one parcel, and a tie is flagged" {
  carts = cart("1", "09:00", ["A,Ann", "B,Ann"])
  expect guesses(carts, ["09:10,X,Ann", "09:11,X,Ann"]) == "A=X?"
  expect guesses(carts, ["09:10,X,Ann", "09:11,Y,Ann"]) == "A=X? B=Y?"
  expect guesses(cart("1", "09:00", ["A,Ann"]), ["09:10,X,Ann", "09:11,Y,Ann"]) == "A=X?"
}

test "an unlisted parcel with a carrier's label doesn't hide a missing one" {
  carts = cart("1", "09:00", ["AAAAA1", "BBBBB2", "CCCCC3", "DDDDD4,Ann"])
  rows: List<Text> = [
    "09:10,420AAAAA1", "09:11,420BBBBB2", "09:12,420CCCCC3", "09:13,420ZZZZZ9,Ann",
  ]
  expect guesses(carts, rows) == ""
}

test "a barcode with two listed numbers can only be one of those parcels" {
  carts = cart("1", "09:00", ["AAAAA1,Ann", "BBBBB2,Bo", "CCCCC3,Ann"])
  expect guesses(carts, ["09:10,BBBBB2CCCCC3,Ann"]) == "CCCCC3=BBBBB2CCCCC3"
}

fn one_number_twice() -> Text {
  cart("1", "09:00", ["12345678,Ann"], "UPS") + cart("2", "09:30", ["12345678,Bo"], "DHL")
}

// The tenants that each parcel's scans name, and then those of each unlisted parcel.
fn scanned_for(carts: Str, rows: [Text]) -> List<Text> {
  result = reconciled(carts, rows)
  matched = result.findings.map(finding => match finding.outcome {
    :received(trail) | :tentative(trail, _) => tenants_in(trail)
    :missing => "missing"
  })

  matched + result.unlisted.map(unlisted => "unlisted {tenants_in(unlisted.trail)}")
}

fn tenants_in(trail: Trail) -> Text {
  trail.sightings.map(seen => seen.scan.tenant.name.written).join(",")
}

test "a number that two carriers share goes to each tenant's own parcel" {
  carts = one_number_twice()
  expect scanned_for(carts, ["10:00,12345678,Ann", "10:01,12345678,Bo"]) == ["Ann", "Bo"]
  expect scanned_for(carts, ["10:00,12345678,Bo", "10:01,12345678,Ann"]) == ["Ann", "Bo"]
  expect scanned_for(carts, ["10:00,12345678,Cy", "10:01,12345678,Bo"])
    == ["missing", "Bo", "unlisted Cy"]
}

test "a repeat of a shared number counts once, even days later" {
  carts = one_number_twice()
  expect scanned_for(carts, ["10:00,12345678,Ann", "10:01,12345678"]) == ["Ann,", "missing"]
  rows: List<Text> = ["10:00,12345678,Ann", "10:01,12345678,Bo", "2027-01-09 10:00,12345678,Ann"]
  expect scanned_for(carts, rows) == ["Ann,Ann", "Bo"]
}

test "another tenant's long number is one parcel, and a short one is a parcel for each tenant" {
  (number, unlisted) =
    each(("AAAAAAAAA1", "unlisted Bo,Cy"), ("AAAAAAAA1", "unlisted Bo|unlisted Cy"))
  rows: List<Text> = ["10:00,96{number},Bo", "10:01,96{number},Cy"]
  expect scanned_for(cart("1", "09:00", ["{number},Ann"]), rows).join("|") == "missing|{unlisted}"
}

test "a short number that's in other tenants' labels isn't paired by a scan that names nobody" {
  rows: List<Text> = [
    "09:10,A",
    "09:11,96AAAAA1",
    "2027-03-01 10:00,96AAAAA1,Bo",
    "2027-03-01 10:01,96AAAAA1,Cy",
  ]
  expect scanned_for(cart("1", "09:00", ["A", "AAAAA1,Ann"]), rows)
    == ["", "missing", "unlisted ", "unlisted Bo", "unlisted Cy"]
}

test "of two scans at the same time, the earlier one in the log is paired" {
  expect guesses(cart("1", "09:00", ["A,Ann"]), ["09:10,Y,Ann", "09:10,X,Ann"]) == "A=Y?"
}

test "an unlisted label that fits two carriers' patterns is one parcel, and hides no missing one" {
  carts = cart("1", "09:00", ["AAAAA1", "BBBBB2", "CCCCC3", "GGGGG7,Ann"])
    + cart("2", "09:00", ["DDDDD4", "EEEEE5", "FFFFF6"], "UPS")
  rows: List<Text> = [
    "09:10,420AAAAA1", "09:11,420BBBBB2", "09:12,420CCCCC3",
    "09:13,420DDDDD4", "09:14,420EEEEE5", "09:15,420FFFFF6",
    "09:20,420ZZZZZ9,Ann", "09:30,ZZZZZ9,Ann",
  ]
  expect guesses(carts, rows) == ""
  expect scanned_for(carts, rows).last() == "unlisted Ann,Ann"
}
