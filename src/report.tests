import ./samples { cart, reconciled }

fn report_on(carts: Str, rows: [Text]) -> Text { render(reconciled(carts, rows), false) }

test "a missing parcel is placed by where its neighbor was first scanned, if it has one" {
  carts = cart("1", "09:00", ["A", "B"]) + cart("2", "10:00", ["C"])
  expect report_on(carts, ["09:10,A,,Dock", "11:00,A,,Shelf"]) == """
    3 parcels signed for: 1 received, 0 tentative, 2 missing.

    MISSING (2)
      USPS B
        Should have come on cart 1 (USPS, 2027-01-04 09:00).
        Listed near A, which came off it 2027-01-04 09:10 at Dock.
      USPS C
        Should have come on cart 2 (USPS, 2027-01-04 10:00).
        Nothing on that cart was confirmed as received.

    """
}

test "a shipment says how many boxes aren't listed, and where its master label was last seen" {
  expect report_on(cart("1", "09:00", ["M,Ann,,2"]), ["09:10,M,,Dock", "11:00,M,,Shelf"]) == """
    1 parcel signed for: 0 received, 1 tentative, 0 missing.

    INCOMPLETE SHIPMENTS (1)
      USPS M for Ann: 0 of 2 boxes received
        M: tentative, listed on cart 1 (USPS, 2027-01-04 09:00).
        1 more box: not listed on any manifest.
        Master label, which confirms no box, last scanned 2027-01-04 11:00 at Shelf.

    TENTATIVE MATCHES (1)
      USPS M for Ann
        Listed on cart 1 (USPS, 2027-01-04 09:00).
        Paired with barcode M.
        Scanned 2 times: first 2027-01-04 09:10 at Dock, last 2027-01-04 11:00 at Shelf.
        Tentative: its number is also the master's, which may have been on another box.

    """
}

test "an unlisted barcode has its latest tenant, and says what else it may be" {
  rows: List<Text> = [
    "09:10:00,,Ann",
    "09:10:05,AAAAAAAAA1",
    "2027-01-09 09:00,9AAAAAAAAA1,Bo",
    "2027-01-09 09:01,9AAAAAAAAA1,Cy",
  ]
  expect report_on(cart("1", "09:00", ["AAAAAAAAA1,Ann"]), rows) == """
    1 parcel signed for: 1 received, 0 tentative, 0 missing.

    UNLISTED (2)
      a scan with no barcode for Ann
        Scanned 2027-01-04 09:10:00.
        Probably came on cart 1 (USPS, 2027-01-04 09:00).
        Tentative: it may only be another label on USPS AAAAAAAAA1 for Ann.
      barcode 9AAAAAAAAA1 for Cy
        Scanned 2 times: first 2027-01-09 09:00, last 2027-01-09 09:01.
        No nearby scan says which cart it came on.
        The barcode could be read as USPS AAAAAAAAA1, but nothing settles that.

    """
}

test "a guess says what it rests on, and whether it was a tie" {
  carts = cart("1", "09:00", ["A", "B", "C,Ann"])
  start = "Tentative: not matched by number; same tenant, scanned 12 min after the cart came"
  expect report_on(carts, ["09:10,B", "09:11,A", "09:12,X,Ann"])
    .contains("{start}, next to a parcel from that cart.\n")
  expect report_on(carts, ["09:10,A", "09:11,B", "09:12,X,Ann", "09:13,Y,Ann"])
    .contains("{start}, next to its neighbor on the manifest; another pairing fits as well.\n")
}

test "a neighbor doesn't come off a cart before that cart came" {
  carts = cart("1", "09:00", ["A"]) + cart("2", "2027-01-06 09:00", ["A", "B"])
  expect report_on(carts, ["09:10,A,,North dock", "2027-01-06 09:10,A,,South dock"])
    .contains("Listed near A, which came off it 2027-01-06 09:10 at South dock.\n")
  expect report_on(carts, ["09:10,A,,North dock"])
    .contains("Nothing on that cart was confirmed as received.\n")
  expect report_on(carts, ["09:10,A,,North dock", "2027-01-06 08:10,A,,South dock"]).contains(
    "Listed near A, which was only scanned outside the window, first 2027-01-04 09:10 at North dock.\n"
  )
}
