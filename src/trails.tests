import ./barcodes { Catalog }
import ./patterns
import ./samples { cart, listed, scanned }

// The positions of the scans in each trail.
fn groups(rows: [Str]) -> List<List<Int>> {
  catalog = Catalog(listed(cart("1", "09:00", ["AAAAA1", "BBBBB2", "CCCCC3"])))
  log = scanned(rows)
  sightings = catalog.read_all(log, patterns.learn(catalog.clear_matches(log, 24h)), 24h)
  gather(sightings, 24h).map((_, trail) => trail.sightings.map(seen => seen.position))
}

test "a parcel's bare and wrapped scans are one trail, even if it's unlisted" {
  expect groups([
    "09:10,ZZZZZ9",
    "09:11,420AAAAA1",
    "09:12,420BBBBB2",
    "09:13,420CCCCC3",
    "09:14,420ZZZZZ9,Zed",
    "09:15,AAAAA1",
    "09:16,96AAAAA1",
  ]) == [[0, 4], [1, 5, 6], [2], [3]]
}

test "another label is one parcel for each tenant, and a scan with no tenant is a repeat" {
  expect groups(["09:10,UPC", "09:11,UPC,Ann", "09:12,UPC,Bo", "09:13,UPC", "09:14,UPC,ANN"])
    == [[0, 1, 4], [2, 3]]
}

test "days later, another label is still a repeat, unless several tenants' parcels have it" {
  expect groups(["09:10,UPC,Ann", "2027-01-09 09:10,UPC,Ann"]) == [[0, 1]]
  expect groups(["09:10,ZIP,Ann", "09:11,ZIP,Bo", "2027-01-09 09:10,ZIP,Ann"]) == [[0], [1], [2]]
}

test "scans with no barcode aren't repeats of each other" {
  expect groups(["09:10,,Ann", "09:11,,Ann"]) == [[0], [1]]
}

test "a shared label is a repeat up to the very end of the window" {
  expect groups(["09:10,ZIP,Ann", "09:11,ZIP,Bo", "2027-01-05 09:10,ZIP,Ann"]) == [[0, 2], [1]]
  expect groups(["09:10,ZIP,Ann", "09:11,ZIP,Bo", "2027-01-05 09:10:01,ZIP,Ann"]) == [[0], [1], [2]]
}
