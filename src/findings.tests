import ./report
import ./samples { cart, reconciled }

// Around the cart that comes on the 5th at 09:00.
table When          | written: Str          | is_too_early: Bool {
  day_before        | "2027-01-04 09:30"    | true
  just_over_an_hour | "2027-01-05 07:59:59" | true
  an_hour_before    | "2027-01-05 08:00:00" | false
  soon_after        | "2027-01-05 09:30"    | false
  months_after      | "2027-06-01 09:30"    | false
}

table Label  | routing: Str {
  bare       | ""
  in_pattern | "420"
  elsewhere  | "96"
}

data Capture { when: When, label: Label }
type Captures = List<Capture> where 1 <= it.size <= 4
type EarlierCart = listed_first | listed_last

test "a parcel is received just when its label was scanned since an hour before its latest cart" (
  captures: Captures,
  earlier_cart: EarlierCart?,
  is_master: Bool,
) {
  var carts =
    cart("B", "2027-01-05 09:00", [if is_master { "DDDDD4,Ann,,2" } else { "DDDDD4,Ann" }])
  earlier = cart("A", "09:00", ["DDDDD4,Ann"])
  if earlier_cart is :listed_first { carts = earlier + carts }
  if earlier_cart is :listed_last { carts += earlier }
  carts += cart("C", "08:00", ["AAAAA1", "BBBBB2", "CCCCC3"])

  var rows: List<Text> = ["08:10,420AAAAA1", "08:11,420BBBBB2", "08:12,420CCCCC3"]
  rows += captures.map(one => "{one.when.written},{one.label.routing}DDDDD4,Ann")
  result = reconciled(carts, rows)
  :received(trail) | :tentative(trail, _) = result.findings[3].outcome else panic("it was scanned")
  expect trail.sightings.size == captures.size

  timely = captures.filter(one => not one.when.is_too_early)
  reasons: List<Str> = if timely.is_empty() {
    ["it was only scanned before this cart came."]
  } else if is_master {
    ["its number is also the master's, which may have been on another box."]
  } else if timely.all(one => one.label is :elsewhere) {
    ["its number is in the barcode, but not in a learned pattern."]
  } else {
    []
  }

  text = report.render(result, false)
  expect text.lines().filter_map(line => line.strip_prefix("    Tentative: ")) == reasons
  expect result.is_clean() == reasons.is_empty()
}

test "a scan that's too early still supports a pattern, if it names its tenant" {
  carts = cart("1", "09:00", ["AAAAA1", "BBBBB2", "CCCCC3,Cy"])
  result = reconciled(carts, ["07:00,420CCCCC3,Cy", "09:10,420AAAAA1", "09:11,420BBBBB2"])
  text = report.render(result, false)
  expect text.starts_with("3 parcels signed for: 2 received, 1 tentative, 0 missing.\n")
}
