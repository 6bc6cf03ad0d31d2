// Each pair of names, in the rules that tell a repeat from a second parcel and that pair leftovers.
import ./reconcile { Reconciliation }
import ./report
import ./samples { cart, listed, reconcile_with, scanned }

const tower = """
  Ann,12B,,
  Ann,14C,,
  Bo,14C,,
  Bo,Ann & Bo,,
  Ann,Ann & Bo,,
  Bo,Loft,,
  Cy,Loft,,
  Cy,7A,,2027-01-03
  """

// Each letter is a tenant that the name stands for, or else the name itself.
table Given | written: Str | letters: Str {
  ann       | "Ann"        | "a"
  unit      | "12B"        | "a"
  bo        | "Bo"         | "b"
  cy        | "Cy"         | "c"
  flat      | "14C"        | "ab"
  couple    | "Ann & Bo"   | "ab"
  loft      | "Loft"       | "bc"
  vacant    | "7A"         | "v"
  stranger  | "Zed"        | "z"
}

fn Given.is_same(self, other: Given) -> Bool { @letters == other.letters }

fn play(carts: Str, rows: [Text]) -> Reconciliation {
  reconcile_with(tower, listed(carts), scanned(rows))
}

test "a wrong label, or a number that two carriers list, is a repeat only for the same tenant" {
  (first, second, barcode) = (each(Given.all), each(Given.all), each("036000291452", "AAAAAA"))
  carts = cart("1", "12:00", ["AAAAAA"]) + cart("2", "12:00", ["AAAAAA"], "UPS")
  result = play(carts, ["09:10,{barcode},{first.written}", "09:20,{barcode},{second.written}"])
  expect result.unlisted.size == if first.is_same(second) { 1 } else { 2 }
}

test "a wrong label is paired with the same tenant's parcel, or by position if they share one" {
  (owner, typed, is_beside) = (each(Given.all), each(Given.all), each(false, true))
  neighbor = if is_beside { "AAAAAA" } else { "" }
  result = play(cart("1", "09:00", ["AAAAAA", "BBBBBB,{owner.written}"]), [
    "09:10,{neighbor}",
    "09:20,036000291452,{typed.written}",
  ])

  shares_one = owner.letters.bytes.any(letter => typed.letters.bytes.has(letter))
  outcome = result.findings[1].outcome
  if owner.is_same(typed) or (shares_one and is_beside) {
    expect outcome is :tentative(_, :circumstances(evidence, _))
      and evidence.same_tenant == owner.is_same(typed)
  } else {
    expect outcome is :missing
  }
}

test "a wrong label is only taken for a second label on the same tenant's parcel" {
  (owner, typed) = (each(Given.all), each(Given.all))
  result = play(cart("1", "09:00", ["AAAAAA,{owner.written}"]), [
    "09:10:00,036000291452,{typed.written}",
    "09:10:20,AAAAAA",
  ])
  expect (result.unlisted[0].second_label_on is not none) == owner.is_same(typed)
}

test "a number that's listed again after its unit changed hands is one parcel, the new tenant's" {
  carts = cart("1", "09:00", ["AAAAAA,12B"]) + cart("2", "2027-01-05 09:00", ["AAAAAA,12B"])
  result = reconcile_with("Ann,12B,,2027-01-04\nDee,12B,2027-01-05,", listed(carts), [])
  expect report.render(result, false) == """
    1 parcel signed for: 0 received, 0 tentative, 1 missing.

    MISSING (1)
      USPS AAAAAA for 12B (Dee)
        Should have come on cart 2 (USPS, 2027-01-05 09:00).
        Nothing on that cart was confirmed as received.

    """
}
