fn named(written: Str) -> Addressee { Addressee { name: Name(written) } }

test "names agree whatever their case, accents and punctuation" {
  expect named("José O'Neil").agrees_with(named("JOSE ONEIL"))
  expect named("#12-B").agrees_with(named("12b"))
  expect named("1-12").agrees_with(named("1 / 12"))
  expect named("1-12").conflicts_with(named("11-2"))
  expect named("王").conflicts_with(named("李"))
}

test "a blank name says nothing" {
  other = named(each("", "Ann"))
  expect not named("?").agrees_with(other) and not named("?").conflicts_with(other)
}

// Stands for the tenants whose bits are set.
fn standing_for(written: Str, bits: Int) -> Addressee {
  tenants = [0, 1, 2, 3].filter(tenant => (bits & (1 << tenant)) != 0)
  Addressee { name: Name(written), tenants: Frozen.of(Tenants(tenants)) }
}

test "names are the same with equal tenants, and different with none in common, however they're spelled" {
  (x, y) = (each(1..16), each(1..16))
  (a, b) = (standing_for("12B", x), standing_for(each("12B", "Ann"), y))
  expect a.agrees_with(b) == (x == y)
  expect (a.identity() == b.identity()) == (x == y)
  expect a.conflicts_with(b) == ((x & y) == 0)
}

test "a name on a day when no tenant had it is different from that name on a day when one did" {
  (vacant, rented) = (named("12B"), standing_for("12B", 1))
  expect vacant.conflicts_with(rented) and rented.conflicts_with(vacant)
  expect not vacant.agrees_with(rented) and vacant.identity() != rented.identity()
}
