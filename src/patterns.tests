fn wrapped(prefix: Str, code: Str, suffix: Str, carrier: Str = "usps") -> Occurrence {
  layout = Layout { carrier, before: prefix.size, length: code.size, after: suffix.size }
  Occurrence { barcode: "{prefix}{code}{suffix}", number: Number { carrier, code }, layout }
}

fn two_parcels() -> List<Occurrence> { [wrapped("4201", "AAA", "1"), wrapped("4202", "BBB", "2")] }

test "three parcels teach a pattern, and which routing characters are fixed" {
  learned = learn(two_parcels() + [wrapped("4201", "CCC", "3")])
  expect learned.size == 1
  expect learned[0].prefix == "420?".bytes and learned[0].suffix == "?".bytes
  expect learned[0].is_distinctive()
  expect learned[0].unwrap("4209DDD7") == Number { carrier: "usps", code: "DDD" }
  expect learned[0].unwrap(each("5209DDD7", "4209DDD", "4209DDD77", "")) is none
}

test "a third barcode doesn't help if it's from the same parcel, another carrier or another layout" {
  third = each(
    wrapped("4203", "AAA", "9"),
    wrapped("4201", "CCC", "3", carrier: "dhl"),
    wrapped("420", "CCC", "13"),
  )
  expect learn(two_parcels() + [third]).is_empty()
}

test "a fixed suffix has to fit too" {
  learned = learn(["AAA", "BBB", "CCC"].map(code => wrapped("", code, "00")))
  expect learned[0].unwrap("DDD00") is not none and learned[0].unwrap("DDD01") is none
}

test "a pattern whose routing characters all vary isn't distinctive" {
  learned = learn([wrapped("1", "AAA", ""), wrapped("2", "BBB", ""), wrapped("3", "CCC", "")])
  expect not learned[0].is_distinctive()
}
