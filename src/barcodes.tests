import ./samples { cart, sighted }

fn usps(code: Str) -> Number { Number { carrier: "usps", code } }

// Reads one more scan, after three that teach the pattern 420, six characters and a check digit.
fn read_after_learning(more_rows: Str, scan: Str) -> Reading {
  carts = cart("1", "09:00", ["AAAAA1", "BBBBB2", "CCCCC3"]) + more_rows
  rows: List<Text> = ["09:10,420AAAAA17", "09:11,420BBBBB28", "09:12,420CCCCC39", "09:13,{scan}"]
  sighted(carts, rows)[3].reading
}

test "a listed number is certain by itself or in a learned pattern, and otherwise only likely" {
  rows = cart("1", "09:00", ["DDDDD4,Ann"])
  expect read_after_learning(rows, each("DDDDD4", "420DDDDD40,Bo")) == :certain(usps("DDDDD4"))
  expect read_after_learning(rows, "96DDDDD4") == :likely(usps("DDDDD4"))
  expect read_after_learning(rows, "96DDDDD4,Bo") == :chance(usps("DDDDD4"))
}

test "one carrier's pattern says nothing about another's parcel" {
  rows = cart("2", "09:00", ["DDDDD4"], carrier: "DHL")
  expect read_after_learning(rows, "420DDDDD40") is :likely(_)
}

test "a learned pattern chooses among overlapping numbers" {
  rows = cart("1", "09:00", ["DDDDD4", each("420DDD", "DDDDD40")])
  expect read_after_learning(rows, "420DDDDD40") == :certain(usps("DDDDD4"))
}

test "two numbers that no pattern chooses between are ambiguous" {
  expect read_after_learning("", "AAAAA1BBBBB2") == :ambiguous([usps("AAAAA1"), usps("BBBBB2")])
  rows = cart("2", "09:00", ["AAAAA1"], carrier: "DHL")
  expect read_after_learning(rows, "AAAAA1") is :ambiguous([_, _])
}

test "a learned pattern finds the number of an unlisted parcel" {
  expect read_after_learning("", "420ZZZZZ90") == :unlisted([usps("ZZZZZ9")])
  expect read_after_learning("", each("421ZZZZZ90", "")) == :unknown
}

test "a short number only matches a whole barcode" {
  rows = cart("1", "09:00", ["12345"])
  expect read_after_learning(rows, "12345") == :certain(usps("12345"))
  expect read_after_learning(rows, "0012345") == :unknown
}

test "a box's own number outranks the master's in the same barcode" {
  rows = cart("1", "09:00", ["DDDDD4,,MASTER"])
  expect read_after_learning(rows, "MASTERDDDDD4") == :likely(usps("DDDDD4"))
}

test "a number that's only part of a longer listed one is passed over" {
  rows = cart("1", "09:00", ["DDDDD4", "DDDDD45"])
  expect read_after_learning(rows, "9DDDDD45") == :likely(usps("DDDDD45"))
}

// What the last of these barcodes holds, where six parcels are listed.
fn read_last(barcodes: [Str]) -> Reading {
  carts = cart("1", "09:00", ["AAAAA1", "BBBBB2", "CCCCC3", "DDDDD4", "EEEEE5", "FFFFF6"])
  sighted(carts, barcodes.map(barcode => "09:10,{barcode}"))[barcodes.size - 1].reading
}

test "an unlisted number is read by each pattern that fits, unless it has no fixed routing" {
  expect read_last(["1AAAAA1", "2BBBBB2", "3CCCCC3", "1ZZZZZ9"]) == :unknown
  expect read_last(["1AAAAA1", "1BBBBB2", "1CCCCC3", "1ZZZZZ9"]) == :unlisted([usps("ZZZZZ9")])
  expect read_last(["1AAAAA1", "1BBBBB2", "1CCCCC3", "DDDDD49", "EEEEE59", "FFFFF69", "1ZZZZZ9"])
    == :unlisted([usps("ZZZZZ9"), usps("1ZZZZZ")])
}

test "in a pattern's label, a listed number is passed over only if it's short, and no longer than the pattern's" {
  expect read_after_learning(cart("1", "09:00", ["DDDDD40"]), "420DDDDD40") is :likely(_)
  expect read_after_learning(cart("1", "09:00", ["DDDD40"]), "420DDDDD40") is :unlisted(_)

  part = each("234567890", "1234567890")
  carts = cart("1", "09:00", ["AAAAAAAAAAA1", "BBBBBBBBBBB2", "CCCCCCCCCCC3", part])
  rows: List<Text> = [
    "09:10,420AAAAAAAAAAA1", "09:11,420BBBBBBBBBBB2", "09:12,420CCCCCCCCCCC3",
    "09:13,420921234567890",
  ]
  reading = sighted(carts, rows)[3].reading
  expect reading
    == if part.size == 10 { :likely(usps(part)) } else { :unlisted([usps("921234567890")]) }
}
