import ./barcodes { Reading }
import ./samples { cart, sighted }

// Reads a barcode with MASTER in a pattern that both carriers have learned, and BOX001 beside it.
fn read_beside_box(carts: Str) -> Reading {
  teachers = cart("T", "09:00", ["AAAAA1", "BBBBB2", "CCCCC3"])
    + cart("T", "09:00", ["DDDDD4", "EEEEE5", "FFFFF6"], "DHL")
  numbers = ["AAAAA1", "BBBBB2", "CCCCC3", "DDDDD4", "EEEEE5", "FFFFF6"]
  var rows = List<Text>()
  for at, number in numbers { rows.push("09:10,{number}{"{at}".repeat(6)}") }
  rows.push("09:20,MASTERBOX001")
  sighted(teachers + carts, rows)[numbers.size].reading
}

fn usps(code: Str) -> Number { Number { carrier: "usps", code } }

test "a master's number in a pattern gives way to its own box, but not to another parcel" {
  expect read_beside_box(cart("1", "09:00", ["BOX001,,MASTER"])) == :likely(usps("BOX001"))
  expect read_beside_box(cart("1", "09:00", ["BOX001", "BOX002,,MASTER"]))
    == :certain(usps("MASTER"))
}

test "the box also outranks another carrier's master that the pattern reads in the same place" {
  carts = cart("1", "09:00", ["BOX001,,MASTER"]) + cart("2", "09:00", ["BOX002,,MASTER"], "DHL")
  expect read_beside_box(carts) == :likely(usps("BOX001"))
}

test "a box that's a master too sets the pattern aside, and then neither outranks the other" {
  carts = cart("1", "09:00", ["BOX001,,MASTER", "BOX002,,BOX001"])
  expect read_beside_box(carts) == :ambiguous([usps("MASTER"), usps("BOX001")])
}
