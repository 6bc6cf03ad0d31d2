import ./samples { cart, reconciled }

fn two_carts() -> Text {
  cart("1", "09:00", ["A,Ann", "B,Ann", "C,Ann", "D,Ann"]) + cart("2", "10:00", ["E,Ann", "F,Ann"])
}

test "a row's neighbors are the nearest received parcels on its own cart" {
  nearby = reconciled(two_carts(), ["10:10,A", "10:11,D", "10:12,F"]).neighbors
  expect nearby.received_near_row(1) == [0, 3] and nearby.received_near_row(2) == [0, 3]
  expect nearby.received_near_row(4) == [5]
}

fn carts_of_unlisted(rows: [Text]) -> List<Text> {
  result = reconciled(two_carts(), rows)
  result.unlisted[0].carts.map(origin => origin.name.written)
}

test "an unlisted parcel is placed by the first scans around it" {
  expect carts_of_unlisted(["10:10,A", "10:11,X,Zed", "10:12,B"]) == ["1"]
  expect carts_of_unlisted(["10:10,A", "10:11,X,Zed", "10:12,E"]) == ["1", "2"]
  expect carts_of_unlisted(["10:09,E", "10:10,A", "10:11,X,Zed", "10:12,E"]) == ["1"]
}

test "a cart that hadn't come yet, or came too long ago, isn't suggested" {
  expect carts_of_unlisted(["09:10,A", "09:11,X,Zed", "10:12,E"]) == ["1"]
  expect carts_of_unlisted(["09:10,A", "2027-01-05 09:01,X,Zed"]).is_empty()
}

test "carts that came at the same time are told apart by their names and carriers" {
  other = each(cart("2", "09:00", ["B"]), cart("1", "09:00", ["B"], "DHL"))
  result = reconciled(cart("1", "09:00", ["A"]) + other, ["09:10,B"])
  expect result.neighbors.received_near_row(0).is_empty()
    and result.neighbors.received_near_row(1).is_empty()
}

test "any tentative match by number places an unlisted parcel, and a guess doesn't" {
  (row, scan, expected) = each(
    ("AAAAA1,Ann", "10:10,96AAAAA1,Ann", "2"),
    ("AAAAA1,Ann,,2", "10:10,AAAAA1,Ann", "2"),
    ("AAAAA1,Ann", "08:30,AAAAA1,Ann", "2"),
    ("AAAAA1,Ann", "10:10,Y,Ann", "1"),
  )
  carts = cart("1", "08:00", ["B"]) + cart("2", "10:00", [row])
  result = reconciled(carts, ["08:10,B", scan, "10:11,X,Zed"])
  expect result.findings[1].outcome is :tentative(_, _)
  expect result.unlisted[0].carts.map(origin => origin.name.written) == [expected]
}

test "a tentative match is no neighbor for pairing, for a second label or for a missing parcel" {
  carts = cart("1", "09:00", ["AAAAA1,Ann", "B"])
  result = reconciled(carts, ["09:10,96AAAAA1,Ann", "09:10,X,Ann"])
  expect result.findings[1].outcome is :missing and result.neighbors.received_near_row(1).is_empty()
  expect result.unlisted[0].second_label_on is none
}
