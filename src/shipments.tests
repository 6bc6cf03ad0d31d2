import ./samples { cart, reconciled }

fn statuses(carts: Str, barcodes: [Str]) -> List<Status> {
  rows = barcodes.map(barcode => "11:00,{barcode},Ann")
  result = reconciled(carts, rows)
  result.shipments.map(shipment => shipment.status())
}

test "a shipment is complete once each box's own label is scanned, whichever cart it came on" {
  carts = cart("1", "09:00", ["BOX001,Ann,MASTER"]) + cart("2", "10:00", ["BOX002,Ann,MASTER"])
  expect statuses(carts, ["BOX001", "BOX002"]) == [:complete]
  expect statuses(carts, ["BOX001", "BOX001"]) == [:incomplete]
  expect statuses(carts, ["BOX001", "MASTER"]) == [:incomplete]
  expect statuses(carts, ["MASTER", "420MASTER"]) == [:incomplete]
}

test "a first box that shares the master's number leaves the shipment unconfirmed" {
  first = each("MASTER,Ann", "MASTER,Ann,MASTER", "MASTER,Ann,,2")
  carts = cart("1", "09:00", [first, "BOX002,Ann,MASTER"])
  expect statuses(carts, ["MASTER", "BOX002"]) == [:unconfirmed]
  expect statuses(carts, ["MASTER", "MASTER"]) == [:incomplete]
  expect statuses(carts, ["BOX002"]) == [:incomplete]
}

test "boxes that no manifest lists leave a shipment incomplete" {
  expect statuses(cart("1", "09:00", ["MASTER,Ann,,3"]), ["MASTER"]) == [:incomplete]

  carts = cart("1", "09:00", ["BOX001,Ann,MASTER,2"])
  expect not reconciled(carts, ["09:10,BOX001"]).is_clean()
}

test "a single parcel that's its own master isn't a shipment" {
  expect statuses(cart("1", "09:00", ["BOX001,Ann,BOX001,1"]), []).is_empty()
}

test "another tenant's barcode that happens to hold a master's number is reported" {
  carts = cart("1", "09:00", ["BOX001,Ann,123456", "BOX002,Ann,123456"])
  result = reconciled(carts, ["09:10,BOX001", "09:11,BOX002", "09:30,99912345699,Bo"])
  expect result.unlisted.size == 1 and result.shipments[0].label is none
}

test "a box that moves doesn't bring its old shipment's count" {
  carts = cart("1", "09:00", ["A,,M,5"]) + cart("2", "10:00", ["A,,N", "B,,N,2"])
  expect statuses(carts, ["A", "B"]) == [:complete]
}

test "a box that moves doesn't take away its old shipment's count" {
  carts = cart("1", "09:00", ["A,,M,3", "B,,M"]) + cart("2", "10:00", ["A,,N,1"])
  expect statuses(carts, ["A", "B"]) == [:incomplete, :complete]
}

test "a shipment's count doesn't depend on the order of the manifests" {
  (moved, back) = (cart("2", "10:00", ["A,,N,2"]), cart("3", "11:00", ["A,,M,2", "B,,M,2"]))
  carts = cart("1", "09:00", ["A,,M,3"]) + each(moved + back, back + moved)
  expect statuses(carts, ["A", "B"]) == [:incomplete]
}

test "a shipment whose boxes have all moved is withdrawn" {
  first = each(cart("1", "09:00", ["A,,M,3", "B,,M"]), cart("1", "09:00", ["A", "A", "A"]))
  carts = first + cart("2", "10:00", ["A,,N", "B,,N"])
  expect statuses(carts, ["A", "B"]) == [:complete]
}
