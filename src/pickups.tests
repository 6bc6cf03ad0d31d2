import ./reconcile { Reconciliation }
import ./samples { cart, reconciled }

fn play(rows: [Text], scan_rows: [Text]) -> Reconciliation {
  reconciled(cart("1", "09:00", rows), scan_rows)
}

// Whether Ann's one parcel, which these scans have to match tentatively, was collected at the desk.
fn is_collected(scan_rows: [Text]) -> Bool {
  finding = play(["AAAAA1,Ann"], scan_rows).findings[0]
  expect finding.outcome is :tentative(_, _)
  Pickups(["Desk"]).has_collected(finding)
}

fn is_unlisted_collected(place: Location, scan_rows: [Text]) -> Bool {
  [only] = play([], scan_rows).unlisted else panic("the scans are of one parcel")
  Pickups([place]).saw_last(only.trail)
}

test "a place is spelled like a name" {
  expect is_unlisted_collected("Café desk", [
    "09:10,X,,{each("CAFE DESK", "cafe-desk", "CaféDesk")}",
  ])
  expect not is_unlisted_collected("Locker 1-12", [
    "09:10,X,,{each("Locker 11-2", "Locker 112", "Locker 1", "", "-")}",
  ])
  expect Location.of(each("", " ", "-", "\u{a0}")) is none
}

test "a parcel is collected until it's scanned somewhere else, or nowhere" {
  label = each("420AAAAA1", "UPC")
  (came, left) = ("09:10,{label},Ann,Dock", "10:00,{label},Ann,Desk")
  back = "11:00,{label},Ann,{each("Shelf", "")}"
  expect not is_collected([came])
  expect is_collected([came, left]) and is_collected([left, came])
  expect not is_collected([came, left, back]) and not is_collected([back, came, left])
  expect is_collected([came, left, back, "2031-06-01 12:00,{label},Ann,Desk"])
  expect not is_unlisted_collected("Desk", [came, left, back])
}

test "of two scans at the same time, the later row decides" {
  (shelf, desk) = ("10:00,420AAAAA1,Ann,Shelf", "10:00,420AAAAA1,Ann,Desk")
  expect is_collected([shelf, desk]) and not is_collected([desk, shelf])
}

test "a scan from over an hour before the cart collects nothing" {
  expect not is_collected(["07:59:59,420AAAAA1,Ann,Desk"])
  expect is_collected(["08:00:00,420AAAAA1,Ann,Desk"])
  expect is_collected(["07:00,420AAAAA1,Ann,Desk", "08:00,420AAAAA1,Ann,Desk"])
}

test "only a guess needs a scan from somewhere else" {
  at_desk: List<Text> = ["09:10,UPC,Ann,Desk", "10:00,UPC,Ann,Desk"]
  expect not is_collected(at_desk[..each(1, 2)])
  expect is_collected(["09:10,UPC,Ann,", "10:00,UPC,Ann,Desk"])
  expect is_collected(["09:10,UPC,Ann,Desk", "09:20,UPC,Ann,Shelf", "10:00,UPC,Ann,Desk"])
  expect is_collected(["09:10,420AAAAA1,Ann,Desk"])
  expect is_unlisted_collected("Desk", ["09:10,UPC,Ann,Desk"])
}

test "a received or missing parcel is never collected" {
  found = play(["AAAAA1,Ann", "BBBBB2,Bo"], ["09:10,AAAAA1,Ann,Desk"]).findings
  expect found[0].outcome is :received(_) and found[1].outcome is :missing
  expect not found.any(finding => Pickups(["Desk"]).has_collected(finding))
}

fn is_settled(carts: Str, scan_rows: [Text]) -> Bool {
  result = reconciled(carts, scan_rows)
  Pickups(["Desk"]).settles(result.shipments[0])
}

test "a shipment is settled once all of its boxes are, unless it counts more" {
  (first, second) = ("09:10,420BOX001,Ann,Desk", "09:20,420BOX002,Ann,Desk")
  carts = cart("1", "09:00", ["BOX001,Ann,MASTER", "BOX002,Ann,MASTER"])
  expect is_settled(carts, [first, second, "11:00,MASTER,Ann,{each("Desk", "Shelf")}"])
  expect not is_settled(carts, [first, second, "11:00,420BOX002,Ann,Shelf"])
  expect not is_settled(carts, [first, "11:00,MASTER,Ann,Desk"])
  expect not is_settled(cart("1", "09:00", ["BOX001,Ann,MASTER,2"]), [first])
}

test "a master label at a pickup place collects the box with its number, but settles no shipment" {
  var carts = cart("1", "09:00", [each("MASTER,Ann", "MASTER,Ann,,2"), "BOX002,Ann,MASTER"])

  // If another carrier lists that number too, the label is only paired by its tenant.
  carts += each("", cart("2", "09:05", ["MASTER,Bo"], "UPS"))
  rows: List<Text> = ["09:10,BOX002,Ann,Dock", "09:20,MASTER,Ann,Dock", "10:00,MASTER,Ann,Desk"]
  result = reconciled(carts, rows)
  expect Pickups(["Desk"]).has_collected(result.findings[0])
  expect not is_settled(carts, rows)
}

test "nor does the label of another shipment, whose master is one of this one's boxes" {
  carts = cart("1", "09:00", ["MASTER,Ann,OUTER", "BOX002,Ann,MASTER"])
  expect not is_settled(carts, ["09:10,BOX002,Ann,Dock", "10:00,MASTER,Ann,Desk"])
}

test "a wrong label can settle a box that has the master's number, but not two such rows" {
  rows: List<Text> = ["09:10,BOX002,Ann,Dock", "09:20,UPC,Ann,Dock", "10:00,UPC,Ann,Desk"]
  carts = cart("1", "09:00", [each("MASTER,Ann", "MASTER,Ann,,2"), "BOX002,Ann,MASTER"])
  expect is_settled(carts, rows)
  expect not is_settled(carts + cart("1", "09:00", ["MASTER,Ann"]), rows)
}
