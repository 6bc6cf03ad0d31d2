// Generated days, played again with pickup places.
import /src/pickups { Pickups }
import /src/report
import ./generator { Day, Place, play_at }
import ./pickup_model { left_by_pickup, was_accounted_for, was_collected }
import ./report_reader { entries_under }

test "--pickup moves just the collected entries, word for word, and drops just the settled shipments" (
  day: Day,
  places: [Place; 7],
) {
  (result, pickups) = (play_at(day, places), Pickups(["Front Desk", "Locker"]))
  (before, after) = (report.render(result, true), report.render(result, true, pickups))
  expect after.lines()[0] == before.lines()[0]
  for title in ["MISSING", "INCOMPLETE SHIPMENTS", "RECEIVED", "BARCODE PATTERNS"] {
    expect entries_under(title, after) == entries_under(title, before)
  }

  tentative = result.findings.filter(finding => finding.outcome is :tentative(_, _))
  unconfirmed = result.shipments.filter(shipment => shipment.status() is :unconfirmed)
  var collected = List<Text>()
  for (title, leaves) in [
    ("TENTATIVE MATCHES", tentative.map(was_collected)),
    ("UNLISTED", result.unlisted.map(left => left_by_pickup(left.trail))),
    (
      "UNCONFIRMED SHIPMENTS",
      unconfirmed.map(shipment => {
        shipment.boxes.all(box => was_accounted_for(box, shipment.master.code))
      }),
    ),
  ] {
    var staying = List<Text>()
    for at, entry in entries_under(title, before) {
      if not leaves[at] {
        staying.push(entry)
      } else if title != "UNCONFIRMED SHIPMENTS" {
        collected.push(entry)
      }
    }

    expect entries_under(title, after) == staying
  }

  expect entries_under("COLLECTED", after) == collected
  expect result.is_clean(pickups)
    == [
      "MISSING",
      "INCOMPLETE SHIPMENTS",
      "UNCONFIRMED SHIPMENTS",
      "TENTATIVE MATCHES",
      "UNLISTED",
    ].all(title => entries_under(title, after).is_empty())
}

test "a pickup place that no scan names changes nothing" (day: Day, places: [Place; 7]) {
  (result, pickups) = (play_at(day, places), Pickups(["Roof"]))
  expect report.render(result, true, pickups) == report.render(result, true)
  expect result.is_clean(pickups) == result.is_clean()
}
