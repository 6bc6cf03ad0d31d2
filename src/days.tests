// Generated days in a mailroom, where the test knows what really happened to each parcel.
import ./reconcile { Reconciliation }
import ./report
import ./samples { cart, listed, scanned }
import ./trails { Trail }

table Carrier | routing: Str {
  usps        | "42010001"
  fedex       | "9622"
}

table Tenant | written: Str {
  ann        | "Ann"
  bo         | "Bo"
  unnamed    | ""
}

type Hour = Int where 10 <= it <= 13
type Label = bare | wrapped | master | product | zip
data Capture { label: Label, hour: Hour }
type Captures = List<Capture> where it.size <= 3

data Item {
  carrier: Carrier,
  tenant: Tenant,
  arrived: Hour,
  is_unlisted: Bool,
  is_box: Bool,
  captures: Captures,
}

type Day = List<Item> where it.size <= 60  // An item's position is the minute of its scans.

fn tracking(id: Int) -> Text { "TRACK{id.zero_pad(2)}" }

fn barcode(id: Int, item: Item, label: Label) -> Text {
  match label {
    :bare => tracking(id)
    :wrapped => "{item.carrier.routing}{tracking(id)}"
    :master => "{item.carrier.routing}MASTER{Int(item.carrier)}"
    :product => "UPC{id}"
    :zip => "42010001"
  }
}

fn play(day: [Item], times_scanned: Int = 1) -> Reconciliation {
  var carts = "", rows = List<Text>()
  for id, item in day {
    master = if item.is_box { "MASTER{Int(item.carrier)}" } else { "" }
    row = "{tracking(id)},{item.tenant.written},{master}"
    if not item.is_unlisted {
      carts += cart("1", "{item.arrived}:00", [row], item.carrier.name)
    }

    for capture in item.captures {
      for second in 0..times_scanned {
        time = "{capture.hour}:{id.zero_pad(2)}:{second.zero_pad(2)}"
        rows.push("{time},{barcode(id, item, capture.label)},{item.tenant.written}")
      }
    }
  }

  reconcile.reconcile(listed(carts), scanned(rows.map(row => row[..])), 2h)
}

fn Item.was_scanned(self, label: Label) -> Bool { @captures.any(capture => capture.label == label) }

test "a parcel is received just when its own label was scanned, bare or wrapped like two others" (
  day: Day,
) {
  result = play(day)
  expect result.findings.size == day.count(item => not item.is_unlisted)
  for id, item in day {
    if item.is_unlisted { continue }
    [finding] = result.findings.filter(found => found.parcel.written == tracking(id))
      else panic("a listed parcel has one finding")
    support = day.count(other => {
      other.carrier == item.carrier and not other.is_unlisted and other.was_scanned(:wrapped)
    })

    is_proved = item.was_scanned(:bare) or (item.was_scanned(:wrapped) and support >= 3)
    expect (finding.outcome is :received(_)) == is_proved
    expect (finding.outcome is :tentative(_, :unsupported_pattern))
      == (item.was_scanned(:wrapped) and not is_proved)
  }
}

test "every scan is accounted for exactly once" (day: Day) {
  result = play(day)
  var all: List<Trail> = result.unlisted.map(unlisted => unlisted.trail)
  all += result.shipments.filter_map(shipment => shipment.label)
  for finding in result.findings {
    if finding.outcome is :received(trail) | :tentative(trail, _) { all.push(trail) }
  }

  positions = all.flat_map(trail => trail.sightings.map(seen => seen.position))
  expect positions.sorted() == List.filled_by(day.sum(item => item.captures.size), at => at)
}

fn is_beside_own_parcel(trail: Trail, result: Reconciliation) -> Bool {
  tenant = trail.tenant().written
  trail.subject is :other_label(_) and tenant != "" and result.findings.any(finding => {
    :received(own) = finding.outcome else return false
    finding.parcel.tenant.written == tenant
      and (own.first_scan().time.at - trail.first_scan().time.at).abs() <= 60s
  })
}

test "a wrong label beside its tenant's received parcel is never paired, and just those get a hint" (
  day: Day,
) {
  result = play(day)
  for finding in result.findings {
    if finding.outcome is :tentative(trail, _) { expect not is_beside_own_parcel(trail, result) }
  }

  for left in result.unlisted {
    expect (left.second_label_on is not none) == is_beside_own_parcel(left.trail, result)
  }
}

test "a guess keeps to its tenant and window, and no tenant's pair is left over" (day: Day) {
  result = play(day)
  for finding in result.findings {
    (tenant, arrived) = (finding.parcel.tenant.written, finding.parcel.cart.arrived.at)
    if finding.outcome is :tentative(trail, :circumstances(_, _)) {
      expect arrived <= trail.first_scan().time.at <= arrived + 2h
      for seen in trail.sightings {
        expect tenant == "" or seen.scan.tenant.written == "" or seen.scan.tenant.written == tenant
      }
    }

    if finding.outcome is not :missing or tenant == "" { continue }
    for left in result.unlisted {
      if left.trail.subject is :unlisted(_) or left.trail.tenant().written != tenant { continue }
      if is_beside_own_parcel(left.trail, result) { continue }
      expect not arrived <= left.trail.first_scan().time.at <= arrived + 2h
    }
  }
}

// The report's counts and the heading of each entry, without the details of its scans.
fn outline(result: Reconciliation) -> Text {
  report.render(result, true).lines().filter(line => not line.starts_with("    ")).join("\n")
}

test "scanning everything three times changes nothing" (day: Day) {
  expect outline(play(day, times_scanned: 3)) == outline(play(day))
}
