// Which scan goes with which parcel, on generated days.
import /src/reconcile { Reconciliation }
import /src/report
import /src/trails { Trail }
import ./generator { Day, finding_for, play, tracking }
import ./matching_model { Model, verdict_of }

test "a parcel is received just when its own label was scanned in time, bare or wrapped like two others" (
  day: Day,
) {
  (result, model) = (play(day), Model(day))
  expect result.findings.size == day.count(item => not item.is_unlisted)
  for id, item in day {
    if item.is_unlisted { continue }
    expect verdict_of(finding_for(result, day, id).outcome)
      == model.verdict(item, tracking(day, id))
  }
}

test "every scan is accounted for exactly once" (day: Day) {
  result = play(day)
  var all: List<Trail> = result.unlisted.map(unlisted => unlisted.trail)
  for finding in result.findings {
    if finding.outcome is :received(trail) | :tentative(trail, _) { all.push(trail) }
  }

  // A label that has a box's own number is shown with both the box and its shipment.
  for shipment in result.shipments {
    label = shipment.label else continue
    if shipment.boxes.first_where(box => box.parcel.number == shipment.master) is some(lender) {
      is_early = label.last_scan().time.at < lender.parcel.cart.arrived.at - 1h
      expect lender.outcome
        == :tentative(label, if is_early { :scanned_too_early } else { :master_label })
    } else {
      all.push(label)
    }
  }

  positions = all.flat_map(trail => trail.sightings.map(seen => seen.position))
  expect positions.sorted() == List.filled_by(day.sum(item => item.captures.size), at => at)
}

fn is_beside_own_parcel(trail: Trail, result: Reconciliation) -> Bool {
  tenant = trail.tenant().name.written
  trail.subject is :other_label(_) and tenant != "" and result.findings.any(finding => {
    :received(own) = finding.outcome else return false
    finding.parcel.tenant.name.written == tenant
      and (own.first_scan().time.at - trail.first_scan().time.at).abs() <= 60s
  })
}

test "a wrong label beside its tenant's received parcel is never paired, and just those get a hint" (
  day: Day,
) {
  result = play(day)
  for finding in result.findings {
    if finding.outcome is :tentative(trail, _) { expect not is_beside_own_parcel(trail, result) }
  }

  for left in result.unlisted {
    expect (left.second_label_on is not none) == is_beside_own_parcel(left.trail, result)
  }
}

test "a guess keeps to its tenant and window, and no tenant's pair is left over" (day: Day) {
  result = play(day)
  for finding in result.findings {
    (tenant, arrived) = (finding.parcel.tenant.name.written, finding.parcel.cart.arrived.at)
    if finding.outcome is :tentative(trail, :circumstances(_, _)) {
      expect arrived <= trail.first_scan().time.at <= arrived + 2h
      for seen in trail.sightings {
        expect arrived <= seen.scan.time.at
        expect tenant == ""
          or seen.scan.tenant.name.written == ""
          or seen.scan.tenant.name.written == tenant
      }
    }

    if finding.outcome is not :missing or tenant == "" { continue }
    for left in result.unlisted {
      if left.trail.subject is :unlisted(_) or left.trail.tenant().name.written != tenant {
        continue
      }

      if is_beside_own_parcel(left.trail, result) { continue }
      numbers = left.trail.first_reading().unmatched_numbers()
      if not numbers.is_empty() and not numbers.has(finding.parcel.number) { continue }
      expect not arrived <= left.trail.first_scan().time.at <= arrived + 2h
    }
  }
}

// The report's counts and the heading of each entry, without the details of its scans.
fn outline(result: Reconciliation) -> Text {
  report.render(result, true).lines().filter(line => not line.starts_with("    ")).join("\n")
}

test "scanning everything three times changes nothing" (day: Day) {
  expect outline(play(day, times_scanned: 3)) == outline(play(day))
}
