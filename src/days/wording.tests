// What the printed report says of generated days.
import /src/manifests { Cart }
import /src/report
import ./generator { Carrier, Day, Item, finding_for, master, play, tracking }
import ./matching_model { Model, verdict_of }
import ./report_reader { entries_under }

fn expected_cart(item: Item) -> Text {
  if item.relisting is some(again) and again.arrived > item.arrived {
    return "cart 2 ({item.carrier.name}, 2027-01-04 {again.arrived}:00)"
  }

  "cart 1 ({item.carrier.name}, 2027-01-04 {item.arrived}:00)"
}

test "each parcel is printed once, under its outcome and with its latest cart" (day: Day) {
  result = play(day)
  text = report.render(result, true)
  sections = ["MISSING", "TENTATIVE MATCHES", "RECEIVED"].map(title => entries_under(title, text))
  (missing, tentative, received) = (sections[0].size, sections[1].size, sections[2].size)
  count = day.count(item => not item.is_unlisted)
  expect missing + tentative + received == count
  expect text.starts_with("{count} parcel")
  expect text.contains(": {received} received, {tentative} tentative, {missing} missing.\n")
  expect entries_under("UNLISTED", text).size == result.unlisted.size
  for id, item in day {
    if item.is_unlisted { continue }
    (section, wording) = match finding_for(result, day, id).outcome {
      :missing => (0, "Should have come on")
      :tentative(_, _) => (1, "Listed on")
      :received(_) => (2, "Listed on")
    }

    tenant = if item.tenant is :unnamed { "" } else { " for {item.tenant.written}" }
    start = "{item.carrier.name} {tracking(day, id)}{tenant}|{wording} {expected_cart(item)}."
    expect sections[section].count(entry => entry.starts_with(start)) == 1
  }
}

test "a shipment is printed, with all of its boxes, unless they were all received" (day: Day) {
  (result, model) = (play(day), Model(day))
  text = report.render(result, false)
  for carrier in Carrier.all {
    number = master(day, carrier)
    var lines = List<Text>(), received = 0, title = "UNCONFIRMED SHIPMENTS"
    for id, item in day {
      if item.is_unlisted or item.carrier != carrier { continue }
      if not model.masters.has((carrier, number)) { continue }
      if not item.is_box and tracking(day, id) != number { continue }
      outcome = finding_for(result, day, id).outcome
      if outcome is :received(_) { received += 1 }
      if outcome is :missing { title = "INCOMPLETE SHIPMENTS" }
      word = match outcome {
        :received(_) => "received"
        :tentative(_, _) => "tentative"
        :missing => "missing"
      }

      lines.push("|{tracking(day, id)}: {word}, listed on {expected_cart(item)}.")
    }

    for section in ["INCOMPLETE SHIPMENTS", "UNCONFIRMED SHIPMENTS"] {
      printed = entries_under(section, text).filter(entry => entry.starts_with(carrier.name))
      expect printed.size == Int(section == title and received < lines.size)
      for entry in printed {
        expect entry.contains(number) and entry.contains(": {received} of {lines.size} box")
        expect lines.all(line => entry.contains(line))
      }
    }
  }
}

test "a neighbor is said to have come off a cart at its first scan in the window, if any" (
  day: Day,
) {
  result = play(day)
  entries = entries_under("MISSING", report.render(result, false))
  for at, lost in result.findings.filter(finding => finding.outcome is :missing) {
    arrived = lost.parcel.cart.arrived.at
    for other in result.findings {
      :received(trail) = other.outcome else continue
      if not other.parcel.cart.is_same(lost.parcel.cart) { continue }
      (_, some(said)) = entries[at].cut_text("near {other.parcel.written}, which ") else continue
      times = trail.sightings
        .map(seen => seen.scan.time)
        .filter(time => arrived <= time.at <= arrived + 2h)
      expected = if times.min_by(time => time.at) is some(first) {
        "came off it {first.written}."
      } else {
        "was only scanned outside"
      }

      expect said.starts_with(expected)
    }
  }
}

test "an unlisted parcel is put on the carts of the nearest matches by number, within the window" (
  day: Day,
) {
  result = play(day)
  var first_scans = List<(Int, Cart)>()
  for finding in result.findings {
    :received(trail) | :tentative(trail, _) = finding.outcome else continue
    if verdict_of(finding.outcome) is :no_match { continue }
    first_scans.push((trail.position(), finding.parcel.cart))
  }

  first_scans.sort_by(first => first.0)
  entries = entries_under("UNLISTED", report.render(result, false))
  for at, left in result.unlisted {
    (position, time) = (left.trail.position(), left.trail.first_scan().time.at)
    before = first_scans.filter(first => first.0 < position).last_items(1)
    after = first_scans.filter(first => first.0 > position).first_items(1)
    var carts = List<Text>()
    for (_, near) in before + after {
      if not near.arrived.at <= time <= near.arrived.at + 2h { continue }
      carts.push_unique("cart {near.name.written} ({near.carrier.written}, {near.arrived.written})")
    }

    expect entries[at].contains(
      if carts.is_empty() { "|No nearby scan" } else { "|Probably came on {carts.join(" or ")}." }
    )
  }
}
