// Generated days in a mailroom, where the test knows what really happened to each parcel.
import ./cells { Name }
import ./findings { Finding, Outcome }
import ./manifests { Cart, Number }
import ./pickups { Pickups }
import ./reconcile { Reconciliation }
import ./report
import ./samples { Tenant, cart, listed, reconcile_with, scanned }
import ./scans { Scan }
import ./trails { Trail }

table Carrier | routing: Str {
  usps        | "42010001"
  fedex       | "9622"
}

type Hour = Int where 10 <= it <= 13
type Label = bare | wrapped | master | product | zip
data Capture { label: Label, hour: Hour, mistyped_tenant: Tenant? }
type Captures = List<Capture> where it.size <= 3

// A second row for the same parcel, on another cart.
data Relisting { arrived: Hour, omits_details: Bool }

data Item {
  carrier: Carrier,
  tenant: Tenant,
  arrived: Hour,
  is_unlisted: Bool,
  is_box: Bool,
  shares_number: Bool,  // With the item before it, if that's another carrier's.
  lends_number: Bool,   // To its carrier's master, if no earlier item has.
  relisting: Relisting?,
  captures: Captures,
}

type Day = List<Item> where it.size <= 60  // An item's position is the minute of its scans.

fn tracking(day: [Item], id: Int) -> Text {
  is_shared = id % 2 == 1 and day[id].shares_number and day[id].carrier != day[id - 1].carrier
  "TRACK{(if is_shared { id - 1 } else { id }).zero_pad(2)}"
}

fn master(day: [Item], carrier: Carrier) -> Text {
  lender = day.find_where(item => item.carrier == carrier and item.lends_number)
    else return "MASTER{Int(carrier)}"
  tracking(day, lender)
}

fn barcode(day: [Item], id: Int, label: Label) -> Text {
  carrier = day[id].carrier
  match label {
    :bare => tracking(day, id)
    :wrapped => "{carrier.routing}{tracking(day, id)}"
    :master => "{carrier.routing}{master(day, carrier)}"
    :product => "UPC{id}"
    :zip => "42010001"
  }
}

fn manifest(day: [Item]) -> Text {
  var carts = "", later_rows = ""
  for id, item in day {
    if item.is_unlisted { continue }
    number = tracking(day, id)
    row =
      "{number},{item.tenant.written},{if item.is_box { master(day, item.carrier) } else { "" }}"
    carts += cart("1", "{item.arrived}:00", [row], item.carrier.name)
    again = item.relisting else continue
    repeated = if again.omits_details { number } else { row }
    later_rows += cart("2", "{again.arrived}:00", [repeated], item.carrier.name)
  }

  carts + later_rows
}

fn play(day: [Item], times_scanned: Int = 1) -> Reconciliation {
  reconcile.reconcile(listed(manifest(day)), log_of(day, times_scanned), 2h)
}

fn log_of(day: [Item], times_scanned: Int = 1) -> List<Scan> {
  var rows = List<Text>()
  for id, item in day {
    for capture in item.captures {
      tenant = capture.mistyped_tenant else item.tenant
      for second in 0..times_scanned {
        time = "{capture.hour}:{id.zero_pad(2)}:{second.zero_pad(2)}"
        rows.push("{time},{barcode(day, id, capture.label)},{tenant.written}")
      }
    }
  }

  scanned(rows)
}

// A plain model of matching by number, from the rules in README.md and NOTES.md.
data Model {
  parcels: Map<(Carrier, Text), Item> = Map(),
  masters: Map<(Carrier, Text), List<Item>> = Map(),
  scans_by_barcode: Map<Text, List<ModelScan>> = Map(),
}

data ModelScan { tenant: Tenant, minute: Int }

fn Model.new(day: [Item]) -> Model {
  var model = Model {}
  for id, item in day {
    if not item.is_unlisted { model.parcels[(item.carrier, tracking(day, id))] = item }
    if names_master(day, id) {
      model.masters.get_or_insert((item.carrier, master(day, item.carrier)), []).push(item)
    }

    for capture in item.captures {
      tenant = capture.mistyped_tenant else item.tenant
      scan = ModelScan { tenant, minute: capture.hour * 60 + id }
      model.scans_by_barcode.get_or_insert(barcode(day, id, capture.label), []).push(scan)
    }
  }

  model
}

// A row that's its own master makes no shipment.
fn names_master(day: [Item], id: Int) -> Bool {
  not day[id].is_unlisted and day[id].is_box and tracking(day, id) != master(day, day[id].carrier)
}

fn Model.carriers_of(self, number: Text) -> List<Carrier> {
  Carrier.all.filter(carrier => @parcels.has((carrier, number)) or @masters.has((carrier, number)))
}

fn Model.knows(self, carrier: Carrier, routing: Str) -> Bool {
  3 <= @parcels.count(((owner, number), item) => {
    scans = @scans_by_barcode.get("{routing}{number}") else return false
    owner == carrier
      and item.may_own(scans)
      and scans.any(scan => item.expects(scan))
      and not @masters.has((owner, number))
      and @carriers_of(number).size == 1
  })
}

fn Item.may_own(self, scans: [ModelScan]) -> Bool {
  named = scans.map(scan => scan.tenant)
  @tenant is :unnamed or named.has(@tenant) or named.all(one => one is :unnamed)
}

fn Item.expects(self, scan: ModelScan) -> Bool {
  if @tenant is not :unnamed and scan.tenant is not :unnamed { return scan.tenant == @tenant }
  0 <= @minutes_until(scan) <= 120
}

fn Item.minutes_until(self, scan: ModelScan) -> Int {
  scan.minute - 60 * max(@arrived, @relisting?.arrived else @arrived)
}

// Every number here is short, so it needs the tenant or the window of its parcel or one of its
// boxes.
fn Model.is_expected(self, item: Item, number: Text, scans: [ModelScan]) -> Bool {
  owners = [item] + (@masters.get((item.carrier, number)) else [])
  owners.any(owner => scans.any(scan => {
    (scan.tenant is not :unnamed and scan.tenant == owner.tenant)
      or 0 <= owner.minutes_until(scan) <= 120
  }))
}

type Verdict = received | unsupported_pattern | master_label | scanned_too_early | no_match

// A barcode's routing may be the other carrier's, if it's on an unlisted parcel with this number.
fn Model.verdict(self, item: Item, number: Text) -> Verdict {
  carriers = @carriers_of(number)
  var certain = List<ModelScan>(), likely = List<ModelScan>()
  if carriers.size == 1 and @scans_by_barcode.get(number) is some(scans) { certain += scans }
  for wrapper in Carrier.all {
    scans = @scans_by_barcode.get("{wrapper.routing}{number}") else continue
    if carriers.size == 1 and item.may_own(scans) and @is_expected(item, number, scans) {
      likely += scans
    }

    if carriers.filter(carrier => @knows(carrier, wrapper.routing)) == [item.carrier] {
      certain += scans
    }
  }

  if certain.is_empty() and likely.is_empty() { return :no_match }
  certain.retain(scan => item.minutes_until(scan) >= -60)
  likely.retain(scan => item.minutes_until(scan) >= -60)
  if certain.is_empty() and likely.is_empty() { return :scanned_too_early }
  if @masters.has((item.carrier, number)) { return :master_label }
  if certain.is_empty() { :unsupported_pattern } else { :received }
}

table verdict_of(outcome: Outcome) -> Verdict {
  :received(_)                                    => :received
  :tentative(_, :unsupported_pattern)             => :unsupported_pattern
  :tentative(_, :master_label)                    => :master_label
  :tentative(_, :scanned_too_early)               => :scanned_too_early
  :tentative(_, :circumstances(_, _)) or :missing => :no_match
}

fn finding_for(result: Reconciliation, day: [Item], id: Int) -> Finding {
  number = Number { carrier: day[id].carrier.name, code: tracking(day, id) }
  [finding] = result.findings.filter(found => found.parcel.number == number)
    else panic("a listed parcel has one finding")
  finding
}

test "a parcel is received just when its own label was scanned in time, bare or wrapped like two others" (
  day: Day,
) {
  (result, model) = (play(day), Model(day))
  expect result.findings.size == day.count(item => not item.is_unlisted)
  for id, item in day {
    if item.is_unlisted { continue }
    expect verdict_of(finding_for(result, day, id).outcome)
      == model.verdict(item, tracking(day, id))
  }
}

test "every scan is accounted for exactly once" (day: Day) {
  result = play(day)
  var all: List<Trail> = result.unlisted.map(unlisted => unlisted.trail)
  for finding in result.findings {
    if finding.outcome is :received(trail) | :tentative(trail, _) { all.push(trail) }
  }

  // A label that has a box's own number is shown with both the box and its shipment.
  for shipment in result.shipments {
    label = shipment.label else continue
    if shipment.boxes.first_where(box => box.parcel.number == shipment.master) is some(lender) {
      is_early = label.last_scan().time.at < lender.parcel.cart.arrived.at - 1h
      expect lender.outcome
        == :tentative(label, if is_early { :scanned_too_early } else { :master_label })
    } else {
      all.push(label)
    }
  }

  positions = all.flat_map(trail => trail.sightings.map(seen => seen.position))
  expect positions.sorted() == List.filled_by(day.sum(item => item.captures.size), at => at)
}

fn is_beside_own_parcel(trail: Trail, result: Reconciliation) -> Bool {
  tenant = trail.tenant().name.written
  trail.subject is :other_label(_) and tenant != "" and result.findings.any(finding => {
    :received(own) = finding.outcome else return false
    finding.parcel.tenant.name.written == tenant
      and (own.first_scan().time.at - trail.first_scan().time.at).abs() <= 60s
  })
}

test "a wrong label beside its tenant's received parcel is never paired, and just those get a hint" (
  day: Day,
) {
  result = play(day)
  for finding in result.findings {
    if finding.outcome is :tentative(trail, _) { expect not is_beside_own_parcel(trail, result) }
  }

  for left in result.unlisted {
    expect (left.second_label_on is not none) == is_beside_own_parcel(left.trail, result)
  }
}

test "a guess keeps to its tenant and window, and no tenant's pair is left over" (day: Day) {
  result = play(day)
  for finding in result.findings {
    (tenant, arrived) = (finding.parcel.tenant.name.written, finding.parcel.cart.arrived.at)
    if finding.outcome is :tentative(trail, :circumstances(_, _)) {
      expect arrived <= trail.first_scan().time.at <= arrived + 2h
      for seen in trail.sightings {
        expect arrived <= seen.scan.time.at
        expect tenant == ""
          or seen.scan.tenant.name.written == ""
          or seen.scan.tenant.name.written == tenant
      }
    }

    if finding.outcome is not :missing or tenant == "" { continue }
    for left in result.unlisted {
      if left.trail.subject is :unlisted(_) or left.trail.tenant().name.written != tenant {
        continue
      }

      if is_beside_own_parcel(left.trail, result) { continue }
      reading = left.trail.sightings[0].reading
      if reading is :doubtful(numbers) and not numbers.has(finding.parcel.number) { continue }
      expect not arrived <= left.trail.first_scan().time.at <= arrived + 2h
    }
  }
}

// The report's counts and the heading of each entry, without the details of its scans.
fn outline(result: Reconciliation) -> Text {
  report.render(result, true).lines().filter(line => not line.starts_with("    ")).join("\n")
}

test "scanning everything three times changes nothing" (day: Day) {
  expect outline(play(day, times_scanned: 3)) == outline(play(day))
}

// The entries under a title of the printed report, each as its lines joined by "|".
fn entries_under(title: Str, text: Str) -> List<Text> {
  var entries = List<Text>(), is_under = false
  for line in text.lines() {
    if not line.starts_with(" ") {
      is_under = line.starts_with("{title} (")
    } else if is_under and line.starts_with("    ") {
      entries[entries.size - 1] += "|{line.trim()}"
    } else if is_under {
      entries.push(line.trim())
    }
  }

  entries
}

fn expected_cart(item: Item) -> Text {
  if item.relisting is some(again) and again.arrived > item.arrived {
    return "cart 2 ({item.carrier.name}, 2027-01-04 {again.arrived}:00)"
  }

  "cart 1 ({item.carrier.name}, 2027-01-04 {item.arrived}:00)"
}

test "each parcel is printed once, under its outcome and with its latest cart" (day: Day) {
  result = play(day)
  text = report.render(result, true)
  sections = ["MISSING", "TENTATIVE MATCHES", "RECEIVED"].map(title => entries_under(title, text))
  (missing, tentative, received) = (sections[0].size, sections[1].size, sections[2].size)
  count = day.count(item => not item.is_unlisted)
  expect missing + tentative + received == count
  expect text.starts_with("{count} parcel")
  expect text.contains(": {received} received, {tentative} tentative, {missing} missing.\n")
  expect entries_under("UNLISTED", text).size == result.unlisted.size
  for id, item in day {
    if item.is_unlisted { continue }
    (section, wording) = match finding_for(result, day, id).outcome {
      :missing => (0, "Should have come on")
      :tentative(_, _) => (1, "Listed on")
      :received(_) => (2, "Listed on")
    }

    tenant = if item.tenant is :unnamed { "" } else { " for {item.tenant.written}" }
    start = "{item.carrier.name} {tracking(day, id)}{tenant}|{wording} {expected_cart(item)}."
    expect sections[section].count(entry => entry.starts_with(start)) == 1
  }
}

test "a shipment is printed, with all of its boxes, unless they were all received" (day: Day) {
  (result, model) = (play(day), Model(day))
  text = report.render(result, false)
  for carrier in Carrier.all {
    number = master(day, carrier)
    var lines = List<Text>(), received = 0, title = "UNCONFIRMED SHIPMENTS"
    for id, item in day {
      if item.is_unlisted or item.carrier != carrier { continue }
      if not model.masters.has((carrier, number)) { continue }
      if not item.is_box and tracking(day, id) != number { continue }
      outcome = finding_for(result, day, id).outcome
      if outcome is :received(_) { received += 1 }
      if outcome is :missing { title = "INCOMPLETE SHIPMENTS" }
      word = match outcome {
        :received(_) => "received"
        :tentative(_, _) => "tentative"
        :missing => "missing"
      }

      lines.push("|{tracking(day, id)}: {word}, listed on {expected_cart(item)}.")
    }

    for section in ["INCOMPLETE SHIPMENTS", "UNCONFIRMED SHIPMENTS"] {
      printed = entries_under(section, text).filter(entry => entry.starts_with(carrier.name))
      expect printed.size == Int(section == title and received < lines.size)
      for entry in printed {
        expect entry.contains(number) and entry.contains(": {received} of {lines.size} box")
        expect lines.all(line => entry.contains(line))
      }
    }
  }
}

test "a neighbor is said to have come off a cart at its first scan in the window, if any" (
  day: Day,
) {
  result = play(day)
  entries = entries_under("MISSING", report.render(result, false))
  for at, lost in result.findings.filter(finding => finding.outcome is :missing) {
    arrived = lost.parcel.cart.arrived.at
    for other in result.findings {
      :received(trail) = other.outcome else continue
      if not other.parcel.cart.is_same(lost.parcel.cart) { continue }
      (_, some(said)) = entries[at].cut_text("near {other.parcel.written}, which ") else continue
      times = trail.sightings
        .map(seen => seen.scan.time)
        .filter(time => arrived <= time.at <= arrived + 2h)
      expected = if times.min_by(time => time.at) is some(first) {
        "came off it {first.written}."
      } else {
        "was only scanned outside"
      }

      expect said.starts_with(expected)
    }
  }
}

test "an unlisted parcel is put on the carts of the nearest matches by number, within the window" (
  day: Day,
) {
  result = play(day)
  var first_scans = List<(Int, Cart)>()
  for finding in result.findings {
    :received(trail) | :tentative(trail, _) = finding.outcome else continue
    if verdict_of(finding.outcome) is :no_match { continue }
    first_scans.push((trail.position(), finding.parcel.cart))
  }

  first_scans.sort_by(first => first.0)
  entries = entries_under("UNLISTED", report.render(result, false))
  for at, left in result.unlisted {
    (position, time) = (left.trail.position(), left.trail.first_scan().time.at)
    before = first_scans.filter(first => first.0 < position).last_items(1)
    after = first_scans.filter(first => first.0 > position).first_items(1)
    var carts = List<Text>()
    for (_, near) in before + after {
      if not near.arrived.at <= time <= near.arrived.at + 2h { continue }
      carts.push_unique("cart {near.name.written} ({near.carrier.written}, {near.arrived.written})")
    }

    expect entries[at].contains(
      if carts.is_empty() { "|No nearby scan" } else { "|Probably came on {carts.join(" or ")}." }
    )
  }
}

// Ann and Bo have just swapped units, and share two others.
const tower = """
  Ann,1A,2027-01-04,
  Bo,2B,2027-01-04,
  Ann,2B,,2027-01-03
  Bo,1A,,2027-01-03
  Ann,Studio,,
  Bo,Studio,,
  Ann,Loft,,
  Bo,Loft,,
  Cy,Loft,,
  """

table unit_of(name: Str) -> Str {
  "Ann" => "1A"
  "Bo"  => "2B"
  else  => ""
}

test "writing a unit for its tenant, on any rows, changes only how the report names them" (
  day: Day,
  uses_unit: [Bool; 7],
) {
  var parcels = listed(manifest(day)), log = log_of(day)
  for at, edit parcel in parcels {
    if uses_unit[at % 7] {
      parcel.tenant.name = Name(unit_of(parcel.tenant.name.written))
    }
  }

  for at, edit scan in log {
    if uses_unit[at % 7] { scan.tenant.name = Name(unit_of(scan.tenant.name.written)) }
  }

  text = report.render(reconcile_with(tower, parcels, log, 2h), true)
  expect text.replace("1A (Ann)", "Ann").replace("2B (Bo)", "Bo") == report.render(play(day), true)
}

test "a parcel for a unit that every scan's tenant shares is treated as one with no name" (
  day: Day,
) {
  var parcels = listed(manifest(day))
  for edit parcel in parcels {
    if parcel.tenant.is_blank() { parcel.tenant.name = Name("Studio") }
  }

  text = report.render(reconcile_with(tower, parcels, log_of(day), 2h), true)
  expect text.replace(" for Studio (Ann or Bo)", "") == report.render(play(day), true)
}

test "in matching by number, a scan for an undecided name is one with no name" (day: Day) {
  var parcels = listed(manifest(day)), log = log_of(day)
  for edit parcel in parcels {
    if parcel.tenant.is_blank() { parcel.tenant.name = Name("Studio") }
  }

  for edit scan in log {
    if scan.tenant.is_blank() { scan.tenant.name = Name("Loft") }
  }

  (result, model) = (reconcile_with(tower, parcels, log, 2h), Model(day))
  for id, item in day {
    if item.is_unlisted { continue }
    expect verdict_of(finding_for(result, day, id).outcome)
      == model.verdict(item, tracking(day, id))
  }
}

table Place | written: Str | is_pickup: Bool {
  dock      | "Dock"       | false
  nowhere   | ""           | false
  desk      | "front-desk" | true
  locker    | "LOCKER"     | true
}

// The day, with its scans made at each of these places in turn.
fn play_at(day: [Item], places: [Place]) -> Reconciliation {
  var log = log_of(day)
  for at, edit scan in log { scan.location = places[at % places.size].written }
  reconcile.reconcile(listed(manifest(day)), log, 2h)
}

fn is_at_pickup(scan: Scan) -> Bool {
  Place.all.any(place => place.is_pickup and place.written == scan.location)
}

// A plain model of collecting, from the ticket's words.
fn left_by_pickup(trail: Trail) -> Bool {
  trail.sightings.any(out => {
    is_at_pickup(out.scan)
      and trail.sightings.all(other => other.position <= out.position or is_at_pickup(other.scan))
  })
}

fn was_collected(finding: Finding) -> Bool {
  :tentative(trail, basis) = finding.outcome else return false
  if verdict_of(finding.outcome) is :no_match {
    if trail.sightings.all(seen => is_at_pickup(seen.scan)) { return false }
  }

  basis is not :scanned_too_early and left_by_pickup(trail)
}

fn was_accounted_for(box: Finding, master_code: Str) -> Bool {
  :tentative(trail, _) = box.outcome else return box.outcome is :received(_)
  was_collected(box) and not trail.sightings.any(seen => seen.scan.barcode.ends_with(master_code))
}

test "--pickup moves just the collected entries, word for word, and drops just the settled shipments" (
  day: Day,
  places: [Place; 7],
) {
  (result, pickups) = (play_at(day, places), Pickups(["Front Desk", "Locker"]))
  (before, after) = (report.render(result, true), report.render(result, true, pickups))
  expect after.lines()[0] == before.lines()[0]
  for title in ["MISSING", "INCOMPLETE SHIPMENTS", "RECEIVED", "BARCODE PATTERNS"] {
    expect entries_under(title, after) == entries_under(title, before)
  }

  tentative = result.findings.filter(finding => finding.outcome is :tentative(_, _))
  unconfirmed = result.shipments.filter(shipment => shipment.status() is :unconfirmed)
  var collected = List<Text>()
  for (title, leaves) in [
    ("TENTATIVE MATCHES", tentative.map(was_collected)),
    ("UNLISTED", result.unlisted.map(left => left_by_pickup(left.trail))),
    (
      "UNCONFIRMED SHIPMENTS",
      unconfirmed.map(shipment => {
        shipment.boxes.all(box => was_accounted_for(box, shipment.master.code))
      }),
    ),
  ] {
    var staying = List<Text>()
    for at, entry in entries_under(title, before) {
      if not leaves[at] {
        staying.push(entry)
      } else if title != "UNCONFIRMED SHIPMENTS" {
        collected.push(entry)
      }
    }

    expect entries_under(title, after) == staying
  }

  expect entries_under("COLLECTED", after) == collected
  expect result.is_clean(pickups)
    == [
      "MISSING",
      "INCOMPLETE SHIPMENTS",
      "UNCONFIRMED SHIPMENTS",
      "TENTATIVE MATCHES",
      "UNLISTED",
    ].all(title => entries_under(title, after).is_empty())
}

test "a pickup place that no scan names changes nothing" (day: Day, places: [Place; 7]) {
  (result, pickups) = (play_at(day, places), Pickups(["Roof"]))
  expect report.render(result, true, pickups) == report.render(result, true)
  expect result.is_clean(pickups) == result.is_clean()
}
