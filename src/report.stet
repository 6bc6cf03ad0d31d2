// Words a reconciliation for the mailroom's staff.
import printf
import ./cells { Name }
import ./findings { Basis, Evidence, Finding }
import ./manifests { Cart, Parcel }
import ./patterns { Pattern }
import ./reconcile { Reconciliation, Unlisted }
import ./scans { Scan }
import ./shipments { Shipment }
import ./trails { Trail }

data Entry { heading: Text, details: List<Text> = [] }

pub fn render(result: Reconciliation, lists_received: Bool) -> Text {
  var missing = List<Entry>(), tentative = List<Entry>(), received = List<Entry>()
  for row, finding in result.findings {
    match finding.outcome {
      :missing => missing.push(missing_entry(result, row))
      :tentative(trail, basis) => tentative.push(tentative_entry(finding.parcel, trail, basis))
      :received(trail) => received.push(received_entry(finding.parcel, trail))
    }
  }

  var text = "{result.findings.size.with_noun("parcel", "parcels")} signed for: "
  text += "{received.size.with_commas()} received, {tentative.size.with_commas()} tentative, "
  text += "{missing.size.with_commas()} missing.\n"
  text += section("MISSING", missing)
  text += section("INCOMPLETE SHIPMENTS", shipment_entries(result, :incomplete))
  text += section("UNCONFIRMED SHIPMENTS", shipment_entries(result, :unconfirmed))
  text += section("TENTATIVE MATCHES", tentative)
  text += section("UNLISTED", result.unlisted.map(unlisted_entry))
  if lists_received { text += section("RECEIVED", received) }
  text + section("BARCODE PATTERNS", result.patterns.map(pattern_entry))
}

fn section(title: Str, entries: [Entry]) -> Text {
  if entries.is_empty() { return "" }

  // A label can hold anything, including line breaks and a terminal's escape codes.
  var text = "\n{title} ({entries.size.with_commas()})\n"
  for entry in entries {
    text += "  {printf.replace_control_chars(entry.heading)}\n"
    for detail in entry.details { text += "    {printf.replace_control_chars(detail)}\n" }
  }

  text
}

fn missing_entry(result: Reconciliation, row: Int) -> Entry {
  parcel = result.findings[row].parcel
  var details: List<Text> = ["Should have come on {describe_cart(parcel.cart)}."]
  nearby = result.neighbors.of_row(row)
  if nearby.is_empty() {
    details.push("Nothing on that cart was confirmed as received.")
  }

  for other in nearby {
    neighbor = result.findings[other]
    :received(trail) = neighbor.outcome else panic("only a received parcel is a neighbor")
    unloaded = when_and_where(trail.first_scan())
    details.push("Listed near {neighbor.parcel.written}, which came off it {unloaded}.")
  }

  Entry { heading: describe(parcel), details }
}

fn shipment_entries(result: Reconciliation, status: shipments.Status) -> List<Entry> {
  result.shipments.filter(shipment => shipment.status() == status).map(shipment_entry)
}

fn shipment_entry(shipment: Shipment) -> Entry {
  var details = shipment.boxes.map(box_line)
  unlisted = shipment.box_count() - shipment.boxes.size
  if unlisted > 0 {
    details.push("{unlisted.with_noun("more box", "more boxes")}: not listed on any manifest.")
  }

  if shipment.label is some(label) {
    details.push(
      "Master label, which confirms no box, last scanned {when_and_where(label.last_scan())}."
    )
  }

  first = shipment.boxes[0].parcel
  name = "{first.cart.carrier.written} {shipment.master.code}{for_tenant(first.tenant)}"
  received = shipment.boxes.count(box => box.outcome is :received(_))
  Entry {
    heading: "{name}: {received} of {shipment.box_count().with_noun("box", "boxes")} received",
    details,
  }
}

fn box_line(box: Finding) -> Text {
  outcome = match box.outcome {
    :received(_) => "received"
    :tentative(_, _) => "tentative"
    :missing => "missing"
  }

  "{box.parcel.written}: {outcome}, listed on {describe_cart(box.parcel.cart)}."
}

fn tentative_entry(parcel: Parcel, trail: Trail, basis: Basis) -> Entry {
  var entry = received_entry(parcel, trail)
  entry.details.push("Tentative: {explain(basis)}.")
  entry
}

fn explain(basis: Basis) -> Text {
  match basis {
    :unsupported_pattern => "its number is in the barcode, but not in a learned pattern"
    :master_label => "its number is also the master's, which may have been on another box"
    :circumstances(evidence, is_tied) => {
      warning = if is_tied { "; another pairing fits as well" } else { "" }
      "not matched by number; {clues(evidence).join(", ")}{warning}"
    }
  }
}

fn clues(evidence: Evidence) -> List<Text> {
  var found = List<Text>()
  if evidence.same_tenant { found.push("same tenant") }
  found.push("scanned {evidence.delay.seconds() / 60} min after the cart came")
  match (evidence.shared_neighbors, evidence.neighbors_from_cart) {
    (0, 0) => {}
    (0, _) => found.push("next to a parcel from that cart")
    (1, _) => found.push("next to its neighbor on the manifest")
    else => found.push("between its neighbors on the manifest")
  }

  found
}

fn received_entry(parcel: Parcel, trail: Trail) -> Entry {
  Entry {
    heading: describe(parcel),
    details: [
      "Listed on {describe_cart(parcel.cart)}.",
      "Paired with {describe_barcode(trail.first_scan())}.",
      history(trail),
    ],
  }
}

fn unlisted_entry(unlisted: Unlisted) -> Entry {
  trail = unlisted.trail
  var details: List<Text> = [history(trail), origin(unlisted.carts)]
  if unlisted.second_label_on is some(parcel) {
    details.push("Tentative: it may only be another label on {describe(parcel)}.")
  }

  if trail.subject is :unlisted(number) {
    details.push("By the {number.carrier.upper_ascii()} pattern, its number is {number.code}.")
  }

  if trail.sightings[0].reading is :doubtful(numbers) {
    listed = numbers.map(number => "{number.carrier.upper_ascii()} {number.code}").join(" or ")
    details.push("The barcode could be read as {listed}, but nothing settles that.")
  }

  Entry { heading: "{describe_barcode(trail.first_scan())}{for_tenant(trail.tenant())}", details }
}

fn origin(carts: [Cart]) -> Text {
  if carts.is_empty() { return "No nearby scan says which cart it came on." }
  "Probably came on {carts.map(describe_cart).join(" or ")}."
}

fn pattern_entry(pattern: Pattern) -> Entry {
  number = "[number of {pattern.layout.length}]"
  shape = "{pattern.prefix.utf8_lossy()}{number}{pattern.suffix.utf8_lossy()}"
  carrier = pattern.layout.carrier.upper_ascii()
  Entry {
    heading: "{carrier} {shape}, supported by {pattern.supporters.size.with_commas()} parcels",
  }
}

fn history(trail: Trail) -> Text {
  first = when_and_where(trail.first_scan())
  if trail.sightings.size == 1 { return "Scanned {first}." }
  "Scanned {trail.sightings.size} times: first {first}, last {when_and_where(trail.last_scan())}."
}

fn when_and_where(scan: Scan) -> Text {
  if scan.location.is_empty() {
    scan.time.written
  } else {
    "{scan.time.written} at {scan.location}"
  }
}

fn describe(parcel: Parcel) -> Text {
  "{parcel.cart.carrier.written} {parcel.written}{for_tenant(parcel.tenant)}"
}

fn describe_cart(cart: Cart) -> Text {
  "cart {cart.name.written} ({cart.carrier.written}, {cart.arrived.written})"
}

fn describe_barcode(scan: Scan) -> Text {
  if scan.barcode.is_empty() { "a scan with no barcode" } else { "barcode {scan.written}" }
}

fn for_tenant(tenant: Name) -> Text {
  if tenant.is_blank() { "" } else { " for {tenant.written}" }
}
