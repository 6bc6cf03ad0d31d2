// Words a reconciliation for the mailroom's staff.
import printf
import ./addressees { Addressee }
import ./directory { Directory }
import ./findings { Basis, Evidence, Finding }
import ./manifests { Cart, Parcel }
import ./patterns { Pattern }
import ./pickups { Pickups }
import ./reconcile { Reconciliation, Unlisted }
import ./scans { Scan }
import ./shipments { Shipment }
import ./trails { Trail }
import ./unknown_names { UnknownName }
import ./windows { is_in_window }

data Entry { heading: Text, details: List<Text> = [] }

// The entries under each title. Those for received parcels are only made if they're to be printed,
// since there are so many, and each names all the tenants who share its name.
data Outline {
  missing: List<Entry>,
  incomplete: List<Entry>,
  unconfirmed: List<Entry>,
  tentative: List<Entry>,
  unlisted: List<Entry>,
  collected_tentative: List<Entry>,
  collected_unlisted: List<Entry>,
  received: List<Entry>,
  patterns: List<Entry>,
  unknown_names: List<Entry>,
}

fn Outline.collected(self) -> List<Entry> {
  claim result == @collected_tentative + @collected_unlisted

  @collected_tentative + @collected_unlisted
}

pub fn render(
  reconciled: Reconciliation,
  lists_received: Bool,
  pickups: Pickups = Pickups(),
) -> Text {
  claim any outline returned parts {
    is_outline_of(parts, reconciled, lists_received, pickups)
      and result
        == summary(reconciled.findings)
          + section("MISSING", parts.missing)
          + section("INCOMPLETE SHIPMENTS", parts.incomplete)
          + section("UNCONFIRMED SHIPMENTS", parts.unconfirmed)
          + section("TENTATIVE MATCHES", parts.tentative)
          + section("UNLISTED", parts.unlisted)
          + section("COLLECTED", parts.collected())
          + (if lists_received { section("RECEIVED", parts.received) } else { "" })
          + section("BARCODE PATTERNS", parts.patterns)
          + section("NAMES NOT IN THE DIRECTORY", parts.unknown_names)
  }

  parts = outline(reconciled, lists_received, pickups)
  var text = summary(reconciled.findings)
  text += section("MISSING", parts.missing)
  text += section("INCOMPLETE SHIPMENTS", parts.incomplete)
  text += section("UNCONFIRMED SHIPMENTS", parts.unconfirmed)
  text += section("TENTATIVE MATCHES", parts.tentative)
  text += section("UNLISTED", parts.unlisted)
  text += section("COLLECTED", parts.collected())
  if lists_received { text += section("RECEIVED", parts.received) }
  text += section("BARCODE PATTERNS", parts.patterns)
  text + section("NAMES NOT IN THE DIRECTORY", parts.unknown_names)
}

fn outline(reconciled: Reconciliation, lists_received: Bool, pickups: Pickups) -> Outline {
  claim is_outline_of(result, reconciled, lists_received, pickups)

  // The exit code is 0 just when these five sections are empty.
  claim reconciled.is_clean(pickups)
    == (result.missing.size == 0
      and result.incomplete.size == 0
      and result.unconfirmed.size == 0
      and result.tentative.size == 0
      and result.unlisted.size == 0)

  directory = reconciled.directory
  var missing = List<Entry>(), tentative = List<Entry>(), received = List<Entry>()
  var collected = List<Entry>()
  for row, finding in reconciled.findings {
    invariant lists(missing, reconciled.findings[..row].filter(done => done.outcome is :missing))
    invariant lists(
      tentative,
      reconciled.findings[..row].filter(done => is_still_tentative(done, pickups)),
    )
    invariant lists(
      collected,
      reconciled.findings[..row].filter(done => pickups.has_collected(done)),
    )
    invariant not lists_received
      or lists(received, reconciled.findings[..row].filter(done => done.outcome is :received(_)))

    invariant every entry in tentative { is_marked_tentative(entry) }
    invariant every entry in collected { is_marked_tentative(entry) }

    match finding.outcome {
      :missing => missing.push(missing_entry(reconciled, row))
      :tentative(trail, basis) => {
        entry = tentative_entry(finding.parcel, trail, basis, directory)
        if pickups.has_collected(finding) { collected.push(entry) } else { tentative.push(entry) }
      }
      :received(trail) => if lists_received {
        received.push(matched_entry(finding.parcel, trail, directory))
      }
    }
  }

  (unlisted, collected_unlisted) = unlisted_entries(reconciled, pickups)
  Outline {
    missing,
    incomplete: shipment_entries(reconciled, :incomplete, pickups),
    unconfirmed: shipment_entries(reconciled, :unconfirmed, pickups),
    tentative,
    unlisted,
    collected_tentative: collected,
    collected_unlisted,
    received,
    patterns: reconciled.patterns.map(pattern_entry),
    unknown_names: reconciled.unknown_names.map(unknown_name_entry),
  }
}

// Each parcel, unsettled shipment and unlisted parcel has one entry, under the title for its
// outcome, or else among the collected.
spec fn is_outline_of(
  parts: Outline,
  reconciled: Reconciliation,
  lists_received: Bool,
  pickups: Pickups,
) -> Bool {
  found = reconciled.findings
  lists(parts.missing, found.filter(done => done.outcome is :missing))
    and lists(parts.tentative, found.filter(done => is_still_tentative(done, pickups)))
    and lists(parts.collected_tentative, found.filter(done => pickups.has_collected(done)))
    and (not lists_received
      or lists(parts.received, found.filter(done => done.outcome is :received(_))))
    and lists_shipments(
      parts.incomplete,
      reconciled.shipments.filter(one => one.status() == :incomplete),
    )
    and lists_shipments(
      parts.unconfirmed,
      reconciled.shipments.filter(one => one.status() == :unconfirmed and not pickups.settles(one)),
    )
    and (every entry in parts.tentative { is_marked_tentative(entry) })
    and (every entry in parts.collected_tentative { is_marked_tentative(entry) })
    and splits_unlisted(parts.unlisted, parts.collected_unlisted, reconciled.unlisted, pickups)
}

spec fn is_still_tentative(finding: Finding, pickups: Pickups) -> Bool {
  finding.outcome is :tentative(_, _) and not pickups.has_collected(finding)
}

spec fn lists(entries: [Entry], found: [Finding]) -> Bool {
  entries.size == found.size
    and every at, entry in entries { names_parcel(entry, found[at].parcel) }
}

// The heading has the parcel's number, and the first line has its cart.
spec fn names_parcel(entry: Entry, parcel: Parcel) -> Bool {
  opaque
  entry.heading.contains(parcel.written)
    and entry.details.size > 0
    and names_cart(entry.details[0], parcel.cart)
}

spec fn is_marked_tentative(entry: Entry) -> Bool {
  entry.details.last() is some(line) and line.starts_with("Tentative: ")
}

spec fn names_cart(line: Str, cart: Cart) -> Bool {
  line.contains("cart {cart.name.written} ({cart.carrier.written}, {cart.arrived.written})")
}

spec fn lists_shipments(entries: [Entry], all: [Shipment]) -> Bool {
  entries.size == all.size and every at, entry in entries { names_shipment(entry, all[at]) }
}

// The heading has the master's number, and each box has a line with its number and its cart.
spec fn names_shipment(entry: Entry, shipment: Shipment) -> Bool {
  opaque
  entry.heading.contains(shipment.master.code)
    and entry.details.size >= shipment.boxes.size
    and every at, box in shipment.boxes {
      entry.details[at].starts_with(box.parcel.written)
        and names_cart(entry.details[at], box.parcel.cart)
    }
}

spec fn splits_unlisted(
  here: [Entry],
  collected: [Entry],
  all: [Unlisted],
  pickups: Pickups,
) -> Bool {
  lists_unlisted(here, all.filter(left => not pickups.saw_last(left.trail)))
    and lists_unlisted(collected, all.filter(left => pickups.saw_last(left.trail)))
}

spec fn lists_unlisted(entries: [Entry], all: [Unlisted]) -> Bool {
  entries.size == all.size and every at, entry in entries { names_unlisted(entry, all[at]) }
}

// The heading has the barcode, and the second line has the carts that it may have come on.
spec fn names_unlisted(entry: Entry, unlisted: Unlisted) -> Bool {
  opaque
  scan = unlisted.trail.sightings[0].scan
  (scan.barcode == "" or entry.heading.contains(scan.written))
    and entry.details.size >= 2
    and every cart in unlisted.carts { names_cart(entry.details[1], cart) }
}

fn summary(found: [Finding]) -> Text {
  received = found.count(finding => finding.outcome is :received(_))
  tentative = found.count(finding => finding.outcome is :tentative(_, _))
  missing = found.count(finding => finding.outcome is :missing)
  var text = "{found.size.with_noun("parcel", "parcels")} signed for: "
  text += "{received.with_commas()} received, {tentative.with_commas()} tentative, "
  text + "{missing.with_commas()} missing.\n"
}

fn section(title: Str, entries: [Entry]) -> Text {
  claim result
    == if entries.size == 0 {
      ""
    } else {
      "\n{title} ({entries.size.with_commas()})\n" + entries.map(entry => entry.text()).join("")
    }

  if entries.is_empty() { return "" }
  "\n{title} ({entries.size.with_commas()})\n" + entries.map(entry => entry.text()).join("")
}

fn Entry.text(self) -> Text {
  // Each line is printed, and nothing in a label can pass for another line.
  claim result.starts_with("  {printf.replace_control_chars(@heading)}\n")
  claim every detail in @details {
    result.contains("    {printf.replace_control_chars(detail)}\n")
  }

  claim result.bytes.count(byte => byte == '\n') == 1 + @details.size

  // A label can hold anything, including line breaks and a terminal's escape codes.
  var text = "  {printf.replace_control_chars(@heading)}\n"
  for detail in @details { text += "    {printf.replace_control_chars(detail)}\n" }
  text
}

fn missing_entry(reconciled: Reconciliation, row: Int) -> Entry {
  claim names_parcel(result, reconciled.findings[row].parcel)

  parcel = reconciled.findings[row].parcel
  var details: List<Text> = ["Should have come on {describe_cart(parcel.cart)}."]
  nearby = reconciled.neighbors.received_near_row(row)
  if nearby.is_empty() {
    details.push("Nothing on that cart was confirmed as received.")
  }

  for other in nearby {
    neighbor = reconciled.findings[other]
    :received(trail) = neighbor.outcome else panic("only a received parcel is a neighbor")
    unloaded = describe_unloading(trail, parcel.cart, reconciled.window)
    details.push("Listed near {neighbor.parcel.written}, which {unloaded}.")
  }

  Entry { heading: describe(parcel, reconciled.directory), details }
}

fn describe_unloading(trail: Trail, cart: Cart, window: Duration) -> Text {
  arrived = cart.arrived.at
  first = trail.sightings.first_where(seen => is_in_window(seen.scan.time.at, arrived, window))
    else return "was only scanned outside the window, first {when_and_where(trail.first_scan())}"
  "came off it {when_and_where(first.scan)}"
}

fn shipment_entries(
  reconciled: Reconciliation,
  status: shipments.Status,
  pickups: Pickups,
) -> List<Entry> {
  reconciled.shipments
    .filter(shipment => shipment.status() == status and not pickups.settles(shipment))
    .map(shipment => shipment_entry(shipment, reconciled.directory))
}

fn shipment_entry(shipment: Shipment, directory: Directory) -> Entry {
  claim names_shipment(result, shipment)

  var details = shipment.boxes.map(box_line)
  unlisted = shipment.box_count() - shipment.boxes.size
  if unlisted > 0 {
    details.push("{unlisted.with_noun("more box", "more boxes")}: not listed on any manifest.")
  }

  if shipment.label is some(label) {
    details.push(
      "Master label, which confirms no box, last scanned {when_and_where(label.last_scan())}."
    )
  }

  first = shipment.boxes[0].parcel
  name = "{first.cart.carrier.written} {shipment.master.code}{for_tenant(first.tenant, directory)}"
  received = shipment.boxes.count(box => box.outcome is :received(_))
  Entry {
    heading: "{name}: {received} of {shipment.box_count().with_noun("box", "boxes")} received",
    details,
  }
}

fn box_line(box: Finding) -> Text {
  outcome = match box.outcome {
    :received(_) => "received"
    :tentative(_, _) => "tentative"
    :missing => "missing"
  }

  "{box.parcel.written}: {outcome}, listed on {describe_cart(box.parcel.cart)}."
}

fn tentative_entry(parcel: Parcel, trail: Trail, basis: Basis, directory: Directory) -> Entry {
  claim names_parcel(result, parcel)
  claim is_marked_tentative(result)

  var entry = matched_entry(parcel, trail, directory)
  entry.details.push("Tentative: {explain(basis)}.")
  entry
}

fn explain(basis: Basis) -> Text {
  match basis {
    :unsupported_pattern => "its number is in the barcode, but not in a learned pattern"
    :master_label => "its number is also the master's, which may have been on another box"
    :scanned_too_early => "it was only scanned before this cart came"
    :circumstances(evidence, is_tied) => {
      warning = if is_tied { "; another pairing fits as well" } else { "" }
      "not matched by number; {clues(evidence).join(", ")}{warning}"
    }
  }
}

fn clues(evidence: Evidence) -> List<Text> {
  var found = List<Text>()
  if evidence.same_tenant { found.push("same tenant") }
  found.push("scanned {evidence.delay.seconds() / 60} min after the cart came")
  match (evidence.shared_neighbors, evidence.neighbors_from_cart) {
    (0, 0) => {}
    (0, _) => found.push("next to a parcel from that cart")
    (1, _) => found.push("next to its neighbor on the manifest")
    else => found.push("between its neighbors on the manifest")
  }

  found
}

// A received parcel's whole entry, and the start of a tentative one's.
fn matched_entry(parcel: Parcel, trail: Trail, directory: Directory) -> Entry {
  claim names_parcel(result, parcel)

  Entry {
    heading: describe(parcel, directory),
    details: [
      "Listed on {describe_cart(parcel.cart)}.",
      "Paired with {describe_barcode(trail.first_scan())}.",
      history(trail),
    ],
  }
}

// Returns the entries of those that are still here, and of those that were collected.
fn unlisted_entries(reconciled: Reconciliation, pickups: Pickups) -> (List<Entry>, List<Entry>) {
  claim splits_unlisted(result.0, result.1, reconciled.unlisted, pickups)

  var here = List<Entry>(), collected = List<Entry>()
  for left in reconciled.unlisted {
    entry = unlisted_entry(left, reconciled.directory)
    if pickups.saw_last(left.trail) { collected.push(entry) } else { here.push(entry) }
  }

  (here, collected)
}

fn unlisted_entry(unlisted: Unlisted, directory: Directory) -> Entry {
  claim names_unlisted(result, unlisted)

  trail = unlisted.trail
  var details: List<Text> = [history(trail), origin(unlisted.carts)]
  if unlisted.second_label_on is some(parcel) {
    details.push("Tentative: it may only be another label on {describe(parcel, directory)}.")
  }

  if trail.first_reading() is :unlisted(numbers) {
    for number in numbers {
      details.push("By the {number.carrier.upper_ascii()} pattern, its number is {number.code}.")
    }
  }

  unmatched = trail.first_reading().unmatched_numbers()
  if not unmatched.is_empty() {
    listed = unmatched.map(number => "{number.carrier.upper_ascii()} {number.code}").join(" or ")
    details.push("The barcode could be read as {listed}, but nothing settles that.")
  }

  heading = "{describe_barcode(trail.first_scan())}{for_tenant(trail.tenant(), directory)}"
  Entry { heading, details }
}

fn origin(carts: [Cart]) -> Text {
  claim every cart in carts { names_cart(result, cart) }

  if carts.is_empty() { return "No nearby scan says which cart it came on." }
  "Probably came on {carts.map(describe_cart).join(" or ")}."
}

fn pattern_entry(pattern: Pattern) -> Entry {
  number = "[number of {pattern.layout.length}]"
  shape = "{pattern.prefix.utf8_lossy()}{number}{pattern.suffix.utf8_lossy()}"
  carrier = pattern.layout.carrier.upper_ascii()
  Entry {
    heading: "{carrier} {shape}, supported by {pattern.supporters.size.with_commas()} parcels",
  }
}

fn unknown_name_entry(unknown: UnknownName) -> Entry {
  parcels = unknown.parcels.with_noun("parcel", "parcels")
  Entry { heading: "{unknown.name.written}: {parcels}, {unknown.scans.with_noun("scan", "scans")}" }
}

fn history(trail: Trail) -> Text {
  first = when_and_where(trail.first_scan())
  if trail.sightings.size == 1 { return "Scanned {first}." }
  "Scanned {trail.sightings.size} times: first {first}, last {when_and_where(trail.last_scan())}."
}

fn when_and_where(scan: Scan) -> Text {
  if scan.location.is_empty() {
    scan.time.written
  } else {
    "{scan.time.written} at {scan.location}"
  }
}

fn describe(parcel: Parcel, directory: Directory) -> Text {
  "{parcel.cart.carrier.written} {parcel.written}{for_tenant(parcel.tenant, directory)}"
}

fn describe_cart(cart: Cart) -> Text {
  "cart {cart.name.written} ({cart.carrier.written}, {cart.arrived.written})"
}

fn describe_barcode(scan: Scan) -> Text {
  if scan.barcode.is_empty() { "a scan with no barcode" } else { "barcode {scan.written}" }
}

fn for_tenant(addressee: Addressee, directory: Directory) -> Text {
  if addressee.is_blank() { return "" }

  as_written = " for {addressee.name.written}"
  tenants = (addressee.tenants else return as_written).value
  if tenants is [only] and directory.tenant(only).key == addressee.name.key { return as_written }
  "{as_written} ({tenants.map(tenant => directory.tenant(tenant).written).join(" or ")})"
}
