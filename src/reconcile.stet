// Pairs the manifests with the scans.
part proofs/reconcile

import ./addressees { are_different_tenants, are_same_tenant }
import ./barcodes
import ./catalog { Catalog, is_listed }
import ./cells { character_count }
import ./clear_matches
import ./directory { Directory }
import ./findings { Finding, Outcome }
import ./leftovers
import ./manifests { Cart, Number, Parcel }
import ./neighbors { Neighbors }
import ./patterns { Pattern, is_label_of }
import ./pickups { Pickups }
import ./proofs/destinations
import ./scans { Scan }
import ./shipments { Shipment }
import ./trails { Subject, Trail }
import ./unknown_names { UnknownName }
import ./windows { default_window }

// A parcel that no manifest lists, and the carts that were being scanned around it.
pub data Unlisted {
  trail: Trail,
  carts: List<Cart>,
  second_label_on: Parcel?,  // A received parcel that this may only be another label on.
}

pub data Reconciliation {
  patterns: List<Pattern>,
  findings: List<Finding>,
  shipments: List<Shipment>,
  unlisted: List<Unlisted>,
  neighbors: Neighbors,
  window: Duration,
  directory: Directory,
  unknown_names: List<UnknownName>,
}

// The parcels are as `Listing.parcels` returns them, and the scans may be in any order.
pub fn reconcile(
  parcels: [Parcel],
  all_scans: [Scan],
  window: Duration = default_window,
  directory: Directory = Directory(),
) -> Reconciliation {
  proved require parcels.all_distinct(parcel => parcel.number)
  proved require every parcel in parcels {
    directory.has_looked_up(parcel.tenant, parcel.cart.arrived.date)
  }

  proved require every scan in all_scans { directory.has_looked_up(scan.tenant, scan.time.date) }

  // Every parcel has one finding.
  claim result.findings.size == parcels.size
  claim every row, finding in result.findings { finding.parcel == parcels[row] }

  // A parcel is received only if one of its own scans has its number, by itself or in a learned
  // pattern, and was made no earlier than an hour before its cart came.
  claim every finding in result.findings {
    if finding.outcome is :received(trail) { trail.has_proof_of(finding.parcel, result.patterns) }
  }

  // No parcel is received on the strength of a master's number.
  claim every finding in result.findings {
    if finding.outcome is :received(_) {
      every parcel in parcels { parcel.master?.number != finding.parcel.number }
    }
  }

  claim every finding in result.findings {
    if finding.outcome is :tentative(trail, :circumstances(_, _)) {
      leftovers.is_possible(trail, finding.parcel, window)
    }
  }

  // A guess never takes a shared name for the same tenant as just one of those who share it.
  claim every finding in result.findings {
    if finding.outcome is :tentative(trail, :circumstances(evidence, _)) {
      leftovers.is_borne_out(evidence, trail, finding.parcel)
    }
  }

  // None of a guess's scans is from before the cart came.
  claim every finding in result.findings {
    if finding.guessed_trail() is some(trail) {
      every seen in trail.sightings { finding.parcel.cart.arrived.at <= seen.scan.time.at }
    }
  }

  // A parcel's last scan is its latest, whatever the order of the logs.
  claim every finding in result.findings {
    if finding.trail() is some(trail) { trail.ends_with_latest() }
  }

  claim every left in result.unlisted { left.trail.ends_with_latest() }

  // A short number that's in a wrong label, unmatched, never joins different tenants' parcels.
  claim every left in result.unlisted { left.trail.keeps_tenants_apart() }
  claim every finding in result.findings {
    if finding.trail() is some(trail) { trail.keeps_tenants_apart() }
  }

  // If a barcode was matched by its number, every scan of it goes to that same parcel.
  claim every finding in result.findings {
    if finding.trail() is some(trail) and finding.guessed_trail() is none {
      trail.has_every_repeat(in_time_order(all_scans))
    }
  }

  // No parcel or shipment takes a barcode on nothing but a short number that's somewhere in it.
  claim every finding in result.findings {
    if finding.trail() is some(trail) and finding.guessed_trail() is none {
      is_beyond_chance(
        trail,
        finding.parcel.number,
        parcels,
        in_time_order(all_scans),
        result.patterns,
        window,
      )
    }
  }

  claim every shipment in result.shipments {
    if shipment.label is some(trail) {
      is_beyond_chance(
        trail,
        shipment.master,
        parcels,
        in_time_order(all_scans),
        result.patterns,
        window,
      )
    }
  }

  // A pattern rests on at least three listed parcels, each of which was scanned in that pattern.
  claim every pattern in result.patterns {
    pattern.supporters.size >= 3 and every number in pattern.supporters {
      supports(number, pattern, parcels, all_scans, window)
    }
  }

  claim shipments.groups(result.shipments, result.findings)

  // No shipment is complete while any parcel that names its master is still to be confirmed.
  claim every shipment in result.shipments {
    every finding in result.findings {
      if shipment.status() is :complete and finding.parcel.master?.number == shipment.master {
        finding.outcome is :received(_)
      }
    }
  }

  // Each scan is in exactly one place: with a parcel, as a shipment's master label, or unlisted.
  claim destinations.drops_no_scan(result, in_time_order(all_scans))
  claim destinations.uses_no_scan_twice(result, in_time_order(all_scans))
  claim destinations.invents_no_scan(result, in_time_order(all_scans))

  log = in_time_order(all_scans)
  catalog = Catalog(parcels)
  learned = patterns.learn(clear_matches.find(catalog, log, window))
  gathered = gather_trails(log, catalog, learned, window)
  proof listed_trails_are_beyond_chance(gathered, catalog, parcels, log, learned, window)
  var found = parcels.map(parcel => Finding { parcel, outcome: look_up(parcel, gathered, catalog) })
  proof supporters_were_scanned(learned, parcels, log, all_scans, window)

  nearby = Neighbors(found, log.size)
  strays = strays_in(gathered)
  unpaired = leftovers.pair(edit found, strays, nearby, window)
  reconciled = Reconciliation {
    patterns: learned,
    findings: found,
    shipments: shipments.collect(found, gathered, catalog),
    unlisted: unpaired.map(trail => locate(trail, found, nearby, window)),
    neighbors: nearby,
    window,
    directory,
    unknown_names: if directory.is_given { unknown_names.tally(parcels, log) } else { [] },
  }

  proof listed_numbers_have_destinations(reconciled, parcels)
  proof destinations.each_scan_has_one_destination(reconciled, log, gathered, strays, unpaired)
  reconciled
}

fn in_time_order(all_scans: [Scan]) -> List<Scan> {
  claim is_permutation(result, all_scans)
  claim is_chronological(result)

  all_scans.sorted_by(scan => scan.time.at)
}

spec fn is_chronological(log: [Scan]) -> Bool {
  every later in 0..log.size {
    every earlier in 0..later { log[earlier].time.at <= log[later].time.at }
  }
}

fn gather_trails(
  log: [Scan],
  catalog: Catalog,
  learned: [Pattern],
  window: Duration,
) -> Map<Subject, Trail> {
  proved require is_chronological(log)
  claim trails.partitions(result, log.size)
  claim every subject, trail in result { trail.subject == subject and trail.is_from(log) }
  claim every _, trail in result {
    every seen in trail.sightings { trail.sightings[0].scan.time.at <= seen.scan.time.at }
  }

  claim every _, trail in result { trail.ends_with_latest() }
  claim every _, trail in result { trail.keeps_tenants_apart() }
  claim every subject, trail in result {
    if subject is :listed(number) { catalog.lists(number) and trail.has_every_repeat(log) }
  }

  claim every _, trail in result {
    every seen in trail.sightings {
      if seen.reading is :certain(number) { is_label_of(seen.scan.barcode, number, learned) }
    }
  }

  claim every subject, trail in result {
    if subject is :listed(number) {
      every seen in trail.sightings {
        is_label_of(seen.scan.barcode, number, learned)
          or barcodes.is_long_or_expected(catalog, number, seen.scan.barcode, log, window)
      }
    }
  }

  sightings = barcodes.read_all(catalog, log, learned, window)
  gathered = trails.gather(sightings, window)
  proof trails.repeats_stay_together(gathered, sightings, log)
  gathered
}

// The trails that no listed number ties to a parcel or a shipment.
fn strays_in(gathered: Map<Subject, Trail>) -> List<Trail> {
  proved require every subject, trail in gathered { trail.subject == subject }
  claim result.all_distinct(trail => trail.subject)
  claim every subject, trail in gathered { subject is :listed(_) or result.has(trail) }
  claim every trail in result {
    gathered.get(trail.subject) == trail and trail.subject is not :listed(_)
  }

  gathered.filter_map((subject, trail) => if subject is :listed(_) { none } else { trail })
}

// The number is a listed parcel's and no master's, and a scan that points to that parcel has it in
// this pattern.
spec fn supports(
  number: Number,
  pattern: Pattern,
  parcels: [Parcel],
  log: [Scan],
  window: Duration,
) -> Bool {
  (every parcel in parcels { parcel.master?.number != number }) and any parcel in parcels {
    parcel.number == number and any scan in log {
      pattern.wraps(number, scan.barcode) and points_to(scan, parcel, window)
    }
  }
}

// More than its digits ties the scan to the parcel: the tenant if that's decided, or else the time.
spec fn points_to(scan: Scan, parcel: Parcel, window: Duration) -> Bool {
  if are_same_tenant(scan.tenant, parcel.tenant) { return true }
  if are_different_tenants(scan.tenant, parcel.tenant) { return false }
  0s <= scan.time.at - parcel.cart.arrived.at <= window
}

// Unless the number is long, each barcode is its label, or else was scanned at some point for the
// tenant or within the window of a parcel that has this number or master.
spec fn is_beyond_chance(
  trail: Trail,
  number: Number,
  parcels: [Parcel],
  log: [Scan],
  learned: [Pattern],
  window: Duration,
) -> Bool {
  character_count(number.code) >= 10 or every seen in trail.sightings {
    is_label_of(seen.scan.barcode, number, learned) or any scan in log {
      scan.barcode == seen.scan.barcode and any parcel in parcels {
        (parcel.number == number or parcel.master?.number == number)
          and (are_same_tenant(scan.tenant, parcel.tenant)
            or 0s <= scan.time.at - parcel.cart.arrived.at <= window)
      }
    }
  }
}

fn look_up(parcel: Parcel, gathered: Map<Subject, Trail>, catalog: Catalog) -> Outcome {
  claim Finding { parcel, outcome: result }.trail() == gathered.get(:listed(parcel.number))
  claim result is not :tentative(_, :circumstances(_, _))
  claim if result is :received(trail) {
    not catalog.is_master(parcel.number) and any seen in trail.sightings {
      seen.reading == :certain(parcel.number) and seen.scan.time.at - parcel.cart.arrived.at >= -1h
    }
  }

  trail = gathered.get(:listed(parcel.number)) else return :missing
  findings.by_number(parcel, trail, catalog.is_master(parcel.number))
}

fn locate(trail: Trail, found: [Finding], nearby: Neighbors, window: Duration) -> Unlisted {
  claim result.trail == trail

  var carts =
    nearby.matched_by_number_near_scan(trail, found, window).map(row => found[row].parcel.cart)
  if carts.size == 2 and carts[0].is_same(carts[1]) { carts.truncate(1) }
  twin = nearby.second_label_on(trail, found)
  Unlisted { trail, carts, second_label_on: twin.map(row => found[row].parcel) }
}

// Every parcel was received or collected, every shipment is settled, and whatever is unlisted was
// collected.
pub spec fn Reconciliation.needs_no_attention(self, pickups: Pickups) -> Bool {
  (every finding in @findings {
    finding.outcome is :received(_) or pickups.has_collected(finding)
  })
    and (every shipment in @shipments { pickups.settles(shipment) })
    and every left in @unlisted { pickups.saw_last(left.trail) }
}

// Whether there's nothing for anyone to look into.
pub fn Reconciliation.is_clean(self, pickups: Pickups = Pickups()) -> Bool {
  claim result == @needs_no_attention(pickups)

  // No pickup makes up for a missing parcel.
  claim if result {
    every finding in @findings { finding.outcome is not :missing }
  }

  // With no pickup places, it takes every parcel and every box to be received.
  claim if pickups.places.size == 0 {
    result
      == ((every finding in @findings { finding.outcome is :received(_) })
        and (every shipment in @shipments {
          every box in shipment.boxes {
            box.outcome is :received(_) and (box.parcel.master?.boxes else 1) <= shipment.boxes.size
          }
        })
        and @unlisted.size == 0)
  }

  @findings.all(finding => finding.outcome is :received(_) or pickups.has_collected(finding))
    and @shipments.all(shipment => pickups.settles(shipment))
    and @unlisted.all(left => pickups.saw_last(left.trail))
}
