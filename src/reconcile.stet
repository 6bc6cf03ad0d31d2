// Pairs the manifests with the scans.
part proofs/reconcile

import ./barcodes
import ./catalog { Catalog, is_listed }
import ./clear_matches
import ./directory { Directory }
import ./findings { Finding, Outcome }
import ./leftovers
import ./manifests { Cart, Number, Parcel }
import ./neighbors { Neighbors }
import ./patterns { Pattern, is_label_of }
import ./pickups { Pickups }
import ./proofs/destinations
import ./proofs/rules { is_beyond_chance, supports }
import ./scans { Scan }
import ./shipments { Shipment }
import ./trails { Subject, Trail }
import ./unknown_names { UnknownName }
import ./windows { default_window }

// A parcel that no manifest lists, and the carts that were being scanned around it.
pub data Unlisted {
  trail: Trail,
  carts: List<Cart>,
  second_label_on: Parcel?,  // A received parcel that this may only be another label on.
}

pub data Reconciliation {
  patterns: List<Pattern>,
  findings: List<Finding>,
  shipments: List<Shipment>,
  unlisted: List<Unlisted>,
  neighbors: Neighbors,
  window: Duration,
  directory: Directory,
  unknown_names: List<UnknownName>,
}

// The parcels are as `Listing.parcels` returns them, and the scans may be in any order.
pub fn reconcile(
  parcels: [Parcel],
  all_scans: [Scan],
  window: Duration = default_window,
  directory: Directory = Directory(),
) -> Reconciliation {
  proved require parcels.all_distinct(parcel => parcel.number)
  proved require every parcel in parcels {
    directory.has_looked_up(parcel.tenant, parcel.cart.arrived.date)
  }

  proved require every scan in all_scans { directory.has_looked_up(scan.tenant, scan.time.date) }

  // The numbers are those of the rules that must always hold, in NOTES.md. For rule 9, this is
  // never given the pickup places, and rule 10 is claimed in listings.stet.
  spec ordered = in_time_order(all_scans)

  // 1. Parcels
  claim rules.finds_each_parcel_once(result, parcels)

  // 2. Received
  claim rules.receives_only_by_own_number(result)

  // 3. Patterns
  claim rules.uses_only_supported_patterns(result, parcels, all_scans, window)

  // 4. Repeats
  claim rules.keeps_repeats_together(result, ordered)
  claim destinations.uses_no_scan_twice(result, ordered)

  // 5. Masters
  claim shipments.groups(result.shipments, result.findings)
  claim rules.receives_no_master(result, parcels)
  claim rules.completes_only_received_shipments(result)

  // 6. Guesses
  claim rules.guesses_only_whats_possible(result, window)

  // 7. Scans
  claim destinations.drops_no_scan(result, ordered)
  claim destinations.invents_no_scan(result, ordered)

  // 8. Tenants
  claim rules.takes_no_shared_name_for_one_tenant(result)

  // 11. Short numbers
  claim rules.joins_no_tenants_by_chance(result)
  claim rules.matches_nothing_by_chance(result, parcels, ordered, window)

  // Whether a parcel was collected goes by its last scan, so that has to be its latest.
  claim rules.ends_each_trail_with_latest(result)

  log = in_time_order(all_scans)
  catalog = Catalog(parcels)
  learned = patterns.learn(clear_matches.find(catalog, log, window))
  gathered = gather_trails(log, catalog, learned, window)
  proof listed_trails_are_beyond_chance(gathered, catalog, parcels, log, learned, window)
  var found = parcels.map(parcel => Finding { parcel, outcome: look_up(parcel, gathered, catalog) })
  proof supporters_were_scanned(learned, parcels, log, all_scans, window)

  nearby = Neighbors(found, log.size)
  strays = strays_in(gathered)
  unpaired = leftovers.pair(edit found, strays, nearby, window)
  reconciled = Reconciliation {
    patterns: learned,
    findings: found,
    shipments: shipments.collect(found, gathered, catalog),
    unlisted: unpaired.map(trail => locate(trail, found, nearby, window)),
    neighbors: nearby,
    window,
    directory,
    unknown_names: if directory.is_given { unknown_names.tally(parcels, log) } else { [] },
  }

  proof listed_numbers_have_destinations(reconciled, parcels)
  proof destinations.each_scan_has_one_destination(reconciled, log, gathered, strays, unpaired)
  reconciled
}

fn in_time_order(all_scans: [Scan]) -> List<Scan> {
  claim is_permutation(result, all_scans)
  claim is_chronological(result)

  all_scans.sorted_by(scan => scan.time.at)
}

spec fn is_chronological(log: [Scan]) -> Bool {
  every later in 0..log.size {
    every earlier in 0..later { log[earlier].time.at <= log[later].time.at }
  }
}

fn gather_trails(
  log: [Scan],
  catalog: Catalog,
  learned: [Pattern],
  window: Duration,
) -> Map<Subject, Trail> {
  proved require is_chronological(log)
  claim trails.partitions(result, log.size)
  claim every subject, trail in result { trail.subject == subject and trail.is_from(log) }
  claim every _, trail in result {
    every seen in trail.sightings { trail.sightings[0].scan.time.at <= seen.scan.time.at }
  }

  claim every _, trail in result { trail.ends_with_latest() }
  claim every _, trail in result { trail.keeps_tenants_apart() }
  claim every subject, trail in result {
    if subject is :listed(number) { catalog.lists(number) and trail.has_every_repeat(log) }
  }

  claim every _, trail in result {
    every seen in trail.sightings {
      if seen.reading is :certain(number) { is_label_of(seen.scan.barcode, number, learned) }
    }
  }

  claim every subject, trail in result {
    if subject is :listed(number) {
      every seen in trail.sightings {
        is_label_of(seen.scan.barcode, number, learned)
          or barcodes.is_long_or_expected(catalog, number, seen.scan.barcode, log, window)
      }
    }
  }

  sightings = barcodes.read_all(catalog, log, learned, window)
  gathered = trails.gather(sightings, window)
  proof trails.repeats_stay_together(gathered, sightings, log)
  gathered
}

// The trails that no listed number ties to a parcel or a shipment.
fn strays_in(gathered: Map<Subject, Trail>) -> List<Trail> {
  proved require every subject, trail in gathered { trail.subject == subject }
  claim result.all_distinct(trail => trail.subject)
  claim every subject, trail in gathered { subject is :listed(_) or result.has(trail) }
  claim every trail in result {
    gathered.get(trail.subject) == trail and trail.subject is not :listed(_)
  }

  gathered.filter_map((subject, trail) => if subject is :listed(_) { none } else { trail })
}

fn look_up(parcel: Parcel, gathered: Map<Subject, Trail>, catalog: Catalog) -> Outcome {
  claim Finding { parcel, outcome: result }.trail() == gathered.get(:listed(parcel.number))
  claim result is not :tentative(_, :circumstances(_, _))
  claim if result is :received(trail) {
    not catalog.is_master(parcel.number) and any seen in trail.sightings {
      seen.reading == :certain(parcel.number) and seen.scan.time.at - parcel.cart.arrived.at >= -1h
    }
  }

  trail = gathered.get(:listed(parcel.number)) else return :missing
  findings.by_number(parcel, trail, catalog.is_master(parcel.number))
}

fn locate(trail: Trail, found: [Finding], nearby: Neighbors, window: Duration) -> Unlisted {
  claim result.trail == trail

  var carts =
    nearby.matched_by_number_near_scan(trail, found, window).map(row => found[row].parcel.cart)
  if carts.size == 2 and carts[0].is_same(carts[1]) { carts.truncate(1) }
  twin = nearby.second_label_on(trail, found)
  Unlisted { trail, carts, second_label_on: twin.map(row => found[row].parcel) }
}

// Every parcel was received or collected, every shipment is settled, and whatever is unlisted was
// collected.
pub spec fn Reconciliation.needs_no_attention(self, pickups: Pickups) -> Bool {
  (every finding in @findings {
    finding.outcome is :received(_) or pickups.has_collected(finding)
  })
    and (every shipment in @shipments { pickups.settles(shipment) })
    and every left in @unlisted { pickups.saw_last(left.trail) }
}

// Whether there's nothing for anyone to look into.
pub fn Reconciliation.is_clean(self, pickups: Pickups = Pickups()) -> Bool {
  claim result == @needs_no_attention(pickups)

  // No pickup makes up for a missing parcel.
  claim if result {
    every finding in @findings { finding.outcome is not :missing }
  }

  // With no pickup places, it takes every parcel and every box to be received.
  claim if pickups.places.size == 0 {
    result
      == ((every finding in @findings { finding.outcome is :received(_) })
        and (every shipment in @shipments {
          every box in shipment.boxes {
            box.outcome is :received(_) and (box.parcel.master?.boxes else 1) <= shipment.boxes.size
          }
        })
        and @unlisted.size == 0)
  }

  @findings.all(finding => finding.outcome is :received(_) or pickups.has_collected(finding))
    and @shipments.all(shipment => pickups.settles(shipment))
    and @unlisted.all(left => pickups.saw_last(left.trail))
}
