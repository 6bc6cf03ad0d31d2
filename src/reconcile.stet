// Pairs the manifests with the scans.
import ./barcodes { Catalog }
import ./findings { Finding, Outcome }
import ./leftovers
import ./manifests { Cart, Number, Parcel }
import ./neighbors { Neighbors }
import ./patterns { Pattern }
import ./scans { Scan }
import ./shipments { Shipment }
import ./trails { Subject, Trail }

pub const default_window = 24h

// A parcel that no manifest lists, and the carts that were being scanned around it.
pub data Unlisted {
  trail: Trail,
  carts: List<Cart>,
  second_label_on: Parcel?,  // A received parcel that this may only be another label on.
}

pub data Reconciliation {
  patterns: List<Pattern>,
  findings: List<Finding>,
  shipments: List<Shipment>,
  unlisted: List<Unlisted>,
  neighbors: Neighbors,
}

// The parcels are as `Listing.parcels` returns them, and the scans may be in any order.
pub fn reconcile(
  parcels: [Parcel],
  all_scans: [Scan],
  window: Duration = default_window,
) -> Reconciliation {
  // Every parcel has one finding.
  claim result.findings.size == parcels.size
  claim every row, finding in result.findings { finding.parcel == parcels[row] }

  // A parcel is received only if its own number was scanned, by itself or in a learned pattern.
  claim every finding in result.findings {
    if finding.outcome is :received(_) {
      any scan in all_scans {
        barcodes.proves(scan.barcode, finding.parcel.number, result.patterns)
      }
    }
  }

  // No parcel is received on the strength of a master's number.
  claim every finding in result.findings {
    if finding.outcome is :received(_) {
      every parcel in parcels { parcel.master?.number != finding.parcel.number }
    }
  }

  claim every finding in result.findings {
    if finding.outcome is :tentative(trail, :circumstances(_, _)) {
      leftovers.is_possible(trail, finding.parcel, window)
    }
  }

  // A pattern rests on at least three listed parcels, each of which was scanned in that pattern.
  claim every pattern in result.patterns {
    pattern.supporters.size >= 3
      and every number in pattern.supporters { supports(number, pattern, parcels, all_scans) }
  }

  claim shipments.groups(result.shipments, result.findings)

  // No shipment is complete while any parcel that names its master is still to be confirmed.
  claim every shipment in result.shipments {
    every finding in result.findings {
      if shipment.status() is :complete and finding.parcel.master?.number == shipment.master {
        finding.outcome is :received(_)
      }
    }
  }

  log = all_scans.sorted_by(scan => scan.time.at)
  catalog = Catalog(parcels)
  learned = patterns.learn(catalog.clear_matches(log))
  gathered = trails.gather(catalog.read_all(log, learned), window)
  var found = parcels.map(parcel => Finding { parcel, outcome: look_up(parcel, gathered, catalog) })
  nearby = Neighbors(found, log.size)
  strays = gathered.filter_map((subject, trail) => if subject is :listed(_) { none } else { trail })
  unpaired = leftovers.pair(edit found, strays, nearby, window)
  Reconciliation {
    patterns: learned,
    findings: found,
    shipments: shipments.collect(found, gathered, catalog),
    unlisted: unpaired.map(trail => locate(trail, found, nearby, window)),
    neighbors: nearby,
  }
}

// The number is a listed parcel's and no master's, and some scan has it in this pattern.
spec fn supports(number: Number, pattern: Pattern, parcels: [Parcel], log: [Scan]) -> Bool {
  (any parcel in parcels { parcel.number == number })
    and (every parcel in parcels { parcel.master?.number != number })
    and any scan in log { pattern.wraps(number, scan.barcode) }
}

fn look_up(parcel: Parcel, gathered: Map<Subject, Trail>, catalog: Catalog) -> Outcome {
  trail = gathered.get(:listed(parcel.number)) else return :missing
  findings.by_number(parcel, trail, catalog.is_master(parcel.number))
}

fn locate(trail: Trail, found: [Finding], nearby: Neighbors, window: Duration) -> Unlisted {
  var carts = nearby.of_trail(trail, found, window).map(row => found[row].parcel.cart)
  if carts.size == 2 and carts[0].is_same(carts[1]) { carts.truncate(1) }
  twin = nearby.second_label_on(trail, found)
  Unlisted { trail, carts, second_label_on: twin.map(row => found[row].parcel) }
}

// Whether there's nothing for anyone to look into.
pub fn Reconciliation.is_clean(self) -> Bool {
  @findings.all(finding => finding.outcome is :received(_))
    and @shipments.all(shipment => shipment.status() is :complete)
    and @unlisted.is_empty()
}
