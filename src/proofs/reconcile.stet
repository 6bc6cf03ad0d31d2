// The lemmas behind the claims of `reconcile`.
part of reconcile

proof fn supporters_were_scanned(
  learned: [Pattern],
  parcels: [Parcel],
  log: [Scan],
  all_scans: [Scan],
  window: Duration,
) {
  require is_permutation(log, all_scans)
  require every pattern in learned {
    every number in pattern.supporters { supports(number, pattern, parcels, log, window) }
  }

  claim every pattern in learned {
    every number in pattern.supporters { supports(number, pattern, parcels, all_scans, window) }
  }
}

proof fn listed_trails_are_beyond_chance(
  gathered: Map<Subject, Trail>,
  catalog: Catalog,
  parcels: [Parcel],
  log: [Scan],
  learned: [Pattern],
  window: Duration,
) {
  require catalog.is_drawn_from(parcels)
  require every subject, trail in gathered {
    if subject is :listed(number) {
      every seen in trail.sightings {
        is_label_of(seen.scan.barcode, number, learned)
          or barcodes.is_long_or_expected(catalog, number, seen.scan.barcode, log, window)
      }
    }
  }

  claim every subject, trail in gathered {
    if subject is :listed(number) {
      is_beyond_chance(trail, number, parcels, log, learned, window)
    }
  }
}

proof fn listed_numbers_have_destinations(reconciled: Reconciliation, parcels: [Parcel]) {
  require reconciled.findings.size == parcels.size
  require every row, finding in reconciled.findings { finding.parcel == parcels[row] }
  require shipments.groups(reconciled.shipments, reconciled.findings)
  claim every number: Number {
    if is_listed(number, parcels) {
      (any finding in reconciled.findings { finding.parcel.number == number })
        or any shipment in reconciled.shipments { shipment.master == number }
    }
  }
}
