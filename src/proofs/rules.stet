// What the claims of `reconcile` mean, in the order that it makes them.
import ../addressees { are_different_tenants, are_same_tenant }
import ../cells { character_count }
import ../leftovers
import ../manifests { Number, Parcel }
import ../patterns { Pattern, is_label_of }
import ../reconcile { Reconciliation }
import ../scans { Scan }
import ../trails { Trail }

pub spec fn finds_each_parcel_once(result: Reconciliation, parcels: [Parcel]) -> Bool {
  result.findings.size == parcels.size
    and every row, finding in result.findings { finding.parcel == parcels[row] }
}

// One of a received parcel's own scans has its number, by itself or in a learned pattern, and was
// made no earlier than an hour before its cart came.
pub spec fn receives_only_by_own_number(result: Reconciliation) -> Bool {
  every finding in result.findings {
    if finding.outcome is :received(trail) { trail.has_proof_of(finding.parcel, result.patterns) }
  }
}

// A pattern rests on at least three listed parcels, each of which was scanned in that pattern.
pub spec fn uses_only_supported_patterns(
  result: Reconciliation,
  parcels: [Parcel],
  log: [Scan],
  window: Duration,
) -> Bool {
  every pattern in result.patterns {
    pattern.supporters.size >= 3
      and every number in pattern.supporters { supports(number, pattern, parcels, log, window) }
  }
}

// The number is a listed parcel's and no master's, and a scan that points to that parcel has it in
// this pattern.
pub spec fn supports(
  number: Number,
  pattern: Pattern,
  parcels: [Parcel],
  log: [Scan],
  window: Duration,
) -> Bool {
  (every parcel in parcels { parcel.master?.number != number }) and any parcel in parcels {
    parcel.number == number and any scan in log {
      pattern.wraps(number, scan.barcode) and points_to(scan, parcel, window)
    }
  }
}

// More than its digits ties the scan to the parcel: the tenant if that's decided, or else the time.
spec fn points_to(scan: Scan, parcel: Parcel, window: Duration) -> Bool {
  if are_same_tenant(scan.tenant, parcel.tenant) { return true }
  if are_different_tenants(scan.tenant, parcel.tenant) { return false }
  0s <= scan.time.at - parcel.cart.arrived.at <= window
}

// If a barcode was matched by its number, every scan of it goes to that same parcel.
pub spec fn keeps_repeats_together(result: Reconciliation, log: [Scan]) -> Bool {
  every finding in result.findings {
    if finding.trail() is some(trail) and finding.guessed_trail() is none {
      trail.has_every_repeat(log)
    }
  }
}

// No parcel is received on the strength of a master's number.
pub spec fn receives_no_master(result: Reconciliation, parcels: [Parcel]) -> Bool {
  every finding in result.findings {
    if finding.outcome is :received(_) {
      every parcel in parcels { parcel.master?.number != finding.parcel.number }
    }
  }
}

// No shipment is complete while any parcel that names its master is still to be confirmed.
pub spec fn completes_only_received_shipments(result: Reconciliation) -> Bool {
  every shipment in result.shipments {
    every finding in result.findings {
      if shipment.status() is :complete and finding.parcel.master?.number == shipment.master {
        finding.outcome is :received(_)
      }
    }
  }
}

// A guess keeps to its tenant and its window, and none of its scans is from before the cart came.
pub spec fn guesses_only_whats_possible(result: Reconciliation, window: Duration) -> Bool {
  every finding in result.findings {
    if finding.outcome is :tentative(trail, :circumstances(_, _)) {
      leftovers.is_possible(trail, finding.parcel, window)
        and every seen in trail.sightings { finding.parcel.cart.arrived.at <= seen.scan.time.at }
    }
  }
}

// A guess never takes a shared name for the same tenant as just one of those who share it.
pub spec fn takes_no_shared_name_for_one_tenant(result: Reconciliation) -> Bool {
  every finding in result.findings {
    if finding.outcome is :tentative(trail, :circumstances(evidence, _)) {
      leftovers.is_borne_out(evidence, trail, finding.parcel)
    }
  }
}

// A short number that's in a wrong label, unmatched, never joins different tenants' parcels.
pub spec fn joins_no_tenants_by_chance(result: Reconciliation) -> Bool {
  (every left in result.unlisted { left.trail.keeps_tenants_apart() })
    and every finding in result.findings {
      if finding.trail() is some(trail) { trail.keeps_tenants_apart() }
    }
}

// No parcel or shipment takes a barcode on nothing but a short number that's somewhere in it.
pub spec fn matches_nothing_by_chance(
  result: Reconciliation,
  parcels: [Parcel],
  log: [Scan],
  window: Duration,
) -> Bool {
  (every finding in result.findings {
    if finding.trail() is some(trail) and finding.guessed_trail() is none {
      is_beyond_chance(trail, finding.parcel.number, parcels, log, result.patterns, window)
    }
  })
    and every shipment in result.shipments {
      if shipment.label is some(trail) {
        is_beyond_chance(trail, shipment.master, parcels, log, result.patterns, window)
      }
    }
}

// Unless the number is long, each barcode is its label, or else was scanned at some point for the
// tenant or within the window of a parcel that has this number or master.
pub spec fn is_beyond_chance(
  trail: Trail,
  number: Number,
  parcels: [Parcel],
  log: [Scan],
  learned: [Pattern],
  window: Duration,
) -> Bool {
  character_count(number.code) >= 10 or every seen in trail.sightings {
    is_label_of(seen.scan.barcode, number, learned) or any scan in log {
      scan.barcode == seen.scan.barcode and any parcel in parcels {
        (parcel.number == number or parcel.master?.number == number)
          and (are_same_tenant(scan.tenant, parcel.tenant)
            or 0s <= scan.time.at - parcel.cart.arrived.at <= window)
      }
    }
  }
}

// A parcel's last scan is its latest, whatever the order of the logs.
pub spec fn ends_each_trail_with_latest(result: Reconciliation) -> Bool {
  (every left in result.unlisted { left.trail.ends_with_latest() })
    and every finding in result.findings {
      if finding.trail() is some(trail) { trail.ends_with_latest() }
    }
}
