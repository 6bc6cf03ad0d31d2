// What it means for a reconciliation to account for every scan exactly once. It's only for proofs.
import ../leftovers
import ../reconcile { Reconciliation }
import ../scans { Scan }
import ../trails { Subject, Trail }

// Where a trail can end up, as a position in the findings, the shipments or the unlisted parcels.
pub type Destination = parcel(Int) | master_label(Int) | unlisted(Int)

pub spec fn trail_at(result: Reconciliation, end: Destination) -> Trail? {
  match end {
    :parcel(row) => (try result.findings.get(row)).trail()
    :unlisted(at) => (try result.unlisted.get(at)).trail
    :master_label(at) => {
      // If a parcel has the master's number, the label goes with that parcel.
      shipment = try result.shipments.get(at)
      is_lent = any finding in result.findings { finding.parcel.number == shipment.master }
      if is_lent { none } else { shipment.label }
    }
  }
}

spec fn holds(result: Reconciliation, end: Destination, position: Int) -> Bool {
  trail_at(result, end) is some(trail) and trail.holds(position)
}

pub spec fn drops_no_scan(result: Reconciliation, log: [Scan]) -> Bool {
  every position in 0..log.size {
    any end: Destination { holds(result, end, position) }
  }
}

pub spec fn uses_no_scan_twice(result: Reconciliation, log: [Scan]) -> Bool {
  every position in 0..log.size {
    every a: Destination {
      every b: Destination {
        if holds(result, a, position) and holds(result, b, position) { a == b }
      }
    }
  }
}

pub spec fn invents_no_scan(result: Reconciliation, log: [Scan]) -> Bool {
  every end: Destination {
    if trail_at(result, end) is some(trail) { trail.is_from(log) }
  }
}

// The trails that have a listed number go to that number's parcel or shipment, and the strays are
// shared out among the guesses and the unlisted parcels.
spec fn is_dealt_from(
  result: Reconciliation,
  gathered: Map<Subject, Trail>,
  strays: [Trail],
  unpaired: [Trail],
) -> Bool {
  (every subject, trail in gathered { trail.subject == subject })
    and (every subject, trail in gathered { subject is :listed(_) or strays.has(trail) })
    and (every trail in strays {
      gathered.get(trail.subject) == trail and trail.subject is not :listed(_)
    })
    and leftovers.shares_out(strays, result.findings, unpaired)
    and result.unlisted.size == unpaired.size
    and (every at, left in result.unlisted { left.trail == unpaired[at] })
    and result.findings.all_distinct(finding => finding.parcel.number)
    and result.shipments.all_distinct(shipment => shipment.master)
    and (every finding in result.findings {
      own = gathered.get(:listed(finding.parcel.number))
      if finding.guessed_trail() is none { finding.trail() == own } else { own is none }
    })
    and (every shipment in result.shipments {
      shipment.label == gathered.get(:listed(shipment.master))
    })
    and every subject, _ in gathered {
      if subject is :listed(number) {
        (any finding in result.findings { finding.parcel.number == number })
          or any shipment in result.shipments { shipment.master == number }
      }
    }
}

pub proof fn each_scan_has_one_destination(
  result: Reconciliation,
  log: [Scan],
  gathered: Map<Subject, Trail>,
  strays: [Trail],
  unpaired: [Trail],
) {
  require trails.partitions(gathered, log.size), every _, trail in gathered { trail.is_from(log) }
  require is_dealt_from(result, gathered, strays, unpaired)
  claim drops_no_scan(result, log)
  claim uses_no_scan_twice(result, log)
  claim invents_no_scan(result, log)

  prove every end: Destination {
    if trail_at(result, end) is some(trail) { gathered.get(trail.subject) == trail }
  }

  prove every a: Destination {
    every b: Destination {
      if trail_at(result, a) is some(trail) and trail_at(result, b) == trail { a == b }
    }
  }

  prove every subject, trail in gathered {
    any end: Destination { trail_at(result, end) == trail }
  } by {
    if result.findings.find_where(finding => finding.trail() == trail) is some(row) {
      prove trail_at(result, :parcel(row)) == trail
    } else if unpaired.find(trail) is some(at) {
      prove trail_at(result, :unlisted(at)) == trail
    } else if result.shipments.find_where(shipment => subject == :listed(shipment.master))
        is some(at) {
      prove trail_at(result, :master_label(at)) == trail
    }
  }
}
