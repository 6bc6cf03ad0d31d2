// The received parcels on either side of a manifest row or a scan. A cart is scanned in one go,
// often in the manifest's order or its reverse, so they place whatever lies between them.
import ./findings { Finding }
import ./trails { Trail }
import ./windows { is_in_window }

// A clerk who catches the wrong label often scans the right one at once.
const max_rescan_delay = 1m

// Each inner list holds up to two positions in the findings: the neighbor before, and the one
// after.
pub type Neighbors {
  received_by_row: List<List<Int>>,
  received_by_scan: List<List<Int>>,
  matched_by_scan: List<List<Int>>,  // With the tentative matches by number too.
  by_time: List<FirstScan>,
}

// When the received parcel at `row` in the findings was first scanned, and where in the log.
data FirstScan { row: Int, at: Moment, position: Int }

pub fn Neighbors.new(found: [Finding], scan_count: Size) -> Neighbors {
  claim result.received_by_row.size == found.size and result.received_by_scan.size == scan_count
  claim result.matched_by_scan.size == scan_count

  var rows = List<Int?>(), scans = List<Int?>.filled(scan_count, none)
  var matches = List<Int?>.filled(scan_count, none), by_time = List<FirstScan>()
  for row, finding in found {
    rows.push(if finding.outcome is :received(_) { row } else { none })

    // Only a first scan is near the cart. Later ones are at a shelf or a pickup.
    match finding.outcome {
      :received(trail) => {
        scans[trail.position()] = row
        matches[trail.position()] = row
        by_time.push(FirstScan { row, at: trail.first_scan().time.at, position: trail.position() })
      }
      :tentative(_, :circumstances(_, _)) | :missing => {}
      :tentative(trail, _) => matches[trail.position()] = row
    }
  }

  by_time.sort_by_int(first => first.position)

  var received_by_row = nearest_on_each_side(rows)
  for row, finding in found {
    received_by_row[row].retain(other => found[other].parcel.cart.is_same(finding.parcel.cart))
  }

  Neighbors {
    received_by_row,
    received_by_scan: nearest_on_each_side(scans),
    matched_by_scan: nearest_on_each_side(matches),
    by_time,
  }
}

// The received parcels that are listed nearest to this one, on its cart.
pub fn Neighbors.received_near_row(self, row: Int) -> [Int] { @received_by_row[row] }

// The received parcels that were first scanned nearest to this one, if it could be from their
// carts.
pub fn Neighbors.received_near_scan(
  self,
  trail: Trail,
  found: [Finding],
  window: Duration,
) -> List<Int> {
  within_window(@received_by_scan[trail.position()], trail, found, window)
}

// The same among all the matches by number. A tentative one is enough to suggest a cart, though not
// to rest a guess on.
pub fn Neighbors.matched_by_number_near_scan(
  self,
  trail: Trail,
  found: [Finding],
  window: Duration,
) -> List<Int> {
  within_window(@matched_by_scan[trail.position()], trail, found, window)
}

fn within_window(rows: [Int], trail: Trail, found: [Finding], window: Duration) -> List<Int> {
  scanned = trail.first_scan().time.at
  rows.filter(row => is_in_window(scanned, found[row].parcel.cart.arrived.at, window))
}

// The received parcel that this may only be another label on: the same tenant's nearest one, if it
// was first scanned at about the same time.
pub fn Neighbors.second_label_on(self, trail: Trail, found: [Finding]) -> Int? {
  if trail.subject is not :other_label(_) { return none }

  (scanned, tenant) = (trail.first_scan().time.at, trail.tenant())
  start = @by_time.partition_point(first => scanned - first.at > max_rescan_delay)
  end = @by_time.partition_point(first => first.at - scanned <= max_rescan_delay)
  own = @by_time[start..end].filter(first => tenant.agrees_with(found[first.row].parcel.tenant))
  own.min_by(first => ((first.at - scanned).abs(), (first.position - trail.position()).abs()))?.row
}

fn nearest_on_each_side(marks: [Int?]) -> List<List<Int>> {
  claim result.size == marks.size

  var nearest = List.filled(marks.size, List<Int>())
  var before: Int? = none, after: Int? = none
  for at, mark in marks {
    if before is some(row) { nearest[at].push(row) }
    before = mark else before
  }

  for at, mark in reverse marks {
    if after is some(row) { nearest[at].push(row) }
    after = mark else after
  }

  nearest
}
