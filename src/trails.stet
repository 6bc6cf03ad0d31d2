// Gathers the repeated scans of each parcel, so that it counts once.
import graph { UnionFind }
import ./addressees { Addressee, Identity, are_same_tenant, nobody }
import ./barcodes { Reading, Sighting }
import ./cells { Code }
import ./manifests { Number, Parcel }
import ./patterns { Pattern }
import ./scans { Scan }

// What a scan is taken to be a scan of. Each kind of reading has its own way to tell a repeat from
// a second parcel, and two scans are of one parcel just when their subjects are equal.
pub type Subject =
  | listed(Number)
  | for_others(barcode: Code)
  | chance(tenant: Identity, first_position: Int)
  | ambiguous(barcode: Code, tenant: Identity)
  | unlisted(first_position: Int)
  | other_label(first_position: Int)  // A product's label, say, or none at all.

// All the scans of one subject, in the log's order.
pub data Trail { subject: Subject, sightings: List<Sighting> } where sightings.size > 0

pub fn Trail.position(self) -> Int { @sightings[0].position }
pub fn Trail.first_reading(self) -> read Reading { @sightings[0].reading }
pub fn Trail.first_scan(self) -> read Scan { @sightings[0].scan }
pub fn Trail.last_scan(self) -> read Scan { @sightings[@sightings.size - 1].scan }

// The latest tenant that any of the scans names.
pub fn Trail.tenant(self) -> Addressee {
  @sightings.last_where(seen => not seen.scan.tenant.is_blank())?.scan.tenant else nobody
}

pub spec fn Trail.holds(self, position: Int) -> Bool {
  any seen in @sightings { seen.position == position }
}

// Each sighting is the log's scan at its position, and they're in the log's order, with no repeats.
pub spec fn Trail.is_from(self, log: [Scan]) -> Bool {
  (every seen in @sightings {
    0 <= seen.position < log.size and seen.scan == log[seen.position]
  }) and @is_in_order()
}

pub spec fn Trail.is_in_order(self) -> Bool {
  every later in 0..@sightings.size {
    every earlier in 0..later { @sightings[earlier].position < @sightings[later].position }
  }
}

pub spec fn Trail.ends_with_latest(self) -> Bool {
  every seen in @sightings {
    seen.scan.time.at <= @sightings[@sightings.size - 1].scan.time.at
  }
}

pub spec fn Trail.has_every_repeat(self, log: [Scan]) -> Bool {
  every seen in @sightings {
    every position, scan in log { scan.barcode != seen.scan.barcode or @holds(position) }
  }
}

pub spec fn Trail.has_proof_of(self, parcel: Parcel, learned: [Pattern]) -> Bool {
  any seen in @sightings {
    patterns.is_label_of(seen.scan.barcode, parcel.number, learned)
      and seen.scan.time.at - parcel.cart.arrived.at >= -1h
  }
}

// If a scan has only a short number that's there by chance, the others are for its tenant or none.
pub spec fn Trail.keeps_tenants_apart(self) -> Bool {
  every a in @sightings {
    every b in @sightings {
      if a.reading is :chance(_) and not a.scan.tenant.is_blank() and not b.scan.tenant.is_blank() {
        are_same_tenant(a.scan.tenant, b.scan.tenant)
      }
    }
  }
}

// Each of the first `count` positions is in just one trail.
pub spec fn partitions(gathered: Map<Subject, Trail>, count: Int) -> Bool {
  (every position in 0..count {
    any _, trail in gathered { trail.holds(position) }
  })
    and every position in 0..count {
      every a, one in gathered {
        every b, other in gathered {
          if one.holds(position) and other.holds(position) { a == b }
        }
      }
    }
}

// Returns the trails in order of their first scans.
pub fn gather(sightings: [Sighting], window: Duration) -> Map<Subject, Trail> {
  proved require every at, seen in sightings { seen.position == at }
  claim every _, trail in result {
    every seen in trail.sightings { sightings.has(seen) }
  }

  claim every subject, trail in result { trail.subject == subject and trail.is_in_order() }
  claim partitions(result, sightings.size)
  claim every subject, trail in result {
    every seen in trail.sightings { is_subject_of(subject, seen) }
  }

  claim every _, trail in result { trail.keeps_tenants_apart() }

  subjects = subjects_of(sightings, window)
  var gathered = Map<Subject, Trail>()
  for at, seen in sightings {
    invariant every subject, trail in gathered {
      every held in trail.sightings {
        0 <= held.position < at
          and sightings[held.position] == held
          and subjects[held.position] == subject
      }
    }

    // No scan so far was dropped: each is in its own subject's trail.
    invariant every position in 0..at {
      gathered.get(subjects[position]) is some(trail) and trail.holds(position)
    }

    subject = subjects[at]
    if edit gathered.get(subject) is some(trail) {
      trail.sightings.push(seen)
    } else {
      gathered[subject] = Trail { subject, sightings: [seen] }
    }
  }

  gathered
}

// A scan is of a listed number just when its barcode was read as that number. A label that has one
// by chance goes by the tenant that the scan names.
pub spec fn is_subject_of(subject: Subject, seen: Sighting) -> Bool {
  if seen.reading is :certain(number) | :likely(number) { return subject == :listed(number) }
  if subject is :chance(tenant, _) {
    return seen.scan.tenant.is_blank() or tenant == seen.scan.tenant.identity()
  }

  subject is not :listed(_) and seen.reading is not :chance(_)
}

pub proof fn repeats_stay_together(
  gathered: Map<Subject, Trail>,
  sightings: [Sighting],
  log: [Scan],
) {
  require sightings.size == log.size,
    every at, seen in sightings { seen.position == at and seen.scan == log[at] }
  require barcodes.are_read_alike(sightings), partitions(gathered, log.size)
  require every subject, trail in gathered {
    every seen in trail.sightings { sightings.has(seen) and is_subject_of(subject, seen) }
  }

  claim every subject, trail in gathered {
    subject is not :listed(_) or trail.has_every_repeat(log)
  }
}

fn subjects_of(sightings: [Sighting], window: Duration) -> List<Subject> {
  claim result.size == sightings.size
  claim every at, seen in sightings { is_subject_of(result[at], seen) }

  var others = OtherLabels(sightings), subjects = List<Subject>()
  var unlisted = join_unlisted(sightings)
  for at, seen in sightings {
    barcode = seen.scan.barcode
    subjects.push(match seen.reading {
      :certain(number) | :likely(number) => :listed(number)
      :for_others(_) => :for_others(barcode)
      :chance(_) => :chance(others.tenant_of(seen.scan), others.first_position(seen, window))
      // Each of the numbers may be on a parcel of its own, as when two carriers use the same one.
      :ambiguous(_) => :ambiguous(barcode, others.tenant_of(seen.scan))
      :unlisted(_) => :unlisted(unlisted.find(at))
      :unknown => :other_label(others.first_position(seen, window))
    })
  }

  subjects
}

// Joins the positions of any two scans that are read as the same carrier's same unlisted number.
fn join_unlisted(sightings: [Sighting]) -> UnionFind {
  var parcels = UnionFind.new(), first_positions = Map<Number, Size>()
  for at, seen in sightings {
    :unlisted(numbers) = seen.reading else continue
    for number in numbers {
      _ = parcels.union(first_positions.get_or_insert(number, at), at)
    }
  }

  parcels
}

// Tells repeats from new parcels among the barcodes that name no single parcel. One that's
// scanned for several tenants, such as a ZIP code's, is on many parcels, so it takes the same
// tenant and a nearby time to make it a repeat.
type OtherLabels {
  tenants: Map<Code, Identity> = Map(),
  shared: Set<Code> = Set(),
  latest: Map<(Code, Identity), LatestScan> = Map(),
}

data LatestScan { at: Moment, first_position: Int }

// Each barcode starts with the first tenant that it's scanned for.
fn OtherLabels.new(sightings: [Sighting]) -> OtherLabels {
  var labels = OtherLabels {}
  for seen in sightings {
    if seen.reading is not :chance(_) | :ambiguous(_) | :unknown { continue }
    scan = seen.scan
    if scan.tenant.is_blank() { continue }
    tenant = scan.tenant.identity()
    if labels.tenants.get_or_insert(scan.barcode, tenant) != tenant {
      labels.shared.add(scan.barcode)
    }
  }

  labels
}

// A scan with no tenant is for its barcode's latest one. The scans have to be given in order.
fn OtherLabels.tenant_of(edit self, scan: Scan) -> Identity {
  if not scan.tenant.is_blank() { @tenants[scan.barcode] = scan.tenant.identity() }
  @tenants.get(scan.barcode) else nobody.identity()
}

// Returns the position of the first scan of this parcel. The scans have to be given in order.
fn OtherLabels.first_position(edit self, seen: Sighting, window: Duration) -> Int {
  scan = seen.scan
  if scan.barcode.is_empty() { return seen.position }

  key: (Code, Identity) = (scan.barcode, @tenant_of(scan))
  var first_position = seen.position
  if @latest.get(key) is some(latest) {
    is_repeat = not @shared.has(scan.barcode) or scan.time.at - latest.at <= window
    if is_repeat { first_position = latest.first_position }
  }

  @latest[key] = LatestScan { at: scan.time.at, first_position }
  first_position
}
