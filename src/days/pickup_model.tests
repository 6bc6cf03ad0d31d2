// A plain model of collecting, from the rules under "Collected parcels" in README.md.
import /src/findings { Finding }
import /src/scans { Scan }
import /src/trails { Trail }
import ./generator { Place }
import ./matching_model { verdict_of }

fn is_at_pickup(scan: Scan) -> Bool {
  Place.all.any(place => place.is_pickup and place.written == scan.location)
}

// Some scan is at a pickup place, and none after it is anywhere else.
pub fn left_by_pickup(trail: Trail) -> Bool {
  trail.sightings.any(out => {
    is_at_pickup(out.scan)
      and trail.sightings.all(other => other.position <= out.position or is_at_pickup(other.scan))
  })
}

pub fn was_collected(finding: Finding) -> Bool {
  :tentative(trail, basis) = finding.outcome else return false
  if verdict_of(finding.outcome) is :no_match {
    if trail.sightings.all(seen => is_at_pickup(seen.scan)) { return false }
  }

  basis is not :scanned_too_early and left_by_pickup(trail)
}

pub fn was_accounted_for(box: Finding, master_code: Str) -> Bool {
  :tentative(trail, _) = box.outcome else return box.outcome is :received(_)
  was_collected(box) and not trail.sightings.any(seen => seen.scan.barcode.ends_with(master_code))
}
