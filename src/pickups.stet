// The places where parcels are handed over, and what the scans there settle. It only looks at a
// finished reconciliation, so it has no say in which scan goes with which parcel.
import ./cells { Name }
import ./findings { Finding, is_too_early }
import ./scans { Scan }
import ./trails { Trail }

pub type Location = Text where not Name(it).is_blank(), "can't be blank"

pub type Pickups { places: List<Name> }

pub fn Pickups.new(locations: [Location] = []) -> Pickups {
  Pickups { places: locations.map(location => Name(location)) }
}

fn Pickups.is_place_of(self, scan: Scan) -> Bool {
  if @places.is_empty() { return false }

  location = Name(scan.location)
  @places.any(place => place.key == location.key)
}

// That's all that it takes to collect an unlisted parcel.
pub fn Pickups.saw_last(self, trail: Trail) -> Bool { @is_place_of(trail.last_scan()) }

pub fn Pickups.has_collected(self, finding: Finding) -> Bool {
  :tentative(trail, basis) = finding.outcome else return false
  if not @saw_last(trail) or is_too_early(trail.last_scan(), finding.parcel) { return false }

  // A label that was only ever seen leaving may be on an older parcel.
  basis is not :circumstances(_, _) or trail.sightings.any(seen => not @is_place_of(seen.scan))
}
