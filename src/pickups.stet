// The places where parcels are handed over, and what the scans there settle. It only looks at a
// finished reconciliation, so it has no say in which scan goes with which parcel.
import ./cells { Name }
import ./findings { Finding, is_too_early }
import ./manifests { Number }
import ./scans { Scan }
import ./shipments { Shipment }
import ./trails { Trail }

pub type Location = Text where not Name(it).is_blank(), "can't be blank"

pub type Pickups { places: List<Name> }

pub fn Pickups.new(locations: [Location] = []) -> Pickups {
  Pickups { places: locations.map(location => Name(location)) }
}

fn Pickups.is_place_of(self, scan: Scan) -> Bool {
  if @places.is_empty() { return false }

  location = Name(scan.location)
  @places.any(place => place.key == location.key)
}

// That's all that it takes to collect an unlisted parcel.
pub fn Pickups.saw_last(self, trail: Trail) -> Bool { @is_place_of(trail.last_scan()) }

pub fn Pickups.has_collected(self, finding: Finding) -> Bool {
  :tentative(trail, basis) = finding.outcome else return false
  if not @saw_last(trail) or is_too_early(trail.last_scan(), finding.parcel) { return false }

  // A label that was only ever seen leaving may be on an older parcel.
  basis is not :circumstances(_, _) or trail.sightings.any(seen => not @is_place_of(seen.scan))
}

// Whether the scans show that each of the shipment's boxes was received or collected.
pub fn Pickups.settles(self, shipment: Shipment) -> Bool {
  shipment.status() is not :incomplete and shipment.boxes.all(box => {
    box.outcome is :received(_) or (@has_collected(box) and is_told_apart(box, shipment.master))
  })
}

// Whether a box's scans speak for just that box. A master label may have been on any of them, and
// one parcel can't stand for several rows that all have the master's number.
fn is_told_apart(box: Finding, master: Number) -> Bool {
  :tentative(trail, basis) = box.outcome else return false
  if basis is :master_label { return false }
  if box.parcel.number != master { return true }

  // Even a guess rests on the master label, if that could also be read as another number.
  trail.subject is :other_label(_) and box.parcel.master?.has_equal_rows != true
}
