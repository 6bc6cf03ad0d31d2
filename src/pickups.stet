// The places where parcels are handed over, and what the scans there settle. It only looks at a
// finished reconciliation, so it has no say in which scan goes with which parcel.
import ./cells { Name }
import ./findings { Finding, is_too_early }
import ./manifests { Number }
import ./scans { Scan }
import ./shipments { Shipment }
import ./trails { Trail }

pub type Location = Text where not Name(it).is_blank(), "can't be blank"

pub type Pickups { pub readonly places: List<Name> }

pub fn Pickups.new(locations: [Location] = []) -> Pickups {
  claim result.places.size == locations.size
  claim every at, place in result.places { place == Name(locations[at]) }

  Pickups { places: locations.map(location => Name(location)) }
}

fn Pickups.is_place_of(self, scan: Scan) -> Bool {
  claim result == any place in @places { place.key == Name(scan.location).key }

  if @places.is_empty() { return false }

  location = Name(scan.location)
  @places.any(place => place.key == location.key)
}

// That's all that it takes to collect an unlisted parcel.
pub fn Pickups.saw_last(self, trail: Trail) -> Bool {
  claim result == @is_place_of(trail.sightings[trail.sightings.size - 1].scan)

  // Nothing that came back is set aside.
  claim if result and trail.ends_with_latest() {
    every seen in trail.sightings {
      any out in trail.sightings {
        @is_place_of(out.scan) and seen.scan.time.at <= out.scan.time.at
      }
    }
  }

  @is_place_of(trail.last_scan())
}

pub fn Pickups.has_collected(self, finding: Finding) -> Bool {
  claim result
    == (finding.outcome is :tentative(trail, _)
      and @saw_last(trail)
      and trail.last_scan().time.at - finding.parcel.cart.arrived.at >= -1h
      and (finding.guessed_trail() is none
        or not every seen in trail.sightings { @is_place_of(seen.scan) }))

  // One stray scan never makes a parcel that nobody has seen look as if it were handed over.
  claim if result and finding.guessed_trail() is some(trail) { trail.sightings.size >= 2 }

  :tentative(trail, basis) = finding.outcome else return false
  if not @saw_last(trail) or is_too_early(trail.last_scan(), finding.parcel) { return false }

  // A label that was only ever seen leaving may be on an older parcel.
  basis is not :circumstances(_, _) or trail.sightings.any(seen => not @is_place_of(seen.scan))
}

// Whether the scans show that each of the shipment's boxes was received or collected.
pub fn Pickups.settles(self, shipment: Shipment) -> Bool {
  claim result == every box in shipment.boxes {
    (box.parcel.master?.boxes else 1) <= shipment.boxes.size
      and (box.outcome is :received(_)
        or (@has_collected(box) and not may_be_another_box(box, shipment.master)))
  }

  // The box that has the master's number is never cleared by a barcode that may be that number.
  claim if result {
    every box in shipment.boxes {
      if box.parcel.number == shipment.master and box.outcome is :tentative(trail, _) {
        trail.subject is not :listed(_) | :for_others(_) | :chance(_, _) | :ambiguous(_, _)
      }
    }
  }

  shipment.status() is not :incomplete and shipment.boxes.all(box => {
    box.outcome is :received(_) or (@has_collected(box) and is_told_apart(box, shipment.master))
  })
}

spec fn may_be_another_box(box: Finding, master: Number) -> Bool {
  box.outcome is :tentative(trail, basis)
    and (basis is :master_label
      or (box.parcel.number == master
        and (trail.subject is not :other_label(_)
          or (box.parcel.master is some(own) and own.has_equal_rows))))
}

// Whether a box's scans speak for just that box. A master label may have been on any of them, and
// one parcel can't stand for several rows that all have the master's number.
fn is_told_apart(box: Finding, master: Number) -> Bool {
  :tentative(trail, basis) = box.outcome else return false
  if basis is :master_label { return false }
  if box.parcel.number != master { return true }

  // Even a guess rests on the master label, if that could also be read as another number.
  trail.subject is :other_label(_) and box.parcel.master?.has_equal_rows != true
}
