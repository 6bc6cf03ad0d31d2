// What became of one listed parcel.
import ./manifests { Parcel }
import ./trails { Trail }

pub type Outcome = received(Trail) | tentative(Trail, Basis) | missing

// What a tentative match rests on.
pub type Basis =
  | unsupported_pattern  // Its number is in the barcode, but not in a learned pattern.
  | master_label         // Its number is also the master's, which may have been on any box.

pub data Finding { parcel: Parcel, outcome: Outcome }

// Decides what the scans that hold a parcel's number say about it.
pub fn by_number(parcel: Parcel, take trail: Trail, is_master: Bool) -> Outcome {
  if is_master { return :tentative(trail, :master_label) }
  is_certain = trail.sightings.any(seen => seen.reading == :certain(parcel.number))
  if is_certain { :received(trail) } else { :tentative(trail, :unsupported_pattern) }
}
