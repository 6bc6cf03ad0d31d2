// What became of one listed parcel.
import ./manifests { Parcel }
import ./scans { Scan }
import ./trails { Trail }

// The mailroom sometimes scans a cart before it signs for it.
const max_head_start = 1h

pub type Outcome = received(Trail) | tentative(Trail, Basis) | missing

// What a tentative match rests on.
pub type Basis =
  | unsupported_pattern  // Its number is in the barcode, but not in a learned pattern.
  | master_label         // Its number is also the master's, which may have been on any box.
  | scanned_too_early    // Its number was only scanned before this cart, perhaps off another.
  | circumstances(Evidence, is_tied: Bool)

// Why a scan may be of a parcel, apart from its tracking number.
pub data Evidence {
  same_tenant: Bool,
  shared_neighbors: Int,     // How many of the scan's two neighbors are the parcel's too.
  neighbors_from_cart: Int,  // How many of them are from the parcel's cart.
  delay: Duration,           // From the cart's arrival to the scan.
}

pub fn Evidence.is_enough(self) -> Bool { @same_tenant or @shared_neighbors > 0 }

// Stronger evidence sorts first.
pub fn Evidence.rank(self) -> (Bool, Int, Int) {
  (not @same_tenant, -@shared_neighbors, -@neighbors_from_cart)
}

pub data Finding { parcel: Parcel, outcome: Outcome }

pub spec fn Finding.trail(self) -> Trail? {
  match @outcome {
    :received(trail) | :tentative(trail, _) => trail
    :missing => none
  }
}

pub spec fn Finding.guessed_trail(self) -> Trail? {
  if @outcome is :tentative(trail, :circumstances(_, _)) { trail } else { none }
}

// Decides what the scans that hold a parcel's number say about it.
pub fn by_number(parcel: Parcel, take trail: Trail, is_master: Bool) -> Outcome {
  if trail.sightings.all(seen => is_too_early(seen.scan, parcel)) {
    return :tentative(trail, :scanned_too_early)
  }

  if is_master { return :tentative(trail, :master_label) }
  is_certain = trail.sightings.any(seen => {
    seen.reading == :certain(parcel.number) and not is_too_early(seen.scan, parcel)
  })

  if is_certain { :received(trail) } else { :tentative(trail, :unsupported_pattern) }
}

pub fn is_too_early(scan: Scan, parcel: Parcel) -> Bool {
  parcel.cart.arrived.at - scan.time.at > max_head_start
}
