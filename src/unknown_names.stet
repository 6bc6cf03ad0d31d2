// The names that the mailroom may want to add to its directory.
import ./addressees { Addressee }
import ./cells { Name }
import ./manifests { Parcel }
import ./scans { Scan }

// A name, and how many parcels and scans used it on a day when no tenant had it.
pub data UnknownName { name: Name, parcels: Int = 0, scans: Int = 0 }

// Returns the most used first. Both lists are in time order, so each name keeps the spelling of its
// earliest parcel, or else of its earliest scan.
pub fn tally(parcels: [Parcel], log: [Scan]) -> List<UnknownName> {
  var by_key = Map<Text, UnknownName>()
  for parcel in parcels {
    name = unknown_name(parcel.tenant) else continue
    by_key.get_or_insert_by(name.key, () => UnknownName { name }).parcels += 1
  }

  for scan in log {
    name = unknown_name(scan.tenant) else continue
    by_key.get_or_insert_by(name.key, () => UnknownName { name }).scans += 1
  }

  by_key.values().sorted_by(unknown => (-(unknown.parcels + unknown.scans), unknown.name.key[..]))
}

fn unknown_name(addressee: Addressee) -> read Name? {
  if addressee.is_blank() or addressee.tenants is not none { none } else { addressee.name }
}
