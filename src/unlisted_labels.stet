// Reads the numbers of parcels that no manifest lists, by the patterns that were learned.
import ./catalog { Catalog }
import ./cells { Code }
import ./manifests { Number }
import ./patterns { Occurrence, Pattern }
import ./scans { Scan }

// An unlisted parcel's label may have a listed number of up to this size in it. It's in bytes of a
// code, where a letter outside ASCII takes six or more.
const max_part_bytes = 9

// The barcodes that have a pattern's fixed routing around a number that no carrier lists, and those
// numbers by themselves, each with what the patterns read. Carriers may share a pattern.
pub type UnlistedLabels { readings: Map<Code, List<Number>> }

pub fn UnlistedLabels.new(catalog: Catalog, log: [Scan], learned: [Pattern]) -> UnlistedLabels {
  var labels = Map<Code, List<Number>>(), bare = Map<Code, List<Number>>()
  for scan in log {
    numbers = learned.filter_map(pattern => {
      if pattern.is_distinctive() { pattern.unwrap(scan.barcode) } else { none }
    })

    if numbers.is_empty() or numbers.any(number => catalog.has_code(number.code)) { continue }
    labels[scan.barcode] = numbers
    for number in numbers { bare[number.code] = numbers }
  }

  // One pattern's number may be another's whole label.
  for code, numbers in bare {
    edit readings = labels.get_or_insert(code, [])
    for number in numbers { readings.push_unique(number) }
  }

  UnlistedLabels { readings: labels }
}

// Returns none if the barcode is no such label, or if one of the listed numbers that were `found`
// in it is too long to pass over.
pub fn UnlistedLabels.numbers_of(self, barcode: Str, found: [Occurrence]) -> read List<Number>? {
  own = try @readings.get(barcode)
  if found.all(hit => is_part_of_label(hit.number, own)) { own } else { none }
}

// Whether a listed number is only part of a label whose own number is one of `own`.
fn is_part_of_label(listed: Number, own: [Number]) -> Bool {
  listed.code.size <= max_part_bytes and own.any(number => listed.code.size <= number.code.size)
}
