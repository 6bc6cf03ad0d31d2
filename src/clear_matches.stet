// Finds the scans that patterns are learned from.
import ./catalog { Catalog }
import ./patterns { Occurrence }
import ./precedence
import ./scans { Scan }

// A clear match is a parcel's number that's wrapped in just one place, is longer than any other in
// the barcode, and was scanned for a tenant or at a time that says it's not there by chance. A
// master label isn't one, since it may be on a box that has already been counted.
pub fn find(catalog: Catalog, log: [Scan], window: Duration) -> List<Occurrence> {
  claim every found in result {
    not catalog.is_master(found.number)
      and found.layout.locates(found.number, found.barcode)
      and catalog.deliveries.get(found.number) is some(delivery)
      and any scan in log {
        scan.barcode == found.barcode and delivery.explains(scan, window)
      }
  }

  by_barcode = scans.by_barcode(log)
  log.filter_map(scan => {
    leaders = precedence.leaders(catalog, catalog.occurrences(scan.barcode), learned: [])
    [only] = longest(leaders.hits) else return none
    if only.number.code == scan.barcode or catalog.is_master(only.number) { return none }
    if not catalog.deliveries[only.number].explains(scan, window) { return none }
    if catalog.is_for_someone_else(only.number, by_barcode[scan.barcode]) { none } else { only }
  })
}

fn longest(found: [Occurrence]) -> List<Occurrence> {
  length = found.map(hit => hit.layout.length).max()
  found.filter(hit => hit.layout.length == length)
}
