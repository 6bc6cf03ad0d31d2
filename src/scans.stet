// The mailroom's scan log.
import ./addressees { Addressee }
import ./cells { Code, Name, Stamp }
import ./directory { Directory, Lookup }
import ./overlaps { RowId }
import ./sheet { Sheet }

// The tenant and the location may be blank, and so may the barcode if a label couldn't be read.
pub data Scan { time: Stamp, written: Text, barcode: Code, tenant: Addressee, location: Text }

pub fn parse(text: Str) -> List<Scan> {
  var rows = Sheet(text, ["scanned", "barcode"], ["tenant", "location"]), log = List<Scan>()
  while rows.next() {
    log.push(Scan {
      time: rows.stamp("scanned"),
      written: rows.text("barcode"),
      barcode: rows.code("barcode"),
      tenant: Addressee { name: Name(rows.text("tenant")) },
      location: rows.text("location"),
    })
  }

  log
}

// Exports may overlap, so a row counts only as often as it's in any one log. Scans with the same
// time keep the order that the logs give them.
pub fn combine(take logs: List<List<Scan>>) -> List<Scan> {
  if logs.size == 1 { return logs.remove(0) }

  var ids = Map<Scan, RowId>(), by_time = Map<Moment, List<List<RowId>>>()
  for log in take logs {
    var own = Map<Moment, List<RowId>>()
    for scan in log {
      own.get_or_insert(scan.time.at, []).push(ids.get_or_insert(scan, RowId { index: ids.size }))
    }

    for at, rows in own { by_time.get_or_insert(at, []).push(rows) }
  }

  distinct = ids.keys()
  by_time.values().flat_map(parts => overlaps.merge(parts)).map(id => distinct[id.index])
}

pub fn look_up_tenants(edit log: List<Scan>, directory: Directory) {
  claim log.size == (old log).size
  claim every at, scan in log {
    scan == Scan { ..(old log)[at], tenant: scan.tenant }
      and scan.tenant.name == (old log)[at].tenant.name
      and directory.has_looked_up(scan.tenant, scan.time.date)
  }

  var lookup = Lookup(directory)
  for edit scan in log {
    scan.tenant = lookup.addressee(scan.tenant.name, scan.time.date)
  }
}

pub fn by_barcode(log: [Scan]) -> Map<Str, List<read Scan>> {
  claim every barcode, repeats in result {
    every scan in repeats { scan.barcode == barcode and log.has(scan) }
  }

  var grouped = Map<Str, List<read Scan>>()
  for scan in log { grouped.get_or_insert(scan.barcode, []).push(scan) }
  grouped
}
