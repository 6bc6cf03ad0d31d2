// Short ways to write manifests and scan logs in tests.
import ./directory { Directory }
import ./manifests { Listing, Parcel }
import ./reconcile { Reconciliation }
import ./scans { Scan }

pub table Tenant | written: Str {
  ann            | "Ann"
  bo             | "Bo"
  unnamed        | ""
}

// The rows of one cart, each written as "tracking,tenant,master,boxes" or the start of that.
pub fn cart(name: Str, time: Str, rows: [Str], carrier: Str = "USPS") -> Text {
  rows.map(row => "{carrier},{name},{dated(time)},{padded(row)}\n").join("")
}

pub fn listed(carts: Str) -> List<Parcel> {
  var listing = Listing()
  listing.add_manifest("carrier,cart,arrived,tracking,tenant,master,boxes\n{carts}")
  listing.parcels()
}

// Each row is "time,barcode,tenant,location" or the start of that.
pub fn scanned(rows: [Str]) -> List<Scan> {
  lines = rows.map(row => padded(dated(row)))
  scans.parse("scanned,barcode,tenant,location\n{lines.join("\n")}")
}

// Each of the directory's lines is "tenant,name,from,until".
pub fn reconcile_with(
  lines: Str,
  take parcels: List<Parcel>,
  take log: List<Scan>,
  window: Duration = reconcile.default_window,
) -> Reconciliation {
  tenants = Directory([directory.parse("tenant,name,from,until\n{lines}")])
  manifests.look_up_tenants(edit parcels, tenants)
  scans.look_up_tenants(edit log, tenants)
  reconcile.reconcile(parcels, log, window, tenants)
}

fn dated(time: Str) -> Text {
  if time[2] == ':' { "2027-01-04 {time}" } else { time }
}

fn padded(row: Str) -> Text { row + ",".repeat(3 - row.count(",")) }
