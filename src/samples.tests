// Short ways to write manifests and scan logs in tests.
import ./barcodes { Sighting }
import ./catalog { Catalog }
import ./clear_matches
import ./directory { Directory }
import ./listings { Listing }
import ./manifests { Parcel }
import ./patterns
import ./reconcile { Reconciliation }
import ./scans { Scan }
import ./windows { default_window }

pub table Tenant | written: Str {
  ann            | "Ann"
  bo             | "Bo"
  unnamed        | ""
}

// The rows of one cart, each written as "tracking,tenant,master,boxes" or the start of that.
pub fn cart(name: Str, time: Str, rows: [Text], carrier: Str = "USPS") -> Text {
  rows.map(row => "{carrier},{name},{dated(time)},{padded(row)}\n").join("")
}

// Each manifest is given as its rows, which `cart` can write.
pub fn listing_of(files: [Text]) -> Listing {
  var listing = Listing()
  for rows in files {
    listing.add_manifest("carrier,cart,arrived,tracking,tenant,master,boxes\n{rows}")
  }

  listing
}

// The parcels of one manifest, which is refused as it would be with no directory.
pub fn listed(carts: Str) -> List<Parcel> {
  listing = listing_of([carts])
  if listing.first_refusal(Directory(), is_whole: true) is some(refusal) { fail refusal }
  listing.parcels()
}

// Each row is "time,barcode,tenant,location" or the start of that.
pub fn scanned(rows: [Text]) -> List<Scan> {
  lines = rows.map(row => padded(dated(row)))
  scans.parse("scanned,barcode,tenant,location\n{lines.join("\n")}")
}

// What each scan's barcode holds, by the patterns that these same scans teach.
pub fn sighted(carts: Str, rows: [Text]) -> List<Sighting> {
  (catalog, log) = (Catalog(listed(carts)), scanned(rows))
  barcodes.read_all(catalog, log, patterns.learn(clear_matches.find(catalog, log, 24h)), 24h)
}

pub fn reconciled(carts: Str, rows: [Text]) -> Reconciliation {
  reconcile.reconcile(listed(carts), scanned(rows))
}

// Each of the directory's lines is "tenant,name,from,until".
pub fn reconcile_with(
  lines: Str,
  take parcels: List<Parcel>,
  take log: List<Scan>,
  window: Duration = default_window,
) -> Reconciliation {
  tenants = Directory([directory.parse("tenant,name,from,until\n{lines}")])
  manifests.look_up_tenants(edit parcels, tenants)
  scans.look_up_tenants(edit log, tenants)
  reconcile.reconcile(parcels, log, window, tenants)
}

fn dated(time: Str) -> Text {
  if time[2] == ':' { "2027-01-04 {time}" } else { time }
}

fn padded(row: Str) -> Text { row + ",".repeat(3 - row.count(",")) }
