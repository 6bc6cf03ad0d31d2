// Generated days in a mailroom, where the test knows what really happened to each parcel.
import /src/findings { Finding }
import /src/manifests { Number }
import /src/reconcile { Reconciliation }
import /src/samples { Tenant, cart, listed, scanned }
import /src/scans { Scan }

pub table Carrier | routing: Str {
  usps            | "42010001"
  fedex           | "9622"
}

pub type Hour = Int where 10 <= it <= 13
pub type Label = bare | wrapped | master | product | zip
pub data Capture { label: Label, hour: Hour, mistyped_tenant: Tenant? }
pub type Captures = List<Capture> where it.size <= 3

// A second row for the same parcel, on another cart.
pub data Relisting { arrived: Hour, omits_details: Bool }

pub data Item {
  carrier: Carrier,
  tenant: Tenant,
  arrived: Hour,
  is_unlisted: Bool,
  is_box: Bool,
  shares_number: Bool,  // With the item before it, if that's another carrier's.
  lends_number: Bool,   // To its carrier's master, if no earlier item has.
  relisting: Relisting?,
  captures: Captures,
}

pub type Day = List<Item> where it.size <= 60  // An item's position is the minute of its scans.

pub fn tracking(day: [Item], id: Int) -> Text {
  is_shared = id % 2 == 1 and day[id].shares_number and day[id].carrier != day[id - 1].carrier
  "TRACK{(if is_shared { id - 1 } else { id }).zero_pad(2)}"
}

pub fn master(day: [Item], carrier: Carrier) -> Text {
  lender = day.find_where(item => item.carrier == carrier and item.lends_number)
    else return "MASTER{Int(carrier)}"
  tracking(day, lender)
}

pub fn barcode(day: [Item], id: Int, label: Label) -> Text {
  carrier = day[id].carrier
  match label {
    :bare => tracking(day, id)
    :wrapped => "{carrier.routing}{tracking(day, id)}"
    :master => "{carrier.routing}{master(day, carrier)}"
    :product => "UPC{id}"
    :zip => "42010001"
  }
}

pub fn manifest(day: [Item]) -> Text {
  var carts = "", later_rows = ""
  for id, item in day {
    if item.is_unlisted { continue }
    number = tracking(day, id)
    row =
      "{number},{item.tenant.written},{if item.is_box { master(day, item.carrier) } else { "" }}"
    carts += cart("1", "{item.arrived}:00", [row], item.carrier.name)
    again = item.relisting else continue
    repeated = if again.omits_details { number } else { row }
    later_rows += cart("2", "{again.arrived}:00", [repeated], item.carrier.name)
  }

  carts + later_rows
}

pub fn play(day: [Item], times_scanned: Int = 1) -> Reconciliation {
  reconcile.reconcile(listed(manifest(day)), log_of(day, times_scanned), 2h)
}

pub fn log_of(day: [Item], times_scanned: Int = 1) -> List<Scan> {
  var rows = List<Text>()
  for id, item in day {
    for capture in item.captures {
      tenant = capture.mistyped_tenant else item.tenant
      for second in 0..times_scanned {
        time = "{capture.hour}:{id.zero_pad(2)}:{second.zero_pad(2)}"
        rows.push("{time},{barcode(day, id, capture.label)},{tenant.written}")
      }
    }
  }

  scanned(rows)
}

pub fn finding_for(result: Reconciliation, day: [Item], id: Int) -> Finding {
  number = Number { carrier: day[id].carrier.name, code: tracking(day, id) }
  [finding] = result.findings.filter(found => found.parcel.number == number)
    else panic("a listed parcel has one finding")
  finding
}

pub table Place | written: Str | is_pickup: Bool {
  dock          | "Dock"       | false
  nowhere       | ""           | false
  desk          | "front-desk" | true
  locker        | "LOCKER"     | true
}

// The day, with its scans made at each of these places in turn.
pub fn play_at(day: [Item], places: [Place]) -> Reconciliation {
  var log = log_of(day)
  for at, edit scan in log { scan.location = places[at % places.size].written }
  reconcile.reconcile(listed(manifest(day)), log, 2h)
}
