// What the carriers say that they delivered.
import ./addressees { Addressee }
import ./cells { Code, Name, Stamp }
import ./directory { Directory, Lookup }
import ./sheet { InvalidRow, Sheet }

// Two carriers can use the same tracking number, so it only names a parcel with the carrier's key.
pub data Number { carrier: Text, code: Code }

// One delivery that the mailroom signed for. A cart's name may be used again for a later one.
pub data Cart { name: Name, carrier: Name, arrived: Stamp }

// The multi-box shipment that a parcel belongs to, by all the rows that name it.
pub data Master {
  number: Number,
  boxes: BoxCount?,      // The most that the shipment is said to have.
  has_equal_rows: Bool,  // Several boxes are listed under this very number, on one cart.
}

pub type BoxCount = Int where it >= 1

// What all the rows with one number add up to.
pub data Parcel {
  number: Number,
  written: Text,
  tenant: Addressee,
  cart: Cart,
  master: Master?,
  row: Int,  // Its row's position, which keeps each cart's parcels in their listed order.
}

// One row of a manifest.
pub data Row {
  number: Number,
  written: Text,
  tenant: Addressee,
  cart: Cart,
  master: NamedMaster?,
  position: Int,  // Counts through all the manifests.
  manifest: Int,  // Counts from 0, in the order that they were read.
  line: Int,
}

// A master as one row names it, with that row's count, arrival time and position.
pub data NamedMaster { number: Number, boxes: BoxCount?, named_at: Moment, position: Int }

// A row that was read, but is at odds with another.
pub data Refusal { manifest: Int, row: InvalidRow }

pub fn Row.refusal(self, problem: Str) -> Refusal {
  Refusal { manifest: @manifest, row: InvalidRow { line: @line, problem } }
}

pub fn Cart.is_same(self, other: Cart) -> Bool { @sort_key() == other.sort_key() }

pub fn Cart.sort_key(self) -> (Moment, Str, Str) { (@arrived.at, @carrier.key, @name.key) }

pub fn look_up_tenants(edit parcels: List<Parcel>, directory: Directory) {
  claim parcels.size == (old parcels).size
  claim every at, parcel in parcels {
    parcel == Parcel { ..(old parcels)[at], tenant: parcel.tenant }
      and parcel.tenant.name == (old parcels)[at].tenant.name
      and directory.has_looked_up(parcel.tenant, parcel.cart.arrived.date)
  }

  var lookup = Lookup(directory)
  for edit parcel in parcels {
    parcel.tenant = lookup.addressee(parcel.tenant.name, parcel.cart.arrived.date)
  }
}

pub fn open(text: Str) -> Sheet {
  Sheet(text, ["carrier", "cart", "arrived", "tracking"], ["tenant", "master", "boxes"])
}

// Reads the sheet's current row.
pub fn parse_row(sheet: Sheet, manifest: Int, position: Int) -> Row {
  cart = Cart {
    name: sheet.required_name("cart"),
    carrier: sheet.required_name("carrier"),
    arrived: sheet.stamp("arrived"),
  }

  number = Number { carrier: cart.carrier.key, code: sheet.code("tracking") }
  if number.code.is_empty() { fail sheet.invalid("tracking is blank") }

  tenant = Addressee { name: Name(sheet.text("tenant")) }
  Row {
    number,
    written: sheet.text("tracking"),
    tenant,
    cart,
    master: parse_master(sheet, number, cart.arrived.at, position),
    position,
    manifest,
    line: sheet.line(),
  }
}

fn parse_master(sheet: Sheet, own: Number, named_at: Moment, position: Int) -> NamedMaster? {
  boxes = parse_box_count(sheet)
  code = sheet.code("master")
  if not code.is_empty() and code != own.code {
    return NamedMaster { number: Number { ..own, code }, boxes, named_at, position }
  }

  // Some carriers make every single parcel its own master, which doesn't make it a shipment.
  if boxes is none or boxes == 1 { return none }
  NamedMaster { number: own, boxes, named_at, position }
}

fn parse_box_count(sheet: Sheet) -> BoxCount? {
  written = sheet.text("boxes")
  if written.is_empty() { return none }
  if written.to_int() is some(number) and BoxCount.of(number) is some(count) { return count }
  fail sheet.invalid("boxes must be a whole number, 1 or more")
}
