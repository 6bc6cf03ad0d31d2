// What the carriers say that they delivered.
import ./addressees { Addressee }
import ./cells { Code, Name, Stamp }
import ./directory { Directory, Lookup }
import ./sheet { InvalidRow, Sheet }

// A number that's listed again within this time is a redelivery. Any later, it may have been
// reused.
const max_redelivery_delay = 720h

// Two carriers can use the same tracking number, so it only names a parcel with the carrier's key.
pub data Number { carrier: Text, code: Code }

// One delivery that the mailroom signed for. A cart's name may be used again for a later one.
pub data Cart { name: Name, carrier: Name, arrived: Stamp }

// The multi-box shipment that a parcel belongs to, and how many boxes it's said to have.
pub data Master {
  number: Number,
  written: Text,
  boxes: BoxCount?,
  named_at: Moment,              // The arrival time in the row that names it.
  row: Int,                      // That row's position, as in a Parcel.
  has_equal_rows: Bool = false,  // Several boxes are listed under this very number, on one cart.
}

pub type BoxCount = Int where it >= 1

pub data Parcel {
  number: Number,
  written: Text,
  tenant: Addressee,
  cart: Cart,
  master: Master?,
  row: Int,  // Counts through all the manifests, to keep each cart's parcels in their listed order.
}

pub fn Cart.is_same(self, other: Cart) -> Bool { @sort_key() == other.sort_key() }

fn Cart.sort_key(self) -> (Moment, Str, Str) { (@arrived.at, @carrier.key, @name.key) }

// The rows of all the manifests that have been read, with one for each parcel.
pub type Listing {
  rows: Map<Number, Parcel>,
  spans: Map<Number, Span> = Map(),
  box_counts: Map<Number, BoxCount> = Map(),  // The largest that any row gives each master.
  masters_of_equal_rows: Set<Number> = Set(),
  rows_read: Int = 0,
  manifests_read: Int = 0,
  renamings: List<Renaming> = [],
}
  claim every number, parcel in @rows { parcel.number == number }

// When a number's earliest and latest carts came, and where the latest is listed.
data Span { earliest: Moment, latest: Moment, manifest: Int, line: Int }

// The rows of one manifest that have the same number and cart.
data EqualRows { first_row: Int, count: Int = 0, names_another_master: Bool = false }

// A row that lists a number again under another name. Whether that's the same tenant depends on the
// number's last cart, which may be in a manifest that's still to be read.
data Renaming { number: Number, listed: Name, given: Name, refusal: Refusal }

// `manifest` counts from 0, in the order that they were added.
pub data Refusal { manifest: Int, row: InvalidRow }

pub fn Listing.new() -> Listing { Listing { rows: Map() } }

pub fn Listing.add_manifest(edit self, text: Str) {
  // No row is lost, whether it's in this manifest or an earlier one.
  claim every number, _ in old @rows { @rows.has(number) }
  claim if succeeds {
    every parse_parcel returned parcel { @rows.has(parcel.number) }
  }

  // Nor is a count of a shipment's boxes, even if its row's box moves to another.
  claim every master, count in old @box_counts { @has_at_least(master, count) }
  claim if succeeds {
    every parse_parcel returned parcel {
      if parcel.master is some(master) and master.boxes is some(count) {
        @has_at_least(master.number, count)
      }
    }
  }

  // Nor is the time of any row's cart.
  claim every number, span in old @spans {
    @spans.get(number) is some(now) and now.earliest <= span.earliest and span.latest <= now.latest
  }

  claim if succeeds {
    every parse_parcel returned parcel { @covers(parcel.number, parcel.cart.arrived.at) }
  }

  var rows = Sheet(text, ["carrier", "cart", "arrived", "tracking"], ["tenant", "master", "boxes"])
  var equal_rows = Map<(Number, Moment, Text), EqualRows>()
  while rows.next() {
    @rows_read += 1
    var parcel = parse_parcel(rows, @rows_read)
    @widen_span(parcel.number, parcel.cart.arrived.at, rows.line())
    if parcel.master is some(master) and master.boxes is some(count) {
      @raise_box_count(master.number, count)
    }

    key = (parcel.number, parcel.cart.arrived.at, parcel.cart.name.key)
    edit equal = equal_rows.get_or_insert(key, EqualRows { first_row: parcel.row })
    equal.count += 1
    if parcel.master is some(master) and master.number != parcel.number {
      equal.names_another_master = true
    }

    if @rows.get(parcel.number) is some(listed) {
      // Merging these would hide one tenant's parcel, as when every row says "N/A".
      if listed.tenant.conflicts_with(parcel.tenant) {
        row = rows.invalid("{parcel.written} is already listed for {listed.tenant.name.written}")
        @renamings.push(Renaming {
          number: parcel.number,
          listed: listed.tenant.name,
          given: parcel.tenant.name,
          refusal: Refusal { manifest: @manifests_read, row },
        })
      }

      parcel = merge(listed, parcel)
    }

    @rows[parcel.number] = parcel
  }

  for (number, arrived, _), equal in equal_rows { @count_as_boxes(number, arrived, equal) }
  @manifests_read += 1
}

fn Listing.widen_span(edit self, number: Number, arrived: Moment, line: Int) {
  own = Span { earliest: arrived, latest: arrived, manifest: @manifests_read, line }
  edit span = @spans.get_or_insert(number, own)
  span.earliest = min(span.earliest, arrived)
  if arrived > span.latest { span = Span { ..own, earliest: span.earliest } }
}

spec fn Listing.covers(self, number: Number, arrived: Moment) -> Bool {
  @spans.get(number) is some(span) and span.earliest <= arrived <= span.latest
}

// Once every manifest has been added, refuses the first row that gives a number another tenant.
pub fn Listing.check_names(self, directory: Directory) {
  var lookup = Lookup(directory)
  for renaming in @renamings {
    day = @rows[renaming.number].cart.arrived.date
    listed = lookup.addressee(renaming.listed, day)
    if not listed.agrees_with(lookup.addressee(renaming.given, day)) { fail renaming.refusal }
  }
}

// Some carriers list every box under the shipment's one number, and give no count. This does what
// the first of those rows would have done if it had given one.
fn Listing.count_as_boxes(edit self, number: Number, named_at: Moment, equal: EqualRows) {
  if equal.count < 2 or equal.names_another_master { return }

  @raise_box_count(number, equal.count)
  @masters_of_equal_rows.add(number)
  edit parcel = @rows[number]
  own = Master {
    number,
    written: parcel.written,
    boxes: equal.count,
    named_at,
    row: equal.first_row,
  }

  parcel.master = later_master(parcel.master, own)
}

fn Listing.raise_box_count(edit self, master: Number, count: BoxCount) {
  @box_counts[master] = max(count, @box_counts.get(master) else count)
}

spec fn Listing.has_at_least(self, master: Number, count: Int) -> Bool {
  @box_counts.get(master) is some(kept) and kept >= count
}

// Returns the parcels cart by cart in order of arrival, and within a cart in the manifest's order.
// Refuses a number that may have been reused, since one of its parcels would hide the other.
pub fn Listing.parcels(self) -> List<Parcel> {
  claim succeeds == every _, span in @spans { span.latest - span.earliest <= 30 * 24h }
  claim if succeeds {
    is_permutation(result, @rows.values().map(parcel => @with_box_count(parcel)))
  }

  claim if succeeds { result.all_distinct(parcel => parcel.number) }
  claim if succeeds {
    every parcel in result {
      if parcel.master is some(master) { master.boxes == @box_counts.get(master.number) }
    }
  }

  for number, span in @spans {
    if span.latest - span.earliest <= max_redelivery_delay { continue }
    problem = "{@rows[number].written} is listed on carts that came over 30 days apart"
    fail Refusal { manifest: span.manifest, row: InvalidRow { line: span.line, problem } }
  }

  var parcels = @rows.values().map(parcel => @with_box_count(parcel))
  parcels.sort_by(parcel => (parcel.cart.sort_key(), parcel.row))
  parcels
}

pub fn look_up_tenants(edit parcels: List<Parcel>, directory: Directory) {
  claim parcels.size == (old parcels).size
  claim every at, parcel in parcels {
    parcel == Parcel { ..(old parcels)[at], tenant: parcel.tenant }
      and parcel.tenant.name == (old parcels)[at].tenant.name
      and directory.has_looked_up(parcel.tenant, parcel.cart.arrived.date)
  }

  var lookup = Lookup(directory)
  for edit parcel in parcels {
    parcel.tenant = lookup.addressee(parcel.tenant.name, parcel.cart.arrived.date)
  }
}

fn Listing.with_box_count(self, parcel: Parcel) -> Parcel {
  claim result == Parcel { ..parcel, master: result.master }
  claim result.master?.number == parcel.master?.number

  master = parcel.master else return parcel
  boxes = @box_counts.get(master.number)
  has_equal_rows = @masters_of_equal_rows.has(master.number)
  Parcel { ..parcel, master: Master { ..master, boxes, has_equal_rows } }
}

// A parcel that's listed again missed its first delivery, so it should have come on the later cart.
fn merge(a: Parcel, b: Parcel) -> Parcel {
  claim result.cart == a.cart or result.cart == b.cart
  claim result.cart.arrived.at == max(a.cart.arrived.at, b.cart.arrived.at)
  claim result.master == a.master or result.master == b.master
  claim keeps_shipment(a, result) and keeps_shipment(b, result)

  (earlier, later) = if a.cart.arrived.at < b.cart.arrived.at { (a, b) } else { (b, a) }
  tenant = if later.tenant.is_blank() { earlier.tenant } else { later.tenant }
  Parcel { ..later, tenant, master: later_master(a.master, b.master) }
}

// A box is still a box, and only leaves its shipment for one that was named no earlier.
spec fn keeps_shipment(row: Parcel, merged: Parcel) -> Bool {
  listed = row.master else return true
  merged.master is some(kept) and kept.named_at >= listed.named_at
}

// A tie goes to the earlier row.
fn later_master(a: Master?, b: Master?) -> Master? {
  first = a else return b
  second = b else return a
  if (first.named_at, -first.row) < (second.named_at, -second.row) { second } else { first }
}

fn parse_parcel(row: Sheet, position: Int) -> Parcel {
  cart = Cart {
    name: row.required_name("cart"),
    carrier: row.required_name("carrier"),
    arrived: row.stamp("arrived"),
  }

  number = Number { carrier: cart.carrier.key, code: row.code("tracking") }
  if number.code.is_empty() { fail row.invalid("tracking is blank") }

  tenant = Addressee { name: Name(row.text("tenant")) }
  Parcel {
    number,
    written: row.text("tracking"),
    tenant,
    cart,
    master: parse_master(row, number, cart.arrived.at, position),
    row: position,
  }
}

fn parse_master(row: Sheet, own: Number, named_at: Moment, position: Int) -> Master? {
  boxes = parse_box_count(row)
  code = row.code("master")
  if not code.is_empty() and code != own.code {
    return Master {
      number: Number { ..own, code },
      written: row.text("master"),
      boxes,
      named_at,
      row: position,
    }
  }

  // Some carriers make every single parcel its own master, which doesn't make it a shipment.
  if boxes is none or boxes == 1 { return none }
  Master { number: own, written: row.text("tracking"), boxes, named_at, row: position }
}

fn parse_box_count(row: Sheet) -> BoxCount? {
  written = row.text("boxes")
  if written.is_empty() { return none }
  if written.to_int() is some(number) and BoxCount.of(number) is some(count) { return count }
  fail row.invalid("boxes must be a whole number, 1 or more")
}
