// Gathers the rows of all the manifests into one parcel for each number.
import ./box_counts { BoxCounts, EqualRows }
import ./cells { Name }
import ./directory { Directory, Lookup }
import ./manifests { NamedMaster, Number, Parcel, Refusal, Row, parse_row }

// A number that's listed again within this time is a redelivery. Any later, it may have been
// reused.
const max_redelivery_delay = 720h

pub type Listing {
  entries: Map<Number, Entry> = Map(),
  box_counts: BoxCounts = BoxCounts(),
  renamings: List<Renaming> = [],
  rows_read: Int = 0,
  manifests_read: Int = 0,
}
  claim every number, entry in @entries { entry.row.number == number }

// A number's rows, merged into its latest cart's first, and when its earliest cart came.
data Entry { row: Row, first_arrived: Moment }

// A row that lists a number again under another name. Whether that's the same tenant depends on the
// number's last cart, which may be in a manifest that's still to be read.
data Renaming { number: Number, listed: Name, given: Name, refusal: Refusal }

pub fn Listing.new() -> Listing { Listing {} }

pub fn Listing.add_manifest(edit self, text: Str) {
  // No row is lost, nor the time of its cart, whether it's in this manifest or an earlier one.
  claim @spans_all_of(old self)
  claim if succeeds {
    every parse_row returned row { @spans(row.number, row.cart.arrived.at) }
  }

  // Nor is a count of a shipment's boxes, even if its row's box moves to another.
  claim @box_counts.keeps_all_of(old @box_counts)
  claim if succeeds {
    every parse_row returned row { @box_counts.covers(row) }
  }

  var sheet = manifests.open(text), equal_rows = EqualRows()
  while sheet.next() {
    invariant every parse_row returned done { @box_counts.covers(done) }

    @rows_read += 1
    row = parse_row(sheet, @manifests_read, @rows_read)
    equal_rows.add(row)
    @add_row(row)
  }

  for master in equal_rows.masters() { @add_equal_rows(master) }
  @manifests_read += 1
}

// The number is listed, and this time is between those of its earliest and latest carts.
spec fn Listing.spans(self, number: Number, arrived: Moment) -> Bool {
  @entries.get(number) is some(entry)
    and entry.first_arrived <= arrived <= entry.row.cart.arrived.at
}

spec fn Listing.spans_all_of(self, earlier: Listing) -> Bool {
  every number, before in earlier.entries {
    @entries.get(number) is some(now)
      and now.first_arrived <= before.first_arrived
      and before.row.cart.arrived.at <= now.row.cart.arrived.at
  }
}

fn Listing.add_row(edit self, take row: Row) {
  claim @spans_all_of(old self) and @spans(old row.number, old row.cart.arrived.at)
  claim @box_counts.keeps_all_of(old @box_counts) and @box_counts.covers(old row)

  if row.master is some(master) { @box_counts.add(master) }

  (number, arrived) = (row.number, row.cart.arrived.at)
  if edit @entries.get(number) is some(entry) {
    if renaming(entry.row, row) is some(found) { @renamings.push(found) }
    entry = Entry { row: merge(entry.row, row), first_arrived: min(entry.first_arrived, arrived) }
  } else {
    @entries[number] = Entry { row, first_arrived: arrived }
  }
}

// Merging rows with different names could hide one tenant's parcel, as when every row says "N/A".
fn renaming(listed: Row, row: Row) -> Renaming? {
  if not listed.tenant.conflicts_with(row.tenant) { return none }
  Renaming {
    number: row.number,
    listed: listed.tenant.name,
    given: row.tenant.name,
    refusal: row.refusal("{row.written} is already listed for {listed.tenant.name.written}"),
  }
}

// The equal rows have this master's number, and have been added already.
fn Listing.add_equal_rows(edit self, master: NamedMaster) {
  claim @spans_all_of(old self) and @box_counts.keeps_all_of(old @box_counts)

  @box_counts.add_equal_rows(master)
  edit row = @entries[master.number].row
  row.master = later_master(row.master, master)
}

// A parcel that's listed again missed its first delivery, so it should have come on the later cart.
// If they came at the same time, `a` is kept.
fn merge(a: Row, b: Row) -> Row {
  claim result.number == a.number or result.number == b.number
  claim result.cart == a.cart or result.cart == b.cart
  claim result.cart.arrived.at == max(a.cart.arrived.at, b.cart.arrived.at)
  claim result.master == a.master or result.master == b.master
  claim keeps_shipment(a, result) and keeps_shipment(b, result)

  (earlier, later) = if a.cart.arrived.at < b.cart.arrived.at { (a, b) } else { (b, a) }
  tenant = if later.tenant.is_blank() { earlier.tenant } else { later.tenant }
  Row { ..later, tenant, master: later_master(a.master, b.master) }
}

// A box is still a box, and only leaves its shipment for one that was named no earlier.
spec fn keeps_shipment(row: Row, merged: Row) -> Bool {
  listed = row.master else return true
  merged.master is some(kept) and kept.named_at >= listed.named_at
}

// A tie goes to the earlier row.
fn later_master(a: NamedMaster?, b: NamedMaster?) -> NamedMaster? {
  first = a else return b
  second = b else return a
  if (first.named_at, -first.position) < (second.named_at, -second.position) {
    second
  } else {
    first
  }
}

// Decides which fault is reported, if the rows have several. Unless the listing `is_whole`, the
// reading stopped at a bad row or file, which is the fault to report if this finds none.
pub fn Listing.first_refusal(self, directory: Directory, is_whole: Bool) -> Refusal? {
  claim if is_whole and result is none { @reuses_no_number() }

  if is_whole { return @reused_number() else @other_tenant(directory) }

  // With no directory, no later row can make two names agree, so that fault came first.
  if directory.is_given { none } else { @other_tenant(directory) }
}

pub spec fn Listing.reuses_no_number(self) -> Bool {
  every _, entry in @entries { entry.row.cart.arrived.at - entry.first_arrived <= 30 * 24h }
}

// Refuses a number that may have been reused, since one of its parcels would hide the other.
fn Listing.reused_number(self) -> Refusal? {
  claim (result is none) == @reuses_no_number()

  for _, entry in @entries {
    if entry.row.cart.arrived.at - entry.first_arrived <= max_redelivery_delay { continue }
    return entry.row.refusal("{entry.row.written} is listed on carts that came over 30 days apart")
  }

  none
}

// Refuses the first row that gives a number another tenant.
fn Listing.other_tenant(self, directory: Directory) -> Refusal? {
  var lookup = Lookup(directory)
  for found in @renamings {
    day = @entries[found.number].row.cart.arrived.date
    listed = lookup.addressee(found.listed, day)
    if not listed.agrees_with(lookup.addressee(found.given, day)) { return found.refusal }
  }

  none
}

// Returns the parcels cart by cart in order of arrival, and within a cart in the manifest's order.
pub fn Listing.parcels(self) -> List<Parcel> {
  proved require @reuses_no_number()
  claim is_permutation(result, @entries.values().map(entry => @parcel_of(entry.row)))
  claim result.all_distinct(parcel => parcel.number)
  claim every parcel in result {
    if parcel.master is some(master) { master.boxes == @box_counts.count_of(master.number) }
  }

  var parcels = @entries.map((_, entry) => @parcel_of(entry.row))
  parcels.sort_by(parcel => (parcel.cart.sort_key(), parcel.row))
  parcels
}

fn Listing.parcel_of(self, row: Row) -> Parcel {
  claim result.number == row.number and result.written == row.written
  claim result.tenant == row.tenant and result.cart == row.cart and result.row == row.position
  claim result.master?.number == row.master?.number

  Parcel {
    number: row.number,
    written: row.written,
    tenant: row.tenant,
    cart: row.cart,
    master: row.master.map(named => @box_counts.master(named.number)),
    row: row.position,
  }
}
