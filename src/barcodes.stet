// Decides which tracking number each scanned barcode holds, and how sure that is.
import ./addressees { Addressee }
import ./cells { Code, character_count }
import ./manifests { Number, Parcel }
import ./patterns { Layout, Occurrence, Pattern }
import ./scans { Scan }

// A shorter number turns up inside long barcodes by chance, so it has to be the whole barcode.
const min_embedded_length = 6

// Over a year of scans, a few numbers of up to this length turn up by chance too.
const max_chance_characters = 9

// An unlisted parcel's label may have a listed number of up to this size in it. It's in bytes of a
// code, where a letter outside ASCII takes six or more.
const max_part_bytes = 9

// In no pattern, a barcode's only listed number is `likely` if it's matched. If not, it's
// `for_others` or `chance`, by its length.
pub type Reading =
  | certain(Number)          // A listed number, by itself or in a learned pattern.
  | likely(Number)           // The only listed number in the barcode, but in no learned pattern.
  | for_others(Number)       // Too long to be there by chance, but only scanned for other tenants.
  | chance(Number)           // A short number that's there by chance, so it may be any wrong label.
  | ambiguous(List<Number>)  // Several listed numbers, and nothing chooses among them.
  | unlisted(List<Number>)   // What each pattern that fits reads in it, which no manifest has.
  | unknown

// The listed numbers that the barcode has, but wasn't matched to.
pub fn Reading.unmatched_numbers(self) -> List<Number> {
  match self {
    :for_others(number) | :chance(number) => [number]
    :ambiguous(numbers) => numbers
    :certain(_) | :likely(_) | :unlisted(_) | :unknown => []
  }
}

// A barcode that isn't matched is read as `chance` just when it has one listed number, of under ten
// characters.
pub spec fn Reading.tells_chance_apart(self) -> Bool {
  match self {
    :chance(number) => character_count(number.code) < 10
    :for_others(number) => character_count(number.code) >= 10
    :ambiguous(numbers) => numbers.size >= 2
    :certain(_) | :likely(_) | :unlisted(_) | :unknown => true
  }
}

// A scan, its position in the log, and what its barcode holds.
pub data Sighting { scan: Scan, position: Int, reading: Reading }

// Every number on the manifests, whether it's a parcel's or a master's.
pub type Catalog {
  carriers: Map<Code, List<Text>> = Map(),
  lengths: List<Size> = [],
  masters: Map<Number, Set<Delivery>> = Map(),  // With their boxes' deliveries.
  masters_by_box: Map<Number, Number> = Map(),
  pub readonly deliveries: Map<Number, Delivery> = Map(),
}

// Who a parcel is for, and when its cart came.
pub data Delivery { tenant: Addressee, arrived: Moment }

// Whether there's a reason to expect this scan, whatever its barcode holds.
pub fn Delivery.explains(self, scan: Scan, window: Duration) -> Bool {
  not scan.tenant.conflicts_with(@tenant) and @has_tenant_or_time_of(scan, window)
}

fn Delivery.has_tenant_or_time_of(self, scan: Scan, window: Duration) -> Bool {
  scan.tenant.agrees_with(@tenant) or 0s <= scan.time.at - @arrived <= window
}

pub fn Catalog.new(parcels: [Parcel]) -> Catalog {
  claim every parcel in parcels {
    if parcel.master is some(master) { result.is_master(master.number) }
  }

  claim every number: Number {
    if result.lists(number) { is_listed(number, parcels) }
  }

  claim result.is_drawn_from(parcels)

  var catalog = Catalog {}
  for parcel in parcels {
    delivery = Delivery { tenant: parcel.tenant, arrived: parcel.cart.arrived.at }
    if parcel.master is some(master) {
      catalog.add(master.number)
      catalog.masters.get_or_insert(master.number, Set()).add(delivery)
      catalog.masters_by_box[parcel.number] = master.number
    }

    catalog.add(parcel.number)
    catalog.deliveries[parcel.number] = delivery
  }

  catalog
}

// Each delivery is that of a listed parcel with this number, or with this master.
pub spec fn Catalog.is_drawn_from(self, parcels: [Parcel]) -> Bool {
  (every number, own in @deliveries {
    any parcel in parcels { parcel.number == number and own.is_of(parcel) }
  })
    and every number, boxes in @masters {
      every box in boxes {
        any parcel in parcels { parcel.master?.number == number and box.is_of(parcel) }
      }
    }
}

spec fn Delivery.is_of(self, parcel: Parcel) -> Bool {
  parcel.tenant == @tenant and parcel.cart.arrived.at == @arrived
}

// The number is a parcel's own, or its master's.
pub spec fn is_listed(number: Number, parcels: [Parcel]) -> Bool {
  any parcel in parcels { parcel.number == number or parcel.master?.number == number }
}

pub spec fn Catalog.lists(self, number: Number) -> Bool {
  @carriers.get(number.code) is some(carriers) and carriers.has(number.carrier)
}

fn Catalog.add(edit self, number: Number) {
  claim every other: Number {
    if @lists(other) { other == number or (old self).lists(other) }
  }

  @carriers.get_or_insert(number.code, []).push_unique(number.carrier)
  @lengths.push_unique(number.code.size)
}

pub fn Catalog.is_master(self, number: Number) -> Bool { @masters.has(number) }

// A clear match is a parcel's number that's wrapped in just one place, is longer than any other in
// the barcode, and was scanned for a tenant or at a time that says it's not there by chance. A
// master label isn't one, since it may be on a box that has already been counted.
pub fn Catalog.clear_matches(self, log: [Scan], window: Duration) -> List<Occurrence> {
  claim every found in result {
    not @is_master(found.number)
      and found.layout.locates(found.number, found.barcode)
      and @deliveries.get(found.number) is some(delivery)
      and any scan in log {
        scan.barcode == found.barcode and delivery.explains(scan, window)
      }
  }

  by_barcode = scans_by_barcode(log)
  log.filter_map(scan => {
    [only] = longest(@most_specific(@occurrences(scan.barcode))) else return none
    if only.number.code == scan.barcode or @is_master(only.number) { return none }
    if not @deliveries[only.number].explains(scan, window) { return none }
    if @is_for_someone_else(only.number, by_barcode[scan.barcode]) { none } else { only }
  })
}

fn scans_by_barcode(log: [Scan]) -> Map<Str, List<read Scan>> {
  claim every barcode, repeats in result {
    every scan in repeats { scan.barcode == barcode and log.has(scan) }
  }

  var by_barcode = Map<Str, List<read Scan>>()
  for scan in log { by_barcode.get_or_insert(scan.barcode, []).push(scan) }
  by_barcode
}

pub fn Catalog.read_all(self, log: [Scan], learned: [Pattern], window: Duration) -> List<Sighting> {
  claim every seen in result { log.has(seen.scan) }
  claim result.size == log.size and are_read_alike(result)
  claim every at, seen in result { seen.position == at and seen.scan == log[at] }
  claim every seen in result {
    if seen.reading is :certain(number) | :likely(number) { @lists(number) }
  }

  claim every seen in result {
    if seen.reading is :certain(number) { is_label_of(seen.scan.barcode, number, learned) }
  }

  claim every seen in result {
    if seen.reading is :likely(number) {
      @is_long_or_expected(number, seen.scan.barcode, log, window)
    }
  }

  claim every seen in result { seen.reading.tells_chance_apart() }

  unlisted = @unlisted_labels(log, learned)

  // A reading may look at all of a barcode's scans, and a ZIP code's has thousands.
  var readings = Map<Str, Reading>()
  for barcode, repeats in scans_by_barcode(log) {
    invariant every done, reading in readings {
      if reading is :certain(number) { @lists(number) and is_label_of(done, number, learned) }
    }

    invariant every done, reading in readings {
      if reading is :likely(number) {
        @lists(number) and @is_long_or_expected(number, done, log, window)
      }
    }

    readings[barcode] = @read(barcode, repeats, learned, unlisted, window)
  }

  List.filled_by(log.size, position => {
    scan = log[position]
    Sighting { scan, position, reading: readings[scan.barcode] }
  })
}

pub spec fn Catalog.is_long_or_expected(
  self,
  number: Number,
  barcode: Str,
  log: [Scan],
  window: Duration,
) -> Bool {
  character_count(number.code) >= 10
    or any scan in log { scan.barcode == barcode and @expects(number, scan, window) }
}

pub spec fn are_read_alike(sightings: [Sighting]) -> Bool {
  every a in sightings {
    every b in sightings { a.scan.barcode != b.scan.barcode or a.reading == b.reading }
  }
}

// `repeats` has every scan of this barcode, so that they're all read the same way.
fn Catalog.read(
  self,
  barcode: Str,
  repeats: [read Scan],
  learned: [Pattern],
  unlisted: Map<Code, List<Number>>,
  window: Duration,
) -> Reading {
  claim if result is :certain(number) { is_label_of(barcode, number, learned) }
  claim if result is :certain(number) | :likely(number) { @lists(number) }
  claim result.tells_chance_apart()
  claim if result is :likely(number) {
    character_count(number.code) >= 10 or any scan in repeats { @expects(number, scan, window) }
  }

  found = @occurrences(barcode)
  trusted = numbers_in(@most_specific(found.filter(hit => proves(barcode, hit.number, learned))))
  if not trusted.is_empty() and not trusted.any(number => @has_box_of(number, found)) {
    return if trusted is [number] { :certain(number) } else { :ambiguous(trusted) }
  }

  if unlisted.get(barcode) is some(own) and found.all(hit => is_part_of_label(hit.number, own)) {
    return :unlisted(own)
  }

  numbers = numbers_in(@most_specific(found))
  match numbers {
    [] => :unknown
    [number] => @read_outside_pattern(number, repeats, window)
    else => :ambiguous(numbers)
  }
}

// Whether a box of this master has its own number in the barcode. That outranks the master's, in
// any pattern, unless it's only part of a longer number.
fn Catalog.has_box_of(self, master: Number, found: [Occurrence]) -> Bool {
  found.any(hit => {
    hit.number != master and @masters_by_box.get(hit.number) == master and is_whole(hit, found)
  })
}

// Whether the barcode is this number, by itself or wrapped in one of its carrier's patterns.
pub spec fn is_label_of(barcode: Str, number: Number, learned: [Pattern]) -> Bool {
  barcode == number.code or any pattern in learned { pattern.wraps(number, barcode) }
}

fn proves(barcode: Str, number: Number, learned: [Pattern]) -> Bool {
  claim if result { barcode == number.code or barcode.contains(number.code) }
  claim result == is_label_of(barcode, number, learned)

  barcode == number.code or learned.any(pattern => pattern.unwrap(barcode) == number)
}

// Decides whether to believe a barcode's only listed number, which is in no learned pattern.
fn Catalog.read_outside_pattern(
  self,
  number: Number,
  repeats: [read Scan],
  window: Duration,
) -> Reading {
  is_short = character_count(number.code) <= max_chance_characters
  if @is_for_someone_else(number, repeats) {
    return if is_short { :chance(number) } else { :for_others(number) }
  }

  if is_short and not repeats.any(scan => @expects(number, scan, window)) { return :chance(number) }
  :likely(number)
}

// The scan has the tenant or the time of this number's parcel, or of any box with it as master.
fn Catalog.expects(self, number: Number, scan: Scan, window: Duration) -> Bool {
  (@deliveries.get(number) is some(own) and own.has_tenant_or_time_of(scan, window))
    or (@masters.get(number) is some(boxes)
      and boxes.any(box => box.has_tenant_or_time_of(scan, window)))
}

fn Catalog.is_for_someone_else(self, number: Number, repeats: [read Scan]) -> Bool {
  if @deliveries.get(number) is some(own) { return names_only_others(repeats, own.tenant) }
  @masters[number].all(box => names_only_others(repeats, box.tenant))
}

fn names_only_others(repeats: [read Scan], tenant: Addressee) -> Bool {
  repeats.any(scan => scan.tenant.conflicts_with(tenant))
    and not repeats.any(scan => scan.tenant.agrees_with(tenant))
}

// The barcodes that have a pattern's fixed routing around a number that no carrier lists, and those
// numbers by themselves, each with what the patterns read. Carriers may share a pattern.
fn Catalog.unlisted_labels(self, log: [Scan], learned: [Pattern]) -> Map<Code, List<Number>> {
  var labels = Map<Code, List<Number>>(), bare = Map<Code, List<Number>>()
  for scan in log {
    numbers = learned.filter_map(pattern => {
      if pattern.is_distinctive() { pattern.unwrap(scan.barcode) } else { none }
    })

    if numbers.is_empty() or numbers.any(number => @carriers.has(number.code)) { continue }
    labels[scan.barcode] = numbers
    for number in numbers { bare[number.code] = numbers }
  }

  // One pattern's number may be another's whole label.
  for code, numbers in bare {
    edit readings = labels.get_or_insert(code, [])
    for number in numbers { readings.push_unique(number) }
  }

  labels
}

// Whether a listed number is only part of a label whose own number is one of `own`.
fn is_part_of_label(listed: Number, own: [Number]) -> Bool {
  listed.code.size <= max_part_bytes and own.any(number => listed.code.size <= number.code.size)
}

fn Catalog.occurrences(self, barcode: Str) -> List<Occurrence> {
  claim every hit in result {
    hit.barcode == barcode and @lists(hit.number) and hit.layout.locates(hit.number, barcode)
  }

  var found = List<Occurrence>()
  for length in @lengths {
    spare = barcode.size - length
    if spare < 0 or (spare > 0 and length < min_embedded_length) { continue }
    for before in 0..=spare {
      code = barcode[before..before + length]
      carriers = @carriers.get(code) else continue
      for carrier in carriers {
        layout = Layout { carrier, before, length, after: spare - before }
        found.push(Occurrence { barcode, number: Number { carrier, code }, layout })
      }
    }
  }

  found
}

// Leaves out a number that's only part of a longer one, and a master's number beside a box's own.
// Where the two are the same number, of different carriers, the label could be either.
fn Catalog.most_specific(self, found: [Occurrence]) -> List<Occurrence> {
  claim every hit in result { found.has(hit) }

  whole = found.filter(hit => is_whole(hit, found))
  own = whole.filter(hit => not @is_master(hit.number))
  if own.is_empty() or own.size == whole.size { return whole }
  whole.filter(hit => own.any(other => other.number.code == hit.number.code))
}

fn longest(found: [Occurrence]) -> List<Occurrence> {
  length = found.map(hit => hit.layout.length).max()
  found.filter(hit => hit.layout.length == length)
}

fn is_whole(hit: Occurrence, found: [Occurrence]) -> Bool {
  not found.any(other => is_inside(hit.layout, other.layout))
}

fn is_inside(inner: Layout, outer: Layout) -> Bool {
  inner.length < outer.length and inner.before >= outer.before and inner.after >= outer.after
}

fn numbers_in(found: [Occurrence]) -> List<Number> {
  claim every number in result {
    any hit in found { hit.number == number }
  }

  Set.of(found.map(hit => hit.number)).keys()
}
