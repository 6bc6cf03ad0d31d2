// An index of the numbers on the manifests, with whom each is for and when it came.
import ./addressees { Addressee }
import ./cells { Code }
import ./manifests { Number, Parcel }
import ./patterns { Layout, Occurrence }
import ./scans { Scan }
import ./windows { is_in_window }

// A shorter number turns up inside long barcodes by chance, so it has to be the whole barcode.
// It's in bytes of a code, where a letter outside ASCII takes six or more.
const min_embedded_bytes = 6

// Every number on the manifests, whether it's a parcel's or a master's.
pub type Catalog {
  carriers: Map<Code, List<Text>> = Map(),
  lengths: List<Size> = [],
  masters: Map<Number, Set<Delivery>> = Map(),  // With their boxes' deliveries.
  masters_by_box: Map<Number, Number> = Map(),
  pub readonly deliveries: Map<Number, Delivery> = Map(),
}

// Who a parcel is for, and when its cart came.
pub data Delivery { tenant: Addressee, arrived: Moment }

// Whether there's a reason to expect this scan, whatever its barcode holds.
pub fn Delivery.explains(self, scan: Scan, window: Duration) -> Bool {
  not scan.tenant.conflicts_with(@tenant) and @has_tenant_or_time_of(scan, window)
}

fn Delivery.has_tenant_or_time_of(self, scan: Scan, window: Duration) -> Bool {
  scan.tenant.agrees_with(@tenant) or is_in_window(scan.time.at, @arrived, window)
}

pub fn Catalog.new(parcels: [Parcel]) -> Catalog {
  claim every parcel in parcels {
    if parcel.master is some(master) { result.is_master(master.number) }
  }

  claim every number: Number {
    if result.lists(number) { is_listed(number, parcels) }
  }

  claim result.is_drawn_from(parcels)

  var catalog = Catalog {}
  for parcel in parcels {
    delivery = Delivery { tenant: parcel.tenant, arrived: parcel.cart.arrived.at }
    if parcel.master is some(master) {
      catalog.add(master.number)
      catalog.masters.get_or_insert(master.number, Set()).add(delivery)
      catalog.masters_by_box[parcel.number] = master.number
    }

    catalog.add(parcel.number)
    catalog.deliveries[parcel.number] = delivery
  }

  catalog
}

// Each delivery is that of a listed parcel with this number, or with this master.
pub spec fn Catalog.is_drawn_from(self, parcels: [Parcel]) -> Bool {
  (every number, own in @deliveries {
    any parcel in parcels { parcel.number == number and own.is_of(parcel) }
  })
    and every number, boxes in @masters {
      every box in boxes {
        any parcel in parcels { parcel.master?.number == number and box.is_of(parcel) }
      }
    }
}

spec fn Delivery.is_of(self, parcel: Parcel) -> Bool {
  parcel.tenant == @tenant and parcel.cart.arrived.at == @arrived
}

// The number is a parcel's own, or its master's.
pub spec fn is_listed(number: Number, parcels: [Parcel]) -> Bool {
  any parcel in parcels { parcel.number == number or parcel.master?.number == number }
}

pub spec fn Catalog.lists(self, number: Number) -> Bool {
  @carriers.get(number.code) is some(carriers) and carriers.has(number.carrier)
}

fn Catalog.add(edit self, number: Number) {
  claim every other: Number {
    if @lists(other) { other == number or (old self).lists(other) }
  }

  @carriers.get_or_insert(number.code, []).push_unique(number.carrier)
  @lengths.push_unique(number.code.size)
}

pub fn Catalog.is_master(self, number: Number) -> Bool { @masters.has(number) }

pub fn Catalog.master_of(self, box: Number) -> read Number? { @masters_by_box.get(box) }

// Whether any carrier lists this number.
pub fn Catalog.has_code(self, code: Code) -> Bool { @carriers.has(code) }

// Finds every listed number in the barcode, wherever it is.
pub fn Catalog.occurrences(self, barcode: Str) -> List<Occurrence> {
  claim every hit in result {
    hit.barcode == barcode and @lists(hit.number) and hit.layout.locates(hit.number, barcode)
  }

  var found = List<Occurrence>()
  for length in @lengths {
    spare = barcode.size - length
    if spare < 0 or (spare > 0 and length < min_embedded_bytes) { continue }
    for before in 0..=spare {
      code = barcode[before..before + length]
      carriers = @carriers.get(code) else continue
      for carrier in carriers {
        layout = Layout { carrier, before, length, after: spare - before }
        found.push(Occurrence { barcode, number: Number { carrier, code }, layout })
      }
    }
  }

  found
}

// The scan has the tenant or the time of this number's parcel, or of any box with it as master.
pub fn Catalog.expects(self, number: Number, scan: Scan, window: Duration) -> Bool {
  (@deliveries.get(number) is some(own) and own.has_tenant_or_time_of(scan, window))
    or (@masters.get(number) is some(boxes)
      and boxes.any(box => box.has_tenant_or_time_of(scan, window)))
}

// Whether these scans of one barcode name some tenant, but never this number's.
pub fn Catalog.is_for_someone_else(self, number: Number, repeats: [read Scan]) -> Bool {
  if @deliveries.get(number) is some(own) { return names_only_others(repeats, own.tenant) }
  @masters[number].all(box => names_only_others(repeats, box.tenant))
}

fn names_only_others(repeats: [read Scan], tenant: Addressee) -> Bool {
  repeats.any(scan => scan.tenant.conflicts_with(tenant))
    and not repeats.any(scan => scan.tenant.agrees_with(tenant))
}
