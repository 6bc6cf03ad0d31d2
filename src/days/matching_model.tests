// A plain model of matching by number, from the rules in README.md and NOTES.md.
import /src/findings { Outcome }
import /src/samples { Tenant }
import ./generator { Carrier, Item, barcode, master, tracking }

pub data Model {
  parcels: Map<(Carrier, Text), Item> = Map(),
  masters: Map<(Carrier, Text), List<Item>> = Map(),
  scans_by_barcode: Map<Text, List<ModelScan>> = Map(),
}

pub data ModelScan { tenant: Tenant, minute: Int }

pub fn Model.new(day: [Item]) -> Model {
  var model = Model {}
  for id, item in day {
    if not item.is_unlisted { model.parcels[(item.carrier, tracking(day, id))] = item }
    if names_master(day, id) {
      model.masters.get_or_insert((item.carrier, master(day, item.carrier)), []).push(item)
    }

    for capture in item.captures {
      tenant = capture.mistyped_tenant else item.tenant
      scan = ModelScan { tenant, minute: capture.hour * 60 + id }
      model.scans_by_barcode.get_or_insert(barcode(day, id, capture.label), []).push(scan)
    }
  }

  model
}

// A row that's its own master makes no shipment.
fn names_master(day: [Item], id: Int) -> Bool {
  not day[id].is_unlisted and day[id].is_box and tracking(day, id) != master(day, day[id].carrier)
}

fn Model.carriers_of(self, number: Text) -> List<Carrier> {
  Carrier.all.filter(carrier => @parcels.has((carrier, number)) or @masters.has((carrier, number)))
}

fn Model.knows(self, carrier: Carrier, routing: Str) -> Bool {
  3 <= @parcels.count(((owner, number), item) => {
    scans = @scans_by_barcode.get("{routing}{number}") else return false
    owner == carrier
      and item.may_own(scans)
      and scans.any(scan => item.expects(scan))
      and not @masters.has((owner, number))
      and @carriers_of(number).size == 1
  })
}

fn Item.may_own(self, scans: [ModelScan]) -> Bool {
  named = scans.map(scan => scan.tenant)
  @tenant is :unnamed or named.has(@tenant) or named.all(one => one is :unnamed)
}

fn Item.expects(self, scan: ModelScan) -> Bool {
  if @tenant is not :unnamed and scan.tenant is not :unnamed { return scan.tenant == @tenant }
  0 <= @minutes_until(scan) <= 120
}

fn Item.minutes_until(self, scan: ModelScan) -> Int {
  scan.minute - 60 * max(@arrived, @relisting?.arrived else @arrived)
}

// Every number here is short, so it needs the tenant or the window of its parcel or one of its
// boxes.
fn Model.is_expected(self, item: Item, number: Text, scans: [ModelScan]) -> Bool {
  owners = [item] + (@masters.get((item.carrier, number)) else [])
  owners.any(owner => scans.any(scan => {
    (scan.tenant is not :unnamed and scan.tenant == owner.tenant)
      or 0 <= owner.minutes_until(scan) <= 120
  }))
}

pub type Verdict = received | unsupported_pattern | master_label | scanned_too_early | no_match

// A barcode's routing may be the other carrier's, if it's on an unlisted parcel with this number.
pub fn Model.verdict(self, item: Item, number: Text) -> Verdict {
  carriers = @carriers_of(number)
  var certain = List<ModelScan>(), likely = List<ModelScan>()
  if carriers.size == 1 and @scans_by_barcode.get(number) is some(scans) { certain += scans }
  for wrapper in Carrier.all {
    scans = @scans_by_barcode.get("{wrapper.routing}{number}") else continue
    if carriers.size == 1 and item.may_own(scans) and @is_expected(item, number, scans) {
      likely += scans
    }

    if carriers.filter(carrier => @knows(carrier, wrapper.routing)) == [item.carrier] {
      certain += scans
    }
  }

  if certain.is_empty() and likely.is_empty() { return :no_match }
  certain.retain(scan => item.minutes_until(scan) >= -60)
  likely.retain(scan => item.minutes_until(scan) >= -60)
  if certain.is_empty() and likely.is_empty() { return :scanned_too_early }
  if @masters.has((item.carrier, number)) { return :master_label }
  if certain.is_empty() { :unsupported_pattern } else { :received }
}

pub table verdict_of(outcome: Outcome) -> Verdict {
  :received(_)                                    => :received
  :tentative(_, :unsupported_pattern)             => :unsupported_pattern
  :tentative(_, :master_label)                    => :master_label
  :tentative(_, :scanned_too_early)               => :scanned_too_early
  :tentative(_, :circumstances(_, _)) or :missing => :no_match
}
