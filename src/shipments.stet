// Shipments of several boxes under one master number.
import ./catalog { Catalog }
import ./findings { Finding }
import ./manifests { Number, Parcel }
import ./trails { Subject, Trail }

// `boxes` are the ones that a manifest lists, and `label` has the scans of the master label.
pub data Shipment { master: Number, boxes: List<Finding>, label: Trail? }

// An unconfirmed shipment has a match for every box, but some are tentative.
pub type Status = complete | unconfirmed | incomplete

// The first box often lends its number to the master, and its own row needn't say so.
fn master_of(parcel: Parcel, catalog: Catalog) -> Number? {
  if parcel.master is some(master) { return master.number }
  if catalog.is_master(parcel.number) { parcel.number } else { none }
}

// A box names its master, unless it's the one that lent the master its number.
pub spec fn is_box_of(parcel: Parcel, master: Number) -> Bool {
  if parcel.master is some(named) { named.number == master } else { parcel.number == master }
}

// Every master has just one shipment, which has all of its boxes and nothing else.
pub spec fn groups(all: [Shipment], found: [Finding]) -> Bool {
  all.all_distinct(shipment => shipment.master)
    and (every finding in found {
      if finding.parcel.master is some(master) {
        any shipment in all { shipment.master == master.number }
      }
    })
    and every shipment in all {
      shipment.boxes == found.filter(finding => is_box_of(finding.parcel, shipment.master))
    }
}

pub fn collect(
  found: [Finding],
  gathered: Map<Subject, Trail>,
  catalog: Catalog,
) -> List<Shipment> {
  proved require every finding in found {
    if finding.parcel.master is some(master) { catalog.is_master(master.number) }
  }

  claim groups(result, found)
  claim every shipment in result { shipment.label == gathered.get(:listed(shipment.master)) }

  by_master = found.group_by(finding => master_of(finding.parcel, catalog))
  prove every key, boxes in by_master {
    if key is some(master) {
      boxes == found.filter(finding => is_box_of(finding.parcel, master))
    }
  } by {
    if key is some(master) {
      filter_same(
        found,
        finding => master_of(finding.parcel, catalog) == key,
        finding => is_box_of(finding.parcel, master),
      )
    }
  }

  by_master.filter_map((key, boxes) => {
    master = try key
    Shipment { master, boxes, label: gathered.get(:listed(master)) }
  })
}

// If the rows disagree, the largest count is the safe one.
pub fn Shipment.box_count(self) -> Int {
  var count: Int = @boxes.size
  for box in @boxes {
    if box.parcel.master?.boxes is some(declared) { count = max(count, declared) }
  }

  count
}

pub fn Shipment.status(self) -> Status {
  // It's complete just when every box was received by its own number, and no row speaks of more.
  claim (result is :complete) == every box in @boxes {
    box.outcome is :received(_) and (box.parcel.master?.boxes else 1) <= @boxes.size
  }

  claim (result is :incomplete) == any box in @boxes {
    box.outcome is :missing or (box.parcel.master?.boxes else 1) > @boxes.size
  }

  if @box_count() > @boxes.size or @boxes.any(box => box.outcome is :missing) { return :incomplete }
  if @boxes.all(box => box.outcome is :received(_)) { :complete } else { :unconfirmed }
}
