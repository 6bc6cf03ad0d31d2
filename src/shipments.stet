// Shipments of several boxes under one master number.
import ./barcodes { Catalog }
import ./findings { Finding }
import ./manifests { Number, Parcel }
import ./trails { Subject, Trail }

// `boxes` are the ones that a manifest lists, and `label` has the scans of the master label.
pub data Shipment { master: Number, boxes: List<Finding>, label: Trail? }

// An unconfirmed shipment has a match for every box, but some are tentative.
pub type Status = complete | unconfirmed | incomplete

// The first box often lends its number to the master, and its own row needn't say so.
fn master_of(parcel: Parcel, catalog: Catalog) -> Number? {
  if parcel.master is some(master) { return master.number }
  if catalog.is_master(parcel.number) { parcel.number } else { none }
}

pub fn collect(
  found: [Finding],
  gathered: Map<Subject, Trail>,
  catalog: Catalog,
) -> List<Shipment> {
  found.group_by(finding => master_of(finding.parcel, catalog)).filter_map((key, boxes) => {
    master = try key
    Shipment { master, boxes, label: gathered.get(:listed(master)) }
  })
}

// If the rows disagree, the largest count is the safe one.
pub fn Shipment.box_count(self) -> Int {
  var count: Int = @boxes.size
  for box in @boxes {
    if box.parcel.master?.boxes is some(declared) { count = max(count, declared) }
  }

  count
}

pub fn Shipment.status(self) -> Status {
  // It's complete just when every box was received by its own number, and no row speaks of more.
  claim (result is :complete) == every box in @boxes {
    box.outcome is :received(_) and (box.parcel.master?.boxes else 1) <= @boxes.size
  }

  if @box_count() > @boxes.size or @boxes.any(box => box.outcome is :missing) { return :incomplete }
  if @boxes.all(box => box.outcome is :received(_)) { :complete } else { :unconfirmed }
}
