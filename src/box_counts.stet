// How many boxes the manifests say that each shipment has, by a count or by equal rows.
import ./manifests { BoxCount, Master, NamedMaster, Number, Row }

pub type BoxCounts {
  largest: Map<Number, BoxCount> = Map(),  // By each master's number.
  from_equal_rows: Set<Number> = Set(),
}

pub fn BoxCounts.new() -> BoxCounts { BoxCounts {} }

pub fn BoxCounts.add(edit self, master: NamedMaster) {
  count = master.boxes else return
  @largest[master.number] = max(count, @largest.get(master.number) else count)
}

pub fn BoxCounts.add_equal_rows(edit self, master: NamedMaster) {
  @add(master)
  @from_equal_rows.add(master.number)
}

pub fn BoxCounts.master(self, number: Number) -> Master {
  Master { number, boxes: @largest.get(number), has_equal_rows: @from_equal_rows.has(number) }
}

pub spec fn BoxCounts.count_of(self, master: Number) -> BoxCount? { @largest.get(master) }

spec fn BoxCounts.has_at_least(self, master: Number, count: Int) -> Bool {
  @count_of(master) is some(kept) and kept >= count
}

// If the row gives a count, its shipment has at least that many boxes.
pub spec fn BoxCounts.covers(self, row: Row) -> Bool {
  if row.master is some(master) and master.boxes is some(count) {
    @has_at_least(master.number, count)
  }
}

pub spec fn BoxCounts.keeps_all_of(self, earlier: BoxCounts) -> Bool {
  every master, count in earlier.largest { @has_at_least(master, count) }
}

// Some carriers list every box under the shipment's one number, and give no count. This finds such
// rows in one manifest, where they have the same number, arrival time and cart.
pub type EqualRows { groups: Map<(Number, Moment, Text), Group> = Map() }

data Group { first_position: Int, count: Int = 0, names_another_master: Bool = false }

pub fn EqualRows.new() -> EqualRows { EqualRows {} }

pub fn EqualRows.add(edit self, row: Row) {
  key = (row.number, row.cart.arrived.at, row.cart.name.key)
  edit group = @groups.get_or_insert(key, Group { first_position: row.position })
  group.count += 1
  if row.master is some(master) and master.number != row.number {
    group.names_another_master = true
  }
}

// Returns the master that the first of each set of equal rows would have named, had it given a
// count.
pub fn EqualRows.masters(self) -> List<NamedMaster> {
  @groups.filter_map(((number, named_at, _), group) => {
    if group.count < 2 or group.names_another_master { return none }
    NamedMaster { number, boxes: group.count, named_at, position: group.first_position }
  })
}
