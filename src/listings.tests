import ./directory
import ./reconcile
import ./report
import ./samples { listed, listing_of, scanned }
import ./sheet { InvalidRow }

test "parcels are in order of their carts, and then of their rows" {
  parcels = listed("""
    UPS,2,2027-01-04 11:00,C,,,
    UPS,1,2027-01-04 09:00,B,,,
    UPS,1,2027-01-04 09:00,A,,,
    """)
  expect parcels.map(parcel => parcel.written) == ["B", "A", "C"]
}

test "a parcel that's listed twice takes its place on the later cart" {
  parcels = listed("""
    UPS,1,2027-01-04 09:00,A,Ann,M,3
    UPS,2,2027-01-05 09:00,B,,,
    ups,2,2027-01-05 09:00,a,,,
    """)
  expect parcels.map(parcel => parcel.number.code) == ["B", "A"]
  expect parcels[1].cart.name.written == "2"
  expect parcels[1].tenant.name.written == "Ann" and parcels[1].master?.boxes == 3
}

test "two carriers may use one number, but two tenants may not" {
  expect listed("UPS,1,2027-01-04 09:00,A,Ann,,\nDHL,1,2027-01-04 09:00,A,Bo,,").size == 2
  expect listed("""
    UPS,1,2027-01-04 09:00,A,Ann,,
    UPS,1,2027-01-04 09:00,A,Bo,,
    """) fails Refusal { row: InvalidRow { line: 3, problem: "A is already listed for Ann" }, .. }
}

test "a box that's listed twice keeps its shipment's larger count, in either order" {
  (first, second) = each(("3", "2"), ("2", "3"), ("3", ""), ("", "3"))
  parcels = listed("""
    UPS,1,2027-01-04 09:00,A,,M,{first}
    UPS,2,2027-01-04 {each("08:00", "09:00", "10:00")},A,,M,{second}
    """)
  expect parcels.map(parcel => parcel.master?.boxes else 0) == [3]
}

test "a box that's listed under two masters goes with the later cart's" {
  parcels = listed("UPS,2,2027-01-05 09:00,A,,N,2\nUPS,1,2027-01-04 09:00,A,,M,3")
  expect parcels.size == 1
    and parcels[0].master?.number.code == "N"
    and parcels[0].master?.boxes == 2
}

type Letter = a | b
type Hour = Int where 10 <= it <= 13
type SmallCount = Int where 1 <= it <= 5
data Shipped { master: Letter, boxes: SmallCount? }
data BoxRow { tracking: Letter, hour: Hour, shipped: Shipped? }

fn BoxRow.master(self) -> Text? { @shipped.map(shipped => "M{Int(shipped.master)}") }

fn BoxRow.line(self) -> Text {
  boxes = if @shipped?.boxes is some(count) { "{count}" } else { "" }
  "UPS,1,2027-01-04 {@hour}:00,{@tracking.name},,{@master() else ""},{boxes}"
}

// Equal rows that name no master are the boxes of a shipment with their own number.
fn BoxRow.master_in(self, rows: [BoxRow]) -> Text? {
  equal = rows.filter(row => row.tracking == @tracking and row.hour == @hour)
  if equal.size > 1 and equal.all(row => row.shipped is none) { @tracking.name } else { @master() }
}

fn BoxRow.boxes_in(self, rows: [BoxRow]) -> Int {
  shipped = @shipped else return rows.count(row => row == self)
  shipped.boxes else 1
}

test "a box has the last master named for it, and a shipment the largest count that any row gives it" (
  rows: List<BoxRow>,
) {
  lines = rows.map(row => row.line())
  parcels = listed(lines.join("\n"))
  for parcel in parcels {
    named =
      rows.filter(row => row.tracking.name == parcel.written and row.master_in(rows) is not none)
    expect parcel.master?.number.code
      == named.min_by(row => -row.hour)?.master_in(rows)?.upper_ascii()
  }

  for shipment in reconcile.reconcile(parcels, []).shipments {
    named = rows.filter(row => row.master_in(rows)?.upper_ascii() == shipment.master.code)
    declared = named.map(row => row.boxes_in(rows)).max() else 1
    expect shipment.box_count() == max(shipment.boxes.size, declared)
  }
}

// Each cart differs from the first in just one way.
table Trip   | cells: Str {
  first      | "UPS,A,2027-01-04 09:00"
  other_name | "UPS,B,2027-01-04 09:00"
  later      | "UPS,A,2027-01-04 10:00"
  other_firm | "DHL,A,2027-01-04 09:00"
}

// With master and tracking drawn from the same letters, a row may be its own master.
data FileRow {
  trip: Trip,
  tracking: Letter,
  master: Letter?,
  boxes: SmallCount?,
  is_respelled: Bool,
}

type FileRows = List<FileRow> where it.size <= 12
type Files = List<FileRows> where it.size <= 3

// How many boxes the rows like this one stand for, apart from what their `boxes` say.
fn FileRow.boxes_in(self, file: [FileRow]) -> Int {
  equal = file.filter(row => row.trip == @trip and row.tracking == @tracking)
  if equal.all(row => (row.master else @tracking) == @tracking) { equal.size } else { 1 }
}

fn FileRow.line(self, least_boxes: Int) -> Text {
  boxes = if @boxes is none and least_boxes == 1 { "" } else { "{max(@boxes else 1, least_boxes)}" }
  line = "{@trip.cells},{@tracking.name},,{@master.map(letter => letter.name) else ""},{boxes}\n"
  if @is_respelled { line.upper_ascii().replace(":00,", ":00:00,") } else { line }
}

fn reconcile_files(files: [Text], rows: [Text]) -> reconcile.Reconciliation {
  reconcile.reconcile(listing_of(files).parcels(), scanned(rows))
}

test "equal rows are reported as if `boxes` gave their count, and no other rows add up" (
  files: Files,
) {
  as_sent = files.map(file => file.map(row => row.line(1)).join(""))

  // With each row in a file of its own, only `boxes` can give a count.
  counted = files.flat_map(file => file.map(row => row.line(row.boxes_in(file))))
  scans: List<Text> = ["11:00,a", "11:01,b"]
  log = scans[..each(0..=2)]
  expect report.render(reconcile_files(as_sent, log), true)
    == report.render(reconcile_files(counted, log), true)
}

test "no scan clears several boxes under one number, whatever else their manifest lists" (
  before: FileRows,
  between: FileRows,
  boxes: SmallCount,
) {
  box = "UPS,A,2027-01-04 09:00,N,,,\n"
  others = [before, between].map(rows => rows.map(row => row.line(1)).join(""))
  file = others[0] + box + others[1] + box.repeat(boxes)
  scans: List<Text> = ["09:30,N", "09:31,N"]
  result = reconcile_files([file], scans[..each(1, 2)])
  own = result.shipments.filter(shipment => shipment.master.code == "N")
  expect own.map(shipment => (shipment.status(), shipment.box_count()))
    == [(:incomplete, boxes + 1)]
}

test "equal rows keep their place among masters that are named at the same time" {
  (box, moved) = ("UPS,A,2027-01-04 09:00,N,,,\n", "UPS,B,2027-01-04 09:00,N,,M,\n")
  expect listed(box + moved + box)[0].master?.number.code == "N"
  expect listed(moved + box + box)[0].master?.number.code == "M"
}

// 12B is Ann's on the 1st, Ann and Bo's on the 2nd, and Bo's on the 3rd.
const moving = """
  tenant,name,from,until
  Ann,A. Lee,,
  Ann,12B,,2027-01-02
  Bo,12B,2027-01-02,2027-01-03
  """

table Given | written: Str {
  ann       | "Ann"
  initial   | "A. Lee"
  bo        | "Bo"
  unit      | "12B"
  stranger  | "Zed"
  blank     | ""
}

type Day = Int where 1 <= it <= 4
data NamedRow { given: Given, day: Day }
type NamedRows = List<NamedRow> where it.size <= 2

table tenants_on(given: Given, day: Day) -> Str {
  :ann or :initial | _ => "Ann"
  :bo              | _ => "Bo"
  :unit            | 1 => "Ann"
  :unit            | 2 => "Ann,Bo"
  :unit            | 3 => "Bo"
  _                | _ => ""
}

fn is_same_on(a: Given, b: Given, day: Day) -> Bool {
  a == b or (tenants_on(a, day) != "" and tenants_on(a, day) == tenants_on(b, day))
}

test "a number is accepted just when its names are the same tenant on its last cart's date" (
  first_file: NamedRows,
  second_file: NamedRows,
) {
  tenants = Directory([directory.parse(moving)])
  var listing = Listing(), named = List<(Given, Int, Int)>()
  for manifest, file in [first_file, second_file] {
    lines = file.map(row => "UPS,A,2027-01-0{row.day} 09:00,N,{row.given.written}\n")
    listing.add_manifest("carrier,cart,arrived,tracking,tenant\n{lines.join("")}")
    for at, row in file {
      if row.given is not :blank { named.push((row.given, manifest, at + 2)) }
    }
  }

  last_day = (first_file + second_file).map(row => row.day).max() else return
  refusal = listing.first_refusal(tenants, is_whole: true)
  if named.first_where(row => not is_same_on(row.0, named[0].0, last_day)) is some(odd) {
    expect refusal is some(found) and (found.manifest, found.row.line) == (odd.1, odd.2)
    return
  }

  expect refusal is none
  var parcels = listing.parcels()
  manifests.look_up_tenants(edit parcels, tenants)
  kept = parcels[0].tenant.tenants.map(all => all.value.map(one => tenants.tenant(one).written))
  expect (kept?.join(",") else "") == tenants_on(named.first()?.0 else :blank, last_day)
}
