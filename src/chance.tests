// Short numbers, such as a courier's, that turn up by chance in other barcodes.
import ./reconcile
import ./report
import ./samples { Tenant, cart, reconciled }

const routing = "42010001"

const numbers: List<Text> = [
  "9400111899223100441017", "9400111899223100528324", "9400111899223100776548",
]

// Some six to nine characters of a barcode.
data Piece { start: u8, length: ShortLength }
type ShortLength = Int where 6 <= it <= 9

fn Piece.cut_from(self, barcode: Str) -> Text {
  at = Int(@start) % (barcode.size - @length + 1)
  barcode[at..at + @length]
}

fn teaching_scans() -> List<Text> { numbers.map(number => "09:10,{routing}{number}") }

test "well-scanned parcels are received, and no others, whichever short numbers are in their barcodes" (
  pieces: List<Piece>,
) {
  short = pieces.map(piece => piece.cut_from(routing + numbers[0]))
  carts = cart("1", "09:00", numbers) + cart("2", "09:05", short, "Bike")
  received =
    reconciled(carts, teaching_scans()).findings.filter(finding => finding.outcome is :received(_))
  expect received.map(finding => finding.parcel.written) == numbers
}

type Role = parcel | master

// A short number that's listed for Ann.
data Bystander { piece: Piece, role: Role, is_scanned: Bool }

test "a pattern's label with an unlisted number is one unlisted parcel, whatever else is listed" (
  bystander: Bystander?,
  is_pattern_shared: Bool,
  is_rescanned_bare: Bool,
  tenant: Tenant,
) {
  stranger = "9405536207565275376438"
  var carts = cart("1", "09:00", numbers) + cart("1", "09:00", ["LOST,Ann"])
  var rows = teaching_scans()
  if is_pattern_shared {
    others = numbers.map(number => "92612{number[5..]}")
    carts += cart("2", "09:00", others, "UPS")
    rows += others.map(number => "09:05,{routing}{number}")
  }

  if bystander is some(other) {
    short = other.piece.cut_from(routing + stranger)
    row = if other.role is :master { "BOX,Ann,{short}" } else { "{short},Ann" }
    carts += cart("3", "09:00", [row], "Bike")
    if other.is_scanned { rows.push("09:15,{short}") }
  }

  var labels: List<Text> = [routing + stranger]
  if is_rescanned_bare { labels.push(stranger) }
  rows += labels.map(label => "09:20,{label},{tenant.written}")
  unlisted = reconciled(carts, rows).unlisted
  expect unlisted.map(left => left.trail.sightings.map(seen => seen.scan.barcode)) == [labels]
}

test "a barcode in no pattern is unlisted just when the number in it is only other tenants'" (
  role: Role,
  owner: Tenant,
  second_owner: Tenant,
  tenant: Tenant,
) {
  rows: List<Text> = match role {
    :parcel => ["123456,{owner.written}"]
    :master => ["BOX1,{owner.written},123456", "BOX2,{second_owner.written},123456"]
  }

  is_strangers = tenant is not :unnamed
    and [owner, second_owner][..rows.size].all(one => one is not :unnamed and one != tenant)
  result = reconciled(cart("1", "09:00", rows), ["09:30,99912345699,{tenant.written}"])
  expect result.unlisted.size == Int(is_strangers)
}

// A parcel that's listed in January or in June, and scans around the edges of those windows.
table Month | arrived: Str {
  january   | "2027-01-04 09:00"
  june      | "2027-06-01 09:00"
}

table When     | written: Str          | window: Month? {
  just_before  | "2027-01-04 08:59:59" | none
  on_arrival   | "2027-01-04 09:00:00" | :january
  at_the_end   | "2027-01-05 09:00:00" | :january
  just_after   | "2027-01-05 09:00:01" | none
  in_june      | "2027-06-01 09:30"    | :june
  months_later | "2027-12-01 09:30"    | none
}

table Listed | number: Str  | is_short: Bool {
  six        | "123456"     | true
  nine       | "123456789"  | true
  accented   | "É23456789"  | true
  ten        | "1234567890" | false
}

data Owner { tenant: Tenant, month: Month }
data Capture { when: When, tenant: Tenant }
type Owners = List<Owner> where it.size <= 2
type Captures = List<Capture> where 1 <= it.size <= 3

test "a short number in no pattern takes a barcode just when a scan has its tenant or its window" (
  kind: Listed,
  parcel: Owner?,
  boxes: Owners,
  captures: Captures,
  is_also_scanned_bare: Bool,
) {
  // The number may be a parcel's, a master's or both.
  var carts = "", owners = copy boxes
  for at, box in boxes {
    carts += cart("1", box.month.arrived, ["BOX{at},{box.tenant.written},{kind.number}"])
  }

  if parcel is some(own) {
    carts += cart("1", own.month.arrived, ["{kind.number},{own.tenant.written}"])
    owners.push(own)
  }

  barcode = "0{kind.number}0"
  var rows = captures.map(one => "{one.when.written},{barcode},{one.tenant.written}")
  if is_also_scanned_bare { rows.push("09:30,{kind.number}") }
  unlisted =
    reconciled(carts, rows).unlisted.filter(left => left.trail.first_scan().written == barcode)

  named = captures.map(one => one.tenant).filter(tenant => tenant is not :unnamed)
  tenants: List<Tenant> = if parcel is some(own) {
    [own.tenant]
  } else {
    boxes.map(box => box.tenant)
  }

  may_be_theirs = tenants.any(tenant => tenant is :unnamed or named.is_empty() or named.has(tenant))
  is_expected = owners.any(owner => {
    named.has(owner.tenant) or captures.any(one => one.when.window == owner.month)
  })

  is_taken = may_be_theirs and (is_expected or not kind.is_short)
  expect unlisted.sum(left => left.trail.sightings.size) == if is_taken { 0 } else { captures.size }
  if owners.is_empty() { return }
  for left in unlisted {
    reading = left.trail.first_reading()
    expect if kind.is_short { reading is :chance(_) } else { reading is :for_others(_) }
  }
}

type ManyCaptures = List<Capture> where it.size <= 6

// Cy's courier parcel of December never came. Nor did Ann's and Bo's, which the label mustn't hide.
test "a label with an unmatched short number is as many parcels as any wrong label, and never paired" (
  kind: Listed,
  role: Role,
  captures: ManyCaptures,
) {
  barcode = "0{kind.number}0"
  rows = captures.map(one => "{one.when.written},{barcode},{one.tenant.written}")
  own = if role is :master { "BOX,Cy,{kind.number}" } else { "{kind.number},Cy" }
  carts = cart("1", "2026-12-01 09:00", [own], "Bike") + cart("2", "09:00", ["A,Ann", "B,Bo"])
  result = reconciled(carts, rows)
  if not kind.is_short {
    expect result.unlisted.size <= 1
    return
  }

  expect scans_of_unlisted(result) == scans_of_unlisted(reconciled("", rows))
  expect result.findings.all(finding => finding.outcome is :missing)
  expect report.render(result, false).count("could be read as BIKE") == result.unlisted.size
}

fn scans_of_unlisted(result: reconcile.Reconciliation) -> List<List<Int>> {
  result.unlisted.map(left => left.trail.sightings.map(seen => seen.position))
}
