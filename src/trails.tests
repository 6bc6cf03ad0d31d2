import ./report
import ./samples { cart, reconciled, sighted }

// The positions of the scans in each trail.
fn groups(rows: [Text]) -> List<List<Int>> {
  sightings = sighted(cart("1", "09:00", ["AAAAA1", "BBBBB2", "CCCCC3"]), rows)
  gather(sightings, 24h).map((_, trail) => trail.sightings.map(seen => seen.position))
}

test "a parcel's bare and wrapped scans are one trail, even if it's unlisted" {
  expect groups([
    "09:10,ZZZZZ9",
    "09:11,420AAAAA1",
    "09:12,420BBBBB2",
    "09:13,420CCCCC3",
    "09:14,420ZZZZZ9,Zed",
    "09:15,AAAAA1",
    "09:16,96AAAAA1",
  ]) == [[0, 4], [1, 5, 6], [2], [3]]
}

test "another label is one parcel for each tenant, and a scan with no tenant is a repeat" {
  expect groups(["09:10,UPC", "09:11,UPC,Ann", "09:12,UPC,Bo", "09:13,UPC", "09:14,UPC,ANN"])
    == [[0, 1, 4], [2, 3]]
}

test "days later, another label is still a repeat, unless several tenants' parcels have it" {
  expect groups(["09:10,UPC,Ann", "2027-01-09 09:10,UPC,Ann"]) == [[0, 1]]
  expect groups(["09:10,ZIP,Ann", "09:11,ZIP,Bo", "2027-01-09 09:10,ZIP,Ann"]) == [[0], [1], [2]]
}

test "scans with no barcode aren't repeats of each other" {
  expect groups(["09:10,,Ann", "09:11,,Ann"]) == [[0], [1]]
}

test "a shared label is a repeat up to the very end of the window" {
  expect groups(["09:10,ZIP,Ann", "09:11,ZIP,Bo", "2027-01-05 09:10,ZIP,Ann"]) == [[0, 2], [1]]
  expect groups(["09:10,ZIP,Ann", "09:11,ZIP,Bo", "2027-01-05 09:10:01,ZIP,Ann"]) == [[0], [1], [2]]
}

type Carrier = usps | dhl | ups
type Serial = Int where 8 <= it <= 9

table Wrapping | routing: Str {
  dock         | "420"
  desk         | "C1420"
  locker       | "9622001"
}

data Lesson { carrier: Carrier, wrapping: Wrapping }
data Stray { wrapping: Wrapping, serial: Serial }
type Strays = List<Stray> where it.size <= 6

fn Stray.is_read_like(self, other: Stray, lessons: [Lesson]) -> Bool {
  @serial == other.serial and Carrier.all.any(carrier => {
    lessons.has(Lesson { carrier, wrapping: @wrapping })
      and lessons.has(Lesson { carrier, wrapping: other.wrapping })
  })
}

// The positions of the scans that a chain of like readings joins to this one.
fn chain_from(start: Int, strays: [Stray], lessons: [Lesson]) -> List<Int> {
  var chain: List<Int> = [start]
  for _ in strays {
    for at, stray in strays {
      is_joined =
        chain.any(known => strays[known] == stray or strays[known].is_read_like(stray, lessons))
      if is_joined { chain.push_unique(at) }
    }
  }

  chain.sorted()
}

test "scans are one unlisted parcel just when some carrier's patterns read them alike, or a chain does" (
  lessons: List<Lesson>,
  strays: Strays,
) {
  var carts = "", rows = strays.map(stray => "09:10,{stray.wrapping.routing}55555{stray.serial}")
  for lesson in lessons {
    for digit in 0..3 {
      number = "AAAA{Int(lesson.carrier)}{digit}"
      carts += cart("{rows.size}", "09:00", [number], lesson.carrier.name)
      rows.push("09:20,{lesson.wrapping.routing}{number}")
    }
  }

  result = reconciled(carts, rows)
  parcels = Set.of(List.filled_by(strays.size, at => chain_from(at, strays, lessons))).keys()
  expect result.unlisted.map(left => left.trail.sightings.map(seen => seen.position)) == parcels

  // Each is worded from its first barcode.
  text = report.render(result, false)
  for carrier in Carrier.all {
    expect text.count("By the {carrier.name.upper_ascii()} pattern")
      == parcels.count(scans => lessons.has(Lesson {
        carrier,
        wrapping: strays[scans[0]].wrapping,
      }))
  }
}

test "a barcode that's one pattern's label and another's bare number joins both, in any order" {
  carts = cart("1", "09:00", ["100001", "100002", "100003"])
    + cart("2", "09:00", ["AAAAAAAA1", "AAAAAAAA2", "AAAAAAAA3"], "DHL")
  var rows = List<Text>()
  for digit in 1..=3 {
    rows += ["09:05,42010000{digit}", "09:05,9610000{digit}", "09:05,C1AAAAAAAA{digit}"]
  }

  labels: List<Text> = ["420100009", "96100009", "C1420100009"]
  first = each(0..3)
  rows += (labels[first..] + labels[..first]).map(label => "09:10,{label}")
  unlisted = reconciled(carts, rows).unlisted
  expect unlisted.map(left => left.trail.sightings.size) == [3]
}

test "a bare number joins the last label that it was read in, and never two carriers' parcels" {
  carts = cart("1", "09:00", ["100001", "100002", "100003"])
    + cart("2", "09:00", ["200001", "200002", "200003"], "DHL")
  var rows: List<Text> = ["09:10,100009", "09:11,420100009", "09:12,96100009"]
  for digit in 1..=3 { rows += ["09:20,42010000{digit}", "09:20,9620000{digit}"] }
  unlisted = reconciled(carts, rows).unlisted
  expect unlisted.map(left => left.trail.sightings.map(seen => seen.position)) == [[0, 2], [1]]
}
