// Barcodes that hold both a box's own number and its master's.
import ./reconcile { Reconciliation }
import ./samples { Tenant, cart, reconciled }

// M stands for the master's number, and # for a digit that differs between shipments.
table Shape   | box: Str     | label: Str {
  suffixed    | "M01"        | "99M01"
  prefixed    | "01M"        | "9901M7"
  bare        | "M01"        | "M01"
  after       | "BOX00#"     | "99MBOX00#"
  before      | "BOX00#"     | "BOX00#M"
  long_beside | "BOX000000#" | "99M77BOX000000#"
}

table Master | number: Str {
  short      | "55000#"
  long       | "55000000000#"
}

table When | written: Str {
  on_time  | "09:20"
  late     | "2027-06-01 09:20"
}

data Capture { when: When, tenant: Tenant }
type Captures = List<Capture> where 1 <= it.size <= 2

fn Master.fill(self, form: Str, digit: Int = 9) -> Text {
  form.replace("M", @number).replace("#", "{digit}")
}

// Each teacher is a single parcel, whose number is where the label has the master's.
fn play(
  carts: Str,
  master: Master,
  label: Str,
  captures: [Capture],
  teachers: Size,
) -> Reconciliation {
  var listings = copy carts, rows = List<Text>()
  for digit in 0..teachers {
    listings += cart("2", "09:05", [master.fill("M", digit)])
    rows.push("09:10,{master.fill(label, digit)}")
  }

  rows += captures.map(one => "{one.when.written},{master.fill(label)},{one.tenant.written}")
  reconciled(listings, rows)
}

fn verdict(result: Reconciliation) -> (Bool, Bool, Int) {
  outcome = result.findings[0].outcome
  (outcome is :received(_), outcome is :missing, result.unlisted.size)
}

test "a scan of a box's own number is never its master's label, whatever pattern is learned" (
  shape: Shape,
  master: Master,
  is_lent: Bool,  // Another box has the master's number.
  captures: Captures,
) {
  var carts = cart("1", "09:00", [master.fill("{shape.box},Bo,M")])
  if is_lent { carts += cart("1", "09:00", [master.fill("M,Bo")]) }

  (before, after) =
    (play(carts, master, shape.label, captures, 2), play(carts, master, shape.label, captures, 3))
  expect before.patterns.size == 0 and after.patterns.size == 1
  expect after.shipments[0].label is none
  expect verdict(after) == verdict(before)
}

test "a master's label stays its own, if a box's number is only part of it or another's is beside it" {
  (box, other) = (each("BOX001", "000000009"), each("UNSEEN", "100019,Bo", "100019,Bo,OTHER1"))
  carts = cart("1", "09:00", [Master.long.fill("{box},Bo,M"), other])
  result = play(carts, :long, "420100019M", [Capture { when: :on_time, tenant: :bo }], 3)
  expect result.shipments[0].label is not none
  expect result.findings[0].outcome is :missing
}
