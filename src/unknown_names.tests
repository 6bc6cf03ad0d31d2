import ./report
import ./samples { cart, listed, reconcile_with, scanned }

// Runs with a directory of these rows, and returns the lines under the report's last title.
fn unknown_in(rows: Str, carts: Str, scan_rows: [Text]) -> List<Text> {
  text = report.render(reconcile_with(rows, listed(carts), scanned(scan_rows)), true)
  (_, some(section)) = text.cut_text("\nNAMES NOT IN THE DIRECTORY ") else return []
  section.lines()[1..].map(line => Text(line.trim()))
}

test "a name is counted, and spelled, only from the days when no tenant had it" {
  carts = cart("1", "09:00", ["A,12B"]) + cart("1", "2027-01-05 09:00", ["B,12-b", "C,Ann", "D,?"])
  log: List<Text> = [
    "23:59,A,12B",
    "2027-01-05 00:00,B,12B",
    "2027-01-05 09:10,C,ann",
    "2027-01-05 09:11,D",
  ]
  expect unknown_in("Ann,12B,,2027-01-04", carts, log) == ["12-b: 1 parcel, 1 scan"]
  expect unknown_in("Ann,12B,,", carts, log).is_empty()
}

test "a name is spelled as on its earliest parcel, or else its earliest scan" {
  carts = cart("2", "11:00", ["A,ZED"]) + cart("1", "10:00", ["B,Zed", "C,zed"])
  expect unknown_in("", carts, ["12:00,X,IDA", "08:00,A,z-ed", "09:00,Y,Ida"])
    == ["Zed: 3 parcels, 1 scan", "Ida: 0 parcels, 2 scans"]
}

test "equal totals go by the spelling as it's compared, with digits first" {
  carts = cart("1", "09:00", ["A,Zed", "B,émile", "C,#9", "D,A Z", "E,Ab", "F,10", "G,Yo"])
  names = unknown_in("", carts, ["09:10,G,Yo", "09:11,X,bo"]).map(line => Text(line.cut(':').0))
  expect names == ["Yo", "10", "#9", "Ab", "A Z", "bo", "émile", "Zed"]
}

test "a parcel that's listed twice counts once" {
  carts = cart("1", "09:00", ["A,Zed"]) + cart("2", "10:00", ["A,ZED"])
  expect unknown_in("", carts, []) == ["ZED: 1 parcel, 0 scans"]
}
