// Tracking numbers that are listed again, days or months later.
import server/scenarios
import ./commands { mailroom }
import ./samples { Tenant }

// The clocks go forward in between, so the dates alone don't say how far apart these are.
table Arrival | written: Str                | seconds: Int {
  first       | "2027-03-01T09:00:00-05:00" | 0
  next_day    | "2027-03-02T09:00:00-05:00" | 86_400
  at_limit    | "2027-03-31T10:00:00-04:00" | 2_592_000
  past_limit  | "2027-03-31T10:00:01-04:00" | 2_592_001
  day_50      | "2027-04-20T10:00:00-04:00" | 4_320_000
  day_100     | "2027-06-09T10:00:00-04:00" | 8_640_000
}

type Carrier = bike | van
data Row { carrier: Carrier, arrival: Arrival, tenant: Tenant, is_box: Bool }
type Rows = List<Row> where it.size <= 3
type Files = List<Rows> where 1 <= it.size <= 3

fn Row.line(self) -> Text {
  master = if @is_box { "M" } else { "" }
  "{@carrier.name},1,{@arrival.written},N/A,{@tenant.written},{master}\n"
}

// The refusals that would be right: one for each row that's the earliest or latest of a reused
// number.
fn refusals(files: [Rows]) -> List<Text> {
  var found = List<Text>()
  for file, rows in files {
    for at, row in rows {
      times = files
        .flat_map(others => others.filter(other => other.carrier == row.carrier))
        .map(other => other.arrival.seconds)
        .sorted()
      (earliest, latest) = (times[0], times[times.size - 1])
      if latest - earliest > 720 * 3600 and [earliest, latest].has(row.arrival.seconds) {
        found.push(
          "mailroom: m{file + 1}.csv, line {at + 2}: N/A is listed on carts that came over 30 days apart\n"
        )
      }
    }
  }

  found
}

fn has_two_tenants(rows: [Row]) -> Bool {
  rows.any(a => a.tenant is :ann and rows.any(b => b.tenant is :bo and b.carrier == a.carrier))
}

test "a number is refused if its earliest and latest carts are over 30 days apart, whatever the tenants" (
  files: Files,
  has_directory: Bool,
) with scenarios {
  header = "carrier,cart,arrived,tracking,tenant,master\n"
  manifests = files.map(file => header + file.map(row => row.line()).join(""))
  directory: List<Text> = if has_directory { ["tenant\nAnn\nBo\n"] } else { [] }
  run = mailroom(manifests, ["scanned,barcode\n"], directory: directory)
  (rows, right) = (files.flat_map(file => file), refusals(files))
  if not right.is_empty() {
    expect run.exit_code == 2 and run.stdout == ""
    expect right.has(run.stderr)
  } else if has_two_tenants(rows) {
    expect run.exit_code == 2 and run.stderr.contains("N/A is already listed for")
  } else {
    expect run.stderr == "" and run.exit_code == if rows.is_empty() { 0 } else { 1 }
  }
}
