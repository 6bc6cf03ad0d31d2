// These tests run the real main on a simulated machine.
import server/scenarios { CommandResult, run_command }
import ./commands { refused }

const manifest = "carrier,cart,arrived,tracking,tenant\nUPS,7,2027-01-04 09:00,1Z0001,Ann\n"

// Runs a test's commands where the file m lists one parcel, and the file s has these scans.
fn with_scans(rows: Str, scene: fn()) {
  log = "scanned,barcode,tenant,location\n{rows}"
  scenarios.run(main, autostart: false, files: [("m", manifest), ("s", log)], scene)
}

test "a clean day exits with 0, and --all shows where each parcel was last seen" with scenarios {
  with_scans("2027-01-04 11:00,1Z0001,,Shelf 3\n2027-01-04 09:10,1Z0001,Ann,Dock", () => {
    summary = "1 parcel signed for: 1 received, 0 tentative, 0 missing.\n"
    expect run_command("m -s s") == CommandResult { stdout: summary }
    expect run_command("m m -s s -s s") == CommandResult { stdout: summary }
    expect run_command("m -s s --all").stdout == """
      {summary}
      RECEIVED (1)
        UPS 1Z0001 for Ann
          Listed on cart 7 (UPS, 2027-01-04 09:00).
          Paired with barcode 1Z0001.
          Scanned 2 times: first 2027-01-04 09:10 at Dock, last 2027-01-04 11:00 at Shelf 3.

      """
  })
}

test "a missing parcel exits with 1, and names its cart" with scenarios {
  with_scans("", () => {
    run = run_command("m -s s")
    expect run.exit_code == 1
    expect run.stdout.contains(
      "MISSING (1)\n  UPS 1Z0001 for Ann\n    Should have come on cart 7 (UPS, 2027-01-04 09:00).\n"
    )
  })
}

test "an unlisted parcel exits with 1, and its label can't control the terminal" with scenarios {
  with_scans("2027-01-04 09:10,1Z0001,,\n2027-01-04 09:11,X\u{1b}[2J,\"B\no\",", () => {
    run = run_command("m -s s")
    expect run.exit_code == 1
    expect run.stdout.contains("UNLISTED (1)\n  barcode X\u{fffd}[2J for B\u{fffd}o\n")
  })
}

test "every manifest and every log is read" with scenarios {
  with_scans("2027-01-04 09:10,1Z0001,,", () => {
    scenarios.write_file("m2", "carrier,cart,arrived,tracking\nDHL,8,2027-01-04 09:00,JD0002\n")
    scenarios.write_file("s2", "scanned,barcode\n2027-01-04 09:05,JD0002\n")
    summary = "2 parcels signed for: 2 received, 0 tentative, 0 missing.\n"
    expect run_command("m m2 -s s -s s2") == CommandResult { stdout: summary }
    expect run_command(each("m m2 -s s", "m2 m -s s2", "m -s s2 -s s")).exit_code == 1
  })
}

test "a scan with no barcode that's in two logs stands for one parcel" with scenarios {
  with_scans("2027-01-04 09:10,,Ann,Dock", () => {
    scenarios.write_file("m", "{manifest}UPS,7,2027-01-04 09:00,1Z0002,Ann\n")
    expect run_command("m -s s -s s").stdout.lines()[0]
      == "2 parcels signed for: 0 received, 1 tentative, 1 missing."
  })
}

// Few enough choices that a log often has two equal rows of its own.
data LogRow { is_later: Bool, has_barcode: Bool, has_tenant: Bool, has_location: Bool }

fn LogRow.line(self) -> Text {
  barcode = if @has_barcode { "1Z0001" } else { "" }
  tenant = if @has_tenant { "Ann" } else { "" }
  location = if @has_location { "Dock" } else { "" }
  "2027-01-04 09:1{Int(@is_later)},{barcode},{tenant},{location}\n"
}

fn write_log(name: Str, rows: [LogRow]) {
  scenarios.write_file(
    name,
    "scanned,barcode,tenant,location\n" + rows.map(row => row.line()).join(""),
  )
}

test "an earlier export of a log changes nothing, whether it's named first or last" (
  earlier: List<LogRow>,
  since: List<LogRow>,
) with scenarios {
  with_scans("", () => {
    write_log("part", earlier)
    write_log("s", earlier + since)
    alone = run_command("m -a -s s")
    expect run_command("m -a -s part -s s") == alone
    expect run_command("m -a -s s -s part") == alone
  })
}

test "rows that differ in any cell are two scans, even in two logs" (a: LogRow, b: LogRow)
    with scenarios {
  with_scans(if a == b { a.line() } else { a.line() + b.line() }, () => {
    write_log("a", [a])
    write_log("b", [b])
    expect run_command("m -a -s a -s b") == run_command("m -a -s s")
  })
}

test "bad input exits with 2, and prints no report" with scenarios {
  with_scans("2027-01-04T09:10Z,1Z0001,,", () => {
    expect run_command("x -s s") == refused("\"x\": no such file or folder")
    expect run_command("s -s m") == refused("s, line 1: there is no column named carrier")
    expect run_command("m -s s") == refused(
      "2027-01-04T09:10Z can't be compared with 2027-01-04 09:00, which has no UTC offset"
    )
    expect run_command("m").exit_code == 2 and run_command("-s s").exit_code == 2
  })
}

test "a later manifest can settle a number's names, and a refusal names its own file"
    with scenarios {
  with_scans("", () => {
    header = "carrier,cart,arrived,tracking,tenant"
    scenarios.write_file("t", "tenant,name,from\nAnn,12B,2027-01-06\n")
    scenarios.write_file("m2", "{header}\nUPS,8,2027-01-05 09:00,1Z0001,12B\n")
    scenarios.write_file("m3", "{header}\nUPS,9,2027-01-06 09:00,1Z0001,\n")
    expect run_command("m m2 m -s s --tenants t")
      == refused("m2, line 2: 1Z0001 is already listed for Ann")
    expect run_command("m m2 m3 -s s --tenants t").stdout.contains("  UPS 1Z0001 for 12B (Ann)\n")
  })
}

test "with no directory, another name is refused before any later row or file" with scenarios {
  with_scans("", () => {
    bad_row = each("UPS,7,noon,1Z0002,\n", "")
    scenarios.write_file("m", "{manifest}UPS,8,2027-01-05 09:00,1Z0001,Bo\n{bad_row}")
    expect run_command(each("m -s s", "m x -s s"))
      == refused("m, line 3: 1Z0001 is already listed for Ann")
  })
}

test "an empty directory lacks every name, which counts once for two logs and exits with 0"
    with scenarios {
  with_scans("2027-01-04 09:10,1Z0001,Ann,", () => {
    scenarios.write_file("t", "tenant\n")
    stdout = """
      1 parcel signed for: 1 received, 0 tentative, 0 missing.

      NAMES NOT IN THE DIRECTORY (1)
        Ann: 1 parcel, 1 scan

      """
    expect run_command("m -s s -s s --tenants t") == CommandResult { stdout }
  })
}

test "a match without a number is marked as tentative, and --window limits it" with scenarios {
  with_scans("2027-01-04 11:00,036000291452,Ann,", () => {
    run = run_command("m -s s")
    expect run.exit_code == 1 and run.stdout.contains("0 received, 1 tentative, 0 missing")
    expect run.stdout.contains("Tentative: not matched by number; same tenant, scanned 120 min")
    expect run_command("m -s s --window 1h").stdout.contains("0 received, 0 tentative, 1 missing")
    expect run_command("m -s s --window 0s").exit_code == 2
  })
}

const example_manifest: [u8] = embed "../example/manifest.csv"
const example_scans: [u8] = embed "../example/scans.csv"
const example_report: [u8] = embed "../example/report.txt"

fn run_on(manifest_bytes: [u8], scan_bytes: [u8]) -> CommandResult {
  scenarios.write_file("m", manifest_bytes)
  scenarios.write_file("s", scan_bytes)
  run_command("m --scans s")
}

test "the example gives its report" with scenarios {
  with_scans("", () => {
    expect run_on(example_manifest, example_scans)
      == CommandResult { exit_code: 1, stdout: example_report.utf8_lossy() }
  })
}

test "a damaged file gives a report or a refusal, and never a crash" (
  is_manifest: Bool,
  position: u16,
  new_byte: u8?,
) with scenarios {
  var damaged = copy if is_manifest { example_manifest } else { example_scans }
  at = Int(position) % damaged.size
  if new_byte is some(byte) { damaged[at] = byte } else { damaged.truncate(at) }
  with_scans("", () => {
    run = if is_manifest {
      run_on(damaged, example_scans)
    } else {
      run_on(example_manifest, damaged)
    }

    expect run.exit_code == if run.stdout.is_empty() { 2 } else { 1 }
  })
}
