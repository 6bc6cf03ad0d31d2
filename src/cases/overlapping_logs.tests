// Logs that have some of the same scans.
import server/scenarios
import /src/commands { mailroom, printed }

test "a parcel that came back isn't collected, however an overlapping export is named"
    with scenarios {
  manifest = """
    carrier,cart,arrived,tracking,tenant
    UPS,A,2027-01-04 09:00,1Z999AA10000000011,Ann
    """
  log = """
    scanned,barcode,tenant,location
    2027-01-04 09:20,SP1,Ann,Dock
    2027-01-04 12:00,SP1,Ann,Desk
    2027-01-04 12:00,SP1,Ann,Shelf
    """
  report = """
    1 parcel signed for: 0 received, 1 tentative, 0 missing.

    TENTATIVE MATCHES (1)
      UPS 1Z999AA10000000011 for Ann
        Listed on cart A (UPS, 2027-01-04 09:00).
        Paired with barcode SP1.
        Scanned 3 times: first 2027-01-04 09:20 at Dock, last 2027-01-04 12:00 at Shelf.
        Tentative: not matched by number; same tenant, scanned 20 min after the cart came.

    """
  rows = each(
    "2027-01-04 12:00,SP1,Ann,Shelf",
    "2027-01-04 09:20,SP1,Ann,Dock\n2027-01-04 12:00,SP1,Ann,Desk",
  )
  export = "scanned,barcode,tenant,location\n{rows}"
  logs: List<Text> = if each(false, true) { [log, export] } else { [export, log] }
  expect mailroom([manifest], logs, "--pickup Desk") == printed(report, exit_code: 1)
}

test "of two logs that disagree, the one with more scans at that time wins" with scenarios {
  manifest = """
    carrier,cart,arrived,tracking,tenant
    UPS,A,2027-01-04 09:00,1Z999AA10000000011,Ann
    """
  export = """
    scanned,barcode,tenant,location
    2027-01-04 12:00,SP1,Ann,Shelf
    2027-01-04 12:00,SP1,Ann,Desk
    """
  log = """
    scanned,barcode,tenant,location
    2027-01-04 09:20,SP1,Ann,Dock
    2027-01-04 12:00,SP1,Ann,Desk
    2027-01-04 12:00,SP1,Ann,Shelf
    2027-01-04 12:00,SP2,Bo,Desk
    """
  report = """
    1 parcel signed for: 0 received, 1 tentative, 0 missing.

    TENTATIVE MATCHES (1)
      UPS 1Z999AA10000000011 for Ann
        Listed on cart A (UPS, 2027-01-04 09:00).
        Paired with barcode SP1.
        Scanned 3 times: first 2027-01-04 09:20 at Dock, last 2027-01-04 12:00 at Shelf.
        Tentative: not matched by number; same tenant, scanned 20 min after the cart came.

    COLLECTED (1)
      barcode SP2 for Bo
        Scanned 2027-01-04 12:00 at Desk.
        No nearby scan says which cart it came on.

    """
  expect mailroom([manifest], [export, log], "--pickup Desk") == printed(report, exit_code: 1)
}
