// The owner's cases of parcels that could be hidden or miscounted, each with all that the command
// has to print.
import server/scenarios
import ./commands { mailroom, printed, refused }

test "a number that's used again months later is refused" with scenarios {
  manifest = """
    carrier,cart,arrived,tracking,tenant
    Bike,1,2027-01-04 09:00,N/A,Ann
    Bike,1,2027-03-04 09:00,N/A,Ann
    """
  log = """
    scanned,barcode,tenant,location
    2027-03-04 09:20,N/A,Ann,Dock
    """
  expect mailroom([manifest], [log])
    == refused("m1.csv, line 3: N/A is listed on carts that came over 30 days apart")
}

test "a number that's listed again after just 30 days is one parcel" with scenarios {
  manifest = """
    carrier,cart,arrived,tracking,tenant
    Bike,1,2027-01-04 09:00,4471,Ann
    Bike,2,2027-02-03 09:00,4471,Ann
    """
  log = """
    scanned,barcode,tenant,location
    2027-02-03 09:20,4471,Ann,Dock
    """
  report = """
    1 parcel signed for: 1 received, 0 tentative, 0 missing.

    RECEIVED (1)
      Bike 4471 for Ann
        Listed on cart 2 (Bike, 2027-02-03 09:00).
        Paired with barcode 4471.
        Scanned 2027-02-03 09:20 at Dock.

    """
  expect mailroom([manifest], [log], "--all") == printed(report, exit_code: 0)
}

test "a ZIP label with a short listed number in it is a parcel for each tenant" with scenarios {
  manifest = """
    carrier,cart,arrived,tracking,tenant
    Bike,1,2027-01-04 09:00,100019,Cy
    """
  log = """
    scanned,barcode,tenant,location
    2027-01-04 09:10,100019,Cy,Dock
    2027-03-01 10:00,420100019999,Ann,Dock
    2027-06-01 10:00,420100019999,Bo,Dock
    2027-06-01 16:00,420100019999,Bo,Desk
    """
  report = """
    1 parcel signed for: 1 received, 0 tentative, 0 missing.

    UNLISTED (1)
      barcode 420100019999 for Ann
        Scanned 2027-03-01 10:00 at Dock.
        No nearby scan says which cart it came on.
        The barcode could be read as BIKE 100019, but nothing settles that.

    COLLECTED (1)
      barcode 420100019999 for Bo
        Scanned 2 times: first 2027-06-01 10:00 at Dock, last 2027-06-01 16:00 at Desk.
        No nearby scan says which cart it came on.
        The barcode could be read as BIKE 100019, but nothing settles that.

    """
  expect mailroom([manifest], [log], "--pickup Desk") == printed(report, exit_code: 1)
}

test "a parcel that came back isn't collected, however an overlapping export is named"
    with scenarios {
  manifest = """
    carrier,cart,arrived,tracking,tenant
    UPS,A,2027-01-04 09:00,1Z999AA10000000011,Ann
    """
  log = """
    scanned,barcode,tenant,location
    2027-01-04 09:20,SP1,Ann,Dock
    2027-01-04 12:00,SP1,Ann,Desk
    2027-01-04 12:00,SP1,Ann,Shelf
    """
  report = """
    1 parcel signed for: 0 received, 1 tentative, 0 missing.

    TENTATIVE MATCHES (1)
      UPS 1Z999AA10000000011 for Ann
        Listed on cart A (UPS, 2027-01-04 09:00).
        Paired with barcode SP1.
        Scanned 3 times: first 2027-01-04 09:20 at Dock, last 2027-01-04 12:00 at Shelf.
        Tentative: not matched by number; same tenant, scanned 20 min after the cart came.

    """
  rows = each(
    "2027-01-04 12:00,SP1,Ann,Shelf",
    "2027-01-04 09:20,SP1,Ann,Dock\n2027-01-04 12:00,SP1,Ann,Desk",
  )
  export = "scanned,barcode,tenant,location\n{rows}"
  logs: List<Text> = if each(false, true) { [log, export] } else { [export, log] }
  expect mailroom([manifest], logs, "--pickup Desk") == printed(report, exit_code: 1)
}

test "a box is matched though its master's number, in the same barcode, fits a pattern"
    with scenarios {
  manifest = """
    carrier,cart,arrived,tracking,tenant,master,boxes
    DPD,A,2027-01-04 09:00,550001,Ann,,
    DPD,A,2027-01-04 09:00,550002,Ann,,
    DPD,A,2027-01-04 09:00,550003,Ann,,
    DPD,A,2027-01-04 09:00,550009-01,Dee,550009,2
    DPD,A,2027-01-04 09:00,550009-02,Dee,550009,2
    """
  log = """
    scanned,barcode,tenant,location
    2027-01-04 09:11,9955000101,Ann,Dock
    2027-01-04 09:12,9955000201,Ann,Dock
    2027-01-04 09:13,9955000301,Ann,Dock
    2027-01-04 09:21,9955000901,Dee,Dock
    2027-01-04 09:22,9955000902,Dee,Dock
    """
  report = """
    5 parcels signed for: 3 received, 2 tentative, 0 missing.

    UNCONFIRMED SHIPMENTS (1)
      DPD 550009 for Dee: 0 of 2 boxes received
        550009-01: tentative, listed on cart A (DPD, 2027-01-04 09:00).
        550009-02: tentative, listed on cart A (DPD, 2027-01-04 09:00).

    TENTATIVE MATCHES (2)
      DPD 550009-01 for Dee
        Listed on cart A (DPD, 2027-01-04 09:00).
        Paired with barcode 9955000901.
        Scanned 2027-01-04 09:21 at Dock.
        Tentative: its number is in the barcode, but not in a learned pattern.
      DPD 550009-02 for Dee
        Listed on cart A (DPD, 2027-01-04 09:00).
        Paired with barcode 9955000902.
        Scanned 2027-01-04 09:22 at Dock.
        Tentative: its number is in the barcode, but not in a learned pattern.

    BARCODE PATTERNS (1)
      DPD 99[number of 6]01, supported by 3 parcels

    """
  expect mailroom([manifest], [log]) == printed(report, exit_code: 1)
}

const two_carriers = """
  carrier,cart,arrived,tracking,tenant
  USPS,A,2027-01-04 09:00,100001,Ann
  USPS,A,2027-01-04 09:00,100002,Ann
  USPS,A,2027-01-04 09:00,100003,Ann
  DHL,A,2027-01-04 09:00,200001,Ann
  DHL,A,2027-01-04 09:00,200002,Ann
  DHL,A,2027-01-04 09:00,200003,Ann
  """

test "an unlisted parcel counts once, whichever order two carriers' patterns were learned in"
    with scenarios {
  log = """
    scanned,barcode,tenant,location
    2027-01-04 09:10,420100001,Ann,Dock
    2027-01-04 09:10,420100002,Ann,Dock
    2027-01-04 09:10,420100003,Ann,Dock
    2027-01-04 09:10,420200001,Ann,Dock
    2027-01-04 09:10,420200002,Ann,Dock
    2027-01-04 09:10,420200003,Ann,Dock
    2027-01-04 09:30,420100009,Ida,Dock
    2027-01-04 12:00,]C1420200001,Ann,Desk
    2027-01-04 12:00,]C1420200002,Ann,Desk
    2027-01-04 12:00,]C1420200003,Ann,Desk
    2027-01-04 12:00,]C1420100001,Ann,Desk
    2027-01-04 12:00,]C1420100002,Ann,Desk
    2027-01-04 12:00,]C1420100003,Ann,Desk
    2027-01-04 13:00,]C1420100009,Ida,Desk
    """
  report = """
    6 parcels signed for: 6 received, 0 tentative, 0 missing.

    COLLECTED (1)
      barcode 420100009 for Ida
        Scanned 2 times: first 2027-01-04 09:30 at Dock, last 2027-01-04 13:00 at Desk.
        Probably came on cart A (DHL, 2027-01-04 09:00).
        By the USPS pattern, its number is 100009.
        By the DHL pattern, its number is 100009.

    BARCODE PATTERNS (4)
      USPS 420[number of 6], supported by 3 parcels
      DHL 420[number of 6], supported by 3 parcels
      DHL C1420[number of 6], supported by 3 parcels
      USPS C1420[number of 6], supported by 3 parcels

    """
  expect mailroom([two_carriers], [log], "--pickup Desk") == printed(report, exit_code: 0)
}

test "an unlisted parcel counts once if only one carrier's pattern reads its second barcode"
    with scenarios {
  log = """
    scanned,barcode,tenant,location
    2027-01-04 09:10,420100001,Ann,Dock
    2027-01-04 09:10,420100002,Ann,Dock
    2027-01-04 09:10,420100003,Ann,Dock
    2027-01-04 09:10,420200001,Ann,Dock
    2027-01-04 09:10,420200002,Ann,Dock
    2027-01-04 09:10,420200003,Ann,Dock
    2027-01-04 09:30,420100009,Ida,Dock
    2027-01-04 12:00,]C1420100001,Ann,Desk
    2027-01-04 12:00,]C1420100002,Ann,Desk
    2027-01-04 12:00,]C1420100003,Ann,Desk
    2027-01-04 13:00,]C1420100009,Ida,Desk
    """
  report = """
    6 parcels signed for: 6 received, 0 tentative, 0 missing.

    COLLECTED (1)
      barcode 420100009 for Ida
        Scanned 2 times: first 2027-01-04 09:30 at Dock, last 2027-01-04 13:00 at Desk.
        Probably came on cart A (DHL, 2027-01-04 09:00).
        By the USPS pattern, its number is 100009.
        By the DHL pattern, its number is 100009.

    BARCODE PATTERNS (3)
      USPS 420[number of 6], supported by 3 parcels
      DHL 420[number of 6], supported by 3 parcels
      USPS C1420[number of 6], supported by 3 parcels

    """
  expect mailroom([two_carriers], [log], "--pickup Desk") == printed(report, exit_code: 0)
}
