// Boxes and their masters.
import server/scenarios
import /src/commands { mailroom, printed }

test "a box is matched though its master's number, in the same barcode, fits a pattern"
    with scenarios {
  manifest = """
    carrier,cart,arrived,tracking,tenant,master,boxes
    DPD,A,2027-01-04 09:00,550001,Ann,,
    DPD,A,2027-01-04 09:00,550002,Ann,,
    DPD,A,2027-01-04 09:00,550003,Ann,,
    DPD,A,2027-01-04 09:00,550009-01,Dee,550009,2
    DPD,A,2027-01-04 09:00,550009-02,Dee,550009,2
    """
  log = """
    scanned,barcode,tenant,location
    2027-01-04 09:11,9955000101,Ann,Dock
    2027-01-04 09:12,9955000201,Ann,Dock
    2027-01-04 09:13,9955000301,Ann,Dock
    2027-01-04 09:21,9955000901,Dee,Dock
    2027-01-04 09:22,9955000902,Dee,Dock
    """
  report = """
    5 parcels signed for: 3 received, 2 tentative, 0 missing.

    UNCONFIRMED SHIPMENTS (1)
      DPD 550009 for Dee: 0 of 2 boxes received
        550009-01: tentative, listed on cart A (DPD, 2027-01-04 09:00).
        550009-02: tentative, listed on cart A (DPD, 2027-01-04 09:00).

    TENTATIVE MATCHES (2)
      DPD 550009-01 for Dee
        Listed on cart A (DPD, 2027-01-04 09:00).
        Paired with barcode 9955000901.
        Scanned 2027-01-04 09:21 at Dock.
        Tentative: its number is in the barcode, but not in a learned pattern.
      DPD 550009-02 for Dee
        Listed on cart A (DPD, 2027-01-04 09:00).
        Paired with barcode 9955000902.
        Scanned 2027-01-04 09:22 at Dock.
        Tentative: its number is in the barcode, but not in a learned pattern.

    BARCODE PATTERNS (1)
      DPD 99[number of 6]01, supported by 3 parcels

    """
  expect mailroom([manifest], [log]) == printed(report, exit_code: 1)
}

test "a box's number that's only part of its master's doesn't outrank it, and one beside it does"
    with scenarios {
  manifest = """
    carrier,cart,arrived,tracking,tenant,master,boxes
    DPD,A,2027-01-04 09:00,100200,Dee,SH100200,2
    DPD,A,2027-01-04 09:00,100201,Dee,SH100200,2
    """
  log = """
    scanned,barcode,tenant,location
    2027-01-04 09:20,SH100200,Dee,Dock
    2027-01-04 09:25,SH100200/100201,Dee,Dock
    """
  report = """
    2 parcels signed for: 0 received, 1 tentative, 1 missing.

    MISSING (1)
      DPD 100200 for Dee
        Should have come on cart A (DPD, 2027-01-04 09:00).
        Nothing on that cart was confirmed as received.

    INCOMPLETE SHIPMENTS (1)
      DPD SH100200 for Dee: 0 of 2 boxes received
        100200: missing, listed on cart A (DPD, 2027-01-04 09:00).
        100201: tentative, listed on cart A (DPD, 2027-01-04 09:00).
        Master label, which confirms no box, last scanned 2027-01-04 09:20 at Dock.

    TENTATIVE MATCHES (1)
      DPD 100201 for Dee
        Listed on cart A (DPD, 2027-01-04 09:00).
        Paired with barcode SH100200/100201.
        Scanned 2027-01-04 09:25 at Dock.
        Tentative: its number is in the barcode, but not in a learned pattern.

    """
  expect mailroom([manifest], [log]) == printed(report, exit_code: 1)
}

test "a shipment keeps its count when a box moves out, and is withdrawn when all do"
    with scenarios {
  manifest = """
    carrier,cart,arrived,tracking,tenant,master,boxes
    UPS,A,2027-01-04 09:00,BOX101,Ann,M10000,3
    UPS,A,2027-01-04 09:00,BOX102,Ann,M10000,
    UPS,A,2027-01-04 09:00,BOX201,Bo,M20000,2
    UPS,B,2027-01-05 09:00,BOX101,Ann,M30000,1
    UPS,B,2027-01-05 09:00,BOX201,Bo,M40000,
    """
  log = """
    scanned,barcode,tenant,location
    2027-01-04 09:20,BOX102,Ann,Dock
    2027-01-05 09:20,BOX101,Ann,Dock
    2027-01-05 09:21,BOX201,Bo,Dock
    """
  report = """
    3 parcels signed for: 3 received, 0 tentative, 0 missing.

    INCOMPLETE SHIPMENTS (1)
      UPS M10000 for Ann: 1 of 3 boxes received
        BOX102: received, listed on cart A (UPS, 2027-01-04 09:00).
        2 more boxes: not listed on any manifest.

    """
  expect mailroom([manifest], [log]) == printed(report, exit_code: 1)
}
