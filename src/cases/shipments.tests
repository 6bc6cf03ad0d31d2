// Boxes and their masters.
import server/scenarios
import /src/commands { mailroom, printed }

test "a box is matched though its master's number, in the same barcode, fits a pattern"
    with scenarios {
  manifest = """
    carrier,cart,arrived,tracking,tenant,master,boxes
    DPD,A,2027-01-04 09:00,550001,Ann,,
    DPD,A,2027-01-04 09:00,550002,Ann,,
    DPD,A,2027-01-04 09:00,550003,Ann,,
    DPD,A,2027-01-04 09:00,550009-01,Dee,550009,2
    DPD,A,2027-01-04 09:00,550009-02,Dee,550009,2
    """
  log = """
    scanned,barcode,tenant,location
    2027-01-04 09:11,9955000101,Ann,Dock
    2027-01-04 09:12,9955000201,Ann,Dock
    2027-01-04 09:13,9955000301,Ann,Dock
    2027-01-04 09:21,9955000901,Dee,Dock
    2027-01-04 09:22,9955000902,Dee,Dock
    """
  report = """
    5 parcels signed for: 3 received, 2 tentative, 0 missing.

    UNCONFIRMED SHIPMENTS (1)
      DPD 550009 for Dee: 0 of 2 boxes received
        550009-01: tentative, listed on cart A (DPD, 2027-01-04 09:00).
        550009-02: tentative, listed on cart A (DPD, 2027-01-04 09:00).

    TENTATIVE MATCHES (2)
      DPD 550009-01 for Dee
        Listed on cart A (DPD, 2027-01-04 09:00).
        Paired with barcode 9955000901.
        Scanned 2027-01-04 09:21 at Dock.
        Tentative: its number is in the barcode, but not in a learned pattern.
      DPD 550009-02 for Dee
        Listed on cart A (DPD, 2027-01-04 09:00).
        Paired with barcode 9955000902.
        Scanned 2027-01-04 09:22 at Dock.
        Tentative: its number is in the barcode, but not in a learned pattern.

    BARCODE PATTERNS (1)
      DPD 99[number of 6]01, supported by 3 parcels

    """
  expect mailroom([manifest], [log]) == printed(report, exit_code: 1)
}
