// Parcels that no manifest lists.
import server/scenarios
import /src/commands { mailroom, printed }

test "an unlisted parcel is put on the cart of the tentative matches around it" with scenarios {
  manifest = """
    carrier,cart,arrived,tracking,tenant,master,boxes
    UPS,A,2027-01-04 09:00,1Z999AA10123456784,Ann Lee,,
    FedEx,C,2027-01-04 13:15,774912345678,Bo Diaz,,
    FedEx,C,2027-01-04 13:15,774912345689,Cy Okafor,,
    """
  log = """
    scanned,barcode,tenant,location
    2027-01-04 09:30,1Z999AA10123456784,Ann Lee,Dock
    2027-01-04 13:30,9622001900008000296100774912345678,Bo Diaz,Dock
    2027-01-04 13:31,9622001900008000296100774912340000,Ida Moss,Dock
    2027-01-04 13:32,9622001900008000296100774912345689,Cy Okafor,Dock
    """
  report = """
    3 parcels signed for: 1 received, 2 tentative, 0 missing.

    TENTATIVE MATCHES (2)
      FedEx 774912345678 for Bo Diaz
        Listed on cart C (FedEx, 2027-01-04 13:15).
        Paired with barcode 9622001900008000296100774912345678.
        Scanned 2027-01-04 13:30 at Dock.
        Tentative: its number is in the barcode, but not in a learned pattern.
      FedEx 774912345689 for Cy Okafor
        Listed on cart C (FedEx, 2027-01-04 13:15).
        Paired with barcode 9622001900008000296100774912345689.
        Scanned 2027-01-04 13:32 at Dock.
        Tentative: its number is in the barcode, but not in a learned pattern.

    UNLISTED (1)
      barcode 9622001900008000296100774912340000 for Ida Moss
        Scanned 2027-01-04 13:31 at Dock.
        Probably came on cart C (FedEx, 2027-01-04 13:15).

    """
  expect mailroom([manifest], [log]) == printed(report, exit_code: 1)
}

const two_carriers = """
  carrier,cart,arrived,tracking,tenant
  USPS,A,2027-01-04 09:00,100001,Ann
  USPS,A,2027-01-04 09:00,100002,Ann
  USPS,A,2027-01-04 09:00,100003,Ann
  DHL,A,2027-01-04 09:00,200001,Ann
  DHL,A,2027-01-04 09:00,200002,Ann
  DHL,A,2027-01-04 09:00,200003,Ann
  """

test "an unlisted parcel counts once, whichever order two carriers' patterns were learned in"
    with scenarios {
  log = """
    scanned,barcode,tenant,location
    2027-01-04 09:10,420100001,Ann,Dock
    2027-01-04 09:10,420100002,Ann,Dock
    2027-01-04 09:10,420100003,Ann,Dock
    2027-01-04 09:10,420200001,Ann,Dock
    2027-01-04 09:10,420200002,Ann,Dock
    2027-01-04 09:10,420200003,Ann,Dock
    2027-01-04 09:30,420100009,Ida,Dock
    2027-01-04 12:00,]C1420200001,Ann,Desk
    2027-01-04 12:00,]C1420200002,Ann,Desk
    2027-01-04 12:00,]C1420200003,Ann,Desk
    2027-01-04 12:00,]C1420100001,Ann,Desk
    2027-01-04 12:00,]C1420100002,Ann,Desk
    2027-01-04 12:00,]C1420100003,Ann,Desk
    2027-01-04 13:00,]C1420100009,Ida,Desk
    """
  report = """
    6 parcels signed for: 6 received, 0 tentative, 0 missing.

    COLLECTED (1)
      barcode 420100009 for Ida
        Scanned 2 times: first 2027-01-04 09:30 at Dock, last 2027-01-04 13:00 at Desk.
        Probably came on cart A (DHL, 2027-01-04 09:00).
        By the USPS pattern, its number is 100009.
        By the DHL pattern, its number is 100009.

    BARCODE PATTERNS (4)
      USPS 420[number of 6], supported by 3 parcels
      DHL 420[number of 6], supported by 3 parcels
      DHL C1420[number of 6], supported by 3 parcels
      USPS C1420[number of 6], supported by 3 parcels

    """
  expect mailroom([two_carriers], [log], "--pickup Desk") == printed(report, exit_code: 0)
}

test "an unlisted parcel counts once if only one carrier's pattern reads its second barcode"
    with scenarios {
  log = """
    scanned,barcode,tenant,location
    2027-01-04 09:10,420100001,Ann,Dock
    2027-01-04 09:10,420100002,Ann,Dock
    2027-01-04 09:10,420100003,Ann,Dock
    2027-01-04 09:10,420200001,Ann,Dock
    2027-01-04 09:10,420200002,Ann,Dock
    2027-01-04 09:10,420200003,Ann,Dock
    2027-01-04 09:30,420100009,Ida,Dock
    2027-01-04 12:00,]C1420100001,Ann,Desk
    2027-01-04 12:00,]C1420100002,Ann,Desk
    2027-01-04 12:00,]C1420100003,Ann,Desk
    2027-01-04 13:00,]C1420100009,Ida,Desk
    """
  report = """
    6 parcels signed for: 6 received, 0 tentative, 0 missing.

    COLLECTED (1)
      barcode 420100009 for Ida
        Scanned 2 times: first 2027-01-04 09:30 at Dock, last 2027-01-04 13:00 at Desk.
        Probably came on cart A (DHL, 2027-01-04 09:00).
        By the USPS pattern, its number is 100009.
        By the DHL pattern, its number is 100009.

    BARCODE PATTERNS (3)
      USPS 420[number of 6], supported by 3 parcels
      DHL 420[number of 6], supported by 3 parcels
      USPS C1420[number of 6], supported by 3 parcels

    """
  expect mailroom([two_carriers], [log], "--pickup Desk") == printed(report, exit_code: 0)
}
