// Scans that were made before their parcel's cart came.
import server/scenarios
import /src/commands { mailroom, printed }

test "a scan from an earlier delivery doesn't confirm a parcel that's listed again" with scenarios {
  manifest = """
    carrier,cart,arrived,tracking,tenant,master,boxes
    UPS,A,2027-01-04 09:00,1Z999AA10123456784,Ann Lee,,
    UPS,B,2027-01-05 09:00,1Z999AA10123456784,Ann Lee,,
    """
  log = """
    scanned,barcode,tenant,location
    2027-01-04 09:30,1Z999AA10123456784,Ann Lee,Dock
    """
  report = """
    1 parcel signed for: 0 received, 1 tentative, 0 missing.

    TENTATIVE MATCHES (1)
      UPS 1Z999AA10123456784 for Ann Lee
        Listed on cart B (UPS, 2027-01-05 09:00).
        Paired with barcode 1Z999AA10123456784.
        Scanned 2027-01-04 09:30 at Dock.
        Tentative: it was only scanned before this cart came.

    """
  expect mailroom([manifest], [log]) == printed(report, exit_code: 1)
}

test "only a scan from an hour before the cart, or later, makes a parcel received" with scenarios {
  manifest = """
    carrier,cart,arrived,tracking,tenant,master,boxes
    UPS,B,2027-01-05 09:00,1Z999AA10123456784,Ann Lee,,
    UPS,B,2027-01-05 09:00,1Z999AA10123456793,Bo Diaz,,
    UPS,B,2027-01-05 09:00,1Z999AA10123456800,Cy Okafor,,
    UPS,B,2027-01-05 09:00,1Z999AA10123456819,Dee Park,,
    """
  log = """
    scanned,barcode,tenant,location
    2027-01-04 09:30,1Z999AA10123456800,Cy Okafor,Dock
    2027-01-04 09:31,1Z999AA10123456819,Dee Park,Dock
    2027-01-05 07:59,1Z999AA10123456793,Bo Diaz,Dock
    2027-01-05 08:00,1Z999AA10123456784,Ann Lee,Dock
    2027-01-05 09:20,1Z999AA10123456800,Cy Okafor,Mailroom
    2027-01-05 09:21,55501Z999AA10123456819,Dee Park,Mailroom
    """
  report = """
    4 parcels signed for: 2 received, 2 tentative, 0 missing.

    TENTATIVE MATCHES (2)
      UPS 1Z999AA10123456793 for Bo Diaz
        Listed on cart B (UPS, 2027-01-05 09:00).
        Paired with barcode 1Z999AA10123456793.
        Scanned 2027-01-05 07:59 at Dock.
        Tentative: it was only scanned before this cart came.
      UPS 1Z999AA10123456819 for Dee Park
        Listed on cart B (UPS, 2027-01-05 09:00).
        Paired with barcode 1Z999AA10123456819.
        Scanned 2 times: first 2027-01-04 09:31 at Dock, last 2027-01-05 09:21 at Mailroom.
        Tentative: its number is in the barcode, but not in a learned pattern.

    RECEIVED (2)
      UPS 1Z999AA10123456784 for Ann Lee
        Listed on cart B (UPS, 2027-01-05 09:00).
        Paired with barcode 1Z999AA10123456784.
        Scanned 2027-01-05 08:00 at Dock.
      UPS 1Z999AA10123456800 for Cy Okafor
        Listed on cart B (UPS, 2027-01-05 09:00).
        Paired with barcode 1Z999AA10123456800.
        Scanned 2 times: first 2027-01-04 09:30 at Dock, last 2027-01-05 09:20 at Mailroom.

    """
  expect mailroom([manifest], [log], "--all") == printed(report, exit_code: 1)
}

test "times with different offsets are compared as moments" with scenarios {
  manifest = """
    carrier,cart,arrived,tracking,tenant
    UPS,A,2027-01-04T09:00-05:00,1Z999AA10000000011,Ann
    UPS,A,2027-01-04T09:00-05:00,1Z999AA10000000022,Bo
    UPS,A,2027-01-04T09:00-05:00,1Z999AA10000000033,Cy
    """
  log = """
    scanned,barcode,tenant,location
    2027-01-04T12:59Z,1Z999AA10000000022,Bo,Dock
    2027-01-04T13:00Z,1Z999AA10000000011,Ann,Dock
    2027-01-04T15:30+01:00,SP3,Cy,Dock
    """
  report = """
    3 parcels signed for: 1 received, 2 tentative, 0 missing.

    TENTATIVE MATCHES (2)
      UPS 1Z999AA10000000022 for Bo
        Listed on cart A (UPS, 2027-01-04T09:00-05:00).
        Paired with barcode 1Z999AA10000000022.
        Scanned 2027-01-04T12:59Z at Dock.
        Tentative: it was only scanned before this cart came.
      UPS 1Z999AA10000000033 for Cy
        Listed on cart A (UPS, 2027-01-04T09:00-05:00).
        Paired with barcode SP3.
        Scanned 2027-01-04T15:30+01:00 at Dock.
        Tentative: not matched by number; same tenant, scanned 30 min after the cart came, next to its neighbor on the manifest.

    """
  expect mailroom([manifest], [log]) == printed(report, exit_code: 1)
}
