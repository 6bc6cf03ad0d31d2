// The directory of tenants, which --tenants names.
import server/scenarios
import /src/commands { mailroom, printed, refused }

const tower = """
  tenant,name
  Ann Lee,12B
  Ann Lee,A. Lee
  Bo Diaz,14C
  Cy Okafor,14C
  Halden LLP,Suite 900
  Halden LLP,Fay Wong
  """

test "a wrong label is paired under any of its tenant's names" with scenarios {
  manifest = """
    carrier,cart,arrived,tracking,tenant
    UPS,A,2027-01-04 09:00,1Z999AA10000000011,Ann Lee
    UPS,A,2027-01-04 09:00,1Z999AA10000000022,Fay Wong
    UPS,A,2027-01-04 09:00,1Z999AA10000000033,BO DIAZ
    """
  log = """
    scanned,barcode,tenant,location
    2027-01-04 09:20,036000291452,12-b,Dock
    2027-01-04 09:25,012345678905,Suite 900,Dock
    2027-01-04 11:00,036000291452,A. Lee,Shelf 4
    """
  report = """
    3 parcels signed for: 0 received, 2 tentative, 1 missing.

    MISSING (1)
      UPS 1Z999AA10000000033 for BO DIAZ
        Should have come on cart A (UPS, 2027-01-04 09:00).
        Nothing on that cart was confirmed as received.

    TENTATIVE MATCHES (2)
      UPS 1Z999AA10000000011 for Ann Lee
        Listed on cart A (UPS, 2027-01-04 09:00).
        Paired with barcode 036000291452.
        Scanned 2 times: first 2027-01-04 09:20 at Dock, last 2027-01-04 11:00 at Shelf 4.
        Tentative: not matched by number; same tenant, scanned 20 min after the cart came.
      UPS 1Z999AA10000000022 for Fay Wong (Halden LLP)
        Listed on cart A (UPS, 2027-01-04 09:00).
        Paired with barcode 012345678905.
        Scanned 2027-01-04 09:25 at Dock.
        Tentative: not matched by number; same tenant, scanned 25 min after the cart came.

    """
  expect mailroom([manifest], [log], directory: [tower]) == printed(report, exit_code: 1)
}

test "a shared unit is no evidence for one of its tenants, and no bar" with scenarios {
  manifest = """
    carrier,cart,arrived,tracking,tenant
    UPS,A,2027-01-04 09:00,1Z999AA10000000011,Halden LLP
    UPS,A,2027-01-04 09:00,1Z999AA10000000022,Ann Lee
    UPS,A,2027-01-04 09:00,1Z999AA10000000033,Cy Okafor
    FedEx,B,2027-01-04 09:10,774912345678,Bo Diaz
    """
  log = """
    scanned,barcode,tenant,location
    2027-01-04 09:20,1Z999AA10000000022,12B,Dock
    2027-01-04 09:22,036000291452,14C,Dock
    2027-01-04 09:30,012345678905,14C,Dock
    """
  report = """
    4 parcels signed for: 1 received, 1 tentative, 2 missing.

    MISSING (2)
      UPS 1Z999AA10000000011 for Halden LLP
        Should have come on cart A (UPS, 2027-01-04 09:00).
        Listed near 1Z999AA10000000022, which came off it 2027-01-04 09:20 at Dock.
      FedEx 774912345678 for Bo Diaz
        Should have come on cart B (FedEx, 2027-01-04 09:10).
        Nothing on that cart was confirmed as received.

    TENTATIVE MATCHES (1)
      UPS 1Z999AA10000000033 for Cy Okafor
        Listed on cart A (UPS, 2027-01-04 09:00).
        Paired with barcode 036000291452.
        Scanned 2027-01-04 09:22 at Dock.
        Tentative: not matched by number; scanned 22 min after the cart came, next to its neighbor on the manifest; another pairing fits as well.

    UNLISTED (1)
      barcode 012345678905 for 14C (Bo Diaz or Cy Okafor)
        Scanned 2027-01-04 09:30 at Dock.
        Probably came on cart A (UPS, 2027-01-04 09:00).

    """
  expect mailroom([manifest], [log], directory: [tower]) == printed(report, exit_code: 1)
}

test "several files are one directory, and its names don't chain" with scenarios {
  manifest = """
    carrier,cart,arrived,tracking,tenant
    UPS,A,2027-01-04 09:00,1Z999AA10000000011,Fay Wong
    UPS,A,2027-01-04 09:00,1Z999AA10000000022,Suite 900
    FedEx,B,2027-01-04 13:00,774912345678,14C
    """
  log = """
    scanned,barcode,tenant,location
    2027-01-04 09:20,1Z999AA10000000011,3F,Dock
    2027-01-04 09:22,036000291452,3F,Dock
    2027-01-04 13:15,012345678905,14c,Dock
    """
  report = """
    3 parcels signed for: 1 received, 1 tentative, 1 missing.

    MISSING (1)
      UPS 1Z999AA10000000022 for Suite 900 (Halden LLP)
        Should have come on cart A (UPS, 2027-01-04 09:00).
        Listed near 1Z999AA10000000011, which came off it 2027-01-04 09:20 at Dock.

    TENTATIVE MATCHES (1)
      FedEx 774912345678 for 14C (Bo Diaz or Cy Okafor)
        Listed on cart B (FedEx, 2027-01-04 13:00).
        Paired with barcode 012345678905.
        Scanned 2027-01-04 13:15 at Dock.
        Tentative: not matched by number; same tenant, scanned 15 min after the cart came.

    UNLISTED (1)
      barcode 036000291452 for 3F (Fay Wong)
        Scanned 2027-01-04 09:22 at Dock.
        Probably came on cart A (UPS, 2027-01-04 09:00).

    RECEIVED (1)
      UPS 1Z999AA10000000011 for Fay Wong (Halden LLP or Fay Wong)
        Listed on cart A (UPS, 2027-01-04 09:00).
        Paired with barcode 1Z999AA10000000011.
        Scanned 2027-01-04 09:20 at Dock.

    """
  expect mailroom([manifest], [log], "--all", directory: [tower, "name,tenant\n3F,Fay Wong\n"])
    == printed(report, exit_code: 1)
}

test "a bad row of the directory stops the run" with scenarios {
  manifest = """
    carrier,cart,arrived,tracking,tenant
    UPS,A,2027-01-04 09:00,1Z999AA10000000011,Ann Lee
    """
  log = """
    scanned,barcode,tenant,location
    2027-01-04 09:20,1Z999AA10000000011,12B,Dock
    """
  directory = """
    tenant,name,from,until
    Ann Lee,A. Lee,2027-01-04,2027-01-04
    Ann Lee,12B,2027-01-05,2027-01-04
    """
  expect mailroom([manifest], [log], directory: [directory])
    == refused("t1.csv, line 3: from is after until")
}

test "a number may be listed again under another of its tenant's names" with scenarios {
  manifest = """
    carrier,cart,arrived,tracking,tenant,boxes
    UPS,A,2027-01-04 09:00,1Z999AA10000000011,Ann Lee,
    UPS,B,2027-01-05 09:00,1Z999AA10000000011,A. Lee,
    UPS,B,2027-01-05 09:00,1Z999AA10000000022,Suite 900,2
    """
  log = """
    scanned,barcode,tenant,location
    2027-01-05 09:20,1Z999AA10000000011,12B,Dock
    2027-01-05 09:21,036000291452,Ann Lee,Dock
    """
  report = """
    2 parcels signed for: 1 received, 0 tentative, 1 missing.

    MISSING (1)
      UPS 1Z999AA10000000022 for Suite 900 (Halden LLP)
        Should have come on cart B (UPS, 2027-01-05 09:00).
        Listed near 1Z999AA10000000011, which came off it 2027-01-05 09:20 at Dock.

    INCOMPLETE SHIPMENTS (1)
      UPS 1Z999AA10000000022 for Suite 900 (Halden LLP): 0 of 2 boxes received
        1Z999AA10000000022: missing, listed on cart B (UPS, 2027-01-05 09:00).
        1 more box: not listed on any manifest.

    UNLISTED (1)
      barcode 036000291452 for Ann Lee
        Scanned 2027-01-05 09:21 at Dock.
        Probably came on cart B (UPS, 2027-01-05 09:00).
        Tentative: it may only be another label on UPS 1Z999AA10000000011 for A. Lee (Ann Lee).

    """
  expect mailroom([manifest], [log], directory: [tower]) == printed(report, exit_code: 1)
}

test "a number may not be listed for a shared unit and for just one of its tenants" with scenarios {
  manifest = """
    carrier,cart,arrived,tracking,tenant
    UPS,A,2027-01-04 09:00,1Z999AA10000000011,Bo Diaz
    UPS,B,2027-01-05 09:00,1Z999AA10000000011,14C
    """
  log = """
    scanned,barcode,tenant,location
    2027-01-05 09:20,1Z999AA10000000011,14C,Dock
    """
  expect mailroom([manifest], [log], directory: [tower])
    == refused("m1.csv, line 3: 1Z999AA10000000011 is already listed for Bo Diaz")
}

test "the directory lets a pattern be learned, and the names that it lacks come last"
    with scenarios {
  manifest = """
    carrier,cart,arrived,tracking,tenant
    USPS,A,2027-01-04 09:00,9400111899223100441017,Ann Lee
    USPS,A,2027-01-04 09:00,9400111899223100528324,Fay Wong
    USPS,A,2027-01-04 09:00,9405511899223100603431,Bo Diaz
    UPS,B,2027-01-04 10:30,1Z999AA10000000011,Gus Rao
    UPS,B,2027-01-04 10:30,1Z999AA10000000022,Ida Moss
    """
  log = """
    scanned,barcode,tenant,location
    2027-01-04 09:40,420100019400111899223100441017,12B,Dock
    2027-01-04 09:41,420100019400111899223100528324,Suite 900,Dock
    2027-01-04 09:42,420100019405511899223100603431,14C,Dock
    2027-01-04 10:50,1Z999AA10000000011,7A,Dock
    2027-01-04 10:51,1Z999AA10000000022,IDA MOSS,Dock
    2027-01-04 12:00,1Z999AA10000000022,ida moss,Shelf 2
    2027-01-04 12:01,1Z999AA10000000011,,Shelf 2
    """
  report = """
    5 parcels signed for: 5 received, 0 tentative, 0 missing.

    BARCODE PATTERNS (1)
      USPS 42010001[number of 22], supported by 3 parcels

    NAMES NOT IN THE DIRECTORY (3)
      Ida Moss: 1 parcel, 2 scans
      7A: 0 parcels, 1 scan
      Gus Rao: 1 parcel, 0 scans

    """
  expect mailroom([manifest], [log], directory: [tower]) == printed(report, exit_code: 0)
}

test "a unit is looked up for the day of its scan or its cart" with scenarios {
  manifest = """
    carrier,cart,arrived,tracking,tenant
    UPS,A,2027-01-04 23:00,1Z999AA10000000011,Dee Park
    UPS,A,2027-01-04 23:00,1Z999AA10000000022,12B
    UPS,A,2027-01-04 23:00,1Z999AA10000000033,Gus Rao
    """
  log = """
    scanned,barcode,tenant,location
    2027-01-04 23:30,049000028911,7A,Dock
    2027-01-04 23:59,036000291452,12B,Dock
    2027-01-05 00:00,012345678905,12B,Dock
    """
  directory = """
    tenant,name,from,until
    Ann Lee,12B,,2027-01-04
    Dee Park,12B,2027-01-05,
    Gus Rao,7A,2026-01-01,2027-01-03
    """
  report = """
    3 parcels signed for: 0 received, 2 tentative, 1 missing.

    MISSING (1)
      UPS 1Z999AA10000000033 for Gus Rao
        Should have come on cart A (UPS, 2027-01-04 23:00).
        Nothing on that cart was confirmed as received.

    TENTATIVE MATCHES (2)
      UPS 1Z999AA10000000011 for Dee Park
        Listed on cart A (UPS, 2027-01-04 23:00).
        Paired with barcode 012345678905.
        Scanned 2027-01-05 00:00 at Dock.
        Tentative: not matched by number; same tenant, scanned 60 min after the cart came.
      UPS 1Z999AA10000000022 for 12B (Ann Lee)
        Listed on cart A (UPS, 2027-01-04 23:00).
        Paired with barcode 036000291452.
        Scanned 2027-01-04 23:59 at Dock.
        Tentative: not matched by number; same tenant, scanned 59 min after the cart came.

    UNLISTED (1)
      barcode 049000028911 for 7A
        Scanned 2027-01-04 23:30 at Dock.
        No nearby scan says which cart it came on.

    NAMES NOT IN THE DIRECTORY (1)
      7A: 0 parcels, 1 scan

    """
  expect mailroom([manifest], [log], directory: [directory]) == printed(report, exit_code: 1)
}
