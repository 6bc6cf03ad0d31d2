// The places where parcels are handed over, which --pickup names.
import server/scenarios
import /src/commands { mailroom, printed, refused }

test "a blank place is refused" with scenarios {
  manifest = """
    carrier,cart,arrived,tracking,tenant,master,boxes
    UPS,A,2027-01-04 09:00,1Z999AA10000000011,Ann Lee,,
    """
  log = """
    scanned,barcode,tenant,location
    2027-01-04 09:20,SP40011,Ann Lee,
    """
  options = each("--pickup ' '", "--pickup ''", "--pickup Desk --pickup .")
  expect mailroom([manifest], [log], options) == refused("--pickup: can't be blank (see --help)")
}

test "a day is clean once its tentative and unlisted parcels are collected" with scenarios {
  manifest = """
    carrier,cart,arrived,tracking,tenant,master,boxes
    UPS,A,2027-01-04 09:00,1Z999AA10000000011,Ann Lee,,
    UPS,A,2027-01-04 09:00,1Z999AA10000000022,Bo Diaz,,
    """
  log = """
    scanned,barcode,tenant,location
    2027-01-04 09:20,1Z999AA10000000011,Ann Lee,Dock
    2027-01-04 09:23,SP40017,Ida Moss,Dock
    2027-01-04 09:25,036000291452,Bo Diaz,Dock
    2027-01-04 16:00,SP40017,Ida Moss,Front Desk
    2027-01-04 17:00,1Z999AA10000000011,Ann Lee,Front Desk
    2027-01-06 18:00,036000291452,Bo Diaz,FRONT DESK
    """
  report = """
    2 parcels signed for: 1 received, 1 tentative, 0 missing.

    COLLECTED (2)
      UPS 1Z999AA10000000022 for Bo Diaz
        Listed on cart A (UPS, 2027-01-04 09:00).
        Paired with barcode 036000291452.
        Scanned 2 times: first 2027-01-04 09:25 at Dock, last 2027-01-06 18:00 at FRONT DESK.
        Tentative: not matched by number; same tenant, scanned 25 min after the cart came, next to its neighbor on the manifest.
      barcode SP40017 for Ida Moss
        Scanned 2 times: first 2027-01-04 09:23 at Dock, last 2027-01-04 16:00 at Front Desk.
        Probably came on cart A (UPS, 2027-01-04 09:00).

    """
  expect mailroom([manifest], [log], "--pickup front-desk") == printed(report, exit_code: 0)
}

test "a parcel that's scanned somewhere else afterward has come back" with scenarios {
  manifest = """
    carrier,cart,arrived,tracking,tenant,master,boxes
    UPS,A,2027-01-04 09:00,1Z999AA10000000011,Ann Lee,,
    UPS,A,2027-01-04 09:00,1Z999AA10000000022,Bo Diaz,,
    UPS,A,2027-01-04 09:00,1Z999AA10000000033,Cy Okafor,,
    UPS,A,2027-01-04 09:00,1Z999AA10000000044,Dee Park,,
    """
  log = """
    scanned,barcode,tenant,location
    2027-01-04 09:20,SP40011,Ann Lee,Dock
    2027-01-04 09:22,SP40022,Bo Diaz,Dock
    2027-01-04 09:24,SP40033,Cy Okafor,Dock
    2027-01-04 09:26,SP40055,Eli Stern,Dock
    2027-01-04 09:28,SP40066,Fay Wong,Dock
    2027-01-04 12:00,SP40011,Ann Lee,Desk
    2027-01-04 12:10,SP40022,Bo Diaz,Desk
    2027-01-04 12:20,SP40033,Cy Okafor,Locker 2
    2027-01-04 12:30,SP40055,Eli Stern,Locker 21
    2027-01-04 12:40,SP40066,Fay Wong,Desk
    2027-01-04 15:00,SP40011,Ann Lee,Shelf 4
    2027-01-04 15:10,SP40022,Bo Diaz,
    """
  report = """
    4 parcels signed for: 0 received, 3 tentative, 1 missing.

    MISSING (1)
      UPS 1Z999AA10000000044 for Dee Park
        Should have come on cart A (UPS, 2027-01-04 09:00).
        Nothing on that cart was confirmed as received.

    TENTATIVE MATCHES (2)
      UPS 1Z999AA10000000011 for Ann Lee
        Listed on cart A (UPS, 2027-01-04 09:00).
        Paired with barcode SP40011.
        Scanned 3 times: first 2027-01-04 09:20 at Dock, last 2027-01-04 15:00 at Shelf 4.
        Tentative: not matched by number; same tenant, scanned 20 min after the cart came.
      UPS 1Z999AA10000000022 for Bo Diaz
        Listed on cart A (UPS, 2027-01-04 09:00).
        Paired with barcode SP40022.
        Scanned 3 times: first 2027-01-04 09:22 at Dock, last 2027-01-04 15:10.
        Tentative: not matched by number; same tenant, scanned 22 min after the cart came.

    UNLISTED (1)
      barcode SP40055 for Eli Stern
        Scanned 2 times: first 2027-01-04 09:26 at Dock, last 2027-01-04 12:30 at Locker 21.
        No nearby scan says which cart it came on.

    COLLECTED (2)
      UPS 1Z999AA10000000033 for Cy Okafor
        Listed on cart A (UPS, 2027-01-04 09:00).
        Paired with barcode SP40033.
        Scanned 2 times: first 2027-01-04 09:24 at Dock, last 2027-01-04 12:20 at Locker 2.
        Tentative: not matched by number; same tenant, scanned 24 min after the cart came.
      barcode SP40066 for Fay Wong
        Scanned 2 times: first 2027-01-04 09:28 at Dock, last 2027-01-04 12:40 at Desk.
        No nearby scan says which cart it came on.

    """
  expect mailroom([manifest], [log], "--pickup Desk --pickup 'Locker 2'")
    == printed(report, exit_code: 1)
}

test "a guess that was only scanned at pickup places isn't collected" with scenarios {
  manifest = """
    carrier,cart,arrived,tracking,tenant,master,boxes
    UPS,A,2027-01-04 09:00,1Z999AA10000000011,Ann Lee,,
    UPS,A,2027-01-04 09:00,1Z999AA10000000022,Bo Diaz,,
    FedEx,C,2027-01-04 13:00,774912345678,Gus Rao,,
    """
  log = """
    scanned,barcode,tenant,location
    2027-01-04 10:00,SP40011,Ann Lee,Locker
    2027-01-04 10:05,SP40022,Bo Diaz,
    2027-01-04 11:00,SP40011,Ann Lee,Desk
    2027-01-04 11:05,SP40022,Bo Diaz,Desk
    2027-01-04 13:30,9622001900774912345678,Gus Rao,Desk
    2027-01-04 14:00,,Ida Moss,Desk
    """
  report = """
    3 parcels signed for: 0 received, 3 tentative, 0 missing.

    TENTATIVE MATCHES (1)
      UPS 1Z999AA10000000011 for Ann Lee
        Listed on cart A (UPS, 2027-01-04 09:00).
        Paired with barcode SP40011.
        Scanned 2 times: first 2027-01-04 10:00 at Locker, last 2027-01-04 11:00 at Desk.
        Tentative: not matched by number; same tenant, scanned 60 min after the cart came.

    COLLECTED (3)
      UPS 1Z999AA10000000022 for Bo Diaz
        Listed on cart A (UPS, 2027-01-04 09:00).
        Paired with barcode SP40022.
        Scanned 2 times: first 2027-01-04 10:05, last 2027-01-04 11:05 at Desk.
        Tentative: not matched by number; same tenant, scanned 65 min after the cart came.
      FedEx 774912345678 for Gus Rao
        Listed on cart C (FedEx, 2027-01-04 13:00).
        Paired with barcode 9622001900774912345678.
        Scanned 2027-01-04 13:30 at Desk.
        Tentative: its number is in the barcode, but not in a learned pattern.
      a scan with no barcode for Ida Moss
        Scanned 2027-01-04 14:00 at Desk.
        Probably came on cart C (FedEx, 2027-01-04 13:00).

    """
  expect mailroom([manifest], [log], "--pickup Desk --pickup Locker")
    == printed(report, exit_code: 1)
}

test "a scan from over an hour before the cart doesn't collect its parcel" with scenarios {
  manifest = """
    carrier,cart,arrived,tracking,tenant,master,boxes
    FedEx,C,2027-01-04 13:00,774912345678,Gus Rao,,
    FedEx,C,2027-01-04 13:00,774912349012,Fay Wong,,
    """
  log = """
    scanned,barcode,tenant,location
    2027-01-04 11:59,774912345678,Gus Rao,Desk
    2027-01-04 12:00,9622001900774912349012,Fay Wong,Desk
    """
  report = """
    2 parcels signed for: 0 received, 2 tentative, 0 missing.

    TENTATIVE MATCHES (1)
      FedEx 774912345678 for Gus Rao
        Listed on cart C (FedEx, 2027-01-04 13:00).
        Paired with barcode 774912345678.
        Scanned 2027-01-04 11:59 at Desk.
        Tentative: it was only scanned before this cart came.

    COLLECTED (1)
      FedEx 774912349012 for Fay Wong
        Listed on cart C (FedEx, 2027-01-04 13:00).
        Paired with barcode 9622001900774912349012.
        Scanned 2027-01-04 12:00 at Desk.
        Tentative: its number is in the barcode, but not in a learned pattern.

    """
  expect mailroom([manifest], [log], "--pickup Desk") == printed(report, exit_code: 1)
}

test "the shipments that remain are worded as before" with scenarios {
  manifest = """
    carrier,cart,arrived,tracking,tenant,master,boxes
    UPS,A,2027-01-04 09:00,1Z999AA10000000011,Halden LLP,1Z999AA10000000900,2
    UPS,A,2027-01-04 09:00,1Z999AA10000000022,Halden LLP,1Z999AA10000000900,2
    FedEx,C,2027-01-04 13:00,774912345678,Gus Rao,774900000001,2
    """
  log = """
    scanned,barcode,tenant,location
    2027-01-04 09:20,55501Z999AA10000000011,Halden LLP,Dock
    2027-01-04 09:25,55501Z999AA10000000022,Halden LLP,Dock
    2027-01-04 13:30,9622001900774912345678,Gus Rao,Dock
    2027-01-04 16:00,55501Z999AA10000000022,Halden LLP,Desk
    2027-01-04 17:00,9622001900774912345678,Gus Rao,Desk
    """
  report = """
    3 parcels signed for: 0 received, 3 tentative, 0 missing.

    INCOMPLETE SHIPMENTS (1)
      FedEx 774900000001 for Gus Rao: 0 of 2 boxes received
        774912345678: tentative, listed on cart C (FedEx, 2027-01-04 13:00).
        1 more box: not listed on any manifest.

    UNCONFIRMED SHIPMENTS (1)
      UPS 1Z999AA10000000900 for Halden LLP: 0 of 2 boxes received
        1Z999AA10000000011: tentative, listed on cart A (UPS, 2027-01-04 09:00).
        1Z999AA10000000022: tentative, listed on cart A (UPS, 2027-01-04 09:00).

    TENTATIVE MATCHES (1)
      UPS 1Z999AA10000000011 for Halden LLP
        Listed on cart A (UPS, 2027-01-04 09:00).
        Paired with barcode 55501Z999AA10000000011.
        Scanned 2027-01-04 09:20 at Dock.
        Tentative: its number is in the barcode, but not in a learned pattern.

    COLLECTED (2)
      UPS 1Z999AA10000000022 for Halden LLP
        Listed on cart A (UPS, 2027-01-04 09:00).
        Paired with barcode 55501Z999AA10000000022.
        Scanned 2 times: first 2027-01-04 09:25 at Dock, last 2027-01-04 16:00 at Desk.
        Tentative: its number is in the barcode, but not in a learned pattern.
      FedEx 774912345678 for Gus Rao
        Listed on cart C (FedEx, 2027-01-04 13:00).
        Paired with barcode 9622001900774912345678.
        Scanned 2 times: first 2027-01-04 13:30 at Dock, last 2027-01-04 17:00 at Desk.
        Tentative: its number is in the barcode, but not in a learned pattern.

    """
  expect mailroom([manifest], [log], "--pickup Desk") == printed(report, exit_code: 1)
}

test "the collected come between the unlisted and the received" with scenarios {
  manifest = """
    carrier,cart,arrived,tracking,tenant,master,boxes
    UPS,A,2027-01-04 09:00,1Z999AA10000000011,Ann Lee,,
    UPS,A,2027-01-04 09:00,1Z999AA10000000022,14C,,
    """
  log = """
    scanned,barcode,tenant,location
    2027-01-04 09:20,1Z999AA10000000011,12B,Dock
    2027-01-04 09:25,SP40022,Bo Diaz,Dock
    2027-01-04 09:30,SP40077,Ida Moss,Dock
    2027-01-04 16:00,SP40022,14C,Desk
    2027-01-04 17:00,1Z999AA10000000011,12B,Desk
    """
  report = """
    2 parcels signed for: 1 received, 1 tentative, 0 missing.

    UNLISTED (1)
      barcode SP40077 for Ida Moss
        Scanned 2027-01-04 09:30 at Dock.
        Probably came on cart A (UPS, 2027-01-04 09:00).

    COLLECTED (1)
      UPS 1Z999AA10000000022 for 14C (Bo Diaz)
        Listed on cart A (UPS, 2027-01-04 09:00).
        Paired with barcode SP40022.
        Scanned 2 times: first 2027-01-04 09:25 at Dock, last 2027-01-04 16:00 at Desk.
        Tentative: not matched by number; same tenant, scanned 25 min after the cart came, next to its neighbor on the manifest.

    RECEIVED (1)
      UPS 1Z999AA10000000011 for Ann Lee
        Listed on cart A (UPS, 2027-01-04 09:00).
        Paired with barcode 1Z999AA10000000011.
        Scanned 2 times: first 2027-01-04 09:20 at Dock, last 2027-01-04 17:00 at Desk.

    NAMES NOT IN THE DIRECTORY (1)
      Ida Moss: 0 parcels, 1 scan

    """
  directory = "tenant,name\nAnn Lee,12B\nBo Diaz,14C\n"
  expect mailroom([manifest], [log], "--all --pickup Desk", [directory])
    == printed(report, exit_code: 1)
}

test "a shipment that rests on its master label stays in the report, and exits with 1"
    with scenarios {
  manifest = """
    carrier,cart,arrived,tracking,tenant,master,boxes
    UPS,A,2027-01-04 09:00,1Z999AA10000000900,Halden LLP,1Z999AA10000000900,2
    UPS,A,2027-01-04 09:00,1Z999AA10000000022,Halden LLP,1Z999AA10000000900,2
    """
  log = """
    scanned,barcode,tenant,location
    2027-01-04 09:20,1Z999AA10000000022,Halden LLP,Dock
    2027-01-04 16:00,1Z999AA10000000900,Halden LLP,Desk
    """
  report = """
    2 parcels signed for: 1 received, 1 tentative, 0 missing.

    UNCONFIRMED SHIPMENTS (1)
      UPS 1Z999AA10000000900 for Halden LLP: 1 of 2 boxes received
        1Z999AA10000000900: tentative, listed on cart A (UPS, 2027-01-04 09:00).
        1Z999AA10000000022: received, listed on cart A (UPS, 2027-01-04 09:00).
        Master label, which confirms no box, last scanned 2027-01-04 16:00 at Desk.

    COLLECTED (1)
      UPS 1Z999AA10000000900 for Halden LLP
        Listed on cart A (UPS, 2027-01-04 09:00).
        Paired with barcode 1Z999AA10000000900.
        Scanned 2027-01-04 16:00 at Desk.
        Tentative: its number is also the master's, which may have been on another box.

    """
  expect mailroom([manifest], [log], "--pickup Desk") == printed(report, exit_code: 1)
}

test "a shipment is dropped once each box was received or collected" with scenarios {
  manifest = """
    carrier,cart,arrived,tracking,tenant,master,boxes
    UPS,A,2027-01-04 09:00,1Z999AA10000000011,Halden LLP,1Z999AA10000000900,2
    UPS,A,2027-01-04 09:00,1Z999AA10000000022,Halden LLP,1Z999AA10000000900,2
    """
  log = """
    scanned,barcode,tenant,location
    2027-01-04 09:20,1Z999AA10000000011,Halden LLP,Dock
    2027-01-04 09:25,SP40022,Halden LLP,Dock
    2027-01-04 16:00,SP40022,Halden LLP,Desk
    """
  report = """
    2 parcels signed for: 1 received, 1 tentative, 0 missing.

    COLLECTED (1)
      UPS 1Z999AA10000000022 for Halden LLP
        Listed on cart A (UPS, 2027-01-04 09:00).
        Paired with barcode SP40022.
        Scanned 2 times: first 2027-01-04 09:25 at Dock, last 2027-01-04 16:00 at Desk.
        Tentative: not matched by number; same tenant, scanned 25 min after the cart came, next to its neighbor on the manifest.

    """
  expect mailroom([manifest], [log], "--pickup Desk") == printed(report, exit_code: 0)
}
