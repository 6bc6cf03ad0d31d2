// Numbers that are in a barcode but in no pattern, and so may be there by chance.
import server/scenarios
import /src/commands { mailroom, printed }

test "a product's barcode isn't a repeat of a short number from months ago" with scenarios {
  manifest = """
    carrier,cart,arrived,tracking,tenant,master,boxes
    Dash,A,2026-10-05 09:00,482913,,,
    """
  log = """
    scanned,barcode,tenant,location
    2026-10-05 09:30,482913,,Dock
    2027-01-04 10:00,036004829137,,Dock
    """
  report = """
    1 parcel signed for: 1 received, 0 tentative, 0 missing.

    UNLISTED (1)
      barcode 036004829137
        Scanned 2027-01-04 10:00 at Dock.
        No nearby scan says which cart it came on.
        The barcode could be read as DASH 482913, but nothing settles that.

    """
  expect mailroom([manifest], [log]) == printed(report, exit_code: 1)
}

test "a number of under ten characters in no pattern needs its tenant or its window"
    with scenarios {
  manifest = """
    carrier,cart,arrived,tracking,tenant,master,boxes
    Dash,A,2027-01-04 09:00,731905,,,
    Dash,A,2027-01-04 09:00,264810357,,,
    Dash,A,2027-01-04 09:00,5937104826,,,
    Dash,A,2027-01-04 09:00,618342,Ann Lee,,
    """
  log = """
    scanned,barcode,tenant,location
    2027-01-05 09:00,DX731905,,Dock
    2027-01-05 09:01,DX264810357,,Dock
    2027-01-05 09:02,DX5937104826,,Dock
    2027-01-05 09:03,DX618342,Ann Lee,Dock
    """
  report = """
    4 parcels signed for: 0 received, 3 tentative, 1 missing.

    MISSING (1)
      Dash 264810357
        Should have come on cart A (Dash, 2027-01-04 09:00).
        Nothing on that cart was confirmed as received.

    TENTATIVE MATCHES (3)
      Dash 731905
        Listed on cart A (Dash, 2027-01-04 09:00).
        Paired with barcode DX731905.
        Scanned 2027-01-05 09:00 at Dock.
        Tentative: its number is in the barcode, but not in a learned pattern.
      Dash 5937104826
        Listed on cart A (Dash, 2027-01-04 09:00).
        Paired with barcode DX5937104826.
        Scanned 2027-01-05 09:02 at Dock.
        Tentative: its number is in the barcode, but not in a learned pattern.
      Dash 618342 for Ann Lee
        Listed on cart A (Dash, 2027-01-04 09:00).
        Paired with barcode DX618342.
        Scanned 2027-01-05 09:03 at Dock.
        Tentative: its number is in the barcode, but not in a learned pattern.

    UNLISTED (1)
      barcode DX264810357
        Scanned 2027-01-05 09:01 at Dock.
        No nearby scan says which cart it came on.
        The barcode could be read as DASH 264810357, but nothing settles that.

    """
  expect mailroom([manifest], [log]) == printed(report, exit_code: 1)
}

test "a ZIP label with a short listed number in it is a parcel for each tenant" with scenarios {
  manifest = """
    carrier,cart,arrived,tracking,tenant
    Bike,1,2027-01-04 09:00,100019,Cy
    """
  log = """
    scanned,barcode,tenant,location
    2027-01-04 09:10,100019,Cy,Dock
    2027-03-01 10:00,420100019999,Ann,Dock
    2027-06-01 10:00,420100019999,Bo,Dock
    2027-06-01 16:00,420100019999,Bo,Desk
    """
  report = """
    1 parcel signed for: 1 received, 0 tentative, 0 missing.

    UNLISTED (1)
      barcode 420100019999 for Ann
        Scanned 2027-03-01 10:00 at Dock.
        No nearby scan says which cart it came on.
        The barcode could be read as BIKE 100019, but nothing settles that.

    COLLECTED (1)
      barcode 420100019999 for Bo
        Scanned 2 times: first 2027-06-01 10:00 at Dock, last 2027-06-01 16:00 at Desk.
        No nearby scan says which cart it came on.
        The barcode could be read as BIKE 100019, but nothing settles that.

    """
  expect mailroom([manifest], [log], "--pickup Desk") == printed(report, exit_code: 1)
}

test "an unmatched barcode's repeats go by whether it has a long number, a short one or several"
    with scenarios {
  manifest = """
    carrier,cart,arrived,tracking,tenant
    Van,A,2027-01-04 09:00,5937104826,Ann
    Bike,B,2027-01-04 09:00,731905,Ann
    UPS,C,2027-01-04 09:00,88001234,Dee
    DHL,D,2027-01-04 09:05,88001234,Eli
    """
  log = """
    scanned,barcode,tenant,location
    2027-01-04 09:10,DX5937104826,Bo,Dock
    2027-01-04 09:11,DX5937104826,Cy,Dock
    2027-01-04 09:20,DX731905,Bo,Dock
    2027-01-04 09:21,DX731905,Cy,Dock
    2027-01-04 09:30,88001234,Eli,Dock
    2027-01-04 09:31,88001234,Fay,Dock
    2027-01-04 11:20,DX731905,Bo,Shelf
    2027-01-04 11:22,DX731905,Cy,Shelf
    """
  report = """
    4 parcels signed for: 0 received, 1 tentative, 3 missing.

    MISSING (3)
      Bike 731905 for Ann
        Should have come on cart B (Bike, 2027-01-04 09:00).
        Nothing on that cart was confirmed as received.
      UPS 88001234 for Dee
        Should have come on cart C (UPS, 2027-01-04 09:00).
        Nothing on that cart was confirmed as received.
      Van 5937104826 for Ann
        Should have come on cart A (Van, 2027-01-04 09:00).
        Nothing on that cart was confirmed as received.

    TENTATIVE MATCHES (1)
      DHL 88001234 for Eli
        Listed on cart D (DHL, 2027-01-04 09:05).
        Paired with barcode 88001234.
        Scanned 2027-01-04 09:30 at Dock.
        Tentative: not matched by number; same tenant, scanned 25 min after the cart came.

    UNLISTED (5)
      barcode DX5937104826 for Cy
        Scanned 2 times: first 2027-01-04 09:10 at Dock, last 2027-01-04 09:11 at Dock.
        No nearby scan says which cart it came on.
        The barcode could be read as VAN 5937104826, but nothing settles that.
      barcode DX731905 for Bo
        Scanned 2 times: first 2027-01-04 09:20 at Dock, last 2027-01-04 11:20 at Shelf.
        No nearby scan says which cart it came on.
        The barcode could be read as BIKE 731905, but nothing settles that.
      barcode DX731905 for Cy
        Scanned 2027-01-04 09:21 at Dock.
        No nearby scan says which cart it came on.
        The barcode could be read as BIKE 731905, but nothing settles that.
      barcode 88001234 for Fay
        Scanned 2027-01-04 09:31 at Dock.
        No nearby scan says which cart it came on.
        The barcode could be read as UPS 88001234 or DHL 88001234, but nothing settles that.
      barcode DX731905 for Cy
        Scanned 2027-01-04 11:22 at Shelf.
        No nearby scan says which cart it came on.
        The barcode could be read as BIKE 731905, but nothing settles that.

    """
  expect mailroom([manifest], [log], "--window 2h") == printed(report, exit_code: 1)
}

test "a short number in a pattern's unlisted label is passed over, and in its bare number too"
    with scenarios {
  manifest = """
    carrier,cart,arrived,tracking,tenant
    USPS,A,2027-01-04 09:00,94000001,Ann
    USPS,A,2027-01-04 09:00,94000002,Bo
    USPS,A,2027-01-04 09:00,94000003,Cy
    Bike,B,2027-01-04 09:05,123456,Dee
    """
  log = """
    scanned,barcode,tenant,location
    2027-01-04 09:10,4201194000001,Ann,Dock
    2027-01-04 09:11,4201294000002,Bo,Dock
    2027-01-04 09:12,4201394000003,Cy,Dock
    2027-01-04 09:13,4201494123456,Dee,Dock
    2027-01-04 12:00,94123456,Dee,Desk
    """
  report = """
    4 parcels signed for: 3 received, 0 tentative, 1 missing.

    MISSING (1)
      Bike 123456 for Dee
        Should have come on cart B (Bike, 2027-01-04 09:05).
        Nothing on that cart was confirmed as received.

    COLLECTED (1)
      barcode 4201494123456 for Dee
        Scanned 2 times: first 2027-01-04 09:13 at Dock, last 2027-01-04 12:00 at Desk.
        Probably came on cart A (USPS, 2027-01-04 09:00).
        By the USPS pattern, its number is 94123456.

    BARCODE PATTERNS (1)
      USPS 4201?[number of 8], supported by 3 parcels

    """
  expect mailroom([manifest], [log], "--pickup Desk") == printed(report, exit_code: 1)
}
