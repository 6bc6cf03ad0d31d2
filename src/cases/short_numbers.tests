// Numbers that are in a barcode but in no pattern, and so may be there by chance.
import server/scenarios
import /src/commands { mailroom, printed }

test "a product's barcode isn't a repeat of a short number from months ago" with scenarios {
  manifest = """
    carrier,cart,arrived,tracking,tenant,master,boxes
    Dash,A,2026-10-05 09:00,482913,,,
    """
  log = """
    scanned,barcode,tenant,location
    2026-10-05 09:30,482913,,Dock
    2027-01-04 10:00,036004829137,,Dock
    """
  report = """
    1 parcel signed for: 1 received, 0 tentative, 0 missing.

    UNLISTED (1)
      barcode 036004829137
        Scanned 2027-01-04 10:00 at Dock.
        No nearby scan says which cart it came on.
        The barcode could be read as DASH 482913, but nothing settles that.

    """
  expect mailroom([manifest], [log]) == printed(report, exit_code: 1)
}

test "a number of under ten characters in no pattern needs its tenant or its window"
    with scenarios {
  manifest = """
    carrier,cart,arrived,tracking,tenant,master,boxes
    Dash,A,2027-01-04 09:00,731905,,,
    Dash,A,2027-01-04 09:00,264810357,,,
    Dash,A,2027-01-04 09:00,5937104826,,,
    Dash,A,2027-01-04 09:00,618342,Ann Lee,,
    """
  log = """
    scanned,barcode,tenant,location
    2027-01-05 09:00,DX731905,,Dock
    2027-01-05 09:01,DX264810357,,Dock
    2027-01-05 09:02,DX5937104826,,Dock
    2027-01-05 09:03,DX618342,Ann Lee,Dock
    """
  report = """
    4 parcels signed for: 0 received, 3 tentative, 1 missing.

    MISSING (1)
      Dash 264810357
        Should have come on cart A (Dash, 2027-01-04 09:00).
        Nothing on that cart was confirmed as received.

    TENTATIVE MATCHES (3)
      Dash 731905
        Listed on cart A (Dash, 2027-01-04 09:00).
        Paired with barcode DX731905.
        Scanned 2027-01-05 09:00 at Dock.
        Tentative: its number is in the barcode, but not in a learned pattern.
      Dash 5937104826
        Listed on cart A (Dash, 2027-01-04 09:00).
        Paired with barcode DX5937104826.
        Scanned 2027-01-05 09:02 at Dock.
        Tentative: its number is in the barcode, but not in a learned pattern.
      Dash 618342 for Ann Lee
        Listed on cart A (Dash, 2027-01-04 09:00).
        Paired with barcode DX618342.
        Scanned 2027-01-05 09:03 at Dock.
        Tentative: its number is in the barcode, but not in a learned pattern.

    UNLISTED (1)
      barcode DX264810357
        Scanned 2027-01-05 09:01 at Dock.
        No nearby scan says which cart it came on.
        The barcode could be read as DASH 264810357, but nothing settles that.

    """
  expect mailroom([manifest], [log]) == printed(report, exit_code: 1)
}

test "a ZIP label with a short listed number in it is a parcel for each tenant" with scenarios {
  manifest = """
    carrier,cart,arrived,tracking,tenant
    Bike,1,2027-01-04 09:00,100019,Cy
    """
  log = """
    scanned,barcode,tenant,location
    2027-01-04 09:10,100019,Cy,Dock
    2027-03-01 10:00,420100019999,Ann,Dock
    2027-06-01 10:00,420100019999,Bo,Dock
    2027-06-01 16:00,420100019999,Bo,Desk
    """
  report = """
    1 parcel signed for: 1 received, 0 tentative, 0 missing.

    UNLISTED (1)
      barcode 420100019999 for Ann
        Scanned 2027-03-01 10:00 at Dock.
        No nearby scan says which cart it came on.
        The barcode could be read as BIKE 100019, but nothing settles that.

    COLLECTED (1)
      barcode 420100019999 for Bo
        Scanned 2 times: first 2027-06-01 10:00 at Dock, last 2027-06-01 16:00 at Desk.
        No nearby scan says which cart it came on.
        The barcode could be read as BIKE 100019, but nothing settles that.

    """
  expect mailroom([manifest], [log], "--pickup Desk") == printed(report, exit_code: 1)
}
