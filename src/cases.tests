// The owner's cases, each with the whole report that the command has to print.
import server/scenarios
import ./commands { mailroom, printed }

test "a scan from an earlier delivery doesn't confirm a parcel that's listed again" with scenarios {
  manifest = """
    carrier,cart,arrived,tracking,tenant,master,boxes
    UPS,A,2027-01-04 09:00,1Z999AA10123456784,Ann Lee,,
    UPS,B,2027-01-05 09:00,1Z999AA10123456784,Ann Lee,,
    """
  log = """
    scanned,barcode,tenant,location
    2027-01-04 09:30,1Z999AA10123456784,Ann Lee,Dock
    """
  report = """
    1 parcel signed for: 0 received, 1 tentative, 0 missing.

    TENTATIVE MATCHES (1)
      UPS 1Z999AA10123456784 for Ann Lee
        Listed on cart B (UPS, 2027-01-05 09:00).
        Paired with barcode 1Z999AA10123456784.
        Scanned 2027-01-04 09:30 at Dock.
        Tentative: it was only scanned before this cart came.

    """
  expect mailroom([manifest], [log]) == printed(report, exit_code: 1)
}

test "only a scan from an hour before the cart, or later, makes a parcel received" with scenarios {
  manifest = """
    carrier,cart,arrived,tracking,tenant,master,boxes
    UPS,B,2027-01-05 09:00,1Z999AA10123456784,Ann Lee,,
    UPS,B,2027-01-05 09:00,1Z999AA10123456793,Bo Diaz,,
    UPS,B,2027-01-05 09:00,1Z999AA10123456800,Cy Okafor,,
    UPS,B,2027-01-05 09:00,1Z999AA10123456819,Dee Park,,
    """
  log = """
    scanned,barcode,tenant,location
    2027-01-04 09:30,1Z999AA10123456800,Cy Okafor,Dock
    2027-01-04 09:31,1Z999AA10123456819,Dee Park,Dock
    2027-01-05 07:59,1Z999AA10123456793,Bo Diaz,Dock
    2027-01-05 08:00,1Z999AA10123456784,Ann Lee,Dock
    2027-01-05 09:20,1Z999AA10123456800,Cy Okafor,Mailroom
    2027-01-05 09:21,55501Z999AA10123456819,Dee Park,Mailroom
    """
  report = """
    4 parcels signed for: 2 received, 2 tentative, 0 missing.

    TENTATIVE MATCHES (2)
      UPS 1Z999AA10123456793 for Bo Diaz
        Listed on cart B (UPS, 2027-01-05 09:00).
        Paired with barcode 1Z999AA10123456793.
        Scanned 2027-01-05 07:59 at Dock.
        Tentative: it was only scanned before this cart came.
      UPS 1Z999AA10123456819 for Dee Park
        Listed on cart B (UPS, 2027-01-05 09:00).
        Paired with barcode 1Z999AA10123456819.
        Scanned 2 times: first 2027-01-04 09:31 at Dock, last 2027-01-05 09:21 at Mailroom.
        Tentative: its number is in the barcode, but not in a learned pattern.

    RECEIVED (2)
      UPS 1Z999AA10123456784 for Ann Lee
        Listed on cart B (UPS, 2027-01-05 09:00).
        Paired with barcode 1Z999AA10123456784.
        Scanned 2027-01-05 08:00 at Dock.
      UPS 1Z999AA10123456800 for Cy Okafor
        Listed on cart B (UPS, 2027-01-05 09:00).
        Paired with barcode 1Z999AA10123456800.
        Scanned 2 times: first 2027-01-04 09:30 at Dock, last 2027-01-05 09:20 at Mailroom.

    """
  expect mailroom([manifest], [log], "--all") == printed(report, exit_code: 1)
}

test "three rows under a shipment's one number are three boxes" with scenarios {
  manifest = """
    carrier,cart,arrived,tracking,tenant,master,boxes
    DHL,A,2027-01-04 09:00,4815162342,Halden LLP,,
    DHL,A,2027-01-04 09:00,4815162342,Halden LLP,4815162342,
    DHL,A,2027-01-04 09:00,4815162342,Halden LLP,,
    """
  log = """
    scanned,barcode,tenant,location
    2027-01-04 09:30,4815162342,Halden LLP,Dock
    """
  report = """
    1 parcel signed for: 0 received, 1 tentative, 0 missing.

    INCOMPLETE SHIPMENTS (1)
      DHL 4815162342 for Halden LLP: 0 of 3 boxes received
        4815162342: tentative, listed on cart A (DHL, 2027-01-04 09:00).
        2 more boxes: not listed on any manifest.
        Master label, which confirms no box, last scanned 2027-01-04 09:30 at Dock.

    TENTATIVE MATCHES (1)
      DHL 4815162342 for Halden LLP
        Listed on cart A (DHL, 2027-01-04 09:00).
        Paired with barcode 4815162342.
        Scanned 2027-01-04 09:30 at Dock.
        Tentative: its number is also the master's, which may have been on another box.

    """
  expect mailroom([manifest], [log]) == printed(report, exit_code: 1)
}

test "rows in two files, on two carts or under another master are repeats" with scenarios {
  manifest = """
    carrier,cart,arrived,tracking,tenant,master,boxes
    UPS,A,2027-01-04 09:00,1Z999AA10123456784,Ann Lee,,
    UPS,A,2027-01-04 09:00,1Z48X2E30391000011,Halden LLP,1Z48X2E30391000002,2
    UPS,A,2027-01-04 09:00,1Z48X2E30391000011,Halden LLP,1Z48X2E30391000002,2
    UPS,A,2027-01-04 09:00,1Z48X2E30391000020,Halden LLP,1Z48X2E30391000002,2
    UPS,A,2027-01-04 09:00,1Z999AA10123456793,Bo Diaz,,
    UPS,A,2027-01-04 14:00,1Z999AA10123456793,Bo Diaz,,
    """
  second_manifest = """
    carrier,cart,arrived,tracking,tenant,master,boxes
    UPS,A,2027-01-04 09:00,1Z999AA10123456784,Ann Lee,,
    """
  log = """
    scanned,barcode,tenant,location
    2027-01-04 09:30,1Z999AA10123456784,Ann Lee,Dock
    2027-01-04 09:31,1Z48X2E30391000011,Halden LLP,Dock
    2027-01-04 09:32,1Z48X2E30391000020,Halden LLP,Dock
    2027-01-04 14:20,1Z999AA10123456793,Bo Diaz,Dock
    """
  report = """
    4 parcels signed for: 4 received, 0 tentative, 0 missing.

    """
  expect mailroom([manifest, second_manifest], [log]) == printed(report, exit_code: 0)
}

test "a product's barcode isn't a repeat of a short number from months ago" with scenarios {
  manifest = """
    carrier,cart,arrived,tracking,tenant,master,boxes
    Dash,A,2026-10-05 09:00,482913,,,
    """
  log = """
    scanned,barcode,tenant,location
    2026-10-05 09:30,482913,,Dock
    2027-01-04 10:00,036004829137,,Dock
    """
  report = """
    1 parcel signed for: 1 received, 0 tentative, 0 missing.

    UNLISTED (1)
      barcode 036004829137
        Scanned 2027-01-04 10:00 at Dock.
        No nearby scan says which cart it came on.
        The barcode could be read as DASH 482913, but nothing settles that.

    """
  expect mailroom([manifest], [log]) == printed(report, exit_code: 1)
}

test "a number of under ten characters in no pattern needs its tenant or its window"
    with scenarios {
  manifest = """
    carrier,cart,arrived,tracking,tenant,master,boxes
    Dash,A,2027-01-04 09:00,731905,,,
    Dash,A,2027-01-04 09:00,264810357,,,
    Dash,A,2027-01-04 09:00,5937104826,,,
    Dash,A,2027-01-04 09:00,618342,Ann Lee,,
    """
  log = """
    scanned,barcode,tenant,location
    2027-01-05 09:00,DX731905,,Dock
    2027-01-05 09:01,DX264810357,,Dock
    2027-01-05 09:02,DX5937104826,,Dock
    2027-01-05 09:03,DX618342,Ann Lee,Dock
    """
  report = """
    4 parcels signed for: 0 received, 3 tentative, 1 missing.

    MISSING (1)
      Dash 264810357
        Should have come on cart A (Dash, 2027-01-04 09:00).
        Nothing on that cart was confirmed as received.

    TENTATIVE MATCHES (3)
      Dash 731905
        Listed on cart A (Dash, 2027-01-04 09:00).
        Paired with barcode DX731905.
        Scanned 2027-01-05 09:00 at Dock.
        Tentative: its number is in the barcode, but not in a learned pattern.
      Dash 5937104826
        Listed on cart A (Dash, 2027-01-04 09:00).
        Paired with barcode DX5937104826.
        Scanned 2027-01-05 09:02 at Dock.
        Tentative: its number is in the barcode, but not in a learned pattern.
      Dash 618342 for Ann Lee
        Listed on cart A (Dash, 2027-01-04 09:00).
        Paired with barcode DX618342.
        Scanned 2027-01-05 09:03 at Dock.
        Tentative: its number is in the barcode, but not in a learned pattern.

    UNLISTED (1)
      barcode DX264810357
        Scanned 2027-01-05 09:01 at Dock.
        No nearby scan says which cart it came on.
        The barcode could be read as DASH 264810357, but nothing settles that.

    """
  expect mailroom([manifest], [log]) == printed(report, exit_code: 1)
}

test "an unlisted parcel is put on the cart of the tentative matches around it" with scenarios {
  manifest = """
    carrier,cart,arrived,tracking,tenant,master,boxes
    UPS,A,2027-01-04 09:00,1Z999AA10123456784,Ann Lee,,
    FedEx,C,2027-01-04 13:15,774912345678,Bo Diaz,,
    FedEx,C,2027-01-04 13:15,774912345689,Cy Okafor,,
    """
  log = """
    scanned,barcode,tenant,location
    2027-01-04 09:30,1Z999AA10123456784,Ann Lee,Dock
    2027-01-04 13:30,9622001900008000296100774912345678,Bo Diaz,Dock
    2027-01-04 13:31,9622001900008000296100774912340000,Ida Moss,Dock
    2027-01-04 13:32,9622001900008000296100774912345689,Cy Okafor,Dock
    """
  report = """
    3 parcels signed for: 1 received, 2 tentative, 0 missing.

    TENTATIVE MATCHES (2)
      FedEx 774912345678 for Bo Diaz
        Listed on cart C (FedEx, 2027-01-04 13:15).
        Paired with barcode 9622001900008000296100774912345678.
        Scanned 2027-01-04 13:30 at Dock.
        Tentative: its number is in the barcode, but not in a learned pattern.
      FedEx 774912345689 for Cy Okafor
        Listed on cart C (FedEx, 2027-01-04 13:15).
        Paired with barcode 9622001900008000296100774912345689.
        Scanned 2027-01-04 13:32 at Dock.
        Tentative: its number is in the barcode, but not in a learned pattern.

    UNLISTED (1)
      barcode 9622001900008000296100774912340000 for Ida Moss
        Scanned 2027-01-04 13:31 at Dock.
        Probably came on cart C (FedEx, 2027-01-04 13:15).

    """
  expect mailroom([manifest], [log]) == printed(report, exit_code: 1)
}
