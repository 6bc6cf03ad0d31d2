// Numbers that the manifests list more than once.
import server/scenarios
import /src/commands { mailroom, printed, refused }

test "three rows under a shipment's one number are three boxes" with scenarios {
  manifest = """
    carrier,cart,arrived,tracking,tenant,master,boxes
    DHL,A,2027-01-04 09:00,4815162342,Halden LLP,,
    DHL,A,2027-01-04 09:00,4815162342,Halden LLP,4815162342,
    DHL,A,2027-01-04 09:00,4815162342,Halden LLP,,
    """
  log = """
    scanned,barcode,tenant,location
    2027-01-04 09:30,4815162342,Halden LLP,Dock
    """
  report = """
    1 parcel signed for: 0 received, 1 tentative, 0 missing.

    INCOMPLETE SHIPMENTS (1)
      DHL 4815162342 for Halden LLP: 0 of 3 boxes received
        4815162342: tentative, listed on cart A (DHL, 2027-01-04 09:00).
        2 more boxes: not listed on any manifest.
        Master label, which confirms no box, last scanned 2027-01-04 09:30 at Dock.

    TENTATIVE MATCHES (1)
      DHL 4815162342 for Halden LLP
        Listed on cart A (DHL, 2027-01-04 09:00).
        Paired with barcode 4815162342.
        Scanned 2027-01-04 09:30 at Dock.
        Tentative: its number is also the master's, which may have been on another box.

    """
  expect mailroom([manifest], [log]) == printed(report, exit_code: 1)
}

test "rows in two files, on two carts or under another master are repeats" with scenarios {
  manifest = """
    carrier,cart,arrived,tracking,tenant,master,boxes
    UPS,A,2027-01-04 09:00,1Z999AA10123456784,Ann Lee,,
    UPS,A,2027-01-04 09:00,1Z48X2E30391000011,Halden LLP,1Z48X2E30391000002,2
    UPS,A,2027-01-04 09:00,1Z48X2E30391000011,Halden LLP,1Z48X2E30391000002,2
    UPS,A,2027-01-04 09:00,1Z48X2E30391000020,Halden LLP,1Z48X2E30391000002,2
    UPS,A,2027-01-04 09:00,1Z999AA10123456793,Bo Diaz,,
    UPS,A,2027-01-04 14:00,1Z999AA10123456793,Bo Diaz,,
    """
  second_manifest = """
    carrier,cart,arrived,tracking,tenant,master,boxes
    UPS,A,2027-01-04 09:00,1Z999AA10123456784,Ann Lee,,
    """
  log = """
    scanned,barcode,tenant,location
    2027-01-04 09:30,1Z999AA10123456784,Ann Lee,Dock
    2027-01-04 09:31,1Z48X2E30391000011,Halden LLP,Dock
    2027-01-04 09:32,1Z48X2E30391000020,Halden LLP,Dock
    2027-01-04 14:20,1Z999AA10123456793,Bo Diaz,Dock
    """
  report = """
    4 parcels signed for: 4 received, 0 tentative, 0 missing.

    """
  expect mailroom([manifest, second_manifest], [log]) == printed(report, exit_code: 0)
}

test "a number that's used again months later is refused" with scenarios {
  manifest = """
    carrier,cart,arrived,tracking,tenant
    Bike,1,2027-01-04 09:00,N/A,Ann
    Bike,1,2027-03-04 09:00,N/A,Ann
    """
  log = """
    scanned,barcode,tenant,location
    2027-03-04 09:20,N/A,Ann,Dock
    """
  expect mailroom([manifest], [log])
    == refused("m1.csv, line 3: N/A is listed on carts that came over 30 days apart")
}

test "a number that's listed again after just 30 days is one parcel" with scenarios {
  manifest = """
    carrier,cart,arrived,tracking,tenant
    Bike,1,2027-01-04 09:00,4471,Ann
    Bike,2,2027-02-03 09:00,4471,Ann
    """
  log = """
    scanned,barcode,tenant,location
    2027-02-03 09:20,4471,Ann,Dock
    """
  report = """
    1 parcel signed for: 1 received, 0 tentative, 0 missing.

    RECEIVED (1)
      Bike 4471 for Ann
        Listed on cart 2 (Bike, 2027-02-03 09:00).
        Paired with barcode 4471.
        Scanned 2027-02-03 09:20 at Dock.

    """
  expect mailroom([manifest], [log], "--all") == printed(report, exit_code: 0)
}

test "a reused number is refused ahead of an earlier row's other tenant" with scenarios {
  manifest = """
    carrier,cart,arrived,tracking,tenant
    Bike,1,2027-01-04 09:00,4471,Ann
    Bike,2,2027-01-05 09:00,4471,Bo
    """
  second_manifest = """
    carrier,cart,arrived,tracking,tenant
    Bike,1,2027-03-04 09:00,4471,Ann
    """
  log = """
    scanned,barcode,tenant,location
    """
  expect mailroom([manifest, second_manifest], [log])
    == refused("m2.csv, line 2: 4471 is listed on carts that came over 30 days apart")
}

test "another tenant is refused ahead of a later bad row" with scenarios {
  manifest = """
    carrier,cart,arrived,tracking,tenant
    Bike,1,2027-01-04 09:00,4471,Ann
    Bike,2,2027-01-05 09:00,4471,Bo
    Bike,2,2027-01-05 09:00,9.40011E+21,Cy
    """
  log = """
    scanned,barcode,tenant,location
    """
  expect mailroom([manifest], [log]) == refused("m1.csv, line 3: 4471 is already listed for Ann")
}

test "a bad row comes ahead of a reused number, and with a directory, of another tenant"
    with scenarios {
  (second_row, directory): (Str, List<Text>) =
    each(("Bike,2,2027-03-05 09:00,4471,Ann", []), ("Bike,2,2027-01-05 09:00,4471,Bo", ["tenant"]))
  manifest = """
    carrier,cart,arrived,tracking,tenant
    Bike,1,2027-01-04 09:00,4471,Ann
    {second_row}
    Bike,2,2027-01-05 09:00,,Cy
    """
  expect mailroom([manifest], ["scanned,barcode"], directory: directory)
    == refused("m1.csv, line 4: tracking is blank")
}
