10 parcels signed for: 6 received, 2 tentative, 2 missing.

MISSING (2)
  USPS 9400 1118 9922 3100 7765 48 for Dee Park
    Should have come on cart A (USPS, 2027-01-04 09:00).
    Listed near 9405 5118 9922 3100 6034 31, which came off it 2027-01-04 09:42 at Dock.
    Listed near 9405 5118 9922 3100 8196 55, which came off it 2027-01-04 09:44 at Dock.
  UPS 1Z48X2E30391000039 for Halden LLP
    Should have come on cart B (UPS, 2027-01-04 10:30).
    Listed near 1Z48X2E30391000020, which came off it 2027-01-04 11:07 at Mailroom.

INCOMPLETE SHIPMENTS (1)
  UPS 1Z48X2E30391000002 for Halden LLP: 2 of 3 boxes received
    1Z48X2E30391000011: received, listed on cart B (UPS, 2027-01-04 10:30).
    1Z48X2E30391000020: received, listed on cart B (UPS, 2027-01-04 10:30).
    1Z48X2E30391000039: missing, listed on cart B (UPS, 2027-01-04 10:30).
    Master label, which confirms no box, last scanned 2027-01-04 11:06 at Mailroom.

TENTATIVE MATCHES (2)
  USPS 9400 1118 9922 3100 5283 24 for Bo Diaz
    Listed on cart A (USPS, 2027-01-04 09:00).
    Paired with barcode 036000291452.
    Scanned 2027-01-04 09:41 at Dock.
    Tentative: not matched by number; same tenant, scanned 41 min after the cart came, between its neighbors on the manifest.
  FedEx 7749 1234 5678 for Gus Rao
    Listed on cart C (FedEx, 2027-01-04 13:15).
    Paired with barcode 9622001900008000296100774912345678.
    Scanned 2027-01-04 13:30 at Mailroom.
    Tentative: its number is in the barcode, but not in a learned pattern.

UNLISTED (1)
  barcode 420100019400111899223100999962 for Ida Moss
    Scanned 2027-01-04 09:43 at Dock.
    Probably came on cart A (USPS, 2027-01-04 09:00).
    By the USPS pattern, its number is 9400111899223100999962.

BARCODE PATTERNS (1)
  USPS 42010001[number of 22], supported by 3 parcels
