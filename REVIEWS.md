# Reviews
Fixed since these were written: bugs 1 and 2 of each review, and "A reused number hides a missing parcel",
where the carts are over 30 days apart. That a master label drops no shipment is now a rule in NOTES.md.

## 2027-01-08, after `--pickup`
Tried on the built program: shared wrong labels, short numbers, masters and equal rows, each with
pickups; ties; overlapping and doubled files; odd CSV, times, options and names in other scripts; and a
full disk. On 6,000 random inputs nothing panicked, `--pickup` only moved entries and dropped unconfirmed
shipments, and the exit code fitted the report. Years of 201,600 parcels took 3 to 15 s, even with every
label wrong and a week's window, or with 500 pickup places.

Below, manifests have the header `carrier,cart,arrived,tracking,tenant` and logs have
`scanned,barcode,tenant,location`. Each run is `mailroom m.csv --scans s.csv --pickup Desk`.

### Bugs, worst first
**1. Different tenants' parcels count as one if their shared label has a short listed number in it. One
pickup then clears them all.**

    m.csv   Bike,1,2027-01-04 09:00,100019,Cy
    s.csv   2027-01-04 09:10,100019,Cy,Dock
            2027-03-01 10:00,420100019999,Ann,Dock
            2027-06-01 10:00,420100019999,Bo,Dock
            2027-06-01 16:00,420100019999,Bo,Desk

- Right: Ann's parcel under UNLISTED, Bo's under COLLECTED, and exit code 1. NOTES.md says that a ZIP
  code's label is a repeat only for the same tenant within the window, and that one scan never stands
  for two parcels. The program gives that answer if Cy's number is 100020.
- Seen: one entry, under COLLECTED, "barcode 420100019999 for Bo", "Scanned 3 times", and exit code 0.
  Ann isn't in the report. Without `--pickup` there's the same single entry, under UNLISTED. In a year
  with 2,016 such ZIP scans, that one courier row made them all a single unlisted parcel.

**2. With overlapping logs, a parcel that came back in the same minute is called collected.** Here the
run is `mailroom m.csv --scans new.csv --scans old.csv --pickup Desk`.

    m.csv    UPS,A,2027-01-04 09:00,1Z999AA10000000011,Ann
    new.csv  2027-01-04 12:00,SP1,Ann,Shelf
    old.csv  2027-01-04 09:20,SP1,Ann,Dock
             2027-01-04 12:00,SP1,Ann,Desk
             2027-01-04 12:00,SP1,Ann,Shelf

- Right: TENTATIVE MATCHES, last at Shelf, and exit code 1, as with old.csv alone. By NOTES.md the last
  scan is the later row, or the one in the log that's named later, and the Shelf scan is both.
- Seen: COLLECTED, "last 2027-01-04 12:00 at Desk", and exit code 0.

**3. A number of under six characters matches inside a barcode if it has a letter outside ASCII.**

    m.csv   Bike,1,2027-01-04 09:00,Ä12,Ann
    s.csv   2027-01-04 09:10,XXÄ1299,,Desk

- Right: MISSING and exit code 1, as for A12 in XXA1299. NOTES.md says that so short a number only
  matches a whole barcode.
- Seen: a tentative match, "its number is in the barcode", under COLLECTED, and exit code 0.

**4. A master's number with such a letter is garbled.** With the columns `master,boxes` too, and no scans:

    m.csv   Bike,1,2027-01-04 09:00,Ü-1001,Ann,MÜ-1000,2

- Right: the shipment is named MÜ-1000 or MÜ1000, which one could quote to the carrier.
- Seen: "Bike M%C3%9C1000 for Ann: 0 of 2 boxes received".

### For the owner to decide
These follow the written rules, or fall between them. Each was seen. The first six can end in exit code 0.
- **A parcel that never came can be collected.** Ann has two parcels listed, and one comes. Its own label
  is scanned at 09:20, and its product label at the shelf at 09:30 and later at Desk. The other parcel
  is paired with that label and moves to COLLECTED. Before `--pickup` it stayed in view as tentative.
- **One scan gives a short number a shared label for good.** In bug 1, add a scan of the ZIP label for Cy
  in July. Then Ann's and Bo's parcels are repeats of Cy's, and the report is just "1 received". And if
  Cy's parcel never came, Bo's pickup of that label in August collects it.
- **One tenant's parcels with the same wrong label are one parcel.** If no other tenant has that label,
  there's no time limit. `NOREAD` for Ann at Dock in January and again in March, then once at Desk, is one
  collected parcel. In the same way, a product that she orders monthly makes January's collected parcel
  come back, and February's is called missing. A shared label does this within the window.
- **A parcel that's scanned out for another tenant is collected,** if it was matched by number. Ann's
  parcel is scanned for Bo at Desk, and the report never mentions Bo.
- **A master label doesn't bring a shipment back.** Both boxes are collected, and the next day their
  master label is scanned at Shelf. The shipment is dropped, and that scan appears nowhere.
- **A pattern that's all `?` confirms a short number by chance.** With `?????[number of 6]?` learned,
  product barcode 036004829137, scanned for Ida in June, makes another tenant's 482913 of January received.
- **A pickup of a shared label often clears the wrong entry.** With no tenant on the scan, it collects
  the parcel of whoever had that label last. Over 24 hours after the dock scan, it's a new unlisted
  parcel, which is collected, while the real one stays tentative for good.
- **A short number in the ZIP label stops all pairing of that label.** In the year under bug 1, the 2,016
  tentative matches became missing parcels. NOTES.md says that such a barcode is never paired.
- **Some shipments can never be cleared:** one whose box has the master's number (the open question in
  NOTES.md), and one that's listed as equal rows. The latter also says that its other boxes are "not
  listed on any manifest", though they are.
- **`N/A` in the master column is a master.** All of a carrier's parcels become one shipment, "NA", under
  the first one's tenant, and one missing parcel lists them all as its boxes.
- **A year's scans that all have one time are slow.** With a tenth of the labels wrong, the run was stopped
  after 90 s. It isn't counted as a bug, since no real log should look like that.

## 2027-01-08, second review
Looked where the first didn't: several patterns at once, numbers that contain other numbers, long
barcodes, the directory, reused numbers, and logs with no tenants. Also tried years from 0001 to 9999, the
largest counts and windows, line endings, cut files, links and pipes, and found no panic. On 2,500 random
inputs with a directory, splitting, doubling or reordering the files changed no answer (no two scans had
the same time). The first review's bugs weren't tried again, and the code hasn't changed since.

The headers and the command are as above. Manifest rows with seven cells have `master,boxes` too.

### Bugs, worst first
**1. A box whose own number was scanned is called missing, if its master's number fits a pattern.**

    m.csv   DPD,A,2027-01-04 09:00,550001,Ann,,
            DPD,A,2027-01-04 09:00,550002,Ann,,
            DPD,A,2027-01-04 09:00,550003,Ann,,
            DPD,A,2027-01-04 09:00,550009-01,Dee,550009,2
            DPD,A,2027-01-04 09:00,550009-02,Dee,550009,2
    s.csv   2027-01-04 09:11,9955000101,Ann,Dock
            2027-01-04 09:12,9955000201,Ann,Dock
            2027-01-04 09:13,9955000301,Ann,Dock
            2027-01-04 09:21,9955000901,Dee,Dock
            2027-01-04 09:22,9955000902,Dee,Dock

- Right: both of Dee's boxes are tentative matches, and her shipment is unconfirmed. NOTES.md says that a
  box's own number outranks the master's in the same barcode. The program gives that answer if 550003
  and its scan are left out, so that no pattern is learned.
- Seen: 550009-01 is under MISSING, the shipment is incomplete, and the 09:21 scan is called its master
  label. It also happens where the box's number stands beside the master's and doesn't contain it.

**2. An unlisted parcel that's scanned twice counts as two, if two carriers share its patterns.** Here the
desk's scanner puts `]C1` before each barcode. A row with `{1,2,3}` stands for three rows.

    m.csv   USPS,A,2027-01-04 09:00,10000{1,2,3},Ann
            DHL,A,2027-01-04 09:00,20000{1,2,3},Ann
    s.csv   2027-01-04 09:10,42010000{1,2,3},Ann,Dock
            2027-01-04 09:10,42020000{1,2,3},Ann,Dock
            2027-01-04 09:30,420100009,Ida,Dock
            2027-01-04 12:00,]C142020000{1,2,3},Ann,Desk
            2027-01-04 12:00,]C142010000{1,2,3},Ann,Desk
            2027-01-04 13:00,]C1420100009,Ida,Desk

- Right: one entry for Ida, under COLLECTED, "Scanned 2 times", and exit code 0. SPEC.md says that a parcel
  scanned repeatedly counts once. The program gives that answer if Ann's USPS parcels are handed over
  before her DHL ones, which has nothing to do with Ida's.
- Seen: one entry under UNLISTED and another under COLLECTED, both saying that its number is 100009 by
  both carriers' patterns, and exit code 1. Without `--pickup` it's UNLISTED (2). It also happens if only
  one of the carriers has learned the desk's pattern.

**3. A year takes over seven minutes if the text around the number varies in length,** as in a QR code
that holds a name, the number and an address. Take 336 days of 6 carriers' carts, with 100 parcels each
and random numbers of 18 digits. Scan each parcel once, for its tenant, as 10 to 40 random letters, its
number, and 40 to 100 more. Leave out `--pickup`.

- Right: seconds. README.md gives two or three for a year, and this one takes 5 s if there are always 25
  letters before the number and 70 after.
- Seen: 458 s, with all received, and 11,346 lines under BARCODE PATTERNS. The first 84 days take 72 s.
  A like year with longer barcodes, in which only the text after the number varied, took 21 s.

### For the owner to decide
These follow the written rules, or fall between them. Each was seen. The first eight can end in exit code 0.
- **An unlisted parcel vanishes if its number contains a listed one.** Boxes SH100200-1 and -2 are listed
  under master SH100200, and -1, -2 and -3 are scanned. The third is taken for the master label, and the
  report is just "2 received". Likewise Dee's unlisted ORD10015 in June is a repeat of her ORD1001 of
  January, or, if that never came, collects it.
- **A reused master hides boxes that never came.** Dee's PO-1001 has both of its 2 boxes in January. Bo's
  PO-1001 in March says 3 boxes, and just one is listed and scanned. They're one complete shipment.
- **A reused number hides a missing parcel.** A courier writes `N/A` for Ann's parcel in January, which
  never comes, and again in March, for her or for no name. One scan in March gives "1 parcel signed for:
  1 received".
- **One scan clears equal rows if their carts or times differ at all.** Three rows of one number, on carts
  A, B and C of one delivery, or on cart A at 09:00:01, :02 and :03, are one received parcel. README.md
  says that a cart's rows all have one time, but that isn't checked.
- **With no tenant column, a ZIP label is one parcel for ever.** Its scans at Dock in January and March
  are collected by one at Desk in June. In a year with 2,016 such scans, they were all one tentative
  match, and the other 2,015 parcels were called missing.
- **Another carrier's own label can stand in for a missing parcel.** A carrier whose barcodes are bare
  numbers has no pattern. So Ann's unlisted 1Z999AA10000000099 is paired with her missing FedEx parcel, and
  its pickup collects that.
- **Ditto marks swallow a row.** If two rows in a row end in a lone `"`, in a column of notes, that's valid
  CSV for one row. The second parcel is never reported.
- **"Level -1" is "Level 1".** With `--pickup "Level 1"`, a parcel that's moved to the basement is collected.
- **A pattern outranks a longer listed number.** With DPD's `99[number of 6]01` learned, Bo's scan
  9955000401 of his GLS 55000401 makes Ann's DPD 550004 received, though it never came, and his own missing.
- **A wrong label at the dock and the right one at the desk leave an unlisted parcel for good.** The parcel
  is received by its pickup scan, and its dock scan stays under UNLISTED, with no hint.
- **A pickup can be given as where a cart was unloaded.** A cart is scanned at Dock at 13:50 and signed for
  at 14:00. Its missing parcel is listed near one "which came off it" at 18:00 at Desk. An unlisted parcel
  between two of its scans gets no cart.
- **A unit that changes hands overnight loses a match by number too.** A parcel for 12B comes on Ann's last
  day, and its long number is scanned for 12B the next morning, in no pattern. It's missing, and its scan is
  unlisted. README.md gives that limit only for wrong labels.
- **Equal rows don't add to a shipment's other boxes.** Two rows of M100200 and one box under that master
  are three boxes. With one scan of each number, the shipment is unconfirmed, "1 of 2 boxes", not incomplete.
- **A tenant who gets whole carts has no wrong label paired.** With a scan every ten seconds, each is within
  a minute of one of its received parcels, so all of them stay unlisted and their parcels are missing.
