# Reviews

## 2027-01-08, after `--pickup`
Tried on the built program: shared wrong labels, short numbers, masters and equal rows, each with
pickups; ties; overlapping and doubled files; odd CSV, times, options and names in other scripts; and a
full disk. On 6,000 random inputs nothing panicked, `--pickup` only moved entries and dropped unconfirmed
shipments, and the exit code fitted the report. Years of 201,600 parcels took 3 to 15 s, even with every
label wrong and a week's window, or with 500 pickup places.

Below, manifests have the header `carrier,cart,arrived,tracking,tenant` and logs have
`scanned,barcode,tenant,location`. Each run is `mailroom m.csv --scans s.csv --pickup Desk`.

### Bugs, worst first
**1. Different tenants' parcels count as one if their shared label has a short listed number in it. One
pickup then clears them all.**

    m.csv   Bike,1,2027-01-04 09:00,100019,Cy
    s.csv   2027-01-04 09:10,100019,Cy,Dock
            2027-03-01 10:00,420100019999,Ann,Dock
            2027-06-01 10:00,420100019999,Bo,Dock
            2027-06-01 16:00,420100019999,Bo,Desk

- Right: Ann's parcel under UNLISTED, Bo's under COLLECTED, and exit code 1. NOTES.md says that a ZIP
  code's label is a repeat only for the same tenant within the window, and that one scan never stands
  for two parcels. The program gives that answer if Cy's number is 100020.
- Seen: one entry, under COLLECTED, "barcode 420100019999 for Bo", "Scanned 3 times", and exit code 0.
  Ann isn't in the report. Without `--pickup` there's the same single entry, under UNLISTED. In a year
  with 2,016 such ZIP scans, that one courier row made them all a single unlisted parcel.

**2. With overlapping logs, a parcel that came back in the same minute is called collected.** Here the
run is `mailroom m.csv --scans new.csv --scans old.csv --pickup Desk`.

    m.csv    UPS,A,2027-01-04 09:00,1Z999AA10000000011,Ann
    new.csv  2027-01-04 12:00,SP1,Ann,Shelf
    old.csv  2027-01-04 09:20,SP1,Ann,Dock
             2027-01-04 12:00,SP1,Ann,Desk
             2027-01-04 12:00,SP1,Ann,Shelf

- Right: TENTATIVE MATCHES, last at Shelf, and exit code 1, as with old.csv alone. By NOTES.md the last
  scan is the later row, or the one in the log that's named later, and the Shelf scan is both.
- Seen: COLLECTED, "last 2027-01-04 12:00 at Desk", and exit code 0.

**3. A number of under six characters matches inside a barcode if it has a letter outside ASCII.**

    m.csv   Bike,1,2027-01-04 09:00,Ä12,Ann
    s.csv   2027-01-04 09:10,XXÄ1299,,Desk

- Right: MISSING and exit code 1, as for A12 in XXA1299. NOTES.md says that so short a number only
  matches a whole barcode.
- Seen: a tentative match, "its number is in the barcode", under COLLECTED, and exit code 0.

**4. A master's number with such a letter is garbled.** With the columns `master,boxes` too, and no scans:

    m.csv   Bike,1,2027-01-04 09:00,Ü-1001,Ann,MÜ-1000,2

- Right: the shipment is named MÜ-1000 or MÜ1000, which one could quote to the carrier.
- Seen: "Bike M%C3%9C1000 for Ann: 0 of 2 boxes received".

### For the owner to decide
These follow the written rules, or fall between them. Each was seen. The first six can end in exit code 0.
- **A parcel that never came can be collected.** Ann has two parcels listed, and one comes. Its own label
  is scanned at 09:20, and its product label at the shelf at 09:30 and later at Desk. The other parcel
  is paired with that label and moves to COLLECTED. Before `--pickup` it stayed in view as tentative.
- **One scan gives a short number a shared label for good.** In bug 1, add a scan of the ZIP label for Cy
  in July. Then Ann's and Bo's parcels are repeats of Cy's, and the report is just "1 received". And if
  Cy's parcel never came, Bo's pickup of that label in August collects it.
- **One tenant's parcels with the same wrong label are one parcel.** If no other tenant has that label,
  there's no time limit. `NOREAD` for Ann at Dock in January and again in March, then once at Desk, is one
  collected parcel. In the same way, a product that she orders monthly makes January's collected parcel
  come back, and February's is called missing. A shared label does this within the window.
- **A parcel that's scanned out for another tenant is collected,** if it was matched by number. Ann's
  parcel is scanned for Bo at Desk, and the report never mentions Bo.
- **A master label doesn't bring a shipment back.** Both boxes are collected, and the next day their
  master label is scanned at Shelf. The shipment is dropped, and that scan appears nowhere.
- **A pattern that's all `?` confirms a short number by chance.** With `?????[number of 6]?` learned,
  product barcode 036004829137, scanned for Ida in June, makes another tenant's 482913 of January received.
- **A pickup of a shared label often clears the wrong entry.** With no tenant on the scan, it collects
  the parcel of whoever had that label last. Over 24 hours after the dock scan, it's a new unlisted
  parcel, which is collected, while the real one stays tentative for good.
- **A short number in the ZIP label stops all pairing of that label.** In the year under bug 1, the 2,016
  tentative matches became missing parcels. NOTES.md says that such a barcode is never paired.
- **Some shipments can never be cleared:** one whose box has the master's number (the open question in
  NOTES.md), and one that's listed as equal rows. The latter also says that its other boxes are "not
  listed on any manifest", though they are.
- **`N/A` in the master column is a master.** All of a carrier's parcels become one shipment, "NA", under
  the first one's tenant, and one missing parcel lists them all as its boxes.
- **A year's scans that all have one time are slow.** With a tenth of the labels wrong, the run was stopped
  after 90 s. It isn't counted as a bug, since no real log should look like that.
