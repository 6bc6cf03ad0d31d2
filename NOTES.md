# Notes

## Rules that must always hold
1. **Parcels.** Every parcel that we signed for is reported once, as received, tentative or missing, with
   its cart. A missing parcel is always reported as missing, and makes the exit code 1.
2. **Received.** A parcel is called received only if its own tracking number was scanned, no earlier than
   an hour before its cart came. Any other match is marked as tentative.
3. **Patterns.** A barcode pattern is used only after at least three different parcels support it.
4. **Repeats.** Scanning a parcel again never makes it count twice, and one scan never stands for two
   parcels. The other rules, and README.md's known limits, name the repeats that can't be told from a
   second parcel.
5. **Masters.** A master label never proves that a shipment's boxes arrived. One scan never clears several
   boxes that a manifest lists on one cart under their shipment's number, unless another row withdraws it.
   A pattern never turns a scan of a box's own number into its master's label.
6. **Guesses.** A match that's made without a number never uses a scan from before the cart came. Nor does
   it give one tenant's scan to another's parcel, which is when both have names with no tenant in common.
7. **Scans.** No scan is dropped: it belongs to a listed parcel or shipment, or is reported as unlisted or
   collected.
8. **Tenants.** The directory never merges two tenants, and a shared name never counts as the same tenant
   as just one of those who share it.
9. **Pickups.** `--pickup` never changes which scan goes with which parcel. Without it, nothing is collected.
10. **Reused numbers.** Rows whose carts came over 30 days apart are never reported as one parcel.
11. **Short numbers.** A short number that's in a wrong label, unmatched, never joins different tenants'
    parcels.

## Other rules
These are the ones that neither SPEC.md nor README.md gives.

### Reading the input
- Numbers and barcodes are compared by their letters and digits alone, in any case. A letter outside ASCII
  is compared as a code of six or more characters, which is one of README.md's known limits.
- Names and pickup places ignore case, accents, spaces and punctuation, so one that's only punctuation is
  blank. "A. Lee" and "Ann Lee" are different tenants, unless the directory says otherwise.
- A name is looked up for the date that's written, whatever the offset, and even at 24:00.
- A directory with no rows is still one, so every name is listed as not in it. A pickup place that no scan
  names is no error.
- A row that's written alike in two logs is one scan, but twice in one log, it's two.
- One bad row stops the run, and so does a number that a spreadsheet rounded, such as 9.40011E+21.

### Numbers that are listed again
- The parcel keeps the later row's name, or the earlier one's if that's blank, and all its names are looked
  up for its last cart. So "12B" on Ann's last day and "12B" on Dee's first are one parcel, Dee's.
- Carts that are over 30 days apart are refused at the latest cart's first row. That comes ahead of names
  that disagree, which are refused at the first row that does.
- A shipment has the largest count of boxes that any row, or set of equal rows, gives for its master.
- A box that's listed under two masters goes with the later cart's, or on a tie the earlier row's. The
  shipment that it leaves keeps its count, but one whose boxes have all moved is withdrawn, and isn't
  reported. Equal rows all move on one such row from another cart or file, which is taken as a correction,
  and then one scan leaves nothing to report.

### Matching by number
- A scan that matches a parcel's number counts however late it was made. One that's too early stays
  with it and can teach a pattern. If they're all too early, that's the only reason that the report gives.
- A pattern is a place in the barcode. One clear match with other routing turns those characters to `?`,
  and is received with the rest. If none stays fixed, the pattern stops reading unlisted numbers.
- A number in no learned pattern isn't matched if that barcode was only scanned for other tenants. A
  master's tenants are those of its boxes, unless a parcel has the master's number, when just that
  parcel's counts. A barcode that isn't matched to its one listed number is never paired with any parcel.
- A number of under six ASCII characters only matches a whole barcode. Where a longer short number needs
  its tenant or its window, that holds even if the scan is really a repeat. A master then goes by any of
  its boxes, and the window opens when the cart comes.
- A barcode with a pattern's fixed routing characters and an unlisted number is never paired, even if
  several patterns fit it. A listed number elsewhere in it is passed over, unless that has ten or more
  characters or is longer than the pattern's. Those lengths count a letter outside ASCII by its code.
- A barcode with several listed numbers, where no pattern decides, is a leftover for just those parcels.
  So is a bare number that two carriers list, even if one lists it as a master.
- A master label supports no pattern. Any parcel's own number outranks a master's in the same barcode,
  unless it's only part of a longer number. Where the master's fits a pattern, that's only so for its own
  boxes.
- A box that has the master's number is only a tentative match, since that label may have been read from
  any box, and its shipment is at best unconfirmed. At a pickup place, the master label moves that box to
  COLLECTED. Its shipment is only dropped if the box was collected under a wrong label, and isn't several
  equal rows, which one parcel can't stand for.

### Repeats and second parcels
- A wrong label that's scanned for several tenants, as a ZIP code's is, is a repeat only for the same
  tenant, or none, within the window of its last scan. So rescanning one to correct its tenant, or after
  its unit changed hands, shows up as a second parcel.
- A barcode with one unmatched number is such a wrong label if the number has under ten characters.
  Otherwise it's one parcel, whichever tenants it's scanned for. A barcode that could be any of several
  listed numbers is one parcel for each tenant that it's scanned for.
- Two scans with no barcode are two parcels, so rescanning an unreadable label counts it again.
- A pickup scan that's taken for a second parcel collects only that one.

### Pairing and reporting
- Neighbors are received parcels, in the order of their first scans across all the logs. In finding an
  unlisted parcel's cart, and only there, a tentative match by number is a neighbor too.
- A missing parcel's neighbor came off their cart at its first scan within the window, if it has one.
- A tie goes to the earlier scan and the earlier row, and the report says that it was a tie.
- A wrong label within a minute of the same tenant's received parcel stays unlisted, with a hint that
  names the nearest such parcel. The minute is between their first scans. If it was really on their
  other parcel, that one is called missing. One that's caught later, at the shelf, can be paired.
- The names that aren't in the directory count a parcel once, under the name that it keeps, and a row
  that's in two logs once. Each is spelled as on its first parcel in the report's order of carts and
  rows, or else as on its earliest scan.
