# Notes

## Open questions
- **Are two barcodes one unlisted parcel if one pattern reads the same number in both, and another reads
  different ones?** They are, since one shared reading is enough. But if the first pattern only fits them
  by chance, and reads their routing digits as a number, one pickup collects two parcels.

## Rules that must always hold
1. Every parcel that we signed for is reported once, as received, tentative or missing, with its cart.
2. A parcel is called received only if its own tracking number was scanned, no earlier than an hour
   before its cart came. Any other match is marked as tentative.
3. A barcode pattern is used only after at least three different parcels support it.
4. Scanning a parcel again never makes it count twice, and one scan never stands for two parcels.
   The other rules name the repeats that can't be told from a second parcel.
5. A master label never proves that a shipment's boxes arrived. One scan never clears several boxes
   that a manifest lists on one cart under their shipment's number, unless another row withdraws it.
6. A match that's made without a number never gives one tenant's scan to another tenant's parcel, or
   uses a scan from before the cart came.
7. No scan is dropped: it belongs to a listed parcel or shipment, or is reported as unlisted or collected.
8. The directory never merges two tenants. A scan is never paired without a number to a parcel if both
   have names, and those have no tenant in common.
9. A shared name never counts as the same tenant as just one of those who share it.
10. `--pickup` never changes which scan goes with which parcel. Without it, nothing is collected.
11. A missing parcel is always reported as missing, and makes the exit code 1.
12. Rows whose carts came over 30 days apart are never reported as one parcel.
13. A short number that's in a wrong label, unmatched, never joins different tenants' parcels.
14. A pattern never turns a scan of a box's own number into its master's label.

## Other rules
- Numbers and barcodes are compared by their letters and digits alone, in any case.
- Names ignore case, accents, spaces and punctuation. "A. Lee" and "Ann Lee" are different tenants,
  unless the directory says otherwise.
- A name is looked up for the date that's written, whatever the offset, and even at 24:00.
- In the directory, a name that's only punctuation is blank, and a tenant's own name ignores any dates.
  A directory with no rows is still one, so every name is listed as not in it.
- In telling a repeat from a second parcel, undecided names are different. So rescanning a wrong label
  under a shared unit and then one of its tenants, or after its unit changed hands, is a second parcel.
- The names that aren't in the directory count a parcel once, under the name that it keeps, and a row
  that's in two logs once. The earliest parcel is the first in the report's order of carts and rows.
- A number of under six characters only matches a whole barcode.
- A scan that matches a parcel's number counts however late it was made. One that's too early stays
  with it and can teach a pattern. If they're all too early, that's the only reason that the report gives.
- A number in no learned pattern isn't matched if that barcode was only scanned for other tenants.
  It's never paired with another parcel either. A master's tenants are those of its boxes, unless a
  parcel has the master's number, when just that parcel's counts. So in no pattern, a scan of it for a
  different tenant's box of that shipment is unlisted.
- A short number that lacks both its tenant and its window is treated in the same way, even if it's
  really a repeat. For that, a master goes by any of its boxes, and the window opens when the cart comes.
- A barcode that isn't matched to its one listed number is never paired, even with that number's parcel.
  If the number has ten or more characters, it's one parcel, whichever tenants it's scanned for.
- A pattern is a place in the barcode. One clear match with other routing turns those characters to `?`,
  and is received with the rest. If none stays fixed, the pattern stops reading unlisted numbers.
- A box that has the master's number is only a tentative match, since that label may have been read
  from any box. Its shipment is at best "unconfirmed". It's only dropped if that box was collected under
  a wrong label, and the box isn't several equal rows, which one parcel can't stand for.
- A master label at a pickup place doesn't drop its shipment. The box that has the master's number moves
  to COLLECTED, but its shipment stays under UNCONFIRMED SHIPMENTS for good, and keeps the exit code at 1.
- A barcode with several listed numbers, where no pattern decides, is a leftover for just those parcels.
  So is a bare number that two carriers list. It counts as one parcel for each tenant it's scanned for.
- A master label supports no pattern, and a box's own number outranks it in the same barcode, unless it's
  only part of the master's. Where the master's fits a pattern, that's only so for its own boxes. If
  another carrier lists the master's number for a parcel, it's a number that two carriers list.
- A barcode with a pattern's fixed routing characters and an unlisted number is never paired, even if
  several patterns fit it. A listed number elsewhere in it is taken for chance, unless that has ten or
  more characters or is longer than the pattern's.
- A wrong label that's scanned for several tenants, as a ZIP code's is, is a repeat only for the same
  tenant, or none, within the window of its last scan. So rescanning one to correct its tenant shows up
  as a second parcel. So does rescanning a barcode that could be any of several listed numbers.
- Two scans with no barcode are two parcels, so rescanning an unreadable label counts it again.
- Neighbors are received parcels, in the order of their first scans across all the logs. In finding an
  unlisted parcel's cart, and only there, a tentative match by number is a neighbor too.
- A missing parcel's neighbor came off their cart at its first scan within the window, if it has one.
- A tie goes to the earlier scan and the earlier row, and the report says that it was a tie.
- A wrong label within a minute of the same tenant's received parcel stays unlisted, with a hint that
  names the nearest such parcel. The minute is between their first scans. If it was really on their
  other parcel, that one is called missing. One that's caught later, at the shelf, can be paired.
- A number that a carrier lists twice within 30 days is one parcel, on the later cart. Unless all its rows'
  names are the same tenant on its last cart's date, the input is refused, at the first row that disagrees.
  It keeps the later row's name, or the earlier one's if that's blank, looked up for the last cart too.
  So "12B" on Ann's last day and "12B" on Dee's first are one parcel, Dee's, even if the number was reused.
- A number whose carts are over 30 days apart is refused at its latest cart's first row, ahead of any
  names that disagree. That's only for the tracking column, so a master's number may span any time.
- A shipment has the largest count of boxes that any row, or set of equal rows, gives for its master.
- A box that's listed under two masters goes with the later cart's. The shipment that it leaves keeps
  its count. One whose boxes have all moved is withdrawn, and isn't reported.
- Boxes under one number all move on one row. So if three equal rows are followed, on a later cart, by one
  row of that number under another master, their shipment is withdrawn, and one scan leaves nothing to
  report. The same goes if that row came first, in another file or on another cart with the same arrival
  time. These are taken as corrections.
- Logs may overlap. A row that's written alike in two logs is one scan, but twice in one log, it's two.
- A pickup place that's only punctuation is blank. One that no scan names is no error.
- The order of scans with the same time, which README.md gives, decides which one the report calls last,
  and so whether their parcel was collected.
- A pickup scan that's taken for a second parcel, such as an unreadable label's, collects only that one.
- One bad row stops the run, and so does a number that a spreadsheet rounded, such as 9.40011E+21.
