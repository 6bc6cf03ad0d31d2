# Notes

## Open questions
- **How many parcels are "several"?** Three.
- **Does a master number confirm the first box, when the carrier gives both the same number?** No.
  That label may have been read from any box, so the first box is only a tentative match, and its
  shipment is at best "unconfirmed".
- **Is the same wrong label always the same parcel?** Not if it's scanned for several tenants, as a
  ZIP code's is. Then a repeat needs the same tenant, or none, within the window of the last scan. So
  rescanning a wrong label to correct its tenant shows up as a second parcel. So does rescanning a
  barcode that could be any of several listed numbers.
- **Is a wrong label beside the same tenant's received parcel a second label, or their other parcel?**
  Within a minute, it's taken for a second label. So if it really was on their other parcel, that one
  is called missing. Someone then looks for a parcel that's there, which is the safer mistake.
  A wrong label that's caught later, at the shelf, isn't noticed, and can be paired with the other one.
- **What if a box is listed twice, under different masters?** The later cart's row is taken as the
  carrier's correction, so the box leaves the earlier shipment. That keeps its count, so it's
  incomplete until another box is listed for it.
- **Is a pattern a place in the barcode, or particular routing characters?** A place. So one clear match
  with other routing turns those characters to `?`, and is received with the rest. If none stays fixed,
  the pattern stops reading unlisted numbers. Each routing could be made to need its own three parcels.
- **Are two scans with no barcode the same parcel?** No, since nothing says so. So rescanning an
  unreadable label counts it again. They could be one parcel for each tenant and window, like a ZIP label.
- **What do the real files look like?** The spec gives no format, so README.md defines one.

## Rules that must always hold
1. Every parcel that we signed for is reported once, as received, tentative or missing, with its cart.
2. A parcel is called received only if its own tracking number was scanned, no earlier than an hour
   before its cart came. Any other match is marked as tentative.
3. A barcode pattern is used only after at least three different parcels support it.
4. Scanning a parcel again never makes it count twice, and one scan never stands for two parcels.
   The open questions name the repeats that can't be told from a second parcel.
5. A master label never proves that a shipment's boxes arrived. One scan never clears several boxes
   that a manifest lists on one cart under their shipment's number.
6. A guess never gives one tenant's scan to another tenant's parcel, or uses a scan from before the
   cart came.
7. No scan is dropped: it belongs to a listed parcel or shipment, or is reported as unlisted.

## Other rules
- Numbers and barcodes are compared by their letters and digits alone, in any case.
- Names ignore case, accents, spaces and punctuation. "A. Lee" and "Ann Lee" are different tenants.
- A number of under six characters only matches a whole barcode.
- A scan that matches a parcel's number counts however late it was made. One that's too early stays
  with it and can teach a pattern. If they're all too early, that's the only reason that the report gives.
- A number in no learned pattern isn't matched if that barcode was only scanned for other tenants.
  It's never paired with another parcel either. A master's tenants are those of its boxes, unless a
  parcel has the master's number, when just that parcel's counts.
- A short number that lacks both its tenant and its window is treated in the same way. For that, a
  master goes by any of its boxes. The window opens when the cart comes, and not an hour before.
- A barcode with several listed numbers, where no pattern decides, is a leftover for just those parcels.
  So is a bare number that two carriers list. It counts as one parcel for each tenant it's scanned for.
- A master label supports no pattern, and a box's own number outranks it in the same barcode. If
  another carrier lists the master's number for a parcel, it's a number that two carriers list.
- A barcode with a pattern's fixed routing characters and an unlisted number is never paired, even if
  several patterns fit it. A listed number elsewhere in it is taken for chance, unless that has ten or
  more characters or is longer than the pattern's.
- Neighbors are received parcels, in the order of their first scans across all the logs. In finding an
  unlisted parcel's cart, and only there, a tentative match by number is a neighbor too.
- A missing parcel's neighbor came off their cart at its first scan within the window, if it has one.
- A tie goes to the earlier scan and the earlier row, and the report says that it was a tie.
- A wrong label within a minute of the same tenant's received parcel stays unlisted, with a hint that
  names the nearest such parcel. The minute is between their first scans.
- A number that a carrier lists twice is one parcel, on the later cart. If the rows name different
  tenants, the input is refused.
- A shipment has the largest count of boxes that any row gives for its master.
- Logs may overlap. A row that's written alike in two logs is one scan, but twice in one log, it's two.
- One bad row stops the run, and so does a number that a spreadsheet rounded, such as 9.40011E+21.
