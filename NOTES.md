# Notes

## Open questions
- **How many parcels are "several"?** Three.
- **Does a master number confirm the first box, when the carrier gives both the same number?** No.
  That label may have been read from any box, so the first box is only a tentative match.

## Rules that must always hold
1. Every parcel that we signed for is reported once, as received, tentative or missing, with its cart.
2. A parcel is called received only if its own tracking number was scanned. Any other match is
   marked as tentative.
3. A barcode pattern is used only after at least three different parcels support it.
4. Scanning a parcel again never makes it count twice, and one scan never stands for two parcels.
5. A master label never proves that a shipment's boxes arrived.
6. A guess never gives one tenant's scan to another tenant's parcel, or uses a scan from before the
   cart came.
7. No scan is dropped: it belongs to a listed parcel or shipment, or is reported as unlisted.
