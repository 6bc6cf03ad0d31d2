# Signed For but Missing

`mailroom` pairs carriers' delivery manifests with a mailroom's scans. It reports missing parcels,
incomplete multi-box shipments, tentative matches and unlisted parcels, each with its cart.

    stet release -o out/mailroom
    out/mailroom example/manifest.csv --scans example/scans.csv

That prints [example/report.txt](example/report.txt), which begins:

    10 parcels signed for: 6 received, 2 tentative, 2 missing.

    MISSING (2)
      USPS 9400 1118 9922 3100 7765 48 for Dee Park
        Should have come on cart A (USPS, 2027-01-04 09:00).
        Listed near 9405 5118 9922 3100 6034 31, which came off it 2027-01-04 09:42 at Dock.

Name as many manifests as you like, and repeat `--scans` for each log. `--all` lists the received
parcels too. `--window 72h` sets how long a cart may wait to be scanned, which is otherwise 24 hours.
The exit code is 0 if there's nothing to look into, 1 if there is (even a tentative match), 2 for bad
input, and 3 if the report couldn't be written.

## Input
Both kinds of file are CSV in UTF-8, with a header. Other columns are ignored.

| Manifest column | |
|-|-|
| carrier, cart | Who delivered the parcel, and on which cart |
| arrived | When the cart was signed for, which is the same in all of its rows |
| tracking | The parcel's own number. Each box of a shipment has its own row |
| tenant | Optional: a name or a unit, whichever the scans use |
| master | Optional: the master number of a multi-box shipment |
| boxes | Optional: how many boxes the shipment has. With no master, this row's number is the master |

| Scan column | |
|-|-|
| scanned, barcode | When the scan was made, and what it read. The barcode may be blank |
| tenant, location | Optional |

Write times as `2027-01-04 09:30` or `2027-01-04T09:30:15-05:00`. Either all have an offset or none do.

## How it matches
1. **It learns patterns.** A barcode that wraps just one listed number is a clear match. Once three
   different parcels of a carrier have their numbers in the same place, that's a pattern. The report
   shows its routing characters, with `?` for those that vary.
2. **It matches by number.** A parcel is received if its own number was scanned, bare or in a pattern.
   A number that's found anywhere else in a barcode is a tentative match. Patterns also read the
   numbers of unlisted parcels.
3. **It pairs the leftovers,** always tentatively. The scan has to be within the window, and not for
   another tenant. It has to name the same tenant, or be next to the parcel's neighbor on the manifest.
   The tenant counts most, then position, and then the shortest wait.

## What's proved, and what's tested
Proved, for the parcels and scans that were read:
- Each parcel gets exactly one outcome, and keeps its cart.
- A parcel is received only if some scan is its number, or holds it in a learned pattern of its carrier.
  Comparing a barcode with the pattern's routing characters is only tested.
- A pattern has clear matches from at least three different tracking numbers. Finding the clear
  matches is only tested.
- A parcel whose number is a shipment's master is never received. A shipment is complete just when all
  its boxes are received and no row counts more. Grouping boxes into shipments is only tested.
- A leftover is only paired with a barcode that was first scanned within the window, and whose latest
  tenant isn't someone else. The chosen pairs share no parcel and no group of repeated scans. Grouping
  the scans and finding their latest tenant are only tested.

Only tested: reading the files, comparing spellings, that a well-scanned parcel is in fact received,
that repeats count once, that no scan is dropped, which guess is the best, where things were last seen,
and the report's wording. A year of 200,000 parcels takes about two seconds and 900 MB.
