# Signed For but Missing

A tower's mailroom signs for whole carts of parcels and scans them later, so a parcel can be signed for
and never turn up. The `mailroom` command finds those parcels. It compares the carriers' delivery
manifests with the mailroom's scans, and reports what's missing and which cart it should have come on.
It copes with barcodes that have routing digits around the tracking number, with parcels that are scanned
more than once, and with scans of the wrong label.

## The daily job
Build the command once, and then give it the manifests and the log of scans, as CSV files. These two
lines work as they are, from the top of this project:

    stet release -o out/mailroom
    out/mailroom example/manifest.csv --scans example/scans.csv

The second prints [example/report.txt](example/report.txt), which begins:

    10 parcels signed for: 6 received, 2 tentative, 2 missing.

    MISSING (2)
      USPS 9400 1118 9922 3100 7765 48 for Dee Park
        Should have come on cart A (USPS, 2027-01-04 09:00).
        Listed near 9405 5118 9922 3100 6034 31, which came off it 2027-01-04 09:42 at Dock.

A parcel is *received* if its own tracking number was scanned, and then there's nothing to do. The
report's sections list what someone has to look into:
- **MISSING** has the parcels that no scan was matched to. Each entry names the cart, and says where the
  parcels that were listed next to it were scanned, which is the place to start looking.
- **INCOMPLETE SHIPMENTS** has the shipments of several boxes that lack one. Such a shipment has a *master*
  number, whose label may be on any of its boxes, and so confirms none of them.
- **UNCONFIRMED SHIPMENTS** has those with a match for every box, where some matches are only tentative.
- **TENTATIVE MATCHES** has the parcels that probably came, each with the reason that it isn't sure.
- **UNLISTED** has the scans that were matched to nothing on the manifests.

BARCODE PATTERNS is only for information. It shows where each carrier's barcodes have the tracking number.

The exit code is 0 if those five sections are empty, and 1 if they aren't, as in the example. It's 2 for
bad input, and 3 if the report couldn't be written, or 141 if that's because its pipe was closed. Read the
[known limits](#known-limits) before you rely on a 0.

You can name as many manifests as you like, and repeat `--scans` for each log. There are four more options:
- `--all` lists the received parcels too.
- `--window 72h` sets the *window*, which is how long a cart may wait to be scanned. It's otherwise 24 hours.
- `--tenants FILE` reads a [directory](#the-directory-of-tenants) that says which names and units are whose.
- `--pickup LOCATION` sets aside the parcels that were [collected](#collected-parcels) at that place.

## The input files
Every file is CSV in UTF-8, with a header. Columns that aren't named here are ignored. Write times as
`2027-01-04 09:30` or `2027-01-04T09:30:15-05:00`. Either all of them have an offset or none do.

A manifest has a row for each parcel, and each box of a shipment has its own row.

| Column | Needed | What it holds |
|-|-|-|
| carrier, cart | yes | These say who delivered the parcel, and on which cart. |
| arrived | yes | This is when the cart was signed for. Rows with different times are on different carts. |
| tracking | yes | This is the parcel's own number. |
| tenant | no | This is a name or a unit, as the scans have it or the directory links it. |
| master | no | This is the master number of a shipment of several boxes. |
| boxes | no | This is how many boxes the shipment has. With no master, this row's number is the master. |

A log has a row for each scan.

| Column | Needed | What it holds |
|-|-|-|
| scanned | yes | This is when the scan was made. |
| barcode | yes | This is what the scanner read, and it may be blank. |
| tenant, location | no | These say whom the parcel is for, and where it was scanned. |

## The directory of tenants
With a directory, "12B" on a scan can be "Ann Lee" on a manifest. Repeat `--tenants` for more files, which
are read as one.

| Column | Needed | What it holds |
|-|-|-|
| tenant | yes | This is a tenant's own name, which always stands for that tenant. |
| name | no | This is another name for the tenant, such as a unit or an employee. |
| from, until | no | These are the first and last days that the other name applies, as `2027-01-04`. |

A blank tenant, a bad date, `from` after `until`, or a date with no name stops the run.

A name stands for every tenant that has it on the date written in its scan's time, or for its parcel's
cart. If none has it, it stands for itself alone. Names don't chain: if 3F is Fay Wong, and "Fay Wong" is
also a name for Halden LLP, 3F still isn't Halden LLP.

Two names are the same tenant if they stand for exactly the same tenants, and different tenants if they
have none in common. Otherwise they're undecided, as a shared unit and one person who lives there are.
In matching, pairing and learning patterns that's like a blank name, but a wrong label that's scanned
under both is two parcels. A number that's listed more than once is refused unless all its names are the
same tenant on its last cart's date.

The report adds a name's tenants, as in `for 12B (Ann Lee)` or `for 14C (Bo Diaz or Cy Okafor)`. Its last
section lists the names that no tenant had, with the most used first, and doesn't affect the exit code:

    NAMES NOT IN THE DIRECTORY (1)
      Ida Moss: 1 parcel, 2 scans

## Collected parcels
`--pickup LOCATION` names a place where parcels are handed over. Repeat it for each one. Its spelling is
compared like a name's, and it can't be blank. It never changes which scan goes with which parcel.

A tentative or unlisted parcel is collected if it was last scanned at such a place. A later scan anywhere
else, or with no location, means that it came back. There are two exceptions:
- A scan from over an hour before a parcel's cart came doesn't collect it.
- A parcel that was "not matched by number" isn't collected if all its scans were at pickup places.

The collected parcels' entries move, word for word, to a section named COLLECTED, with the tentative ones
first. They no longer make the exit code 1, but the first line still counts those matches as tentative.

An unconfirmed shipment is dropped once each of its boxes was received or collected. A master label
doesn't show that, since it may have been on any box. So if a box was collected under the master's
number, its shipment stays, and the exit code is 1.

## Rows that repeat
Manifest rows of one file with the same carrier, cart, arrival time and tracking number are that many
boxes, as if `boxes` said so, unless it says more or one of them names another master. So a row that's
doubled by mistake raises an alarm. Rows in different files or on different carts are repeats, and don't
add up.

A repeat is taken for a redelivery, up to a limit of 30 days (720 hours). If a carrier lists one tracking
number on carts that came further apart than that, in any manifests and for any tenants, it's bad input.

Logs may overlap. Scans with the same time keep the order that any log gives them, however the logs are
named. Where that leaves a choice, the log that's named first goes first, unless another has its next row
further on. Where logs disagree, the one with the most scans at that time wins, or else the first of those.
That order decides which scan is a parcel's last, and so whether it was collected.

## How it matches
1. **It learns patterns.** A barcode's longest listed number is a clear match, if there's just one, and
   it was scanned for that parcel's tenant or, where the names are blank or undecided, within the
   window. Once three different parcels of a carrier have their numbers in the same place, that's a
   pattern. The report shows its routing characters, with `?` for those that vary, though it garbles any
   that are outside ASCII.
2. **It matches by number.** A parcel is received if its own number was scanned, bare or in a pattern,
   no earlier than an hour before its cart came. If it's listed twice, that's the later cart. An earlier
   scan, or a number that's found anywhere else in a barcode, is a tentative match. Patterns also read
   the numbers of unlisted parcels. A box's own number outranks its master's in the same barcode,
   whatever pattern the master's fits.

   A *short* number, which has under ten characters, can be in a barcode by chance. So outside a pattern,
   some scan of that longer barcode has to name the parcel's tenant or be within its window, or else the
   barcode is unlisted. If such a parcel is only scanned late, and with no tenant, it's called missing.

   Two scans are one unlisted parcel if any carrier's patterns read the same number in both, whatever the
   other patterns read. So is a chain of such scans. The entry is worded from the first barcode. A bare
   number goes with the last label that it was read in.
3. **It pairs the leftovers,** always tentatively. The scan has to be within the window, and not for
   another tenant. It has to name the same tenant, or be next to the parcel's neighbor on the manifest.
   The tenant counts most, then position, and then the shortest wait.

[NOTES.md](NOTES.md) has the rules that must always hold, and the finer points of these three steps.

## Known limits
**These can hide a parcel behind exit code 0.**
- **A reused master hides boxes.** The limit of 30 days covers only the tracking column. Two shipments
  under one master, months apart, count as one, so the first one's boxes make up for those that the
  second says it has but doesn't list.
- **One wrong label on several parcels makes them one.** If `NOREAD` or a ZIP code's label is only ever
  scanned for one tenant, or for none, it's one parcel however far apart the scans are, and one pickup
  collects it. A label that several tenants share does the same within the window, and a pickup of it
  with no tenant goes to whoever had it last.
- **A wrong guess can be collected.** A parcel that never came can be paired with a product label, or with
  an unlisted parcel's bare number, and that label's pickup then collects it.
- **A listed number can claim another parcel's barcode.** An unlisted ORD10015 is taken for the same
  tenant's ORD1001, and an unlisted box SH100200-3 for the label of its master SH100200. Once a ZIP label
  is matched to a short number in it, every scan of that label goes to that parcel. A pattern confirms any
  number that happens to fit it, even if it's all `?`, or the barcode has a longer listed number.
- **Two unlisted parcels can count as one.** One shared reading makes two barcodes one unlisted parcel,
  even if another pattern reads them differently. If the first only fits by chance, one pickup collects both.
- **Separate rows can count as one parcel.** Rows with one number are repeats if their carts or times differ
  at all, even by a second, so one scan clears them. And if two rows each end in a lone `"` as a ditto
  mark, CSV reads them as one, and the second parcel is never reported.
- **A pickup is taken on trust.** A parcel that was matched by number is collected even if it was scanned
  out for another tenant. A later scan of a master label doesn't bring a dropped shipment back. And since
  punctuation is ignored, "Level -1" is the pickup place "Level 1".
- **A letter outside ASCII counts as several characters.** This is a bug. The number Ä12 matches inside the
  barcode XXÄ1299, though a number of under six characters should only match a whole barcode. The number
  841299 matches there too, since the Ä is compared as `%C3%84`.

**These raise a false alarm, or mislead.**
- **Some numbers with a letter outside ASCII are garbled.** This is a bug. The master MÜ-1000 is printed as
  `M%C3%9C1000`, and the same goes for patterns and for the numbers that are read in an unlisted barcode.
- **Some parcels that came are never paired with their scans.** That happens if the right label is only
  scanned at pickup, if the wrong label has a short listed number in it, or if the tenant gets so many
  parcels that each scan looks like a second label. If a unit changes hands overnight, the next morning's
  scans are the new tenant's, so they only match the old tenant's parcel by a bare number or a pattern.
- **Some shipments are miscounted or never clear.** One that's listed as equal rows stays in the report for
  good, with boxes "not listed on any manifest", and those rows don't add to its other boxes. One stays too
  if a box's own label has the master's number. `N/A` in the master column makes one shipment of all the
  carrier's parcels that have it.
- **A cart that's scanned before it's signed for is poorly placed.** The report may give a later pickup as
  the place where it was unloaded, and finds no cart for an unlisted parcel among its scans.

**These are slow.** An ordinary year of 200,000 parcels takes two or three seconds and 1 GB, with a directory
of 2,000 rows or without. If every parcel is also scanned at pickup, it takes four or five seconds and 1.4 GB.
- **Barcodes whose text varies in length around the number,** as in a QR code with a name and an address,
  make a year take over seven minutes. This is a bug.
- **Many wrong labels in one window** are slow, since pairing weighs every plausible pair. 4,000 for one
  tenant take about as long as a year, and a year of scans that all have one time takes minutes.
- **Overlapping logs that disagree** are slow to order if several have hundreds of equal rows at one time.

## What's proved, and what's tested
The rules in this list are proved for every input, except where they say that something is only tested. They
cover the rows that were read, in any run that finishes.
- **Parcels.** Each number that a carrier lists is one parcel, with exactly one outcome. Taking its cart,
  tenant and master from its rows is only tested, though the step that merges two rows is proved to
  keep the later cart. No parcel has rows whose carts came over 30 days apart. That closer ones are
  accepted, and which row a refusal names, are only tested.
- **Tenants.** Each name is looked up for its parcel's or scan's own date, and stands for just the tenants
  who have it that day. Two names are the same tenant just when they stand for the same ones, and
  different just when they have none in common. So the directory never merges two tenants, and a shared
  name is never the same as one of those who share it. The rules below compare names in this way.
  Whether a number may be listed again under another name is only tested.
- **Received.** A parcel is received only if its own number was scanned, bare or in a learned pattern of
  its carrier, no earlier than an hour before its cart came. That scan may name any tenant.
- **Short numbers.** A number of under ten characters, inside a longer barcode and in no pattern, only
  matches if some scan of that barcode names the parcel's tenant or is within its window. A master goes
  by any of its boxes. If it's the only one that's found in a barcode, and isn't matched, the scans that
  count as one parcel never name two tenants. Finding it and counting its characters are only tested.
- **Patterns.** Each rests on at least three different listed parcels of its carrier, none with a
  master's number. Each of those was scanned in that pattern: for its own tenant or, where the names are
  blank or undecided, within the window. That its number was the longest in the barcode is only tested,
  and so is that a pattern has `?` only where its barcodes differ.
- **Scans.** Each scan is counted exactly once: with one parcel, as one shipment's master label, or as
  unlisted. If a barcode is matched to a parcel by number, every scan of it goes to that parcel,
  whichever tenant it names.
- **Shipments.** Each master has one shipment, with every parcel that has that master. It's incomplete
  just when a box is missing, or it's said to have more boxes than are listed. Otherwise it's complete
  just when every box was received. It's said to have at least the `boxes` of any row with that master.
  A parcel whose number is a master of its carrier is never received. Counting equal rows as boxes is
  only tested.
- **Guesses.** A parcel is only paired without its number if none of the scans is for a different tenant
  or from before its cart came, and the first is within the window. The same tenant only counts as
  evidence if one of the scans names that tenant.
- **Pickups.** Given a parcel's scans, it's collected just when the rules under "Collected parcels" say
  so, going by the latest scan. A received or missing parcel never is. That `--pickup` changes no match
  is only tested, though the matching is never given the places.
- **Dropped shipments.** An unconfirmed shipment is dropped just when each box was received or collected,
  with two exceptions. It stays if a box was collected under a barcode that may be the master's number,
  or if one parcel stands for several equal rows. The first is proved for the box that has the master's
  number, and noticing equal rows is only tested.
- **The report.** Each missing or tentative parcel, and with `--all` each received one, has one entry,
  with its number and its cart. A tentative one has a line that says so. Each unlisted parcel has one,
  with its barcode and any carts that were found for it. Each entry is under the title for its outcome,
  or under COLLECTED just when it was collected, in order and with the tentative ones first. Each
  incomplete or unconfirmed shipment that isn't dropped has one entry, with every listed box and its
  cart. Nothing in a label can add a line. All other wording is only tested, including the counts in the
  first line, the tenants' names, and that a collected entry is the same word for word.
- **Exit codes.** Apart from `--help`, 0 and 1 mean that the whole report was printed. It's 0 just when
  nothing is under MISSING, INCOMPLETE SHIPMENTS, UNCONFIRMED SHIPMENTS, TENTATIVE MATCHES or UNLISTED,
  so never if a parcel is reported as missing. Without `--pickup`, that's just when every parcel was
  received, no shipment is said to have more boxes than are listed, and nothing is unlisted.

Those rules all rest on jobs that are only tested:
- **Telling a repeat from a second parcel.** This is for any barcode that isn't matched by number. If two
  parcels are taken for one, a single pickup collects both.
- **Finding the right match.** The proofs don't say that a well-scanned parcel is in fact received, that
  a box's number outranks its master's, which guess is the best, or that a likely second label is left
  unpaired. With `--pickup`, a wrong guess can be collected, so exit code 0 doesn't prove that every
  parcel came.
- **Reading the input.** That covers the files, their cells and the options, comparing spellings, removing
  the overlap between logs, and ordering scans that have the same time.
- **Saying where things were.** That covers which cart an unlisted parcel came on, and where a parcel was
  last seen.

The known limits above say where these jobs go wrong.

Generated days compare the matches by number with a plain model, and read the printed report back. They
have mistyped tenants, numbers that two carriers share, and parcels that are listed twice. Other
generated tests put short numbers inside long barcodes, scan around an hour before the cart, repeat
rows, reuse numbers around the 30-day limit, move boxes between masters, put a box's number beside its
master's, share patterns between carriers, and overlap the logs in any order.
The generated days are also played with a directory: a unit in place of its tenant has to give the same
report, and an undecided name has to match by number as a blank one does. And they're played with
pickup places, where the report has to be the one without them, but for what a plain model moves or drops.

## Finding your way in the code
`stet prove --thorough` proves the claims, and `stet test --thorough --scripts` runs all the tests.
- Start at `reconcile` in src/reconcile.stet, which calls each step of the matching. Its claims are numbered
  like the rules in NOTES.md, and src/proofs says what they mean.
- A module's own tests are beside it. Whole runs of the command are in src/cases, with a file for each
  group of rules, and the generated days and their models are in src/days.
- The scripts in test/ run the built command, including on a year of parcels.
