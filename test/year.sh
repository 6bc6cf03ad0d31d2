#!/bin/sh
# Reconciles a large tower's year: 336 days of 6 carts with 100 parcels each. On each cart, one parcel
# is never scanned, one has its ZIP label scanned in place of its own, and one is scanned twice.
set -eu

awk 'BEGIN {
  print "carrier,cart,arrived,tracking,tenant" > "manifest.csv"
  print "scanned,barcode,tenant" > "scans.csv"
  for (day = 0; day < 336; day++) for (cart = 0; cart < 6; cart++) for (row = 0; row < 100; row++) {
    hour = sprintf("2027-%02d-%02d %02d", day / 28 + 1, day % 28 + 1, cart + 9)
    number = sprintf("9400111899%012d", ++count)
    tenant = "Unit " count % 700
    print "Carrier " cart % 3 "," cart "," hour ":00," number "," tenant > "manifest.csv"

    barcode = row == 20 ? "42010001" : "42010001" number
    scan = sprintf("%s:%02d:%02d,%s,%s", hour, 10 + row / 6, row % 6 * 10, barcode, tenant)
    if (row != 10) print scan > "scans.csv"
    if (row == 30) print scan > "scans.csv"
  }
}'

code=0
"$PROGRAM" manifest.csv --scans scans.csv > report || code=$?
test "$code" = 1
echo '201,600 parcels signed for: 197,568 received, 2,016 tentative, 2,016 missing.' > expected
head -n 1 report | diff expected -
test "$(grep -c '^UNLISTED' report)" = 0

# With a directory of 2,000 rows, the clerks type each unit's tenant in place of the unit. The other
# rows are a mail drop that every tenant shares, and the units' tenants of the year before.
awk 'BEGIN {
  print "tenant,name,from,until"
  for (unit = 0; unit < 700; unit++) {
    print "Tenant " unit ",Unit " unit ",2027-01-01,"
    print "Tenant " unit ",Mail drop,,"
    if (unit < 600) print "Former " unit ",Unit " unit ",,2026-12-31"
  }
}' > tenants.csv
sed 's/Unit /Tenant /' scans.csv > typed.csv

code=0
timeout 60 "$PROGRAM" manifest.csv --scans typed.csv --tenants tenants.csv > named || code=$?
test "$code" = 1
grep -q 'for Unit 11 (Tenant 11)$' named
sed 's/ (Tenant [0-9]*)$//' named | cmp report -

# Each parcel that was scanned is handed over half an hour later, so only the missing ones are left.
# Much later, and a tenant's ZIP label of the next day would be within the window, and so a repeat.
awk -F, '
  NR == 1 { print $0 ",location"; next }
  { print $0 ",Dock"; print substr($1, 1, 14) (substr($1, 15, 2) + 30) "," $2 "," $3 ",Front desk" }
' scans.csv > handed.csv

code=0
timeout 60 "$PROGRAM" manifest.csv --scans handed.csv --pickup front-desk > left || code=$?
test "$code" = 1
printf '\nMISSING (2,016)\n\nCOLLECTED (2,016)\n\nBARCODE PATTERNS (3)\n' >> expected
grep -v '^ ' left | diff expected -

# Two exports overlap by a third of the year, and the later one is named first.
rows=$(wc -l < handed.csv)
head -n $((rows * 2 / 3)) handed.csv > earlier.csv
sed "2,$((rows / 3))d" handed.csv > later.csv

code=0
timeout 60 "$PROGRAM" manifest.csv -s later.csv -s earlier.csv --pickup front-desk > joined || code=$?
test "$code" = 1
cmp left joined
