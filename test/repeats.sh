#!/bin/sh
# One ZIP label is scanned 200,000 times, months after a courier's number that's in it by chance. It
# takes about a second, but many minutes if each of those scans is compared with all the others.
set -eu

printf 'carrier,cart,arrived,tracking,tenant\nBike,1,2027-01-04 09:00,100019,Ann\n' > manifest.csv
awk 'BEGIN {
  print "scanned,barcode"
  for (row = 0; row < 200000; row++) print "2027-06-01 09:00,420100019999"
}' > scans.csv

code=0
timeout 30 "$PROGRAM" manifest.csv --scans scans.csv > report || code=$?
test "$code" = 1
grep -qF '0 received, 0 tentative, 1 missing.' report
grep -qF 'UNLISTED (1)' report
grep -qF 'Scanned 200000 times' report
