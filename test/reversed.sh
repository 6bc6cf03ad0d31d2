#!/bin/sh
# Two logs have the same 400,000 scans, all at one time and in opposite orders. It takes a few seconds,
# but most of a minute if the second log is searched for each row of the first.
set -eu

printf 'carrier,cart,arrived,tracking\nUPS,7,2027-01-04 09:00,1Z0001\n' > manifest.csv
awk 'BEGIN {
  print "scanned,barcode,location" > "forward.csv"
  print "scanned,barcode,location" > "backward.csv"
  for (row = 1; row <= 400000; row++) {
    print "2027-01-04 12:00,1Z0001,Shelf " row > "forward.csv"
    print "2027-01-04 12:00,1Z0001,Shelf " 400001 - row > "backward.csv"
  }
}'

timeout 30 "$PROGRAM" manifest.csv --scans forward.csv --scans backward.csv --all > report
grep -qF 'Scanned 400000 times: first 2027-01-04 12:00 at Shelf 1, last 2027-01-04 12:00 at Shelf 400000.' report
