import ./samples { cart, listed, scanned }

test "a master label, a bare number and an ambiguous barcode aren't clear matches" {
  catalog = Catalog(listed(cart("1", "09:00", ["AAAAA1,,MASTER", "BBBBB2,,MASTER"])))
  barcode = each("420MASTER", "AAAAA1", "AAAAA1BBBBB2", "AAAAA1AAAAA1")
  expect find(catalog, scanned(["09:10,{barcode}"]), 24h).is_empty()
}
