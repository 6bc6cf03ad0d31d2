// Short numbers, such as a courier's, that turn up by chance in other barcodes.
import ./reconcile
import ./samples { cart, listed, scanned }

const routing = "42010001"

const numbers: [Str] = [
  "9400111899223100441017", "9400111899223100528324", "9400111899223100776548",
]

// Some six to nine characters of a barcode.
data Piece { start: u8, length: ShortLength }
type ShortLength = Int where 6 <= it <= 9

fn Piece.cut_from(self, barcode: Str) -> Text {
  at = Int(@start) % (barcode.size - @length + 1)
  barcode[at..at + @length]
}

fn teaching_scans() -> List<Text> { numbers.map(number => "09:10,{routing}{number}") }

fn play(carts: Str, rows: [Text]) -> reconcile.Reconciliation {
  reconcile.reconcile(listed(carts), scanned(rows.map(row => row[..])))
}

test "well-scanned parcels are received, and no others, whichever short numbers are in their barcodes" (
  pieces: List<Piece>,
) {
  short = pieces.map(piece => piece.cut_from(routing + numbers[0]))
  carts = cart("1", "09:00", numbers) + cart("2", "09:05", short.map(row => row[..]), "Bike")
  received =
    play(carts, teaching_scans()).findings.filter(finding => finding.outcome is :received(_))
  expect received.map(finding => finding.parcel.written[..]) == numbers
}
