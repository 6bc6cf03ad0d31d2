// Decides which tracking number each scanned barcode holds, and how sure that is.
import ./catalog { Catalog }
import ./cells { character_count }
import ./manifests { Number }
import ./patterns { Occurrence, Pattern, is_label_of }
import ./precedence
import ./scans { Scan }
import ./unlisted_labels { UnlistedLabels }

// Over a year of scans, a few numbers of up to this length turn up in other barcodes by chance.
const max_chance_characters = 9

// In no pattern, a barcode's only listed number is `likely` if it's matched. If not, it's
// `for_others` or `chance`, by its length.
pub type Reading =
  | certain(Number)          // A listed number, by itself or in a learned pattern.
  | likely(Number)           // The only listed number in the barcode, but in no learned pattern.
  | for_others(Number)       // Too long to be there by chance, but only scanned for other tenants.
  | chance(Number)           // A short number that's there by chance, so it may be any wrong label.
  | ambiguous(List<Number>)  // Several listed numbers, and nothing chooses among them.
  | unlisted(List<Number>)   // What each pattern that fits reads in it, which no manifest has.
  | unknown

// The listed numbers that the barcode has, but wasn't matched to.
pub fn Reading.unmatched_numbers(self) -> List<Number> {
  match self {
    :for_others(number) | :chance(number) => [number]
    :ambiguous(numbers) => numbers
    :certain(_) | :likely(_) | :unlisted(_) | :unknown => []
  }
}

// A barcode that isn't matched is read as `chance` just when it has one listed number, of under ten
// characters.
pub spec fn Reading.tells_chance_apart(self) -> Bool {
  match self {
    :chance(number) => character_count(number.code) < 10
    :for_others(number) => character_count(number.code) >= 10
    :ambiguous(numbers) => numbers.size >= 2
    :certain(_) | :likely(_) | :unlisted(_) | :unknown => true
  }
}

// A scan, its position in the log, and what its barcode holds.
pub data Sighting { scan: Scan, position: Int, reading: Reading }

pub fn read_all(
  catalog: Catalog,
  log: [Scan],
  learned: [Pattern],
  window: Duration,
) -> List<Sighting> {
  claim every seen in result { log.has(seen.scan) }
  claim result.size == log.size and are_read_alike(result)
  claim every at, seen in result { seen.position == at and seen.scan == log[at] }
  claim every seen in result {
    if seen.reading is :certain(number) | :likely(number) { catalog.lists(number) }
  }

  claim every seen in result {
    if seen.reading is :certain(number) { is_label_of(seen.scan.barcode, number, learned) }
  }

  claim every seen in result {
    if seen.reading is :likely(number) {
      is_long_or_expected(catalog, number, seen.scan.barcode, log, window)
    }
  }

  claim every seen in result { seen.reading.tells_chance_apart() }

  unlisted = UnlistedLabels(catalog, log, learned)

  // A reading may look at all of a barcode's scans, and a ZIP code's has thousands.
  var readings = Map<Str, Reading>()
  for barcode, repeats in scans.by_barcode(log) {
    invariant every done, reading in readings {
      if reading is :certain(number) {
        catalog.lists(number) and is_label_of(done, number, learned)
      }
    }

    invariant every done, reading in readings {
      if reading is :likely(number) {
        catalog.lists(number) and is_long_or_expected(catalog, number, done, log, window)
      }
    }

    invariant every _, reading in readings { reading.tells_chance_apart() }

    readings[barcode] = read_barcode(catalog, barcode, repeats, learned, unlisted, window)
  }

  List.filled_by(log.size, position => {
    scan = log[position]
    Sighting { scan, position, reading: readings[scan.barcode] }
  })
}

pub spec fn is_long_or_expected(
  catalog: Catalog,
  number: Number,
  barcode: Str,
  log: [Scan],
  window: Duration,
) -> Bool {
  character_count(number.code) >= 10 or any scan in log {
    scan.barcode == barcode and catalog.expects(number, scan, window)
  }
}

pub spec fn are_read_alike(sightings: [Sighting]) -> Bool {
  every a in sightings {
    every b in sightings { a.scan.barcode != b.scan.barcode or a.reading == b.reading }
  }
}

// `repeats` has every scan of this barcode, so that they're all read the same way.
fn read_barcode(
  catalog: Catalog,
  barcode: Str,
  repeats: [read Scan],
  learned: [Pattern],
  unlisted: UnlistedLabels,
  window: Duration,
) -> Reading {
  claim if result is :certain(number) { is_label_of(barcode, number, learned) }
  claim if result is :certain(number) | :likely(number) { catalog.lists(number) }
  claim result.tells_chance_apart()
  claim if result is :likely(number) {
    character_count(number.code) >= 10
      or any scan in repeats { catalog.expects(number, scan, window) }
  }

  found = catalog.occurrences(barcode)
  leaders = precedence.leaders(catalog, found, learned)
  numbers = numbers_in(leaders.hits)
  if leaders.are_certain {
    return if numbers is [number] { :certain(number) } else { :ambiguous(numbers) }
  }

  if unlisted.numbers_of(barcode, found) is some(own) { return :unlisted(own) }

  match numbers {
    [] => :unknown
    [number] => read_outside_pattern(catalog, number, repeats, window)
    else => :ambiguous(numbers)
  }
}

// Decides whether to believe a barcode's only listed number, which is in no learned pattern.
fn read_outside_pattern(
  catalog: Catalog,
  number: Number,
  repeats: [read Scan],
  window: Duration,
) -> Reading {
  is_short = character_count(number.code) <= max_chance_characters
  if catalog.is_for_someone_else(number, repeats) {
    return if is_short { :chance(number) } else { :for_others(number) }
  }

  if is_short and not repeats.any(scan => catalog.expects(number, scan, window)) {
    return :chance(number)
  }

  :likely(number)
}

fn numbers_in(found: [Occurrence]) -> List<Number> {
  claim every number in result {
    any hit in found { hit.number == number }
  }

  Set.of(found.map(hit => hit.number)).keys()
}
