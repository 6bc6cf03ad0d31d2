// How each carrier's barcodes wrap its tracking numbers.
import ./cells { Code }
import ./manifests { Number }

pub const min_support = 3

// Where the tracking number is in a barcode, in counts of characters.
pub data Layout { carrier: Text, before: Size, length: Size, after: Size }

// A barcode, and a listed number that's in it.
pub data Occurrence { barcode: Code, number: Number, layout: Layout }

// `prefix` and `suffix` are the routing characters, with `varies` wherever the clear matches
// differ.
pub type Pattern {
  pub readonly layout: Layout,
  pub readonly prefix: List<u8>,
  pub readonly suffix: List<u8>,
  pub readonly supporters: Set<Number>,
}
  claim @supporters.size >= 3

const varies: u8 = '?'

// Returns a pattern for each layout that enough different parcels have been seen in.
pub fn learn(clear_matches: [Occurrence]) -> List<Pattern> {
  claim every pattern in result { is_supported_by(pattern, clear_matches) }

  var learned = List<Pattern>()
  for layout, examples in clear_matches.group_by(found => found.layout) {
    if generalize(layout, examples) is some(pattern) { learned.push(pattern) }
  }

  learned
}

// Each of the pattern's supporters had a clear match in the pattern's own layout.
spec fn is_supported_by(pattern: Pattern, clear_matches: [Occurrence]) -> Bool {
  every number: Number {
    if pattern.supporters.has(number) {
      any found in clear_matches { found.number == number and found.layout == pattern.layout }
    }
  }
}

fn generalize(layout: Layout, examples: [Occurrence]) -> Pattern? {
  supporters = Set.of(examples.map(found => found.number))
  if supporters.size < min_support { return none }

  shared = shared_characters(examples)
  Pattern {
    layout,
    prefix: shared[..layout.before],
    suffix: shared[layout.before + layout.length..],
    supporters,
  }
}

// The examples have one layout, so their barcodes are equally long.
fn shared_characters(examples: [Occurrence]) -> List<u8> {
  var shared = copy examples[0].barcode.bytes
  for found in examples {
    for at, character in found.barcode.bytes {
      if shared[at] != character { shared[at] = varies }
    }
  }

  shared
}

// Returns the tracking number in a barcode that has this pattern's length and routing characters.
pub fn Pattern.unwrap(self, barcode: Str) -> Number? {
  claim if result is some(number) {
    number.carrier == @layout.carrier and barcode.contains(number.code)
  }

  end = @layout.before + @layout.length
  if barcode.size != end + @layout.after { return none }
  if not fits(@prefix, barcode.bytes[..@layout.before]) { return none }
  if not fits(@suffix, barcode.bytes[end..]) { return none }
  code = barcode[@layout.before..end]
  prove appears_at(barcode.bytes, code.bytes, @layout.before)
  Number { carrier: @layout.carrier, code }
}

// Without a fixed routing character, a pattern fits any barcode of the right length.
pub fn Pattern.is_distinctive(self) -> Bool {
  (@prefix + @suffix).any(character => character != varies)
}

fn fits(mask: [u8], part: [u8]) -> Bool {
  for at, wanted in mask {
    if wanted != varies and wanted != part[at] { return false }
  }

  true
}
