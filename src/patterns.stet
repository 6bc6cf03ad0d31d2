// How each carrier's barcodes wrap its tracking numbers.
import ./cells { Code }
import ./manifests { Number }

pub const min_support = 3

// Where the tracking number is in a barcode, in counts of characters.
pub data Layout { carrier: Text, before: Size, length: Size, after: Size }

// The barcode has the layout's length, and this number of the layout's carrier in its place.
pub spec fn Layout.locates(self, number: Number, barcode: Str) -> Bool {
  number.carrier == @carrier
    and barcode.size == @before + @length + @after
    and barcode.bytes[@before..@before + @length] == number.code.bytes
}

// A barcode, and a listed number that's in it.
pub data Occurrence { barcode: Code, number: Number, layout: Layout }

// `prefix` and `suffix` are the routing characters, with `varies` wherever the clear matches
// differ.
pub type Pattern {
  pub readonly layout: Layout,
  pub readonly prefix: List<u8>,
  pub readonly suffix: List<u8>,
  pub readonly supporters: Set<Number>,
}
  claim @supporters.size >= 3
  claim @prefix.size == @layout.before and @suffix.size == @layout.after

const varies: u8 = '?'

// The barcode is this number between the pattern's routing characters.
pub spec fn Pattern.wraps(self, number: Number, barcode: Str) -> Bool {
  @layout.locates(number, barcode)
    and matches_mask(barcode.bytes[..@layout.before], @prefix)
    and matches_mask(barcode.bytes[@layout.before + @layout.length..], @suffix)
}

spec fn matches_mask(part: [u8], mask: [u8]) -> Bool {
  mask.size == part.size and every at, wanted in mask { wanted == '?' or wanted == part[at] }
}

// Returns a pattern for each layout that enough different parcels have been seen in.
pub fn learn(clear_matches: [Occurrence]) -> List<Pattern> {
  proved require every found in clear_matches { found.layout.locates(found.number, found.barcode) }
  claim every pattern in result { is_supported_by(pattern, clear_matches) }

  var learned = List<Pattern>()
  for layout, examples in clear_matches.group_by(found => found.layout) {
    if generalize(layout, examples) is some(pattern) { learned.push(pattern) }
  }

  learned
}

// Each of the pattern's supporters had a clear match in the pattern's own layout and routing.
pub spec fn is_supported_by(pattern: Pattern, clear_matches: [Occurrence]) -> Bool {
  every number: Number {
    if pattern.supporters.has(number) {
      any found in clear_matches {
        found.number == number
          and found.layout == pattern.layout
          and pattern.wraps(number, found.barcode)
      }
    }
  }
}

fn generalize(layout: Layout, examples: [Occurrence]) -> Pattern? {
  proved require every found in examples { layout.locates(found.number, found.barcode) }
  claim if result is some(pattern) {
    pattern.layout == layout and every number in pattern.supporters {
      any found in examples {
        found.number == number and pattern.wraps(number, found.barcode)
      }
    }
  }

  supporters = Set.of(examples.map(found => found.number))
  if supporters.size < min_support { return none }

  shared = shared_characters(examples)
  Pattern {
    layout,
    prefix: shared[..layout.before],
    suffix: shared[layout.before + layout.length..],
    supporters,
  }
}

// The examples have one layout, so their barcodes are equally long.
fn shared_characters(examples: [Occurrence]) -> List<u8> {
  proved require examples.size > 0
  proved require every found in examples { found.barcode.size == examples[0].barcode.size }
  claim every found in examples { matches_mask(found.barcode.bytes, result) }

  var shared = copy examples[0].barcode.bytes
  for found in examples {
    for at, character in found.barcode.bytes {
      if shared[at] != character { shared[at] = varies }
    }
  }

  shared
}

// Returns the tracking number in a barcode that has this pattern's length and routing characters.
pub fn Pattern.unwrap(self, barcode: Str) -> Number? {
  claim every number: Number { (result == number) == @wraps(number, barcode) }

  end = @layout.before + @layout.length
  if barcode.size != end + @layout.after { return none }
  if not fits(@prefix, barcode.bytes[..@layout.before]) { return none }
  if not fits(@suffix, barcode.bytes[end..]) { return none }
  code = barcode[@layout.before..end]
  Number { carrier: @layout.carrier, code }
}

// Whether the barcode is this number, by itself or wrapped in one of its carrier's patterns.
pub spec fn is_label_of(barcode: Str, number: Number, learned: [Pattern]) -> Bool {
  barcode == number.code or any pattern in learned { pattern.wraps(number, barcode) }
}

pub fn proves(barcode: Str, number: Number, learned: [Pattern]) -> Bool {
  claim result == is_label_of(barcode, number, learned)

  barcode == number.code or learned.any(pattern => pattern.unwrap(barcode) == number)
}

// Without a fixed routing character, a pattern fits any barcode of the right length.
pub fn Pattern.is_distinctive(self) -> Bool {
  (@prefix + @suffix).any(character => character != varies)
}

fn fits(mask: [u8], part: [u8]) -> Bool {
  for at, wanted in mask {
    if wanted != varies and wanted != part[at] { return false }
  }

  true
}
