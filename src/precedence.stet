// Decides which of the listed numbers in one barcode outrank the others.
import ./catalog { Catalog }
import ./manifests { Number }
import ./patterns { Layout, Occurrence, Pattern, is_label_of, proves }

// The numbers that nothing in the barcode outranks. If they're certain, each is the whole barcode
// or is in a learned pattern.
pub data Leaders { hits: List<Occurrence>, are_certain: Bool }

// `found` has all the listed numbers in one barcode. Those that are bare or in a pattern come
// first. But a pattern that fits a master's number also fits the label of a box whose number is
// built on it, such as 550009-01 under 550009. So where one of its boxes is there, no pattern
// counts, and `rank` decides among all the numbers.
pub fn leaders(catalog: Catalog, found: [Occurrence], learned: [Pattern]) -> Leaders {
  claim every hit in result.hits { found.has(hit) }
  claim if result.are_certain {
    every hit in result.hits { is_label_of(hit.barcode, hit.number, learned) }
  }

  hits = rank(catalog, found.filter(hit => proves(hit.barcode, hit.number, learned)))
  are_certain = not hits.is_empty() and not hits.any(hit => has_own_box(catalog, hit.number, found))
  Leaders { hits: if are_certain { hits } else { rank(catalog, found) }, are_certain }
}

// A number outranks one that's only part of it, and then a parcel's own outranks a master's. Where
// those two are the same number, of different carriers, the label could be either.
fn rank(catalog: Catalog, rivals: [Occurrence]) -> List<Occurrence> {
  claim every hit in result { rivals.has(hit) }

  whole = rivals.filter(hit => is_whole(hit, rivals))
  own = whole.filter(hit => not catalog.is_master(hit.number))
  if own.is_empty() or own.size == whole.size { return whole }
  whole.filter(hit => own.any(other => other.number.code == hit.number.code))
}

fn has_own_box(catalog: Catalog, master: Number, found: [Occurrence]) -> Bool {
  found.any(hit => {
    hit.number != master and catalog.master_of(hit.number) == master and is_whole(hit, found)
  })
}

fn is_whole(hit: Occurrence, found: [Occurrence]) -> Bool {
  not found.any(other => is_inside(hit.layout, other.layout))
}

fn is_inside(inner: Layout, outer: Layout) -> Bool {
  inner.length < outer.length and inner.before >= outer.before and inner.after >= outer.after
}
