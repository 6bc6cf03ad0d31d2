// Decides which of the listed numbers in one barcode outrank the others.
import ./catalog { Catalog }
import ./manifests { Number }
import ./patterns { Layout, Occurrence }

// Leaves out a number that's only part of a longer one, and a master's number beside a box's own.
// Where the two are the same number, of different carriers, the label could be either.
pub fn most_specific(catalog: Catalog, found: [Occurrence]) -> List<Occurrence> {
  claim every hit in result { found.has(hit) }

  whole = found.filter(hit => is_whole(hit, found))
  own = whole.filter(hit => not catalog.is_master(hit.number))
  if own.is_empty() or own.size == whole.size { return whole }
  whole.filter(hit => own.any(other => other.number.code == hit.number.code))
}

// Whether a box of this master has its own number in the barcode. That outranks the master's, in
// any pattern, unless it's only part of a longer number.
pub fn has_box_of(catalog: Catalog, master: Number, found: [Occurrence]) -> Bool {
  found.any(hit => {
    hit.number != master and catalog.master_of(hit.number) == master and is_whole(hit, found)
  })
}

fn is_whole(hit: Occurrence, found: [Occurrence]) -> Bool {
  not found.any(other => is_inside(hit.layout, other.layout))
}

fn is_inside(inner: Layout, outer: Layout) -> Bool {
  inner.length < outer.length and inner.before >= outer.before and inner.after >= outer.after
}
