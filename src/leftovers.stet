// Pairs the parcels and scans that no tracking number ties together.
import ./addressees { are_different_tenants, are_same_tenant }
import ./barcodes { Reading }
import ./findings { Evidence, Finding }
import ./manifests { Number, Parcel }
import ./neighbors { Neighbors }
import ./trails { Trail }
import ./windows { is_in_window }

// `row` is a position in the findings, and `stray` is one in the trails that have no parcel.
data Guess { row: Int, stray: Int, evidence: Evidence }

// Turns missing parcels into tentative matches, and returns the strays that are still unpaired.
pub fn pair(
  edit found: List<Finding>,
  strays: [Trail],
  nearby: Neighbors,
  window: Duration,
) -> List<Trail> {
  proved require strays.all_distinct(trail => trail.subject)
  proved require every finding in found { finding.guessed_trail() is none }
  claim shares_out(strays, found, result)
  claim found.size == (old found).size
  claim every row, finding in found {
    finding == (old found)[row] or is_fair_guess((old found)[row], finding, window)
  }

  options = candidates(found, strays, nearby, window)
  chosen = choose(options)
  tied = tied_rows(options, chosen)
  for done, guess in chosen {
    invariant found.size == (old found).size
    invariant every made in chosen[..done] { found[made.row].guessed_trail() == strays[made.stray] }
    invariant every row, finding in found {
      finding == (old found)[row] or is_fair_guess((old found)[row], finding, window)
    }

    invariant every row, finding in found {
      finding.guessed_trail() is none or any made in chosen[..done] { made.row == row }
    }

    basis = findings.Basis.circumstances(guess.evidence, tied.has(guess.row))
    found[guess.row].outcome = :tentative(strays[guess.stray], basis)
  }

  used = Set.of(chosen.map(guess => guess.stray))
  var unpaired = List<Trail>()
  for stray, trail in strays {
    invariant unpaired.all_distinct(left => left.subject)
    invariant every left in unpaired {
      any at in 0..stray { strays[at] == left and not used.has(at) }
    }

    invariant every at in 0..stray { used.has(at) or unpaired.has(strays[at]) }

    if not used.has(stray) { unpaired.push(trail) }
  }

  unpaired
}

// Each stray is either one parcel's guess or else unpaired, once, and nothing else is either.
pub spec fn shares_out(strays: [Trail], found: [Finding], unpaired: [Trail]) -> Bool {
  (every stray in strays {
    unpaired.has(stray) or any finding in found { finding.guessed_trail() == stray }
  })
    and (every left in unpaired { strays.has(left) })
    and unpaired.all_distinct(left => left.subject)
    and every row, finding in found {
      if finding.guessed_trail() is some(trail) {
        strays.has(trail)
          and not unpaired.has(trail)
          and every other in 0..row { found[other].guessed_trail() != trail }
      }
    }
}

// A guess only ever makes a missing parcel tentative.
pub spec fn is_fair_guess(before: Finding, after: Finding, window: Duration) -> Bool {
  before.outcome is :missing
    and after.parcel == before.parcel
    and after.outcome is :tentative(trail, :circumstances(evidence, _))
    and is_possible(trail, after.parcel, window)
    and is_borne_out(evidence, trail, after.parcel)
}

// The evidence only says that it's the same tenant if one of the scans is for just those tenants.
pub spec fn is_borne_out(evidence: Evidence, trail: Trail, parcel: Parcel) -> Bool {
  not evidence.same_tenant
    or any seen in trail.sightings { are_same_tenant(seen.scan.tenant, parcel.tenant) }
}

// No scan is for different tenants, and the first was within the window after the cart came.
pub spec fn is_possible(trail: Trail, parcel: Parcel, window: Duration) -> Bool {
  (every seen in trail.sightings { not are_different_tenants(seen.scan.tenant, parcel.tenant) })
    and 0s <= trail.sightings[0].scan.time.at - parcel.cart.arrived.at <= window
}

spec fn is_allowed(guess: Guess, found: [Finding], strays: [Trail], window: Duration) -> Bool {
  0 <= guess.row < found.size
    and 0 <= guess.stray < strays.size
    and found[guess.row].outcome is :missing
    and is_possible(strays[guess.stray], found[guess.row].parcel, window)
    and is_borne_out(guess.evidence, strays[guess.stray], found[guess.row].parcel)
}

// Returns every plausible pair, with the best first.
fn candidates(
  found: [Finding],
  strays: [Trail],
  nearby: Neighbors,
  window: Duration,
) -> List<Guess> {
  claim every guess in result { is_allowed(guess, found, strays, window) }

  var missing = List<Int>()
  for row, finding in found {
    invariant every at in missing { 0 <= at < found.size and found[at].outcome is :missing }

    if finding.outcome is :missing { missing.push(row) }
  }

  var options = List<Guess>()
  for stray, trail in strays {
    // If it's on a parcel that was received, pairing it would hide a missing one.
    if nearby.second_label_on(trail, found) is not none { continue }

    // The findings are in order of arrival, so those within the window are together.
    scanned = trail.first_scan().time.at
    start = missing.partition_point(row => scanned - found[row].parcel.cart.arrived.at > window)
    end = missing.partition_point(row => found[row].parcel.cart.arrived.at <= scanned)
    beside = nearby.received_near_scan(trail, found, window)
    tenant = trail.tenant()
    for row in missing[start..end] {
      parcel = found[row].parcel
      if not could_be(trail, parcel, window) { continue }
      evidence = Evidence {
        same_tenant: tenant.agrees_with(parcel.tenant),
        shared_neighbors: beside.count(other => nearby.received_near_row(row).has(other)),
        neighbors_from_cart: beside.count(other => found[other].parcel.cart.is_same(parcel.cart)),
        delay: scanned - parcel.cart.arrived.at,
      }

      if evidence.is_enough() { options.push(Guess { row, stray, evidence }) }
    }
  }

  options.sort_by(guess => (guess.evidence.rank(), guess.evidence.delay, guess.stray, guess.row))
  options
}

fn could_be(trail: Trail, parcel: Parcel, window: Duration) -> Bool {
  if trail.sightings.any(seen => seen.scan.tenant.conflicts_with(parcel.tenant)) { return false }
  may_be_on(trail.first_reading(), parcel.number)
    and is_in_window(trail.first_scan().time.at, parcel.cart.arrived.at, window)
}

// Whether a barcode that's read this way may be a wrong label on the parcel with this number.
fn may_be_on(reading: Reading, number: Number) -> Bool {
  match reading {
    :unknown => true
    :ambiguous(numbers) => numbers.has(number)
    // Its one listed number was already found not to be that parcel's.
    :for_others(_) | :chance(_) => false
    // A carrier's label with a number of its own is on some other parcel.
    :certain(_) | :likely(_) | :unlisted(_) => false
  }
}

// Takes the options in order. It never gives up a better pair in order to make more pairs, since a
// parcel that's wrongly paired is one that nobody looks for.
fn choose(options: [Guess]) -> List<Guess> {
  claim every guess in result { options.has(guess) }
  claim result.all_distinct(guess => guess.row) and result.all_distinct(guess => guess.stray)

  var chosen = List<Guess>(), rows = Set<Int>(), strays = Set<Int>()
  for guess in options {
    if rows.has(guess.row) or strays.has(guess.stray) { continue }
    rows.add(guess.row)
    strays.add(guess.stray)
    chosen.push(guess)
  }

  chosen
}

// The rows whose scan fits another parcel just as well, or that another scan fits just as well.
fn tied_rows(options: [Guess], chosen: [Guess]) -> Set<Int> {
  by_row = Map.of(chosen, guess => (guess.row, guess))
  by_stray = Map.of(chosen, guess => (guess.stray, guess))
  var tied = Set<Int>()
  for rival in options {
    if by_stray.get(rival.stray) is some(winner) and winner != rival {
      if winner.evidence == rival.evidence { tied.add(winner.row) }
    }

    if by_row.get(rival.row) is some(winner) and winner != rival {
      if winner.evidence.rank() == rival.evidence.rank() { tied.add(winner.row) }
    }
  }

  tied
}
