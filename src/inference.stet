// Infers which conversions took place in a column, and so which of its changes are damage.
import ./conversions { Catalog, Conversion, explains }
import ./numbers

// One cell, as it was sent out and as it came back.
pub data Trip { original: Str, returned: Str }

// Each of these conversions explains at least one changed cell.
pub data Findings {
  took_place: List<Conversion>,
  doubted: List<Conversion>,  // Too many cells that these would have changed came back intact.
}

// Making the same change this many times is taken to be a machine's work.
const many_hits = 5

// The rule in NOTES.md: someone could have typed this change, and it hit fewer than five cells of
// the column and spared more than it hit.
pub spec fn counts_as_edit(conversion: Conversion, trips: [Trip]) -> Bool {
  opaque
  hits = trips.count(
    trip => trip.returned != trip.original and conversion.apply(trip.original) == trip.returned
  )
  spared = trips.count(
    trip => trip.returned == trip.original
      and conversion.apply(trip.original) is some(text)
      and text != trip.original
  )
  conversion.could_be_typed() and hits < 5 and spared > hits
}

// A spreadsheet converts every cell that it can, and an editor changes a few. So a change that
// could have been typed counts as deliberate if it's rare, and spared more cells than it hit.
fn seems_deliberate(conversion: Conversion, trips: [Trip]) -> Bool {
  claim result == counts_as_edit(conversion, trips)

  if not conversion.could_be_typed() { return false }
  hits = trips.count(trip => trip.was_hit(conversion))
  hits < many_hits and hits < trips.count(trip => trip.escaped(conversion))
}

// The cell is a long whole number in scientific notation, which only fits if it was rounded to
// fewer than `count` digits.
spec fn Trip.fits_only_below(self, count: Int) -> Bool {
  numbers.rounding(@original, @returned) is some(rounding) and rounding.finest.digits < count
}

spec fn Trip.shows_at_least(self, count: Int) -> Bool {
  numbers.rounding(@original, @returned) is some(rounding) and rounding.shown >= count
}

// The rule in NOTES.md: for some count of digits, this is one of fewer than five numbers that only
// fit below it, and more of the column's numbers show at least that many.
pub spec fn is_changed_number(trip: Trip, trips: [Trip]) -> Bool {
  opaque
  any count: Int {
    trip.fits_only_below(count)
      and trips.count(each => each.fits_only_below(count)) < 5
      and trips.count(each => each.fits_only_below(count))
        < trips.count(each => each.shows_at_least(count))
  }
}

// Every known conversion that explains a cell has been found, and is doubted just if it counts as
// an edit.
pub spec fn are_right(findings: Findings, trips: [Trip]) -> Bool {
  (every conversion in findings.took_place { not counts_as_edit(conversion, trips) })
    and (every conversion in findings.doubted { counts_as_edit(conversion, trips) })
    and every trip in trips {
      every conversion: Conversion {
        if explains(conversion, trip.original, trip.returned) {
          findings.took_place.has(conversion) or findings.doubted.has(conversion)
        }
      }
    }
}

pub fn infer(trips: [Trip]) -> Findings {
  claim are_right(result, trips)

  var findings = Findings { took_place: [], doubted: [] }
  for conversion in suspects(trips) {
    if seems_deliberate(conversion, trips) {
      findings.doubted.push(conversion)
    } else {
      findings.took_place.push(conversion)
    }
  }

  findings
}

spec fn has_suspects(found: Set<Conversion>, trip: Trip) -> Bool {
  every conversion: Conversion {
    if explains(conversion, trip.original, trip.returned) { found.has(conversion) }
  }
}

// Lists the conversions that explain at least one changed cell.
fn suspects(trips: [Trip]) -> List<Conversion> {
  claim every trip in trips {
    every conversion: Conversion {
      if explains(conversion, trip.original, trip.returned) { result.has(conversion) }
    }
  }

  changed = trips.filter(trip => trip.returned != trip.original)
  catalog = Catalog(changed.map(trip => Text(trip.returned)))
  var found = Set<Conversion>()
  for at, trip in changed {
    invariant every done in changed[..at] { has_suspects(found, done) }

    found.extend(catalog.explanations(trip.original, trip.returned))
  }

  found.keys()
}

fn Trip.was_hit(self, conversion: Conversion) -> Bool {
  @returned != @original and conversion.apply(@original) == @returned
}

fn Trip.escaped(self, conversion: Conversion) -> Bool {
  @returned == @original and conversion.apply(@original) is some(text) and text != @original
}

// An edit is `reverted` once a person has repaired the cell to its original text.
pub type Verdict = intact | damaged(Conversion) | edited | reverted

pub fn judge(original: Str, returned: Str, took_place: [Conversion]) -> Verdict {
  claim (result is :intact) == (returned == original) and result is not :reverted
  claim if result is :damaged(conversion) { conversion.apply(original) == returned }
  claim if result is :damaged(conversion) { took_place.has(conversion) }

  // No damage from a conversion that took place is passed off as an edit.
  claim if result is :edited {
    every conversion in took_place { conversion.apply(original) != returned }
  }

  if returned == original { return :intact }
  for conversion in took_place {
    if conversion.apply(original) == returned { return :damaged(conversion) }
  }

  :edited
}
