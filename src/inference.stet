// Infers which conversions took place in a column, and so which of its changes are damage.
import ./conversions { Catalog, Conversion, explains }
import ./numbers { Notation }

// One cell, as it was sent out and as it came back.
pub data Trip { original: Str, returned: Str }

// What a column's matched rows show. Each conversion that explains a changed cell either
// `took_place`, or is `doubted` because too many cells that it would have changed came back intact.
// A notation is `too_coarse` if only a few numbers need it or a coarser one, and more show further
// digits. Those few were changed, whatever conversion explains them.
pub data Findings {
  took_place: List<Conversion>,
  doubted: List<Conversion>,
  too_coarse: List<Notation>,
}

// Whether a long number only fits its original in a notation that's too coarse for the column.
pub fn Findings.shows_changed(self, original: Str, returned: Str) -> Bool {
  numbers.rounding(original, returned) is some(rounding) and @too_coarse.has(rounding.finest)
}

// Making the same change this many times is taken to be a machine's work.
const many_hits = 5

// The rule in NOTES.md: someone could have typed this change, and it hit fewer than five cells of
// the column and spared more than it hit.
pub spec fn counts_as_edit(conversion: Conversion, trips: [Trip]) -> Bool {
  opaque
  hits = trips.count(
    trip => trip.returned != trip.original and conversion.apply(trip.original) == trip.returned
  )
  spared = trips.count(
    trip => trip.returned == trip.original
      and conversion.apply(trip.original) is some(text)
      and text != trip.original
  )
  conversion.could_be_typed() and hits < 5 and spared > hits
}

// A spreadsheet converts every cell that it can, and an editor changes a few. So a change that
// could have been typed counts as deliberate if it's rare, and spared more cells than it hit.
fn seems_deliberate(conversion: Conversion, trips: [Trip]) -> Bool {
  claim result == counts_as_edit(conversion, trips)

  if not conversion.could_be_typed() { return false }
  hits = trips.count(trip => trip.was_hit(conversion))
  hits < many_hits and hits < trips.count(trip => trip.escaped(conversion))
}

// The cell is a long whole number in scientific notation, which only fits if it was rounded to
// fewer than `count` digits.
spec fn Trip.fits_only_below(self, count: Int) -> Bool {
  numbers.rounding(@original, @returned) is some(rounding) and rounding.finest.digits < count
}

spec fn Trip.shows_at_least(self, count: Int) -> Bool {
  numbers.rounding(@original, @returned) is some(rounding) and rounding.shown >= count
}

// Fewer than five of the column's numbers only fit below `count` digits, and more show that many.
spec fn is_outvoted_below(count: Int, trips: [Trip]) -> Bool {
  opaque
  others = trips.count(trip => trip.fits_only_below(count))
  others < 5 and others < trips.count(trip => trip.shows_at_least(count))
}

// The rule in NOTES.md: for some count of digits, this is one of those few.
pub spec fn is_changed_number(trip: Trip, trips: [Trip]) -> Bool {
  opaque
  any count: Int {
    trip.fits_only_below(count) and is_outvoted_below(count, trips)
  }
}

// So it's enough to try one digit more than the number fits with.
proof fn least_count_decides(trip: Trip, trips: [Trip]) {
  claim is_changed_number(trip, trips)
    == (numbers.rounding(trip.original, trip.returned) is some(rounding)
      and is_outvoted_below(rounding.finest.digits + 1, trips))

  if numbers.rounding(trip.original, trip.returned) is some(rounding) {
    least = rounding.finest.digits + 1
    prove every count: Int {
      if least <= count and is_outvoted_below(count, trips) { is_outvoted_below(least, trips) }
    }
  }
}

// A spreadsheet rounds a whole column alike. So if a few numbers only fit with fewer digits than
// most show, they aren't the numbers that were sent.
fn coarse_notations(trips: [Trip]) -> List<Notation> {
  claim every notation: Notation {
    result.has(notation) == is_outvoted_below(notation.digits + 1, trips)
  }

  roundings = trips.map(trip => numbers.rounding(trip.original, trip.returned))
  var found = List<Notation>()
  for at, notation in Notation.all {
    invariant every each: Notation {
      found.has(each) == (Int(each) < at and is_outvoted_below(each.digits + 1, trips))
    }

    coarse = roundings.count(each => each is some(it) and it.finest.digits <= notation.digits)
    finer = roundings.count(each => each is some(it) and it.shown > notation.digits)
    prove coarse == trips.count(trip => trip.fits_only_below(notation.digits + 1))
    prove finer == trips.count(trip => trip.shows_at_least(notation.digits + 1))
    if coarse < many_hits and coarse < finer { found.push(notation) }
  }

  found
}

// Every known conversion that explains a cell has been found, and is doubted just if it counts as
// an edit. Just the changed numbers are told as such.
pub spec fn are_right(findings: Findings, trips: [Trip]) -> Bool {
  (every conversion in findings.took_place { not counts_as_edit(conversion, trips) })
    and (every conversion in findings.doubted { counts_as_edit(conversion, trips) })
    and (every trip in trips {
      findings.shows_changed(trip.original, trip.returned) == is_changed_number(trip, trips)
    })
    and every trip in trips {
      every conversion: Conversion {
        if explains(conversion, trip.original, trip.returned) {
          findings.took_place.has(conversion) or findings.doubted.has(conversion)
        }
      }
    }
}

pub fn infer(trips: [Trip]) -> Findings {
  claim are_right(result, trips)

  var findings = Findings { took_place: [], doubted: [], too_coarse: coarse_notations(trips) }
  for conversion in suspects(trips) {
    if seems_deliberate(conversion, trips) {
      findings.doubted.push(conversion)
    } else {
      findings.took_place.push(conversion)
    }
  }

  prove every trip in trips {
    findings.shows_changed(trip.original, trip.returned) == is_changed_number(trip, trips)
  } by {
    least_count_decides(trip, trips)
  }

  findings
}

spec fn has_suspects(found: Set<Conversion>, trip: Trip) -> Bool {
  every conversion: Conversion {
    if explains(conversion, trip.original, trip.returned) { found.has(conversion) }
  }
}

// Lists the conversions that explain at least one changed cell.
fn suspects(trips: [Trip]) -> List<Conversion> {
  claim every trip in trips {
    every conversion: Conversion {
      if explains(conversion, trip.original, trip.returned) { result.has(conversion) }
    }
  }

  changed = trips.filter(trip => trip.returned != trip.original)
  catalog = Catalog(changed.map(trip => Text(trip.returned)))
  var found = Set<Conversion>()
  for at, trip in changed {
    invariant every done in changed[..at] { has_suspects(found, done) }

    found.extend(catalog.explanations(trip.original, trip.returned))
  }

  found.keys()
}

fn Trip.was_hit(self, conversion: Conversion) -> Bool {
  @returned != @original and conversion.apply(@original) == @returned
}

fn Trip.escaped(self, conversion: Conversion) -> Bool {
  @returned == @original and conversion.apply(@original) is some(text) and text != @original
}

// An edit is `reverted` once a person has repaired the cell to its original text.
pub type Verdict = intact | damaged(Conversion) | edited | reverted

pub fn judge(original: Str, returned: Str, findings: Findings) -> Verdict {
  claim (result is :intact) == (returned == original) and result is not :reverted
  claim if result is :damaged(conversion) { conversion.apply(original) == returned }
  claim if result is :damaged(conversion) {
    findings.took_place.has(conversion) and not findings.shows_changed(original, returned)
  }

  // No damage from a conversion that took place is passed off as an edit.
  claim if result is :edited and not findings.shows_changed(original, returned) {
    every conversion in findings.took_place { conversion.apply(original) != returned }
  }

  if returned == original { return :intact }
  if findings.shows_changed(original, returned) { return :edited }
  for conversion in findings.took_place {
    if conversion.apply(original) == returned { return :damaged(conversion) }
  }

  :edited
}
