// Infers which conversions took place in a column, and so which of its changes are damage.
import ./conversions { Catalog, Conversion }

// One cell, as it was sent out and as it came back.
pub data Trip { original: Str, returned: Str }

// Each of these conversions explains at least one changed cell.
pub data Findings {
  took_place: List<Conversion>,
  doubted: List<Conversion>,  // Too many cells that these would have changed came back intact.
}

// Making the same change this many times is taken to be a machine's work.
const many_hits = 5

// A spreadsheet converts every cell that it can, and an editor changes a few. So a change that
// could have been typed counts as deliberate if it's rare, and spared more cells than it hit.
fn seems_deliberate(conversion: Conversion, hits: Int, trips: [Trip]) -> Bool {
  conversion.damage().could_be_typed
    and hits < many_hits
    and hits < trips.count(trip => trip.escaped(conversion))
}

pub fn infer(trips: [Trip]) -> Findings {
  changed = trips.filter(trip => trip.returned != trip.original)
  catalog = Catalog(changed.map(trip => Text(trip.returned)))
  var hits = Map<Conversion, Int>()
  for trip in changed {
    for outcome in catalog.outcomes(trip.original) {
      if outcome.text == trip.returned { hits.increment(outcome.conversion) }
    }
  }

  var findings = Findings { took_place: [], doubted: [] }
  for conversion, count in hits {
    if seems_deliberate(conversion, count, trips) {
      findings.doubted.push(conversion)
    } else {
      findings.took_place.push(conversion)
    }
  }

  findings
}

fn Trip.escaped(self, conversion: Conversion) -> Bool {
  @returned == @original and conversion.apply(@original) is some(text) and text != @original
}

pub type Verdict = intact | damaged(Conversion) | edited

pub fn judge(original: Str, returned: Str, took_place: [Conversion]) -> Verdict {
  claim (result is :intact) == (returned == original)
  claim if result is :damaged(conversion) { conversion.apply(original) == returned }

  // No damage from a conversion that took place is passed off as an edit.
  claim if result is :edited {
    every conversion in took_place { conversion.apply(original) != returned }
  }

  if returned == original { return :intact }
  for conversion in took_place {
    if conversion.apply(original) == returned { return :damaged(conversion) }
  }

  :edited
}
