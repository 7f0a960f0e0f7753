// Decides what the restored file holds.
import ./columns { Aligned }
import ./conversions { Conversion, explains }
import ./inference { Findings, Trip, Verdict, counts_as_edit, is_changed_number }
import ./matching { Hold, Matching }
import ./pairing { Pairing }
import ./sheet { cell_text }

// A cell of the restored file, and how it came back.
pub data Cell { text: Text, verdict: Verdict }

// What becomes of an original row. A held one stays as it was.
pub type Fate = merged(returned_row: Size, cells: List<Cell>) | held | removed

// `returned_row` is its position in `Aligned.returned`, as a merged row's is.
pub data NewRow { returned_row: Size, cells: List<Text> }

pub data Restored {
  fates: List<Fate>,  // One for each original row.
  added: List<NewRow>,
  findings: List<Findings>,  // One for each column.
}

// The rule for one cell. Only an edit changes it, and an edit is kept exactly as it came back.
spec fn is_faithful(cell: Cell, original: Text, returned: Text) -> Bool {
  match cell.verdict {
    :intact => cell.text == original and returned == original
    :damaged(conversion) => cell.text == original and conversion.apply(original) == returned
    :edited => cell.text == returned and returned != original
    :reverted => false
  }
}

spec fn is_faithful_row(cells: [Cell], original: [Text], returned: [Text]) -> Bool {
  cells.size == original.size
    and cells.size == returned.size
    and every at, cell in cells { is_faithful(cell, original[at], returned[at]) }
}

// A cell that a known conversion explains is restored, unless that counts as an edit in its column,
// or the column's other numbers show that this one was changed.
spec fn is_rightly_judged(cell: Cell, trip: Trip, column: [Trip]) -> Bool {
  opaque
  match cell.verdict {
    :intact => true
    :damaged(conversion) =>
      not counts_as_edit(conversion, column) and not is_changed_number(trip, column)
    :edited => is_changed_number(trip, column) or every conversion: Conversion {
      if explains(conversion, trip.original, trip.returned) { counts_as_edit(conversion, column) }
    }
    :reverted => false
  }
}

spec fn trip_of(both: Aligned, at: Int, row: Int, column: Int) -> Trip {
  Trip {
    original: cell_text(both.originals, at, column),
    returned: cell_text(both.returned, row, column),
  }
}

// One column of the matched rows.
spec fn column_of(both: Aligned, partners: [Size?], column: Int) -> [Trip] {
  last = partners.last() else return []
  before = column_of(both, partners[..partners.size - 1], column)
  if last is some(row) { before + [trip_of(both, partners.size - 1, row, column)] } else { before }
}

pub spec fn is_rightly_judged_row(
  cells: [Cell],
  both: Aligned,
  partners: [Size?],
  at: Int,
  row: Int,
) -> Bool {
  opaque
  every column, cell in cells {
    is_rightly_judged(cell, trip_of(both, at, row, column), column_of(both, partners, column))
  }
}

spec fn is_open(hold: Hold, pairing: Pairing) -> Bool {
  any row in hold.rows { pairing.origins.get(row) is some(:undecided) }
}

spec fn describes(findings: Findings, both: Aligned, partners: [Size?], column: Int) -> Bool {
  opaque
  inference.are_right(findings, column_of(both, partners, column))
    and every at, partner in partners {
      if partner is some(row) {
        column_of(both, partners, column).has(trip_of(both, at, row, column))
      }
    }
}

proof fn judged_by_findings(cell: Cell, trip: Trip, findings: Findings, column: [Trip]) {
  require inference.are_right(findings, column), column.has(trip)
  require follows(cell, trip.original, trip.returned, findings)
  claim is_rightly_judged(cell, trip, column)
}

spec fn follows(cell: Cell, original: Str, returned: Str, findings: Findings) -> Bool {
  match cell.verdict {
    :intact => true
    :damaged(conversion) =>
      findings.took_place.has(conversion) and not findings.shows_changed(original, returned)
    :edited => findings.shows_changed(original, returned)
      or every conversion in findings.took_place { conversion.apply(original) != returned }
    :reverted => false
  }
}

fn merge_row(
  both: Aligned,
  pairing: Pairing,
  at: Size,
  row: Size,
  findings: [Findings],
) -> List<Cell> {
  proved require pairing.partners.get(at) is some(partner) and partner == row
  proved require every column, found in findings {
    describes(found, both, pairing.partners, column)
  }

  require both.originals[at].cells.size == findings.size
  require both.returned[row].cells.size == findings.size
  claim is_faithful_row(result, both.originals[at].cells, both.returned[row].cells)
  claim is_rightly_judged_row(result, both, pairing.partners, at, row)

  original = both.originals[at].cells
  returned = both.returned[row].cells
  var cells = List<Cell>()
  for column, found in findings {
    invariant cells.size == column
    invariant every done, cell in cells {
      follows(cell, original[done], returned[done], findings[done])
    }

    verdict = inference.judge(original[column], returned[column], found)
    cells.push(Cell {
      text: if verdict is :edited { returned[column] } else { original[column] },
      verdict,
    })
  }

  prove every column, cell in cells {
    is_rightly_judged(
      cell,
      trip_of(both, at, row, column),
      column_of(both, pairing.partners, column),
    )
  } by {
    judged_by_findings(
      cell,
      trip_of(both, at, row, column),
      findings[column],
      column_of(both, pairing.partners, column),
    )
  }

  cells
}

pub fn restore(both: Aligned, matching: Matching) -> Restored {
  require matching.pairing.partners.size == both.originals.size
  require matching.pairing.origins.size == both.returned.size

  // A matched row is merged with its own partner, cell by cell, and no other row is touched.
  claim result.fates.size == both.originals.size
  claim every at, fate in result.fates {
    match fate {
      :merged(row, cells) => matching.pairing.partners[at] == row
        and is_faithful_row(cells, both.originals[at].cells, both.returned[row].cells)
      :held | :removed => matching.pairing.partners[at] is none
    }
  }

  // Damage isn't passed off as an edit, nor an edit as damage.
  claim every at, fate in result.fates {
    if fate is :merged(row, cells) {
      is_rightly_judged_row(cells, both, matching.pairing.partners, at, row)
    }
  }

  // An original row isn't removed while a held row may be it.
  claim every at, fate in result.fates {
    if fate is :removed {
      every hold in matching.holds {
        not (hold.candidates.has(at) and is_open(hold, matching.pairing))
      }
    }
  }

  // No other unmatched row is kept.
  claim every at, fate in result.fates {
    if fate is :held {
      any hold in matching.holds { hold.candidates.has(at) and is_open(hold, matching.pairing) }
    }
  }

  // New rows are added exactly as they came back, once each, and none is left out.
  claim result.added.size == matching.pairing.origins.count(origin => origin is :new)
  claim every added in result.added {
    matching.pairing.origins.get(added.returned_row) is some(:new)
      and added.cells == both.returned[added.returned_row].cells
  }

  claim every row, origin in matching.pairing.origins {
    if origin is :new {
      result.added.has(NewRow { returned_row: row, cells: both.returned[row].cells })
    }
  }

  findings = List.filled_by(both.columns.size, column => infer(both, matching.pairing, column))
  awaited = awaited_originals(matching)
  var fates = List<Fate>()
  for at, partner in matching.pairing.partners {
    fates.push(match partner {
      some(row) => :merged(row, merge_row(both, matching.pairing, at, row, findings))
      none => if awaited.has(at) { :held } else { :removed }
    })
  }

  var added = List<NewRow>()
  for row, origin in matching.pairing.origins {
    if origin is :new {
      added.push(NewRow { returned_row: row, cells: both.returned[row].cells })
    }
  }

  Restored { fates, added, findings }
}

fn infer(both: Aligned, pairing: Pairing, column: Size) -> Findings {
  claim describes(result, both, pairing.partners, column)

  var trips = List<Trip>()
  for at, partner in pairing.partners {
    invariant identical(trips, column_of(both, pairing.partners[..at], column))

    row = partner else continue
    trips.push(Trip {
      original: both.originals[at].cells[column],
      returned: both.returned[row].cells[column],
    })
  }

  inference.infer(trips)
}

// The original rows that an undecided row may turn out to be.
fn awaited_originals(matching: Matching) -> Set<Size> {
  claim every hold in matching.holds {
    if is_open(hold, matching.pairing) {
      every at in hold.candidates { result.has(at) }
    }
  }

  claim every at in result {
    any hold in matching.holds { hold.candidates.has(at) and is_open(hold, matching.pairing) }
  }

  var awaited = Set<Size>()
  for hold in matching.holds {
    if hold.rows.any(row => matching.pairing.origins[row] is :undecided) {
      awaited.extend(hold.candidates)
    }
  }

  awaited
}
