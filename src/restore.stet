// Decides what the restored file holds.
import ./columns { Aligned }
import ./inference { Findings, Trip, Verdict }
import ./matching { Hold, Matching }
import ./pairing { Pairing }
import ./sheet { Row }

// A cell of the restored file, and how it came back.
pub data Cell { text: Text, verdict: Verdict }

// What becomes of an original row. A held one stays as it was.
pub type Fate = merged(returned_row: Size, cells: List<Cell>) | held | removed

pub data Restored {
  fates: List<Fate>,  // One for each original row.
  added: List<Row>,
  findings: List<Findings>,  // One for each column.
}

// The rule for one cell. Only an edit changes it, and an edit is kept exactly as it came back.
spec fn is_faithful(cell: Cell, original: Text, returned: Text) -> Bool {
  match cell.verdict {
    :intact => cell.text == original and returned == original
    :damaged(conversion) => cell.text == original and conversion.apply(original) == returned
    :edited => cell.text == returned and returned != original
  }
}

spec fn is_faithful_row(cells: [Cell], original: [Text], returned: [Text]) -> Bool {
  cells.size == original.size
    and cells.size == returned.size
    and every at, cell in cells { is_faithful(cell, original[at], returned[at]) }
}

spec fn is_open(hold: Hold, pairing: Pairing) -> Bool {
  any row in hold.rows { pairing.origins.get(row) is some(:undecided) }
}

fn merge_row(original: [Text], returned: [Text], findings: [Findings]) -> List<Cell> {
  require original.size == findings.size and returned.size == findings.size
  claim is_faithful_row(result, original, returned)

  var cells = List<Cell>()
  for at, found in findings {
    verdict = inference.judge(original[at], returned[at], found.took_place)
    cells.push(Cell { text: if verdict is :edited { returned[at] } else { original[at] }, verdict })
  }

  cells
}

pub fn restore(both: Aligned, matching: Matching) -> Restored {
  require matching.pairing.partners.size == both.originals.size
  require matching.pairing.origins.size == both.returned.size

  // A matched row is merged with its own partner, cell by cell, and no other row is touched.
  claim result.fates.size == both.originals.size
  claim every at, fate in result.fates {
    match fate {
      :merged(row, cells) => matching.pairing.partners[at] == row
        and is_faithful_row(cells, both.originals[at].cells, both.returned[row].cells)
      :held | :removed => matching.pairing.partners[at] is none
    }
  }

  // An original row isn't removed while a held row may be it.
  claim every at, fate in result.fates {
    if fate is :removed {
      every hold in matching.holds {
        not (hold.candidates.has(at) and is_open(hold, matching.pairing))
      }
    }
  }

  // New rows are added exactly as they came back, and none is left out.
  claim every added in result.added {
    any row, origin in matching.pairing.origins { origin is :new and both.returned[row] == added }
  }

  claim every row, origin in matching.pairing.origins {
    if origin is :new { result.added.has(both.returned[row]) }
  }

  findings = List.filled_by(both.columns.size, column => infer(both, matching.pairing, column))
  awaited = awaited_originals(matching)
  var fates = List<Fate>()
  for at, partner in matching.pairing.partners {
    fates.push(match partner {
      some(row) =>
        :merged(row, merge_row(both.originals[at].cells, both.returned[row].cells, findings))
      none => if awaited.has(at) { :held } else { :removed }
    })
  }

  var added = List<Row>()
  for row, origin in matching.pairing.origins {
    if origin is :new { added.push(both.returned[row]) }
  }

  Restored { fates, added, findings }
}

fn infer(both: Aligned, pairing: Pairing, column: Size) -> Findings {
  var trips = List<Trip>()
  for at, partner in pairing.partners {
    row = partner else continue
    trips.push(Trip {
      original: both.originals[at].cells[column],
      returned: both.returned[row].cells[column],
    })
  }

  inference.infer(trips)
}

// The original rows that an undecided row may turn out to be.
fn awaited_originals(matching: Matching) -> Set<Size> {
  claim every hold in matching.holds {
    if is_open(hold, matching.pairing) {
      every at in hold.candidates { result.has(at) }
    }
  }

  var awaited = Set<Size>()
  for hold in matching.holds {
    if hold.rows.any(row => matching.pairing.origins[row] is :undecided) {
      awaited.extend(hold.candidates)
    }
  }

  awaited
}
