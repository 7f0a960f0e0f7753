// Matches the returned rows to the original ones by their keys, and holds those that are in doubt.
import ./columns { Aligned }
import ./evidence { Evidence }
import ./pairing { Pairing }
import ./sheet { Row }

pub table Reason | description: Str {
  same_key       | "its key can't be told apart from another row's"
}

// Returned rows that wait for a person, and the unmatched original rows that they may be.
pub data Hold { rows: List<Size>, candidates: List<Size>, reason: Reason }

// A row is undecided in `pairing` only if it's in one of the holds.
pub data Matching { pairing: Pairing, holds: List<Hold> }

// Returned rows that share a key. It's `is_intact` if an original row has that very key.
type Group { rows: List<Size>, candidates: List<Size>, is_intact: Bool }

pub fn key_of(row: Row, key: [Size]) -> List<Text> { key.map(column => row.cells[column]) }

pub fn match_rows(both: Aligned, key: [Size]) -> Matching {
  evidence = Evidence(both)
  groups = group_by_key(both, key, evidence)
  var claimants = List.filled(both.originals.size, 0)
  for group in groups {
    for original in group.candidates { claimants[original] += 1 }
  }

  var pairing = Pairing(both.originals.size, both.returned.size), holds = List<Hold>()
  for group in groups {
    if group.candidates.is_empty() {
      for row in group.rows { pairing.settle(row, :new) }
    } else if group.sole_match(claimants) is some((row, original)) {
      pairing.settle(row, :original(original))
    } else {
      holds.push(Hold { rows: group.rows, candidates: group.candidates, reason: :same_key })
    }
  }

  for edit hold in holds {
    hold.candidates.retain(original => pairing.is_free(original))
  }

  Matching { pairing, holds }
}

fn group_by_key(both: Aligned, key: [Size], evidence: Evidence) -> List<Group> {
  var rows_by_key = Map<List<Text>, List<Size>>()
  for at, row in both.returned { rows_by_key.get_or_insert(key_of(row, key), []).push(at) }

  original_keys = both.originals.map(row => key_of(row, key))
  rows_by_key.map((cells, rows) => {
    var candidates = evidence.candidates(rows[0], key)
    is_intact = candidates.any(at => original_keys[at] == cells)

    // If both 7 and 007 came back, then 007 didn't turn into 7.
    if is_intact {
      candidates.retain(at => original_keys[at] == cells or not rows_by_key.has(original_keys[at]))
    }

    Group { rows, candidates, is_intact }
  })
}

// Returns the returned row and the original row, if neither has a rival. A key that came back
// intact wins over a damaged one. `claimants` counts the groups in which each original row is a
// candidate.
fn Group.sole_match(self, claimants: [Int]) -> (Size, Size)? {
  [row] = @rows else return none
  [original] = @candidates else return none
  if @is_intact or claimants[original] == 1 { (row, original) } else { none }
}
