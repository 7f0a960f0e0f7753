// Matches the returned rows to the original ones by their keys, and holds those that are in doubt.
import ./columns { Aligned }
import ./conversions { Catalog }
import ./evidence { Evidence, Likeness }
import ./pairing { Pairing }
import ./sheet { Row }

pub table Reason | description: Str {
  same_key       | "its key can't be told apart from another row's"
  unconfirmed    | "its key is damaged or empty, and too much else differs to rule out a new row"
  key_changed    | "no original row has its key, but it may be one that didn't come back"
}

// Returned rows that wait for a person, and the unmatched original rows that they may be.
pub data Hold { rows: List<Size>, candidates: List<Size>, reason: Reason }

// A row is undecided in `pairing` only if it's in a hold. It can be in several, so that rows can
// share a long list of candidates, and then the first gives its reason. `suggestions` has the
// likeliest original for some of those rows, and is only ever shown.
pub data Matching { pairing: Pairing, holds: List<Hold>, suggestions: Map<Size, Size> }

// Returned rows that share a key. It's `is_intact` if an original row has that very key.
type Group { rows: List<Size>, candidates: List<Size>, is_intact: Bool }

pub fn key_of(row: Row, key: [Size]) -> List<Text> { key.map(column => row.cells[column]) }

pub fn match_rows(both: Aligned, key: [Size]) -> Matching {
  evidence = Evidence(both)
  groups = group_by_key(both, key, evidence)
  var claimants = List.filled(both.originals.size, 0)
  for group in groups {
    for original in group.candidates { claimants[original] += 1 }
  }

  var pairing = Pairing(both.originals.size, both.returned.size)
  var holds = List<Hold>()
  for group in groups {
    if group.candidates.is_empty() { continue }
    if group.sole_match(claimants) is some((row, original)) {
      state = key_state(key_of(both.originals[original], key), key_of(both.returned[row], key))
      if is_confirmed(state, evidence.likeness(row, original, key)) {
        pairing.settle(row, :original(original))
      } else {
        holds.push(Hold { rows: [row], candidates: [original], reason: :unconfirmed })
      }
    } else {
      holds.push(Hold { rows: group.rows, candidates: group.candidates, reason: :same_key })
    }
  }

  for edit hold in holds {
    hold.candidates.retain(original => pairing.is_free(original))
  }

  // Any row that's left may be an unmatched row whose key was edited. Taking that for a new row
  // would lose the digits that its original has.
  unmatched = pairing.undecided_rows()
  holds.append(hold_lookalikes(unmatched, key, evidence, pairing))
  if key.size > 1 {
    for column in key {
      holds.append(hold_damaged(unmatched, column, both, evidence, pairing))
    }
  }

  held = Set.of(holds.flat_map(hold => hold.rows))
  for row in unmatched {
    if not held.has(row) { pairing.settle(row, :new) }
  }

  Matching { suggestions: suggest(holds, key, evidence), pairing, holds }
}

fn group_by_key(both: Aligned, key: [Size], evidence: Evidence) -> List<Group> {
  var rows_by_key = Map<List<Text>, List<Size>>()
  for at, row in both.returned { rows_by_key.get_or_insert(key_of(row, key), []).push(at) }

  original_keys = both.originals.map(row => key_of(row, key))
  rows_by_key.map((cells, rows) => {
    var candidates = evidence.candidates(rows[0], key)
    is_intact = candidates.any(at => original_keys[at] == cells)

    // If both 7 and 007 came back, then 007 didn't turn into 7.
    if is_intact {
      candidates.retain(at => original_keys[at] == cells or not rows_by_key.has(original_keys[at]))
    }

    Group { rows, candidates, is_intact }
  })
}

// Returns the returned row and the original row, if neither has a rival. A key that came back
// intact wins over a damaged one. `claimants` counts the groups in which each original row is a
// candidate.
fn Group.sole_match(self, claimants: [Int]) -> (Size, Size)? {
  [row] = @rows else return none
  [original] = @candidates else return none
  if @is_intact or claimants[original] == 1 { (row, original) } else { none }
}

type KeyState = intact | disguised | vague

// A key is vague if it's empty or has lost detail, so that a new row's key could look the same.
fn key_state(original: [Text], returned: [Text]) -> KeyState {
  if returned.all(cell => cell.is_empty()) { return :vague }
  if returned == original { return :intact }

  catalog = Catalog(returned)
  for at, cell in returned {
    for outcome in catalog.outcomes(original[at]) {
      if outcome.text == cell and outcome.conversion.damage().loses_detail { return :vague }
    }
  }

  :disguised
}

// An editor may have removed a row and added another whose damaged key looks the same. A match
// would give the new row the old one's digits, so the less a key says, the more has to agree.
fn is_confirmed(state: KeyState, likeness: Likeness) -> Bool {
  match state {
    :intact => true
    :disguised => likeness.differences <= 1 or likeness.clues > 0
    :vague => likeness.differences == 0 or likeness.clues > likeness.differences
  }
}

// Holds each row whose other cells point to an unmatched original row. If its key fits that row
// too, it has been dealt with.
fn hold_lookalikes(rows: [Size], key: [Size], evidence: Evidence, pairing: Pairing) -> List<Hold> {
  var holds = List<Hold>()
  for row in rows {
    original = evidence.lookalike(row, key) else continue
    if not pairing.is_free(original) or evidence.key_fits(row, key, original) { continue }
    likeness = evidence.likeness(row, original, key)
    if likeness.clues > likeness.differences {
      holds.push(Hold { rows: [row], candidates: [original], reason: :key_changed })
    }
  }

  holds
}

// One cell of a longer key may be damaged, and another edited. This holds each row whose cell in
// `column` could be an unmatched original row's, damaged.
fn hold_damaged(
  rows: [Size],
  column: Size,
  both: Aligned,
  evidence: Evidence,
  pairing: Pairing,
) -> List<Hold> {
  var holds = List<Hold>()
  for cell, alike in rows.group_by(row => both.returned[row].cells[column]) {
    candidates = evidence.sources(alike[0], column)
      .filter(at => pairing.is_free(at) and both.originals[at].cells[column] != cell)
    if not candidates.is_empty() {
      holds.push(Hold { rows: alike, candidates, reason: :key_changed })
    }
  }

  holds
}

// No original row is suggested twice, so a person can accept every suggestion.
fn suggest(holds: [Hold], key: [Size], evidence: Evidence) -> Map<Size, Size> {
  var suggestions = Map<Size, Size>(), uses = Map<Size, Int>()
  for hold in holds {
    candidates = Set.of(hold.candidates)
    for row in hold.rows {
      original = evidence.lookalike(row, key) else continue
      if suggestions.has(row) or not candidates.has(original) { continue }
      likeness = evidence.likeness(row, original, key)
      if likeness.clues < likeness.differences { continue }
      suggestions[row] = original
      uses.increment(original)
    }
  }

  suggestions.retain((_, original) => uses[original] == 1)
  suggestions
}
