// Matches the returned rows to the original ones by their keys, and holds those that are in doubt.
import ./columns { Aligned }
import ./evidence { Evidence, finds_lost_detail }
import ./grouping
import ./key { key_of }
import ./pairing { Origin, Pairing }
import ./row_rules {
  could_be, could_be_in_part, count_possible_differences, is_beyond_doubt, is_borne_out,
  is_damaged_from, is_firm_clue, is_plainly, looks_like_another, loses_detail,
  may_look_like_another, must_match,
}
import ./sheet { cell_text }

pub table Reason | description: Str {
  same_key       | "its key can't be told apart from another row's"
  unconfirmed    | "its key is damaged or empty, and too much else differs to rule out a new row"
  key_reused     | "its key is intact, but too much else differs to rule out another row"
  key_changed    | "no original row has its key, but it may be one that didn't come back"
}

// Returned rows that wait for a person, and the unmatched original rows that they may be.
pub data Hold { rows: List<Size>, candidates: List<Size>, reason: Reason }

// A row is undecided in `pairing` only if it's in a hold. It can be in several, so that rows can
// share a long list of candidates, and then the first gives its reason. `suggestions` has the
// likeliest original for some of those rows, and is only ever shown.
pub data Matching { pairing: Pairing, holds: List<Hold>, suggestions: Map<Size, Size> }

pub spec fn is_candidate(holds: [Hold], row: Size, at: Size) -> Bool {
  any hold in holds { hold.rows.has(row) and hold.candidates.has(at) }
}

spec fn is_held(holds: [Hold], row: Size) -> Bool {
  any hold in holds { hold.rows.has(row) }
}

pub fn match_rows(both: Aligned, key: [Size]) -> Matching {
  claim result.pairing.origins.size == both.returned.size
  claim result.pairing.partners.size == both.originals.size

  // A match is never a guess.
  claim every row, origin in result.pairing.origins {
    if origin is :original(at) {
      is_beyond_doubt(both, key, row, at)
        and is_borne_out(both, key, row, at)
        and not looks_like_another(both, key, row, at)
    }
  }

  // Nor is a new row.
  claim every row, origin in result.pairing.origins {
    every at, partner in result.pairing.partners {
      if origin is :new {
        not could_be(both, key, row, at)
          and not (partner is none and could_be_in_part(both, key, row, at))
      }
    }
  }

  // Any other row is held, with every unmatched original that its key allows as a candidate.
  claim every row, origin in result.pairing.origins {
    origin is :original(_) | :new or (origin is :undecided and is_held(result.holds, row))
  }

  claim every row, origin in result.pairing.origins {
    every at, partner in result.pairing.partners {
      if origin is :undecided
          and partner is none
          and (could_be(both, key, row, at) or could_be_in_part(both, key, row, at)) {
        is_candidate(result.holds, row, at)
      }
    }
  }

  // It doesn't just hold every row.
  claim every row, origin in result.pairing.origins {
    every at in 0..both.originals.size {
      if must_match(both, key, row, at) { origin == :original(at) }
    }
  }

  evidence = Evidence(both)
  var pairing = Pairing(both.originals.size, both.returned.size)
  var holds = match_by_key(key, evidence, edit pairing)

  // Any row that's left may be an unmatched row whose key was edited. Taking that for a new row
  // would lose the digits that its original has.
  unmatched = pairing.undecided_rows()
  holds.append(hold_lookalikes(unmatched, key, evidence, pairing))
  holds.append(hold_partly_damaged(unmatched, key, evidence, pairing))
  settle_new_rows(holds, edit pairing)

  Matching { suggestions: suggest(holds, key, evidence), pairing, holds }
}

// Matches each row that its key settles, and holds the other rows whose key fits an original.
fn match_by_key(key: [Size], evidence: Evidence, edit pairing: Pairing) -> List<Hold> {
  proved require pairing.origins.size == evidence.both.returned.size
  proved require pairing.partners.size == evidence.both.originals.size
  proved require every origin in pairing.origins { origin is :undecided }
  claim pairing.origins.size == (old pairing).origins.size
  claim pairing.partners.size == (old pairing).partners.size
  claim every row, origin in pairing.origins { is_sound(evidence.both, key, row, origin) }
  claim every row in 0..pairing.origins.size {
    is_dealt_with(evidence.both, key, row, pairing, result)
  }

  both = evidence.both
  groups = grouping.group_by_key(key, evidence)
  claimants = grouping.count_claimants(groups, both.originals.size)
  var holds = List<Hold>()
  for done, group in groups {
    invariant every earlier in groups[..done] {
      every row in earlier.rows { is_dealt_with(both, key, row, pairing, holds) }
    }

    prove every row in group.rows {
      every at in 0..both.originals.size {
        if is_plainly(both, key, row, at) {
          group.rows == [row] and group.candidates == [at] and group.is_intact
        }
      }
    } by {
      grouping.plain_rows_stand_alone(both, key, group, row)
    }

    if group.candidates.is_empty() { continue }
    if group.sole_match(claimants) is some((row, original)) {
      proof grouping.sole_match_is_beyond_doubt(both, key, groups, claimants, done, row, original)
      if reason_to_hold(row, original, key, evidence) is some(reason) {
        holds.push(Hold { rows: [row], candidates: [original], reason })
      } else {
        pairing.settle(row, :original(original))
      }
    } else {
      holds.push(Hold { rows: group.rows, candidates: group.candidates, reason: :same_key })
    }
  }

  holds.map(hold => Hold {
    ..hold,
    candidates: hold.candidates.filter(original => pairing.is_free(original)),
  })
}

spec fn is_sound(both: Aligned, key: [Size], row: Int, origin: Origin) -> Bool {
  origin is :undecided
    or (origin is :original(at)
      and is_beyond_doubt(both, key, row, at)
      and is_borne_out(both, key, row, at)
      and not looks_like_another(both, key, row, at))
}

spec fn is_dealt_with(
  both: Aligned,
  key: [Size],
  row: Size,
  pairing: Pairing,
  holds: [Hold],
) -> Bool {
  row < pairing.origins.size and every at, partner in pairing.partners {
    (if must_match(both, key, row, at) { pairing.origins[row] == :original(at) })
      and if pairing.origins[row] is :undecided and could_be(both, key, row, at) {
        any hold in holds {
          hold.rows.has(row) and (partner is not none or hold.candidates.has(at))
        }
      }
  }
}

type KeyState = intact | disguised | vague

// A key is vague if it's empty or has lost detail, so that a new row's key could look the same.
fn key_state(original: [Text], returned: [Text]) -> KeyState {
  claim (result is :intact) == (returned == original and not returned.all(cell => cell.is_empty()))
  claim if result is :disguised {
    not returned.all(cell => cell.is_empty())
      and every at, cell in returned { at < original.size and not loses_detail(original[at], cell) }
  }

  if returned.all(cell => cell.is_empty()) { return :vague }
  if returned == original { return :intact }

  for at, cell in returned {
    if finds_lost_detail(original[at], cell) { return :vague }
  }

  :disguised
}

// Whether a match would give the row lost detail, with only its key to vouch for that.
fn rests_on_key(row: Size, original: Size, key: [Size], evidence: Evidence) -> Bool {
  claim if looks_like_another(evidence.both, key, row, original) { result }
  claim if result and count_possible_differences(evidence.both, row, original) >= 2 {
    may_look_like_another(evidence.both, key, row, original)
  }

  both = evidence.both
  for column in 0..both.columns.size {
    invariant every done in 0..column {
      key.has(done) or not is_firm_clue(both, row, done, original)
    }

    if not key.has(column) and evidence.finds_firm_clue(row, column, original, key) { return false }
  }

  for column in 0..both.columns.size {
    if evidence.finds_lost_detail_in(row, column, original) { return true }
  }

  false
}

// An editor may have removed a row and added another whose key looks the same, or is the same. A
// match would give the new row the old one's digits, so the less a key says, the more has to agree.
fn reason_to_hold(row: Size, original: Size, key: [Size], evidence: Evidence) -> Reason? {
  claim if result is none {
    is_borne_out(evidence.both, key, row, original)
      and not looks_like_another(evidence.both, key, row, original)
  }

  claim if must_match(evidence.both, key, row, original) { result is none }

  both = evidence.both
  differences = evidence.likeness(row, original, key).differences
  state =
    key_state(key_of(both.originals[original].cells, key), key_of(both.returned[row].cells, key))
  if differences >= 2 and rests_on_key(row, original, key, evidence) {
    return if state is :intact { :key_reused } else { :unconfirmed }
  }

  is_confirmed = match state {
    :intact => true
    :disguised => differences <= 1 or evidence.count_firm_clues(row, original, key) > 0
    :vague => differences == 0 or evidence.count_firm_clues(row, original, key) > differences
  }

  if is_confirmed { none } else { :unconfirmed }
}

// Holds each row whose other cells point to an unmatched original row. If its key fits that row
// too, it has been dealt with.
fn hold_lookalikes(rows: [Size], key: [Size], evidence: Evidence, pairing: Pairing) -> List<Hold> {
  var holds = List<Hold>()
  for row in rows {
    original = evidence.lookalike(row, key) else continue
    if not pairing.is_free(original) or evidence.key_fits(row, key, original) { continue }
    likeness = evidence.likeness(row, original, key)
    if likeness.clues > likeness.differences {
      holds.push(Hold { rows: [row], candidates: [original], reason: :key_changed })
    }
  }

  holds
}

// One cell of a longer key may be damaged, and another edited.
fn hold_partly_damaged(
  rows: [Size],
  key: [Size],
  evidence: Evidence,
  pairing: Pairing,
) -> List<Hold> {
  proved require pairing.partners.size == evidence.both.originals.size
  claim every row in rows {
    every at, partner in pairing.partners {
      if partner is none and could_be_in_part(evidence.both, key, row, at) {
        is_candidate(result, row, at)
      }
    }
  }

  if key.size <= 1 { return [] }
  var holds = List<Hold>()
  for place, column in key {
    invariant every done in key[..place] {
      holds_damaged(holds, rows, done, evidence.both, pairing)
    }

    holds.append(hold_damaged(rows, column, evidence, pairing))
  }

  holds
}

spec fn holds_damaged(
  holds: [Hold],
  rows: [Size],
  column: Int,
  both: Aligned,
  pairing: Pairing,
) -> Bool {
  every row in rows {
    every at, partner in pairing.partners {
      if partner is none and is_damaged_from(both, row, column, at) { is_candidate(holds, row, at) }
    }
  }
}

// Holds each row whose cell in `column` could be an unmatched original row's, damaged.
fn hold_damaged(rows: [Size], column: Size, evidence: Evidence, pairing: Pairing) -> List<Hold> {
  proved require pairing.partners.size == evidence.both.originals.size
  claim holds_damaged(result, rows, column, evidence.both, pairing)

  both = evidence.both
  var holds = List<Hold>()
  by_cell = rows.group_by(row => both.returned[row].cells[column])
  prove every cell, alike in by_cell {
    every row in alike { cell_text(both.returned, row, column) == cell }
  }

  prove every row in rows {
    any _, alike in by_cell { alike.has(row) }
  }

  for cell, alike in by_cell {
    invariant every done, earlier in by_cell {
      _rest.has(done) or holds_damaged(holds, earlier, column, both, pairing)
    }

    candidates = evidence.sources(alike[0], column)
      .filter(at => pairing.is_free(at) and both.originals[at].cells[column] != cell)
    if not candidates.is_empty() {
      holds.push(Hold { rows: alike, candidates, reason: :key_changed })
    }
  }

  holds
}

// A row that's neither matched nor held is new.
fn settle_new_rows(holds: [Hold], edit pairing: Pairing) {
  claim pairing.partners == (old pairing).partners
    and pairing.origins.size == (old pairing).origins.size
  claim every row, origin in (old pairing).origins {
    pairing.origins[row]
      == if origin is :undecided and not is_held(holds, row) { :new } else { origin }
  }

  var held = Set<Size>()
  for done, hold in holds {
    invariant every row: Size { held.has(row) == is_held(holds[..done], row) }

    held.extend(hold.rows)
  }

  for row in 0..pairing.origins.size {
    invariant every each, origin in (old pairing).origins {
      pairing.origins[each]
        == if each < row and origin is :undecided and not held.has(each) { :new } else { origin }
    }

    if pairing.origins[row] is :undecided and not held.has(row) { pairing.settle(row, :new) }
  }
}

// No original row is suggested twice, so a person can accept every suggestion.
fn suggest(holds: [Hold], key: [Size], evidence: Evidence) -> Map<Size, Size> {
  var suggestions = Map<Size, Size>(), uses = Map<Size, Int>()
  for hold in holds {
    candidates = Set.of(hold.candidates)
    for row in hold.rows {
      original = evidence.lookalike(row, key) else continue
      if suggestions.has(row) or not candidates.has(original) { continue }
      likeness = evidence.likeness(row, original, key)
      if likeness.clues < likeness.differences { continue }
      suggestions[row] = original
      uses.increment(original)
    }
  }

  suggestions.retain((_, original) => uses[original] == 1)
  suggestions
}
