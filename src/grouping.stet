// Groups the returned rows by key, and finds the original rows that each key could have been.
import ./columns { Aligned }
import ./evidence { Evidence, is_ascending }
import ./key { key_of }
import ./row_rules {
  could_be, has_intact_key, has_key_of, is_back, is_beyond_doubt, is_plainly, key_fits, key_may_fit,
}
import ./sheet { Row, cell_text }

// Returned rows that share a key. It's `is_intact` if an original row has that very key.
pub data Group { rows: List<Size>, candidates: List<Size>, is_intact: Bool }

spec fn share_a_key(both: Aligned, key: [Size], row: Int, other: Int) -> Bool {
  every column in key {
    cell_text(both.returned, row, column) == cell_text(both.returned, other, column)
  }
}

spec fn is_group_of(group: Group, both: Aligned, key: [Size], row: Int) -> Bool {
  opaque
  is_ascending(group.rows)
    and is_ascending(group.candidates)
    and group.is_intact == has_intact_key(both, key, row)
    and (every other in group.rows {
      other < both.returned.size and share_a_key(both, key, row, other)
    })
    and (every other in 0..both.returned.size {
      if share_a_key(both, key, row, other) { group.rows.has(other) }
    })
    and (every at in group.candidates {
      at < both.originals.size and key_may_fit(both, key, row, at)
    })
    and every at in 0..both.originals.size {
      if could_be(both, key, row, at) { group.candidates.has(at) }
    }
}

spec fn are_groups(groups: [Group], both: Aligned, key: [Size]) -> Bool {
  (every group in groups {
    every row in group.rows { is_group_of(group, both, key, row) }
  })
    and every row in 0..both.returned.size {
      any group in groups { group.rows.has(row) }
    }
}

pub fn group_by_key(key: [Size], evidence: Evidence) -> List<Group> {
  claim are_groups(result, evidence.both, key)

  both = evidence.both
  rows_by_key = index_keys(both, key)
  var groups = List<Group>()
  for _, rows in rows_by_key { groups.push(group_of(rows, key, evidence, rows_by_key)) }
  groups
}

spec fn is_key_of(cells: [Text], rows: [Row], at: Int, key: [Size]) -> Bool {
  cells.size == key.size
    and every place, column in key { cells[place] == cell_text(rows, at, column) }
}

spec fn is_key_index(
  rows_by_key: Map<List<Text>, List<Size>>,
  both: Aligned,
  key: [Size],
  count: Int,
) -> Bool {
  (every cells, rows in rows_by_key {
    rows.size > 0
      and is_ascending(rows)
      and (every row in rows { row < count and is_key_of(cells, both.returned, row, key) })
      and every row in 0..count {
        if is_key_of(cells, both.returned, row, key) { rows.has(row) }
      }
  })
    and every row in 0..count {
      any _, rows in rows_by_key { rows.has(row) }
    }
}

fn index_keys(both: Aligned, key: [Size]) -> Map<List<Text>, List<Size>> {
  claim is_key_index(result, both, key, both.returned.size)

  var rows_by_key = Map<List<Text>, List<Size>>()
  for at, row in both.returned {
    invariant is_key_index(rows_by_key, both, key, at)

    rows_by_key.get_or_insert(key_of(row.cells, key), []).push(at)
  }

  rows_by_key
}

fn is_sent_key(both: Aligned, key: [Size], at: Size, cells: [Text]) -> Bool {
  claim result == is_key_of(cells, both.originals, at, key)

  key_of(both.originals[at].cells, key) == cells
}

fn came_back(
  both: Aligned,
  key: [Size],
  at: Size,
  rows_by_key: Map<List<Text>, List<Size>>,
) -> Bool {
  claim if result and is_key_index(rows_by_key, both, key, both.returned.size) {
    is_back(both, key, at)
  }

  rows_by_key.has(key_of(both.originals[at].cells, key))
}

proof fn same_key_same_group(group: Group, both: Aligned, key: [Size], row: Size, other: Size) {
  require is_group_of(group, both, key, row), share_a_key(both, key, row, other)
  claim is_group_of(group, both, key, other)
}

fn group_of(
  rows: [Size],
  key: [Size],
  evidence: Evidence,
  rows_by_key: Map<List<Text>, List<Size>>,
) -> Group {
  proved require is_key_index(rows_by_key, evidence.both, key, evidence.both.returned.size)
  proved require any _, each in rows_by_key { each == rows }
  claim result.rows == rows
  claim every row in rows { is_group_of(result, evidence.both, key, row) }

  both = evidence.both
  cells = key_of(both.returned[rows[0]].cells, key)
  var candidates = evidence.candidates(rows[0], key)
  prove every at in 0..both.originals.size {
    if has_key_of(both, key, rows[0], at) { key_fits(both, key, rows[0], at) }
  }

  is_intact = candidates.any(at => is_sent_key(both, key, at, cells))

  // If both 7 and 007 came back, then 007 didn't turn into 7.
  if is_intact {
    candidates.retain(
      at => is_sent_key(both, key, at, cells) or not came_back(both, key, at, rows_by_key)
    )
  }

  spec group = Group { rows, candidates, is_intact }
  prove is_intact == has_intact_key(both, key, rows[0])
  prove every at in 0..both.originals.size {
    if could_be(both, key, rows[0], at) { candidates.has(at) }
  }

  prove is_group_of(group, both, key, rows[0])
  prove every row in rows { is_group_of(group, both, key, row) } by {
    same_key_same_group(group, both, key, rows[0], row)
  }

  Group { rows, candidates, is_intact }
}

spec fn are_claimants(claimants: [Int], groups: [Group]) -> Bool {
  every at, count in claimants { count >= groups.count(group => group.candidates.has(at)) }
}

// Counts the groups in which each original row is a candidate.
pub fn count_claimants(groups: [Group], original_count: Size) -> List<Int> {
  claim result.size == original_count and are_claimants(result, groups)

  var claimants = List.filled(original_count, 0)
  for group in groups {
    spec before = claimants
    for place, original in group.candidates {
      invariant every at, count in claimants {
        count >= before[at] + Int(group.candidates[..place].has(at))
      }

      claimants[original] += 1
    }
  }

  claimants
}

pub proof fn plain_rows_stand_alone(both: Aligned, key: [Size], group: Group, row: Size) {
  require is_group_of(group, both, key, row), group.rows.has(row)
  claim every at in 0..both.originals.size {
    if is_plainly(both, key, row, at) {
      group.rows == [row] and group.candidates == [at] and group.is_intact
    }
  } by {
    prove group.rows.size < 2 or group.rows[0] < group.rows[1]
    prove group.candidates.size < 2 or group.candidates[0] < group.candidates[1]
  }
}

pub proof fn sole_match_is_beyond_doubt(
  both: Aligned,
  key: [Size],
  groups: [Group],
  claimants: [Int],
  place: Size,
  row: Size,
  at: Size,
) {
  require are_groups(groups, both, key),
    are_claimants(claimants, groups),
    claimants.size == both.originals.size
  require place < groups.size and groups[place].rows == [row] and groups[place].candidates == [at]
  require groups[place].is_intact or (at < claimants.size and claimants[at] == 1)
  claim is_beyond_doubt(both, key, row, at)
}

// Returns the returned row and the original row, if neither has a rival. A key that came back
// intact wins over a damaged one.
pub fn Group.sole_match(self, claimants: [Int]) -> (Size, Size)? {
  [row] = @rows else return none
  [original] = @candidates else return none
  if @is_intact or claimants[original] == 1 { (row, original) } else { none }
}
