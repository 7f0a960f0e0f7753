// The rules about rows, as the claims on matching state them. `row` is a returned row, and `at` is
// an original one. The code is in evidence.stet, grouping.stet and matching.stet.
//
// Many rules come as twins. The program is proved to find every known conversion, and to find only
// values of Conversion. But that type also has unlisted values, such as one that adds the year
// 1950, and it's only tested that the program finds none of those. So:
// - The strict twin has the plain name, as `fits` has. It's true only where the unlisted values
//   make no difference to that.
// - The loose twin has "may" or "possible" in its name, as `may_fit` has. It's also true where the
//   answer depends on them.
//
// What the code finds lies between the two. So the claims on `finds_lost_detail`, for example, say
// that it's true if `loses_detail` is, and only if `may_lose_detail` is. Under a `not` the twins
// change places, so `differs` is built on `cell_may_fit`. A rule that has no twin is built on
// whichever its claim needs.
import ./columns { Aligned }
import ./conversions { Conversion, explains, fits, may_fit }
import ./sheet { cell_text }

// Rules about one cell.

// Whether a cell of the returned `row` fits the original row `at`.
pub spec fn cell_fits(both: Aligned, row: Int, column: Int, at: Int) -> Bool {
  fits(cell_text(both.originals, at, column), cell_text(both.returned, row, column))
}

pub spec fn cell_may_fit(both: Aligned, row: Int, column: Int, at: Int) -> Bool {
  may_fit(cell_text(both.originals, at, column), cell_text(both.returned, row, column))
}

// A column that was added has nothing to differ from.
pub spec fn differs(both: Aligned, row: Int, column: Int, at: Int) -> Bool {
  opaque
  0 <= column < both.columns.size
    and both.columns[column].in_original is not none
    and not cell_may_fit(both, row, column, at)
}

pub spec fn may_differ(both: Aligned, row: Int, column: Int, at: Int) -> Bool {
  opaque
  0 <= column < both.columns.size
    and both.columns[column].in_original is not none
    and not cell_fits(both, row, column, at)
}

pub spec fn count_differences(both: Aligned, row: Int, at: Int) -> Int {
  range_list(0, both.columns.size).count(column => differs(both, row, column, at))
}

pub spec fn count_possible_differences(both: Aligned, row: Int, at: Int) -> Int {
  range_list(0, both.columns.size).count(column => may_differ(both, row, column, at))
}

// The cell is a clue: it fits this original row and no other.
pub spec fn fits_alone(both: Aligned, row: Int, column: Int, at: Int) -> Bool {
  opaque
  not cell_text(both.returned, row, column).is_empty()
    and 0 <= at < both.originals.size
    and cell_fits(both, row, column, at)
    and every other in 0..both.originals.size {
      other == at or not cell_may_fit(both, row, column, other)
    }
}

pub spec fn may_fit_alone(both: Aligned, row: Int, column: Int, at: Int) -> Bool {
  opaque
  not cell_text(both.returned, row, column).is_empty()
    and cell_may_fit(both, row, column, at)
    and every other in 0..both.originals.size {
      other == at or not cell_fits(both, row, column, other)
    }
}

// Cells that mean different things could have come back as this text, as 7.601E+12 can.
pub spec fn loses_detail(original: Str, returned: Str) -> Bool {
  opaque
  any conversion: Conversion {
    explains(conversion, original, returned) and conversion.damage().loses_detail
  }
}

pub spec fn may_lose_detail(original: Str, returned: Str) -> Bool {
  opaque
  returned != original and any conversion: Conversion {
    conversion.apply(original) == returned and conversion.damage().loses_detail
  }
}

// A clue is firm unless it has lost detail, in which case it could be a new row's too.
pub spec fn is_firm_clue(both: Aligned, row: Int, column: Int, at: Int) -> Bool {
  opaque
  fits_alone(both, row, column, at)
    and not may_lose_detail(
      cell_text(both.originals, at, column),
      cell_text(both.returned, row, column),
    )
}

pub spec fn may_be_firm_clue(both: Aligned, row: Int, column: Int, at: Int) -> Bool {
  opaque
  may_fit_alone(both, row, column, at)
    and not loses_detail(
      cell_text(both.originals, at, column),
      cell_text(both.returned, row, column),
    )
}

pub spec fn count_possible_firm_clues(both: Aligned, row: Int, at: Int) -> Int {
  range_list(0, both.columns.size).count(column => may_be_firm_clue(both, row, column, at))
}

// Rules about keys and whole rows.

// Whether the returned `row` has the very key of the original row `at`.
pub spec fn has_key_of(both: Aligned, key: [Size], row: Int, at: Int) -> Bool {
  every column in key {
    cell_text(both.returned, row, column) == cell_text(both.originals, at, column)
  }
}

pub spec fn key_fits(both: Aligned, key: [Size], row: Int, at: Int) -> Bool {
  every column in key { cell_fits(both, row, column, at) }
}

pub spec fn key_may_fit(both: Aligned, key: [Size], row: Int, at: Int) -> Bool {
  every column in key { cell_may_fit(both, row, column, at) }
}

pub spec fn has_intact_key(both: Aligned, key: [Size], row: Int) -> Bool {
  any at in 0..both.originals.size { has_key_of(both, key, row, at) }
}

pub spec fn is_back(both: Aligned, key: [Size], at: Int) -> Bool {
  any row in 0..both.returned.size { has_key_of(both, key, row, at) }
}

// The keys don't rule out that `row` is `at`. If both 7 and 007 came back, then 007 isn't 7.
pub spec fn could_be(both: Aligned, key: [Size], row: Int, at: Int) -> Bool {
  opaque
  has_key_of(both, key, row, at)
    or (key_fits(both, key, row, at)
      and not (has_intact_key(both, key, row) and is_back(both, key, at)))
}

// A cell of a longer key may have been damaged while another was edited.
pub spec fn could_be_in_part(both: Aligned, key: [Size], row: Int, at: Int) -> Bool {
  opaque
  key.size > 1 and any column in key { is_damaged_from(both, row, column, at) }
}

pub spec fn is_damaged_from(both: Aligned, row: Int, column: Int, at: Int) -> Bool {
  cell_fits(both, row, column, at)
    and cell_text(both.returned, row, column) != cell_text(both.originals, at, column)
}

// The row could be no other original, and no other row could be this one, unless its key is
// damaged and this row's is intact.
pub spec fn is_beyond_doubt(both: Aligned, key: [Size], row: Int, at: Int) -> Bool {
  opaque
  key_may_fit(both, key, row, at)
    and (every other in 0..both.originals.size {
      other == at or not could_be(both, key, row, other)
    })
    and every other in 0..both.returned.size {
      if other != row and could_be(both, key, other, at) {
        has_key_of(both, key, row, at) and not has_key_of(both, key, other, at)
      }
    }
}

spec fn has_empty_key(both: Aligned, key: [Size], row: Int) -> Bool {
  every column in key { cell_text(both.returned, row, column).is_empty() }
}

spec fn has_vague_key(both: Aligned, key: [Size], row: Int, at: Int) -> Bool {
  has_empty_key(both, key, row) or any column in key {
    loses_detail(cell_text(both.originals, at, column), cell_text(both.returned, row, column))
  }
}

// The less a key says, the more the other cells have to agree, or a new row could get old digits.
pub spec fn is_borne_out(both: Aligned, key: [Size], row: Int, at: Int) -> Bool {
  opaque
  differences = count_differences(both, row, at)
  firm_clues = count_possible_firm_clues(both, row, at)
  if has_vague_key(both, key, row, at) {
    differences == 0 or firm_clues > differences
  } else {
    has_key_of(both, key, row, at) or differences <= 1 or firm_clues > 0
  }
}

// The row would get lost detail back from `at`, but has little in common with it apart from a key,
// which can be used again.
pub spec fn looks_like_another(both: Aligned, key: [Size], row: Int, at: Int) -> Bool {
  opaque
  (any column in 0..both.columns.size {
    loses_detail(cell_text(both.originals, at, column), cell_text(both.returned, row, column))
  })
    and count_differences(both, row, at) >= 2
    and every column in 0..both.columns.size {
      key.has(column) or not may_be_firm_clue(both, row, column, at)
    }
}

pub spec fn may_look_like_another(both: Aligned, key: [Size], row: Int, at: Int) -> Bool {
  opaque
  (any column in 0..both.columns.size {
    may_lose_detail(cell_text(both.originals, at, column), cell_text(both.returned, row, column))
  })
    and count_possible_differences(both, row, at) >= 2
    and every column in 0..both.columns.size {
      key.has(column) or not is_firm_clue(both, row, column, at)
    }
}

// The key came back intact, and nothing else in either file can be mistaken for it.
pub spec fn is_plainly(both: Aligned, key: [Size], row: Int, at: Int) -> Bool {
  opaque
  has_key_of(both, key, row, at)
    and not has_empty_key(both, key, row)
    and (every other in 0..both.originals.size {
      other == at or not key_may_fit(both, key, row, other)
    })
    and every other in 0..both.returned.size {
      other == row or not has_key_of(both, key, other, at)
    }
}

pub spec fn must_match(both: Aligned, key: [Size], row: Int, at: Int) -> Bool {
  is_plainly(both, key, row, at) and not may_look_like_another(both, key, row, at)
}
