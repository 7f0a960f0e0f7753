// Records which original row each returned row is. Rows are counted from 0, in each file's order.

pub type Origin = undecided | original(Size) | new | dropped

pub type Pairing { pub readonly origins: List<Origin>, pub readonly partners: List<Size?> }
  claim every row, origin in @origins {
    if origin is :original(at) { at < @partners.size and @partners[at] == row }
  }
  claim every at, partner in @partners {
    if partner is some(row) { row < @origins.size and @origins[row] == :original(at) }
  }

  // No two returned rows are taken for the same original row.
  claim every row, origin in @origins {
    every other, other_origin in @origins {
      if origin is :original(_) and other != row { other_origin != origin }
    }
  }

pub fn Pairing.new(original_count: Size, returned_count: Size) -> Pairing {
  Pairing {
    origins: List.filled(returned_count, Origin.undecided),
    partners: List<Size?>.filled(original_count, none),
  }
}

pub fn Pairing.is_free(self, original: Size) -> Bool { @partners[original] is none }

pub fn Pairing.undecided_rows(self) -> List<Size> {
  claim every row in result { row < @origins.size and @origins[row] is :undecided }
  claim every row, origin in @origins {
    if origin is :undecided { result.has(row) }
  }

  var rows = List<Size>()
  for row, origin in @origins {
    if origin is :undecided { rows.push(row) }
  }

  rows
}

pub fn Pairing.settle(edit self, row: Size, origin: Origin) {
  require row < @origins.size and @origins[row] is :undecided
  require if origin is :original(at) { at < @partners.size and @is_free(at) }
  claim @origins == (old @origins).with_item_at(row, origin)
  claim @partners
    == if origin is :original(at) { (old @partners).with_item_at(at, row) } else { old @partners }

  @origins[row] = origin
  if origin is :original(at) { @partners[at] = row }
}
