// Finds each of the original's columns in the returned copy.
import ./conversions { Catalog }
import ./sheet { Sheet }

// For each of the original's columns, where it is in the returned copy, if that's known.
pub type Places = List<Size?>

// Finds the columns whose names came back, whether intact or damaged.
pub fn find_by_name(original: Sheet, returned: Sheet) -> Places {
  names = original.header.cells
  returned_names = returned.header.cells
  var places = Places.filled(names.size, none)
  returned_by_name = all_columns(returned).group_by(at => returned_names[at])
  for name, sent in all_columns(original).group_by(at => names[at]) {
    back = returned_by_name.get(name) else continue

    // Columns that share a name are taken in order, but adding or removing one shifts the others.
    if back.size != sent.size {
      pair_by_contents(original, sent, returned, back, all_forms, edit places)
    }

    free = not_taken(back, places)
    for turn, at in sent.filter(each => places[each] is none) { places[at] = free.get(turn) }
  }

  catalog = Catalog(returned_names)
  var unknown = not_taken(all_columns(returned), places)
  for at, name in names {
    if places[at] is not none { continue }

    // A byte-order mark that's misread becomes part of the first name, and then so do its quotes.
    spellings: List<Text> = [name, "\u{feff}{name}", "\u{feff}\"{name}\""]
    forms = spellings.flat_map(spelling => catalog.forms(spelling))
    found = unknown.find_where(place => forms.has(returned_names[place])) else continue
    places[at] = unknown.remove(found)
  }

  places
}

// Adds the columns that have a new name. Each search only gets what the surer ones have left.
pub fn with_renamed(original: Sheet, returned: Sheet, named: Places) -> Places {
  var places = named
  pair_anywhere(original, returned, edit places)
  for gap in shared_gaps(returned, named, places) {
    pair_by_contents(original, gap.sent, returned, gap.back, all_forms, edit places)
    pair_by_position(original, returned, gap, edit places)
  }

  places
}

// Any column of GLNs can come back as 7.601E+12, so such values say nothing without the place.
fn pair_anywhere(original: Sheet, returned: Sheet, edit places: Places) {
  missing = all_columns(original).filter(at => places[at] is none)
  unknown = not_taken(all_columns(returned), places)
  pair_by_contents(original, missing, returned, unknown, detailed_forms, edit places)
}

// The unpaired columns that were `sent`, and that came `back`, in the same place.
data Gap { sent: List<Size>, back: List<Size> }

// A place is told by the column before it that kept its name, since others may come and go.
fn shared_gaps(returned: Sheet, named: Places, places: Places) -> List<Gap> {
  (kept, taken) = (taken_places(named), taken_places(places))
  returned_gaps = gaps(all_columns(returned).map(at => if kept.has(at) { some(at) } else { none }))
  gaps(named).filter_map((before, gap) => Gap {
    back: (try returned_gaps.get(before)).filter(at => not taken.has(at)),
    sent: gap.filter(at => places[at] is none),
  })
}

// Pairs what's left of the gap, where two columns have the same position.
fn pair_by_position(original: Sheet, returned: Sheet, gap: Gap, edit places: Places) {
  left = Set.of(not_taken(gap.back, gap.sent.map(at => places[at])))
  for at in gap.sent {
    if not left.has(at) or original.is_padding(at) or returned.is_padding(at) { continue }
    if places[at] is none { places[at] = at }
  }
}

// Groups the columns that have no place by the nearest place before them.
fn gaps(places: Places) -> Map<Size?, List<Size>> {
  var found = Map<Size?, List<Size>>(), before: Size? = none
  for at, place in places {
    if place is none { found.get_or_insert(before, []).push(at) } else { before = place }
  }

  found
}

// Pairs one of the `sent` columns with one that came `back`, if more than half of that one's values
// are among its forms, and neither has another such partner.
fn pair_by_contents(
  original: Sheet,
  sent: [Size],
  returned: Sheet,
  back: [Size],
  forms_of: fn(Catalog, [Text]) -> Set<Text>,
  edit places: Places,
) {
  contents =
    back.map(place => (place, values(returned, place))).filter(((_, cells)) => not cells.is_empty())
  if contents.is_empty() { return }

  catalog = Catalog(contents.flat_map(((_, cells)) => cells))
  var pairs = List<(Size, Size)>(), claimants = Map<Size, Int>()
  for at in sent {
    forms = forms_of(catalog, values(original, at))
    var fitting = List<Size>()
    for (place, cells) in contents {
      if cells.count(cell => forms.has(cell)) > cells.size / 2 { fitting.push(place) }
    }

    for place in fitting { claimants.increment(place) }
    if fitting is [only] { pairs.push((at, only)) }
  }

  for (at, place) in pairs {
    if claimants[place] == 1 { places[at] = place }
  }
}

// The texts that the cells can come back as.
fn all_forms(catalog: Catalog, cells: [Text]) -> Set<Text> {
  var forms = Set<Text>()
  for cell in cells { forms.extend(catalog.forms(cell)) }
  forms
}

// The same, without any text that one of the cells can become by losing detail. That goes even for
// a 7.601E+12 that an earlier trip left among the original's GLNs.
fn detailed_forms(catalog: Catalog, cells: [Text]) -> Set<Text> {
  var forms = Set.of(cells), vague = Set<Text>()
  for cell in cells {
    for outcome in catalog.outcomes(cell) {
      if outcome.conversion.damage().loses_detail {
        vague.add(outcome.text)
      } else {
        forms.add(outcome.text)
      }
    }
  }

  forms.difference(vague)
}

// The different texts in a column, apart from the empty one.
fn values(file: Sheet, column: Size) -> List<Text> {
  Set.of(file.rows.map(row => row.cells[column])).keys().filter(cell => not cell.is_empty())
}

fn all_columns(file: Sheet) -> List<Size> { List.filled_by(file.header.cells.size, at => at) }

fn taken_places(places: Places) -> Set<Size> { Set.of(places.filter_map(place => place)) }

fn not_taken(columns: [Size], places: Places) -> List<Size> {
  taken = taken_places(places)
  columns.filter(at => not taken.has(at))
}
