// The list of held rows, which a person fills in and passes back as their decisions.
import ./columns { Aligned }
import ./comparison { Comparison }
import ./lists
import ./matching { Hold }
import ./pairing { Origin, Pairing }
import ./passed_back { inputs_column, mistake_in }
import ./sheet { Row, Sheet, cell_in, find_row }

const row_column = "returned_row"
const decision_column = "decision"
const max_candidates_shown = 5

// Rows that have been decided are listed too, so that each run's list can be passed to the next.
pub fn list(comparison: Comparison, inputs: Str) -> Text {
  both = comparison.both
  var holds_by_row = Map<Size, List<read Hold>>()
  for hold in comparison.matching.holds {
    for row in hold.rows { holds_by_row.get_or_insert(row, []).push(hold) }
  }

  var writer = lists.start(comparison.separator, [
    (row_column, :general),
    (decision_column, :general),
    ("suggestion", :general),
    ("returned", :codes),
    ("likeliest_original", :codes),
    ("candidates", :general),
    ("reason", :general),
    (inputs_column, :general),
  ])
  for row in holds_by_row.keys().sorted() {
    holds = holds_by_row[row]
    suggestion = comparison.matching.suggestions.get(row)
    likeliest = suggestion else sole_candidate(holds)
    writer.write_row([
      "{both.returned[row].number}",
      decision_text(both, comparison.matching.pairing.origins[row]),
      suggestion.map(at => "{both.originals[at].number}") else "",
      lists.row_text(both.returned[row].cells),
      likeliest.map(at => lists.row_text(both.originals[at].cells)) else "",
      candidates_text(comparison, holds),
      Text(holds[0].reason.description),
      Text(inputs),
    ])
  }

  writer.take_text()
}

// Takes a few from each hold, since to merge whole lists for every row would be quadratic.
fn first_candidates(holds: [read Hold]) -> List<Size> {
  var found = List<Size>()
  for hold in holds {
    for at in hold.candidates.first_items(max_candidates_shown + 1) { found.push_unique(at) }
  }

  found
}

// The one original row that the key fits, or else the only candidate of any kind.
fn sole_candidate(holds: [read Hold]) -> Size? {
  if holds[0].reason is not :key_changed and holds[0].candidates is [only] { return only }
  if first_candidates(holds) is [only] { only } else { none }
}

fn candidates_text(comparison: Comparison, holds: [read Hold]) -> Text {
  found = first_candidates(holds)
  var names = found.first_items(max_candidates_shown).map(at => {
    row = comparison.both.originals[at]
    "row {row.number} ({comparison.key_text(row.cells)})"
  })

  var count = found.size
  for hold in holds { count = max(count, hold.candidates.size) }
  if count > names.size {
    names.push("and {if holds.size > 1 { "at least " } else { "" }}{count - names.size} more")
  }

  names.join(", ")
}

fn decision_text(both: Aligned, origin: Origin) -> Text {
  match origin {
    :undecided => ""
    :original(at) => "{both.originals[at].number}"
    :new => "new"
    :dropped => "drop"
  }
}

spec fn is_number_of(text: Str, rows: [Row], at: Int) -> Bool {
  rows.get(at) is some(row) and text.to_int() == row.number
}

spec fn means(choice: Str, both: Aligned, origin: Origin) -> Bool {
  match origin {
    :undecided => false
    :original(at) => is_number_of(choice, both.originals, at)
    :new => choice.equals_no_case_ascii("new")
    :dropped => choice.equals_no_case_ascii("drop")
  }
}

// Whether this line of the decisions gives the returned `row` that `origin`.
spec fn says(decisions: Sheet, line: Row, both: Aligned, row: Int, origin: Origin) -> Bool {
  cell_in(decisions, line, row_column) is some(number)
    and is_number_of(number.trim(), both.returned, row)
    and cell_in(decisions, line, decision_column) is some(choice)
    and means(choice.trim(), both, origin)
}

spec fn is_blank(decisions: Sheet, line: Row) -> Bool {
  cell_in(decisions, line, decision_column) is some(choice) and choice.trim().is_empty()
}

// Settles each held row whose decision is filled in. A person may name any unmatched original row,
// even one that wasn't offered.
pub fn decide(decisions: Sheet, both: Aligned, inputs: Str, edit pairing: Pairing) {
  // A row that was matched, or found to be new, can't be overruled.
  claim pairing.origins.size == (old pairing).origins.size
  claim every row, origin in (old pairing).origins {
    origin is :undecided or pairing.origins[row] == origin
  }

  // A held row is only settled by a decision for these files, and just as that says.
  claim every row, origin in pairing.origins {
    origin == (old pairing).origins[row] or any line in decisions.rows {
      says(decisions, line, both, row, origin) and cell_in(decisions, line, inputs_column) == inputs
    }
  }

  // No decision is passed over in silence.
  claim if succeeds {
    every line in decisions.rows {
      is_blank(decisions, line) or any row, origin in pairing.origins {
        (old pairing).origins[row] is :undecided and says(decisions, line, both, row, origin)
      }
    }
  }

  (some(row_at), some(decision_at), some(inputs_at)) = (
    decisions.column(row_column),
    decisions.column(decision_column),
    decisions.column(inputs_column),
  ) else fail mistake_in(decisions.header, :no_decision_columns)
  for line in decisions.rows {
    choice = line.cells[decision_at].trim()
    if choice.is_empty() { continue }
    if line.cells[inputs_at] != inputs { fail mistake_in(line, :decided_for_others) }

    row = find_row(both.returned, line.cells[row_at].trim()) else fail mistake_in(line, :not_held)
    if pairing.origins[row] is not :undecided { fail mistake_in(line, :not_held) }
    origin = read_choice(both, choice) else fail mistake_in(line, :no_such_choice)
    if origin is :original(at) and not pairing.is_free(at) { fail mistake_in(line, :taken) }
    pairing.settle(row, origin)
  }
}

fn read_choice(both: Aligned, choice: Str) -> Origin? {
  if choice.equals_no_case_ascii("new") { return :new }
  if choice.equals_no_case_ascii("drop") { return :dropped }
  :original(try find_row(both.originals, choice))
}
