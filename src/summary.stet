// What the command prints: which conversions took place, and what's left for a person.
import printf
import ./conversions { Damage }
import ./inference { Verdict }
import ./repair_list { Line }
import ./reports { Comparison }

pub fn lines(comparison: Comparison, to_repair: [Line], was_given_repairs: Bool) -> List<Text> {
  fates = comparison.restored.fates
  key_names = comparison.key.map(column => comparison.both.columns[column].name).join(" and ")
  matched = fates.count(fate => fate is :merged(_, _))
  removed = fates.count(fate => fate is :removed)
  added = comparison.restored.added.size
  held = comparison.held_count()
  var all: List<Text> = [
    "Rows, by {key_names}: {matched} matched, {added} added, {removed} removed, {held} held",
  ]

  if not comparison.both.edits.is_empty() {
    all.push("Columns added, removed or renamed: {comparison.both.edits.size}")
  }

  edited = count_cells(comparison, verdict => verdict is :edited)
  restored = count_cells(comparison, verdict => verdict is :damaged(_))
  all.push("Cells: {edited} edited, {restored} restored")
  for column in 0..comparison.both.columns.size { all.append(damage_lines(comparison, column)) }
  all.append(rename_lines(comparison))

  if was_given_repairs {
    kept = comparison.repairs.count((_, repair) => repair.text is none)
    all.push("Repairs: {comparison.repairs.size - kept} made, {kept} kept")
  }

  warned = comparison.warning_count()
  if warned > 0 {
    all.push("Check {warned.with_noun("edit", "edits")} with a warning in edits.csv.")
  }

  open = to_repair.count(line => line.repair is none)
  if open > 0 {
    suggested = to_repair.count(line => line.repair is none and line.suggestion is not none)
    all.push(
      "Open in repairs.csv: {open.with_noun("cell", "cells")}, "
        + "{suggested.with_commas()} with a suggestion. "
        + "Fill in its repair column and run again with --repairs."
    )
  }

  if held > 0 {
    all.push("The held rows are in held.csv, and their originals are unchanged in restored.csv.")
    all.push("Fill in its decision column and run again with --decisions, or choose another --key.")
  }

  all.map(line => printf.replace_control_chars(line))
}

fn count_cells(comparison: Comparison, counts: fn(Verdict) -> Bool) -> Int {
  comparison.restored.fates.sum(fate => match fate {
    :merged(_, cells) => cells.count(cell => counts(cell.verdict))
    :held | :removed => 0
  })
}

data Tally { count: Int, example: Text }

fn damage_lines(comparison: Comparison, column: Size) -> List<Text> {
  var tallies = Map<Damage, Tally>()
  for fate in comparison.restored.fates {
    :merged(row, cells) = fate else continue
    :damaged(conversion) = cells[column].verdict else continue
    edit tally = tallies.get_or_insert_by(conversion.damage(), () => Tally {
      count: 0,
      example: "{cells[column].text} -> {comparison.both.returned[row].cells[column]}",
    })

    tally.count += 1
  }

  name = comparison.both.columns[column].name
  tallies.map(
    (
      damage,
      tally,
    ) => "  {name}: {damage.description} in {tally.count.with_noun("cell", "cells")} ({tally.example})"
  )
}

// A column that took another's place looks like a rename, and would get that one's lost detail.
fn rename_lines(comparison: Comparison) -> List<Text> {
  var all = List<Text>()
  for at, column in comparison.both.columns {
    old_name = column.renamed_from else continue
    got_detail_back = comparison.restored.fates.any(
      fate => fate is :merged(_, cells)
        and cells[at].verdict is :damaged(conversion)
        and conversion.damage().loses_detail
    )
    if got_detail_back {
      all.push("Check that {column.name} is {old_name} renamed: it got lost detail back.")
    }
  }

  all
}
