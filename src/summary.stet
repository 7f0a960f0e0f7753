// What the command prints: which conversions took place, what's left for a person, and what they
// should know about the files' code pages.
import printf
import ./comparison { Comparison }
import ./conversions { Damage }
import ./edit_list
import ./encoding { CodePage, Encoding }
import ./inference { Verdict }
import ./repair_list { Line }
import ./sheet { Sheet }

// How a file was read. This doesn't keep the Sheet, so that a large one can be freed early.
pub type Reading { file_name: Text, encoding: Encoding, rival_pages: List<CodePage> }

pub fn Reading.new(file_name: Str, file: Sheet) -> Reading {
  Reading { file_name, encoding: file.encoding, rival_pages: file.rival_pages }
}

// The files whose text can end up in restored.csv.
pub data Readings { original: Reading, returned: Reading, repairs: Reading? = none }

pub fn lines(
  readings: Readings,
  comparison: Comparison,
  to_repair: [Line],
  is_recoded: Bool,
) -> List<Text> {
  var all = result_lines(comparison, to_repair, readings.repairs is not none)
  all.append(doubt_lines(readings))
  all.append(guess_lines(readings, comparison))
  if is_recoded {
    page = readings.original.encoding.title()
    all.push("restored.csv is in UTF-8, since {page} can't hold the edits")
  }

  all
}

fn result_lines(comparison: Comparison, to_repair: [Line], was_given_repairs: Bool) -> List<Text> {
  fates = comparison.restored.fates
  key_names = comparison.key.map(column => comparison.both.columns[column].name).join(" and ")
  matched = fates.count(fate => fate is :merged(_, _))
  removed = fates.count(fate => fate is :removed)
  added = comparison.restored.added.size
  held = comparison.held_count()
  var all: List<Text> = [
    "Rows, by {key_names}: {matched} matched, {added} added, {removed} removed, {held} held",
  ]

  if not comparison.both.edits.is_empty() {
    all.push("Columns added, removed or renamed: {comparison.both.edits.size}")
  }

  edited = count_cells(comparison, verdict => verdict is :edited)
  restored = count_cells(comparison, verdict => verdict is :damaged(_))
  all.push("Cells: {edited} edited, {restored} restored")
  for column in 0..comparison.both.columns.size { all.append(damage_lines(comparison, column)) }
  all.append(rename_lines(comparison))

  if was_given_repairs {
    kept = comparison.repairs.count((_, repair) => repair.text is none)
    all.push("Repairs: {comparison.repairs.size - kept} made, {kept} kept")
  }

  warned = edit_list.warning_count(comparison)
  if warned > 0 {
    all.push("Check {warned.with_noun("edit", "edits")} with a warning in edits.csv.")
  }

  open = to_repair.count(line => line.repair is none)
  if open > 0 {
    suggested = to_repair.count(line => line.repair is none and line.suggestion is not none)
    all.push(
      "Open in repairs.csv: {open.with_noun("cell", "cells")}, "
        + "{suggested.with_commas()} with a suggestion. "
        + "Fill in its repair column and run again with --repairs."
    )
  }

  if held > 0 {
    all.push("The held rows are in held.csv, and their originals are unchanged in restored.csv.")
    all.push("Fill in its decision column and run again with --decisions, or choose another --key.")
  }

  all.map(line => printf.replace_control_chars(line))
}

fn count_cells(comparison: Comparison, counts: fn(Verdict) -> Bool) -> Int {
  comparison.restored.fates.sum(fate => match fate {
    :merged(_, cells) => cells.count(cell => counts(cell.verdict))
    :held | :removed => 0
  })
}

data Tally { count: Int, example: Text }

fn damage_lines(comparison: Comparison, column: Size) -> List<Text> {
  var tallies = Map<Damage, Tally>()
  for fate in comparison.restored.fates {
    :merged(row, cells) = fate else continue
    :damaged(conversion) = cells[column].verdict else continue
    edit tally = tallies.get_or_insert_by(conversion.damage(), () => Tally {
      count: 0,
      example: "{cells[column].text} -> {comparison.both.returned[row].cells[column]}",
    })

    tally.count += 1
  }

  name = comparison.both.columns[column].name
  tallies.map(
    (
      damage,
      tally,
    ) => "  {name}: {damage.description} in {tally.count.with_noun("cell", "cells")} ({tally.example})"
  )
}

// A column that took another's place looks like a rename, and would get that one's lost detail.
fn rename_lines(comparison: Comparison) -> List<Text> {
  var all = List<Text>()
  for at, column in comparison.both.columns {
    old_name = column.renamed_from else continue
    got_detail_back = comparison.restored.fates.any(
      fate => fate is :merged(_, cells)
        and cells[at].verdict is :damaged(conversion)
        and conversion.damage().loses_detail
    )
    if got_detail_back {
      all.push("Check that {column.name} is {old_name} renamed: it got lost detail back.")
    }
  }

  all
}

fn doubt_lines(readings: Readings) -> List<Text> {
  of_repairs = if readings.repairs is some(list) { doubt(list) } else { none }
  [doubt(readings.original), doubt(readings.returned), of_repairs].filter_map(line => line)
}

// Returns a line if the file could just as well be in another code page.
fn doubt(reading: Reading) -> Text? {
  if reading.rival_pages.is_empty() { return none }
  rivals = reading.rival_pages.map(page => page.title).join(" or ")
  "{reading.file_name} was read as {reading.encoding.title()}, but could be {rivals}. "
    + "Check the accents in edits.csv, or save it as UTF-8."
}

fn guess_lines(readings: Readings, comparison: Comparison) -> List<Text> {
  texts = comparison.edited_or_new_texts()
  of_repairs = if readings.repairs is some(list) { repairs_guess(list, comparison) } else { none }
  [guess(readings.original, texts), guess(readings.returned, texts), of_repairs].filter_map(
    line => line
  )
}

// A repaired cell is an edit too. If the list has rivals, its doubt asks for a check already.
fn repairs_guess(list: Reading, comparison: Comparison) -> Text? {
  if not list.rival_pages.is_empty() { return none }
  guess(list, comparison.repairs.filter_map((_, repair) => repair.text))
}

// Returns a line if the file's code page was guessed, and the edits' `texts` depend on it.
fn guess(reading: Reading, texts: [Text]) -> Text? {
  (:legacy(page) | :legacy_with_mark(page)) = reading.encoding else return none
  var found = Set<Char>()
  for text in texts {
    found.extend(text.char_list().filter(char => Int(char) >= 128))
  }

  if found.is_empty() { return none }

  listed = printf.replace_control_chars(found.keys().sorted().map(char => "{char}").join(" "))
  "{reading.file_name} was read as {page.title}, which is a guess. "
    + "Check these characters in edits.csv: {listed}"
}
