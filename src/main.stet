// undamage ORIGINAL RETURNED --out FOLDER
//
// This is the only module that touches files.
import cli
import file_trees
import io
import system
import ./columns
import ./comparison { Comparison }
import ./edit_list
import ./encoding
import ./held
import ./key
import ./matching
import ./passed_back { BadLine }
import ./repair_list
import ./repairs { asks_for, is_repaired }
import ./restore
import ./restored_file
import ./row_rules { could_be, could_be_in_part, is_beyond_doubt, looks_like_another }
import ./sheet { Sheet }
import ./summary { Reading, Readings }
import ./undone_list
import ./unsplit

// Compares a CSV file with the copy that came back from a spreadsheet, undoes the spreadsheet's
// automatic changes and keeps the deliberate edits. Exits with 1 if rows are held for a person to
// decide, with 2 if the input can't be used, and with 3 if the result can't be saved.
data Options {
  original: cli.File,
  returned: cli.File,
  out: cli.File,         // a new folder for the restored file and the lists
  key: List<Text>,       // a column that identifies rows (default: the first unique one)
  decisions: cli.File?,  // an earlier run's held.csv, with its decision column filled in
  repairs: cli.File?,    // an earlier run's repairs.csv, with its repair column filled in
}

Options is cli.Cli {
  original as "ORIGINAL",
  returned as "RETURNED",
  out as "-o --out FOLDER",
  key as "-k --key COLUMN",
  decisions as "-d --decisions FILE",
  repairs as "--repairs FILE"
}

// Each holds the message for the user.
type Failure = bad_input(Text) | not_saved(Text)

fn bad_file(file: cli.File, message: Str) -> Failure { :bad_input("{file.text()}: {message}") }

fn read_sheet(file: cli.File) -> Sheet {
  bytes = io.read(file.path()) catch e { fail Failure.bad_input(e.unquoted()) }
  sheet.read(bytes) catch e { fail bad_file(file, e.message()) }
}

fn compare(original: Sheet, returned: Sheet, inputs: Str, options: Options) -> Comparison {
  // Whatever has been decided, no original row is removed while a held row's key could be its key.
  claim if succeeds {
    every row, origin in result.matching.pairing.origins {
      every at, fate in result.restored.fates {
        if origin is :undecided and fate is :removed {
          not could_be(result.both, result.key, row, at)
            and not could_be_in_part(result.both, result.key, row, at)
        }
      }
    }
  }

  // Only a person can merge two rows that are in doubt.
  claim if succeeds and options.decisions is none {
    every at, fate in result.restored.fates {
      if fate is :merged(row, _) { is_beyond_doubt(result.both, result.key, row, at) }
    }
  }

  // Or give an original's lost digits to a row that looks like another pharmacy, whatever its key.
  claim if succeeds and options.decisions is none {
    every at, fate in result.restored.fates {
      if fate is :merged(row, _) { not looks_like_another(result.both, result.key, row, at) }
    }
  }

  if unsplit.is_padded(original, returned) {
    fail bad_file(options.returned, "it was padded with semicolons, and never split into columns")
  }

  both = columns.align(original, returned) catch _ {
    fail Failure.bad_input("the two files have no column name in common")
  }

  if unsplit.first_row(returned, both) is some(number) {
    fail bad_file(options.returned, "row {number} was saved as one cell")
  }

  chosen = key.choose(original, both, options.key) catch e { fail Failure.bad_input(e.message()) }
  var found = matching.match_rows(both, chosen)
  if options.decisions is some(file) {
    held.decide(read_sheet(file), both, inputs, edit found.pairing) catch BadLine(e) {
      fail bad_file(file, e.message())
    }
  }

  restored = restore.restore(both, found)
  Comparison { both, key: chosen, matching: found, restored, separator: returned.separator }
}

fn follow_repairs(list: Sheet, inputs: Str, edit comparison: Comparison) {
  // The repairs that are made are all those that the list asks for, and no others.
  claim if succeeds {
    is_repaired(comparison.restored, (old comparison).restored, comparison.repairs, comparison.both)
      and (every place, repair in comparison.repairs {
        any line in list.rows { asks_for(list, line, inputs, comparison.both, place, repair) }
      })
      and every line in list.rows {
        repairs.is_blank(list, line) or any place, repair in comparison.repairs {
          asks_for(list, line, inputs, comparison.both, place, repair)
        }
      }
  }

  // They don't change how the columns and the rows are matched.
  claim comparison.both == (old comparison).both
  claim identical(comparison.matching, (old comparison).matching)

  both = comparison.both
  wanted = repairs.read(list, inputs, both, comparison.matching.pairing, comparison.restored)
  repairs.apply(wanted, both, edit comparison.restored)
  repairs.check_keys(wanted, both, comparison.key, comparison.restored)
  comparison.repairs = wanted
}

// The folder appears whole or not at all, and never replaces anything.
fn save(folder: cli.File, files: [(Str, List<u8>)]) {
  options = system.TreeOptions { max_total_bytes: Size.largest(), mode: 0o666 }
  file_trees.save_tree_with(folder.path(), options, (edit tree) => {
    for (name, bytes) in files { tree.add_file(name, fill: add => add(bytes)) }
  }) catch e {
    fail Failure.not_saved(e.operator_message())
  }
}

fn run(options: Options) -> u8 {
  // Apart from making the one new folder, it only reads.
  claim never uses files except [
    files.read,
    file_trees.save_tree_with,
    file_trees.TreeWriter.add_file,
  ]

  // A run that's refused writes nothing.
  claim if fails Failure.bad_input(_) { file_trees.save_tree_with never called }

  // Nothing is repaired unasked, whatever is suggested.
  claim if options.repairs is none { repairs.apply never called }

  original = read_sheet(options.original)
  returned = read_sheet(options.returned)
  var readings = Readings {
    original: Reading(options.original.text(), original),
    returned: Reading(options.returned.text(), returned),
  }

  inputs = passed_back.fingerprint(original, returned)
  var comparison = compare(original, returned, inputs, options)
  if options.repairs is some(file) {
    list = read_sheet(file)
    readings.repairs = Reading(file.text(), list)
    follow_repairs(list, inputs, edit comparison) catch e { fail bad_file(file, e.message()) }
  }

  restored = restored_file.write(original, comparison.both, comparison.restored)
  to_repair = repair_list.lines(comparison)
  save(options.out, [
    ("restored.csv", restored.bytes),
    ("edits.csv", encoding.utf8_with_mark(edit_list.text(comparison))),
    ("undone.csv", encoding.utf8_with_mark(undone_list.text(comparison))),
    ("held.csv", encoding.utf8_with_mark(held.list(comparison, inputs))),
    ("repairs.csv", encoding.utf8_with_mark(repair_list.text(comparison, to_repair, inputs))),
  ])

  for line in summary.lines(readings, comparison, to_repair, restored.is_recoded) {
    Console.print(line)
  }

  if comparison.held_count() > 0 { 1 } else { 0 }
}

fn report_error(exit_code: u8, message: Str) -> u8 {
  io.report(exit_code, "undamage: {system.unquoted_line(message)}")
}

fn main() -> u8 {
  options = cli.read<Options>("undamage") catch e { return cli.report(e) }
  run(options) catch failure {
    match failure {
      :bad_input(message) => report_error(2, message)
      :not_saved(message) => report_error(3, message)
    }
  }
}
