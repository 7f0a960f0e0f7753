// Rows that are held, and a person's decisions about them.
import csv
import random
import server/scenarios { CommandResult, read_file, run_command, write_file }
import ../made_up
import ../main { with_files }
import ../matching
import ../passed_back { Mistake }
import ./helpers { advice_on_held_rows, fill_in, open_cells, read_list, refusal }
import ./samples { directory, reused_id, reused_id_inputs, reused_id_returned }

const by_gln = """
  gln,name,phone
  7601001000011,Bären,0311111111
  7601001000028,Sonne,0322222222
  7601001000035,Löwen,0333333333

  """

const by_gln_returned = """
  gln;name;phone
  7,601E+12;Sonne;329999999
  7,601E+12;Bären;311111111
  7,601E+12;Adler;344444444

  """

fn with_held_rows(scene: fn()) {
  with_files(by_gln, by_gln_returned, () => {
    expect run_command("a.csv b.csv -o first").exit_code == 1
    scene()
  })
}

test "indistinguishable rows are held, and their originals stay" with scenarios {
  with_held_rows(() => {
    expect read_file("first/restored.csv") == by_gln
    expect read_list("first/edits.csv").size == 1
    rows = read_list("first/held.csv")
    expect rows.map(row => row[..3].join(";"))
      == ["returned_row;decision;suggestion", "2;;3", "3;;2", "4;;"]
    expect rows[1][3..6] == [
      "'7,601E+12 | Sonne | 329999999",
      "'7601001000028 | Sonne | 0322222222",
      "row 2 (7601001000011), row 3 (7601001000028), row 4 (7601001000035)",
    ]
  })
}

test "a row that could be either of two keeps both, and is listed once" with scenarios {
  sent = "zip,name,phone\n08001,Adler,1\n03011,Bären,2\n"
  with_files(sent, "zip;name;phone\n8001;B?ren;3\n", () => {
    expect run_command("a.csv b.csv -o out --key name --key zip").exit_code == 1
    expect read_file("out/restored.csv") == sent
    expect read_list("out/held.csv")[1..].map(row => row[4..6].join(";"))
      == [";row 3 (Bären | 03011), row 2 (Adler | 08001)"]
  })
}

test "a held row is shown with its reason, and beside its likeliest original" with scenarios {
  (sent, back, likeliest, reason) = each(
    ("08001,Adler,1,x", "8001;Sonne;2;y", "'08001 | Adler | 1 | x", matching.Reason.key_changed),
    (
      "08001,Adler,1,x\n008001,Sonne,2,y",
      "8001;Adler;3;z\n8001;Adler;4;z",
      "'08001 | Adler | 1 | x",
      :same_key,
    ),
  )
  with_files("zip,name,phone,note\n{sent}\n", "zip;name;phone;note\n{back}\n", () => {
    expect run_command("a.csv b.csv -o out -k zip -k name").exit_code == 1
    line = read_list("out/held.csv")[1]
    expect line[2] == "" and line[4] == likeliest and line[6] == reason.description
  })
}

test "a long list of candidates is cut short" with scenarios {
  (key, ending) = each(("-k gln", "), and 3 more"), ("-k gln -k zip", "), and at least 3 more"))
  sent = "gln,zip\n" + List.filled_by(8, at => "760100100001{at},08001\n").join("")
  with_files(sent, "gln;zip\n7,601E+12;8001\n", () => {
    expect run_command("a.csv b.csv -o out {key}").exit_code == 1
    candidates = read_list("out/held.csv")[1][5]
    expect candidates.count("row") == 5 and candidates.ends_with(ending)
  })
}

test "a new pharmacy under an old id is held, and doesn't get the old one's GLN" with scenarios {
  cells = """
    Cells: 5 edited, 3 restored
      gln: scientific notation in 2 cells (7601001000011 -> 7.601E+12)
      phone: leading zeros or plus dropped in 1 cell (0311112233 -> 311112233)

    """
  with_files(reused_id, reused_id_returned, () => {
    expect run_command("a.csv b.csv -o first") == CommandResult {
      exit_code: 1,
      stdout: "Rows, by id: 3 matched, 0 added, 0 removed, 1 held\n{cells}{advice_on_held_rows}",
    }

    expect read_file("first/restored.csv")?.lines()[3] == "3,7601001000035,Post,Chur,0813334455"
    expect read_list("first/held.csv")[1][5..7]
      == ["row 4 (3)", "its key is intact, but too much else differs to rule out another row"]

    write_file("d.csv", "returned_row,decision,inputs\n4,new,{reused_id_inputs}\n")
    expect run_command("a.csv b.csv -o second -d d.csv") == CommandResult {
      stdout: "Rows, by id: 3 matched, 1 added, 1 removed, 0 held\n{cells}"
        + "Check 1 edit with a warning in edits.csv.\n"
        + open_cells("2 cells", 1),
    }

    expect read_file("second/restored.csv")?.lines()[4] == "3,7.601E+12,Stern,Basel,614445566"
  })
}

test "renumbered rows are held, and their other cells suggest who they are" with scenarios {
  back = """
    id;gln;name;city;phone
    1;7.601E+12;Rigi;Luzern;412223344
    2;7.601E+12;Post;Chur;813334455

    """
  with_files(directory, back, () => {
    expect run_command("a.csv b.csv -o first") == CommandResult {
      exit_code: 1,
      stdout: "Rows, by id: 0 matched, 0 added, 0 removed, 2 held\nCells: 0 edited, 0 restored\n"
        + advice_on_held_rows,
    }

    expect read_file("first/restored.csv") == directory
    expect read_list("first/held.csv")[1..].map(row => "{row[2]}: {row[5]}")
      == ["3: row 2 (1), row 3 (2)", "4: row 3 (2), row 4 (3)"]

    fill_in("first/held.csv", ["3", "4"])
    expect run_command("a.csv b.csv -o second -d filled.csv").exit_code == 0
    expect read_file("second/restored.csv") == """
      id,gln,name,city,phone
      1,7601001000028,Rigi,Luzern,0412223344
      2,7601001000035,Post,Chur,0813334455

      """
  })
}

test "however the ids are dealt out again, no pharmacy gets another's GLN" (
  seed: u64,
  is_padded: Bool,
) with scenarios {
  var rng = random.new(seed), numbers = made_up.indexes(8)
  rng.shuffle(edit numbers)
  key = ["-k id", "-k id -k branch", "-k id -k gln"][rng.below(3)]
  gln = ["7.601E+12", "7601000000000"][rng.below(2)]
  zero = if is_padded { "0" } else { "" }

  // Outside the key, these pharmacies share nothing but what's left of their GLNs.
  (branch, branch_back) = if key.contains("branch") {
    ("01", ["01", "1"][rng.below(2)])
  } else {
    ("", "")
  }

  sent = List.filled_by(
    1 + rng.below(6),
    at => "{zero}{at},{branch},760100100000{at},Name {at},Town {at}",
  )
  back = List.filled_by(
    1 + rng.below(8),
    at => "{at},{branch_back},{gln},Name {numbers[at]},Town {numbers[at]}",
  )
  header = "id,branch,gln,name,town\n"
  with_files(header + sent.join("\n"), header + back.join("\n"), () => {
    expect run_command("a.csv b.csv {key} -o out").stderr == ""
    restored = read_file("out/restored.csv") else panic("restored.csv is missing")
    for row in csv.rows(restored, ',')[1..] {
      expect row[2] == gln or row[2] == "760100100000{row[3].trim_prefix("Name ")}"
    }
  })
}

test "decisions can be made a few at a time" with scenarios {
  with_held_rows(() => {
    fill_in("first/held.csv", ["3"])
    expect run_command("a.csv b.csv -o second -d filled.csv").exit_code == 1
    expect read_file("second/restored.csv") == by_gln.replace("0322222222", "329999999")

    fill_in("second/held.csv", ["", " 2 ", "New"])
    expect run_command("a.csv b.csv -o third -d filled.csv").exit_code == 0
    expect read_file("third/restored.csv") == """
      gln,name,phone
      7601001000011,Bären,0311111111
      7601001000028,Sonne,329999999
      "7,601E+12",Adler,344444444

      """
  })
}

test "a dropped row counts as deleted" with scenarios {
  with_held_rows(() => {
    fill_in("first/held.csv", ["drop", "2", "drop"])
    expect run_command("a.csv b.csv -o out -d filled.csv").exit_code == 0
    expect read_file("out/restored.csv") == "gln,name,phone\n7601001000011,Bären,0311111111\n"
  })
}

test "a decision that can't be followed is refused" with scenarios {
  (decisions, row, mistake) = each(
    ("2;3\n3;3", 3, Mistake.taken),
    ("2;3\n2;4", 3, :not_held),
    ("9;new", 2, :not_held),
    ("2;1", 2, :no_such_choice),
    ("2;yes", 2, :no_such_choice),
  )
  with_held_rows(() => {
    inputs = read_list("first/held.csv")[1][7]
    lines = decisions.lines().map(line => "{line};{inputs}\n")
    write_file("d.csv", "returned_row;decision;inputs\n{lines.join("")}")
    expect run_command("a.csv b.csv -o out -d d.csv")
      == refusal("d.csv: row {row}: {mistake.message}")
    expect run_command("a.csv b.csv -o out -d a.csv")
      == refusal("a.csv: row 1: {Mistake.no_decision_columns.message}")
  })
}

test "decisions are refused once a file has changed" with scenarios {
  with_held_rows(() => {
    fill_in("first/held.csv", ["3"])
    (path, text) = each(("a.csv", by_gln), ("b.csv", by_gln_returned))
    write_file(path, text.replace("Sonne", "Stern"))
    expect run_command("a.csv b.csv -o out -d filled.csv")
      == refusal("filled.csv: row 2: {Mistake.decided_for_others.message}")
  })
}

test "decisions without the inputs column are refused" with scenarios {
  sorted = """
    id;gln;name;city;phone
    2;7.601E+12;Rigi;Luzern;412223344
    1;7.601E+12;Adler;Bern;311112233

    """
  with_files(directory, sorted, () => {
    write_file("d.csv", "returned_row,decision\n{each("2,2\n3,3\n", "2,\n", "")}")
    expect run_command("a.csv b.csv -k gln -d d.csv -o out") == refusal(
      "d.csv: row 1: it needs the columns returned_row, decision and inputs, as held.csv has"
    )
    expect read_file("out/restored.csv") is none
  })
}

const three_glns = """
  gln,name,town,phone
  7601001000011,Adler,Bern,0311112233
  7601001000028,Rigi,Luzern,0412223344
  7601001000035,Post,Chur,0813334455

  """

const three_glns_sorted = """
  gln;name;town;phone
  7,601E+12;Rigi;Luzern;412223344
  7,601E+12;Post;Chur;813334455
  7,601E+12;Adler;Bern;311112233

  """

// The fingerprint of those two files.
const three_glns_inputs = "files-49ddaf0c0544"

test "sorted rows whose GLNs look alike are all held, until a list settles them" with scenarios {
  with_files(three_glns, three_glns_sorted, () => {
    expect run_command("a.csv b.csv -o first") == CommandResult {
      exit_code: 1,
      stdout: "Rows, by gln: 0 matched, 0 added, 0 removed, 3 held\nCells: 0 edited, 0 restored\n"
        + advice_on_held_rows,
    }

    expect read_file("first/restored.csv") == three_glns

    lines = ["2;3", "3;drop", "4;2"].map(line => "{line};{three_glns_inputs}\n")
    write_file("d.csv", "returned_row;decision;inputs\n{lines.join("")}")
    expect run_command("a.csv b.csv --decisions d.csv -o second") == CommandResult {
      stdout: """
        Rows, by gln: 2 matched, 0 added, 1 removed, 0 held
        Cells: 0 edited, 4 restored
          gln: scientific notation in 2 cells (7601001000011 -> 7,601E+12)
          phone: leading zeros or plus dropped in 2 cells (0311112233 -> 311112233)

        """,
    }

    expect read_file("second/restored.csv")
      == three_glns.replace("7601001000035,Post,Chur,0813334455\n", "")
  })
}

test "a second key column tells those rows apart, even beside an edit" with scenarios {
  with_files(three_glns, three_glns_sorted.replace("412223344", "041 555 66 77"), () => {
    expect run_command("a.csv b.csv --key gln --key town -o out") == CommandResult {
      stdout: """
        Rows, by gln and town: 3 matched, 0 added, 0 removed, 0 held
        Cells: 1 edited, 5 restored
          gln: scientific notation in 3 cells (7601001000011 -> 7,601E+12)
          phone: leading zeros or plus dropped in 2 cells (0311112233 -> 311112233)

        """,
    }

    expect read_file("out/restored.csv") == three_glns.replace("0412223344", "041 555 66 77")
  })
}
