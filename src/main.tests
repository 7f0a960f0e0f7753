// A scene is a test that runs the real main on a simulated machine. Those here are about the
// command as a whole, and scenes/ has a file for each other topic.
import server/scenarios {
  CommandResult, check_all_or_nothing, check_concurrent, read_file, run_command, write_file,
}
import ./scenes/helpers { open_cells, refusal }
import ./scenes/samples { original, returned }

// Runs the scene on a machine that has the original as a.csv, and the returned copy as b.csv.
pub fn with_files(sent: [u8], back: [u8], scene: fn()) {
  scenarios.run(main, autostart: false, files: [("a.csv", sent), ("b.csv", back)], scene)
}

test "damage is undone, and edits are kept" with scenarios {
  with_files(original, returned, () => {
    expect run_command("a.csv b.csv --out out") == CommandResult {
      stdout: """
        Rows, by id: 2 matched, 1 added, 1 removed, 0 held
        Cells: 1 edited, 6 restored
          id: leading zeros or plus dropped in 2 cells (001 -> 1)
          name: accents garbled in 1 cell (Bären Apotheke -> BÃ¤ren Apotheke)
          house: turned into a month's name in 1 cell (3-5 -> 03. Mai)
          phone: leading zeros or plus dropped in 2 cells (0441234567 -> 441234567)
        Check 1 edit with a warning in edits.csv.

        """
        + open_cells("1 cell", 1),
    }

    expect read_file("out/restored.csv") == """
      id,name,house,phone
      001,Bären Apotheke,3-5,0441234567
      002,Pharmacie du Port,12,0227654321
      4,Neue Apotheke,7,031 111 22 33

      """
    expect read_file("out/edits.csv")?.lines().size == 4
    expect read_file("out/undone.csv")?.lines().size == 7
  })
}

test "a copy that's only reordered, padded and garbled gives the original, byte for byte"
    with scenarios {
  sent = "\"id\",\"name\",\"Straße\"\r\n\"007\",\"Adler\",\"Marktgasse\"\r\n"
    + "\"7\",\"Rigi\",\"Seeweg\"\r\n"
  back = "\u{feff}StraÃŸe\tid\tname\t\nSeeweg\t7\tRigi\t\n\t\t\t\nMarktgasse\t007\tAdler\t\n"
  with_files(sent, back, () => {
    expect run_command("a.csv b.csv -o out") == CommandResult {
      stdout: "Rows, by id: 2 matched, 0 added, 0 removed, 0 held\nCells: 0 edited, 0 restored\n",
    }

    expect read_file("out/restored.csv") == sent
  })
}

test "an original with no unique column is refused, unless the key is named" with scenarios {
  sent = "name,town\nAmavita,Bern\nAmavita,Chur\nPost,Bern\n"
  with_files(sent, sent.replace(",", ";"), () => {
    expect run_command("a.csv b.csv -o out") == refusal(
      "no column of the original has a different value in every row, so name the key with --key"
    )
    expect read_file("out/restored.csv") is none
    expect run_command("a.csv b.csv -k name -k town -o out").exit_code == 0
  })
}

test "input that can't be used is refused, and nothing is written" with scenarios {
  with_files(original, returned, () => {
    write_file("other.csv", "x;y\n1;2\n")
    write_file("broken.csv", "id;name\n1;\"a\n")
    expect run_command("a.csv x.csv -o out") == refusal("x.csv: no such file or folder")
    expect run_command("a.csv broken.csv -o out")
      == refusal("broken.csv: line 2: a quote isn't closed")
    expect run_command("a.csv other.csv -o out")
      == refusal("the two files have no column name in common")
    expect run_command("a.csv b.csv -o out -k gln") == refusal("the original has no column \"gln\"")
    expect run_command("a.csv b.csv").exit_code == 2
    expect read_file("out/restored.csv") is none
  })
}

test "neither an input nor an earlier result is overwritten" with scenarios {
  with_files(original, returned, () => {
    expect run_command("a.csv a.csv -o out").exit_code == 0
    target = each("out", "a.csv", "b.csv")
    expect run_command("a.csv b.csv -o {target}")
      == CommandResult { exit_code: 3, stderr: "undamage: {target}: it already exists\n" }
    expect read_file("out/restored.csv") == original
    expect read_file("a.csv") == original and read_file("b.csv") == returned
  })
}

test "nothing is added to a folder that has only a restored.csv" with scenarios {
  with_files("id,name\n01,Adler\n", "id;name\n1;Adler\n", () => {
    write_file("out/restored.csv", "id,name\n01,Linde\n")
    expect run_command("a.csv b.csv -o out")
      == CommandResult { exit_code: 3, stderr: "undamage: out: it already exists\n" }
    expect read_file("out/restored.csv") == "id,name\n01,Linde\n"
    expect read_file("out/edits.csv") is none
  })
}

test "whatever fails, the result is whole or missing" with scenarios {
  with_files(original, returned, () => check_all_or_nothing("a.csv b.csv -o out"))
}

test "two runs with one folder don't mix their results" with scenarios {
  with_files(original, returned, () => {
    check_concurrent("a.csv b.csv -o out", "a.csv a.csv -o out", busy: ["busy"])
  })
}
