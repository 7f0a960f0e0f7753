// These tests run the real main on a simulated machine.
import server/scenarios {
  CommandResult, check_all_or_nothing, check_concurrent, read_file, run_command, write_file,
}

const original = """
  id,name,house,phone
  001,Bären Apotheke,3-5,0441234567
  002,Pharmacie du Lac,12,0227654321
  003,Farmacia Centrale,12/14,0919876543

  """

const returned = """
  id;name;house;phone
  2;Pharmacie du Port;12;227654321
  1;BÃ¤ren Apotheke;03. Mai;441234567
  4;Neue Apotheke;7;031 111 22 33

  """

fn with_tool(scene: fn()) {
  scenarios.run(main, autostart: false, files: [("a.csv", original), ("b.csv", returned)], scene)
}

test "damage is undone, and edits are kept" with scenarios {
  with_tool(() => {
    expect run_command("a.csv b.csv --out out") == CommandResult {
      stdout: """
        Rows, by id: 2 matched, 1 added, 1 removed, 0 held
        Cells: 1 edited, 6 restored
          id: leading zeros or plus dropped in 2 cells (001 -> 1)
          name: accents garbled in 1 cell (Bären Apotheke -> BÃ¤ren Apotheke)
          house: turned into a month's name in 1 cell (3-5 -> 03. Mai)
          phone: leading zeros or plus dropped in 2 cells (0441234567 -> 441234567)

        """,
    }

    expect read_file("out/restored.csv") == """
      id,name,house,phone
      001,Bären Apotheke,3-5,0441234567
      002,Pharmacie du Port,12,0227654321
      4,Neue Apotheke,7,031 111 22 33

      """
    expect read_file("out/edits.csv")?.lines().size == 4
    expect read_file("out/undone.csv")?.lines().size == 7
  })
}

fn refusal(message: Str) -> CommandResult {
  CommandResult { exit_code: 2, stderr: "undamage: {message}\n" }
}

test "input that can't be used is refused, and nothing is written" with scenarios {
  with_tool(() => {
    write_file("other.csv", "x;y\n1;2\n")
    write_file("broken.csv", "id;name\n1;\"a\n")
    expect run_command("a.csv x.csv -o out") == refusal("x.csv: no such file or folder")
    expect run_command("a.csv broken.csv -o out")
      == refusal("broken.csv: line 2: a quote isn't closed")
    expect run_command("a.csv other.csv -o out")
      == refusal("the two files have no column name in common")
    expect run_command("a.csv b.csv -o out -k gln") == refusal("the original has no column \"gln\"")
    expect run_command("a.csv b.csv").exit_code == 2
    expect read_file("out/restored.csv") is none
  })
}

test "neither an input nor an earlier result is overwritten" with scenarios {
  with_tool(() => {
    expect run_command("a.csv a.csv -o out").exit_code == 0
    expect run_command("a.csv b.csv -o {each("out", "a.csv", "b.csv")}").exit_code == 3
    expect read_file("out/restored.csv") == original
    expect read_file("a.csv") == original and read_file("b.csv") == returned
  })
}

test "whatever fails, the result is whole or missing" with scenarios {
  with_tool(() => check_all_or_nothing("a.csv b.csv -o out"))
}

test "two runs with one folder don't mix their results" with scenarios {
  with_tool(() => check_concurrent("a.csv b.csv -o out", "a.csv a.csv -o out", busy: ["busy"]))
}
