// What repairs.csv suggests for a text that was restored elsewhere in its column.
import csv
import server/scenarios { CommandResult, read_file, run_command }
import ../main { with_files }
import ./helpers { advice_on_held_rows, fill_in, open_cells, read_repairs, write_repairs }

test "what a text stood for elsewhere in its column is suggested" with scenarios {
  sent = """
    id,name,town,emergency
    1,Adler,Zürich,true
    2,Rigi,Genève,false
    3,Post,Bern,true
    4,Sonne,Zürich,true

    """
  back = """
    id;name;town;emergency
    1;Adler;Z?rich;WAHR
    2;Rigi;Gen?ve;FALSCH
    3;Post;Bern;FALSCH
    4;Sonne;Z?rich;WAHR
    5;Stern;Z?rich;WAHR

    """
  with_files(sent, back, () => {
    expect run_command("a.csv b.csv -o out") == CommandResult {
      stdout: """
        Rows, by id: 4 matched, 1 added, 0 removed, 0 held
        Cells: 1 edited, 6 restored
          town: accents replaced in 3 cells (Zürich -> Z?rich)
          emergency: true or false translated in 3 cells (true -> WAHR)
        Check 2 edits with a warning in edits.csv.

        """
        + open_cells("3 cells", 3),
    }

    expect read_repairs("out") == ["D4;;[false]", "C6;;[Zürich]", "D6;;[true]"]
  })
}

test "only whole cells of the same column count, and only if they agree" with scenarios {
  sent = "id,name,town\n1,Adler,Büren\n2,Rigi,Bären\n3,Post,Zürich\n4,Löwen,Bern\n"
  back = """
    id;name;town
    1;Adler;B?ren
    2;Rigi;B?ren
    3;Post;Z?rich
    4;L?wen;Bern
    5;Stern;B?ren
    6;Mond;Z?rich Nord
    7;Z?rich;Z?rich

    """
  with_files(sent, back, () => {
    expect run_command("a.csv b.csv -o out") == CommandResult {
      stdout: """
        Rows, by id: 4 matched, 3 added, 0 removed, 0 held
        Cells: 0 edited, 4 restored
          name: accents replaced in 1 cell (Löwen -> L?wen)
          town: accents replaced in 3 cells (Büren -> B?ren)
        Check 3 edits with a warning in edits.csv.

        """
        + open_cells("4 cells", 1),
    }

    expect read_repairs("out") == ["C6;;", "C7;;", "B8;;", "C8;;[Zürich]"]
  })
}

test "nothing is suggested for a text that also came back intact" with scenarios {
  sent = "id,name,emergency\n1,Adler,true\n2,Rigi,WAHR\n3,Post,false\n4,Sonne,true\n"
  back = """
    id;name;emergency
    1;Adler;WAHR
    2;Rigi;WAHR
    3;Post;FALSCH
    4;Sonne;WAHR
    5;Stern;WAHR
    6;Mond;FALSCH

    """
  with_files(sent, back, () => {
    expect run_command("a.csv b.csv -o out") == CommandResult {
      stdout: """
        Rows, by id: 4 matched, 2 added, 0 removed, 0 held
        Cells: 0 edited, 3 restored
          emergency: true or false translated in 3 cells (true -> WAHR)
        Check 2 edits with a warning in edits.csv.

        """
        + open_cells("2 cells", 1),
    }

    expect read_repairs("out") == ["C6;;", "C7;;[false]"]
  })
}

test "what the same text stood for wins over the usual zeros" with scenarios {
  sent = "id,name,code\n1,Adler,0123\n2,Rigi,0124\n3,Post,00125\n"
  back = "id;name;code\n1;Adler;123\n2;Rigi;124\n3;Post;125\n4;Stern;125\n5;Mond;126\n"
  with_files(sent, back, () => {
    expect run_command("a.csv b.csv -o out") == CommandResult {
      stdout: """
        Rows, by id: 3 matched, 2 added, 0 removed, 0 held
        Cells: 0 edited, 3 restored
          code: leading zeros or plus dropped in 3 cells (0123 -> 123)
        Check 2 edits with a warning in edits.csv.

        """
        + open_cells("2 cells", 2),
    }

    expect read_repairs("out") == ["C5;;[00125]", "C6;;[0126]"]
  })
}

test "a new pharmacy isn't offered the GLN of the only other one" with scenarios {
  back = "id;gln;town\n1;7.601E+12;Z?rich\n2;7.601E+12;Z?rich\n"
  with_files("id,gln,town\n1,7601001000011,Zürich\n", back, () => {
    expect run_command("a.csv b.csv -o out").stdout.ends_with(open_cells("2 cells", 1))
    expect read_repairs("out") == ["B3;;", "C3;;[Zürich]"]
  })
}

test "a held row has no say in a suggestion" with scenarios {
  sent = "id,name,town\n1,Adler,Zürich\n2,Rigi,Genève\n3,Post,Bern\n"
  back = """
    id;name;town
    1;Adler;Z?rich
    2;Rigi;Gen?ve
    2;Rigi;Gen?ve
    3;Post;Bern
    4;Stern;Gen?ve
    5;Mond;Z?rich

    """
  with_files(sent, back, () => {
    expect run_command("a.csv b.csv -o out") == CommandResult {
      exit_code: 1,
      stdout: """
        Rows, by id: 2 matched, 2 added, 0 removed, 2 held
        Cells: 0 edited, 1 restored
          town: accents replaced in 1 cell (Zürich -> Z?rich)
        Check 2 edits with a warning in edits.csv.

        """
        + open_cells("2 cells", 1)
        + advice_on_held_rows,
    }

    expect read_repairs("out") == ["C6;;", "C7;;[Zürich]"]
  })
}

test "a row that was matched by a decision has a say in a suggestion" with scenarios {
  with_files("id,town\n1,Genève\n", "id;town\n1;Gen?ve\n1;Gen?ve\n2;Gen?ve\n", () => {
    expect run_command("a.csv b.csv -o first").exit_code == 1
    expect read_repairs("first").is_empty()
    fill_in("first/held.csv", ["2", "drop"])
    expect run_command("a.csv b.csv -d filled.csv -o second").exit_code == 0
    expect read_repairs("second") == ["B4;;[Genève]"]
  })
}

test "repairs and edited cells have no say in a suggestion" with scenarios {
  sent = "id,name,town\n1,Adler,Zürich\n2,Rigi,Bern\n"
  back = """
    id;name;town
    1;Adler;Z?rich
    2;Rigi;Gen?ve
    3;Stern;Gen?ve
    4;Mond;Z?rich
    5;Sonne;Z?rich

    """
  inputs = "files-a52db8fdfa5e"  // The fingerprint of those two files.
  with_files(sent, back, () => {
    write_repairs(inputs, ["C3;[Genève]", "C5;[Zürich]"])
    expect run_command("a.csv b.csv --repairs p.csv -o out") == CommandResult {
      stdout: """
        Rows, by id: 2 matched, 3 added, 0 removed, 0 held
        Cells: 1 edited, 1 restored
          town: accents replaced in 1 cell (Zürich -> Z?rich)
        Repairs: 2 made, 0 kept
        Check 2 edits with a warning in edits.csv.

        """
        + open_cells("2 cells", 1),
    }

    expect read_repairs("out") == ["C3;[Genève];", "C4;;", "C5;[Zürich];[Zürich]", "C6;;[Zürich]"]
    expect csv.rows(read_file("out/restored.csv") else "", ',')[1..].map(row => row[2])
      == ["Zürich", "Genève", "Gen?ve", "Zürich", "Z?rich"]
  })
}
