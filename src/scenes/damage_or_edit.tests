// Changed cells that the rest of their column shows to be damage, or to be edits.
import server/scenarios { CommandResult, read_file, run_command }
import ../main { with_files }
import ./helpers { fill_in, open_cells, read_repairs }

test "formulas, dates, times and truth values are all undone" with scenarios {
  sent = """
    id,name,house,phone,emergency
    1,+plus Apotheke,12/14,+41-44-123-45-67,true
    2,Rigi,3 a,022 765 43 21,false
    3,Post,3-5,031 111 22 33,true

    """
  back = """
    id;name;house;phone;emergency
    1;#NOM?;déc.14;-238;VRAI
    2;Rigi;3:00 AM;022 765 43 21;FAUX
    3;Post;46510;031 111 22 33;VRAI

    """
  with_files(sent, back, () => {
    expect run_command("a.csv b.csv -o out") == CommandResult {
      stdout: """
        Rows, by id: 3 matched, 0 added, 0 removed, 0 held
        Cells: 0 edited, 8 restored
          name: run as a formula in 1 cell (+plus Apotheke -> #NOM?)
          house: turned into a month's name in 1 cell (12/14 -> déc.14)
          house: turned into a time in 1 cell (3 a -> 3:00 AM)
          house: turned into a day's number in 1 cell (3-5 -> 46510)
          phone: run as a formula in 1 cell (+41-44-123-45-67 -> -238)
          emergency: true or false translated in 3 cells (true -> VRAI)

        """,
    }

    expect read_file("out/restored.csv") == sent
  })
}

test "four dropped zeros among kept ones are edits, and five are damage" with scenarios {
  sent = """
    id,code,branch
    1,0101,0201
    2,0102,0202
    3,0103,0203
    4,0104,0204
    5,0105,0205
    6,0106,0206
    7,0107,0207
    8,0108,0208
    9,0109,0209
    10,0110,0210
    11,0111,0211

    """
  back = """
    id;code;branch
    1;101;201
    2;102;202
    3;103;203
    4;104;204
    5;0105;205
    6;0106;0206
    7;0107;0207
    8;0108;0208
    9;0109;0209
    10;0110;0210
    11;0111;0211

    """
  with_files(sent, back, () => {
    expect run_command("a.csv b.csv -o out") == CommandResult {
      stdout: """
        Rows, by id: 11 matched, 0 added, 0 removed, 0 held
        Cells: 4 edited, 5 restored
          branch: leading zeros or plus dropped in 5 cells (0201 -> 201)
        Check 4 edits with a warning in edits.csv.

        """
        + open_cells("4 cells", 0),
    }

    expect read_repairs("out") == ["B2;;", "B3;;", "B4;;", "B5;;"]
  })
}

test "a coordinate that was rounded or cut to 15 digits is restored" with scenarios {
  sent = """
    id,lat
    1,47.376887123456789
    2,46.94809123456789
    3,46.20439071234567
    4,47.559598612345004

    """
  back = "id;lat\n1;47.3768871234568\n2;46,9480912345678\n3;46.2044\n4;47.559598612345\n"
  with_files(sent, back, () => {
    expect run_command("a.csv b.csv -o out") == CommandResult {
      stdout: """
        Rows, by id: 4 matched, 0 added, 0 removed, 0 held
        Cells: 1 edited, 3 restored
          lat: digits rounded away in 3 cells (47.376887123456789 -> 47.3768871234568)

        """,
    }

    expect read_file("out/restored.csv") == sent.replace("46.20439071234567", "46.2044")
  })
}

test "a corrected accent is kept if the column's other accents came back intact" with scenarios {
  sent = "id,town\n1,DelÈmont\n2,Zürich\n3,Bülach\n"
  with_files(sent, "id;town\n1;Delémont\n2;Zürich\n3;Bülach\n", () => {
    expect run_command("a.csv b.csv -o out") == CommandResult {
      stdout: """
        Rows, by id: 3 matched, 0 added, 0 removed, 0 held
        Cells: 1 edited, 0 restored
        Check 1 edit with a warning in edits.csv.

        """
        + open_cells("1 cell", 0),
    }

    expect read_file("out/restored.csv") == sent.replace("È", "é")
  })
}

test "a mix-up of code pages is reported together with other garbling" with scenarios {
  with_files("id,town\n1,Delémont\n2,Zürich\n", "id;town\n1;DelÈmont\n2;ZÃ¼rich\n", () => {
    expect run_command("a.csv b.csv -o out").stdout
      .ends_with("2 restored\n  town: accents garbled in 2 cells (Delémont -> DelÈmont)\n")
  })
}

test "a GLN that shows fewer digits than its column kept is an edit" with scenarios {
  sent = "id,gln\n1,7601009000011\n2,7601009000028\n3,7601009000035\n"
  with_files(sent, "id;gln\n1;7.60101E+12\n2;7.601E+12\n3;7.60101E+12\n", () => {
    expect run_command("a.csv b.csv -o out") == CommandResult {
      stdout: """
        Rows, by id: 3 matched, 0 added, 0 removed, 0 held
        Cells: 1 edited, 2 restored
          gln: scientific notation in 2 cells (7601009000011 -> 7.60101E+12)
        Check 1 edit with a warning in edits.csv.

        """
        + open_cells("1 cell", 0),
    }

    expect read_file("out/restored.csv") == sent.replace("7601009000028", "7.601E+12")
    expect read_repairs("out") == ["B3;;"]
  })
}

test "five such numbers are restored, and so are those that only dropped zeros" with scenarios {
  sent = """
    id,gln,owner,chain
    1,7601009000001,7601009000101,7601009000201
    2,7601009000002,7601009000102,7601009000202
    3,7601009000003,7601009000103,7601009000203
    4,7601009000004,7601009000104,7601009000204
    5,7601009000005,7601009000105,7601009000205
    6,7601009000006,7601009000106,7601009000206
    7,7601009000007,7601009000107,7601009000207
    8,7601009000008,7601009000108,7601009000208
    9,7601009000009,7601009000109,7601009000209
    10,7601009000010,7601009000110,7601001000210
    11,7601009000011,7601009000111,7601001000211

    """
  back = """
    id;gln;owner;chain
    1;7.60101E+12;7.60101E+12;7.60101E+12
    2;7.60101E+12;7.60101E+12;7.60101E+12
    3;7.60101E+12;7.60101E+12;7.60101E+12
    4;7.60101E+12;7.60101E+12;7.60101E+12
    5;7.60101E+12;7.60101E+12;7.60101E+12
    6;7.60101E+12;7.60101E+12;7.60101E+12
    7;7.601E+12;7.60101E+12;7.60101E+12
    8;7.601E+12;7.601E+12;7.60101E+12
    9;7.601E+12;7.601E+12;7.60101E+12
    10;7.601E+12;7.601E+12;7.601E+12
    11;7.601E+12;7.601E+12;7.601E+12

    """
  with_files(sent, back, () => {
    expect run_command("a.csv b.csv -o out") == CommandResult {
      stdout: """
        Rows, by id: 11 matched, 0 added, 0 removed, 0 held
        Cells: 4 edited, 29 restored
          gln: scientific notation in 11 cells (7601009000001 -> 7.60101E+12)
          owner: scientific notation in 7 cells (7601009000101 -> 7.60101E+12)
          chain: scientific notation in 11 cells (7601009000201 -> 7.60101E+12)
        Check 4 edits with a warning in edits.csv.

        """
        + open_cells("4 cells", 0),
    }

    expect read_repairs("out") == ["C9;;", "C10;;", "C11;;", "C12;;"]
  })
}

test "only a repair gives a changed number its old digits back, even if it's the key"
    with scenarios {
  sent = "gln,name\n7601009000011,Adler\n7611009000028,Rigi\n7621009000035,Post\n"
  with_files(sent, "gln;name\n7.60101E+12;Adler\n7.611E+12;Rigi\n7.62101E+12;Post\n", () => {
    expect run_command("a.csv b.csv -o first").stdout.starts_with("Rows, by gln: 3 matched")
    expect read_repairs("first") == ["A3;;"]
    (repair, gln) = each(("keep", "7.611E+12"), ("[7611009000028]", "7611009000028"))
    fill_in("first/repairs.csv", [repair])
    expect run_command("a.csv b.csv --repairs filled.csv -o second").exit_code == 0
    expect read_file("second/restored.csv") == sent.replace("7611009000028", gln)
  })
}

test "a typed time gets a warning in a column whose times were reformatted" with scenarios {
  sent = """
    id,name,opens,closes
    1,Adler,8:00,18:30:00
    2,Rigi,8:30,18:00:00
    3,Post,7:45,19:00:00

    """
  back = """
    id;name;opens;closes
    1;Adler;08:00:00;18:30:00
    2;Rigi;09:00:00;18:00:00
    3;Post;07:45:00;20:00:00
    4;Stern;08:00:00;18:30:00

    """
  with_files(sent, back, () => {
    expect run_command("a.csv b.csv -o out") == CommandResult {
      stdout: """
        Rows, by id: 3 matched, 1 added, 0 removed, 0 held
        Cells: 2 edited, 2 restored
          opens: time reformatted in 2 cells (8:00 -> 08:00:00)
        Check 2 edits with a warning in edits.csv.

        """
        + open_cells("2 cells", 1),
    }

    expect read_repairs("out") == ["C3;;", "C5;;[8:00]"]
  })
}
