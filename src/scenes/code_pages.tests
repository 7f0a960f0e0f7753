// Files that aren't in UTF-8, and what the command says about its guess at their code pages.
import random
import server/scenarios { CommandResult, read_file, run_command, write_file }
import ../encoding
import ../main { with_files }
import ../passed_back
import ../sheet
import ./helpers { read_lines }
import ./samples { four_pharmacies, four_pharmacies_inputs, returned, three_pharmacies }

fn saved_in(page: encoding.CodePage, text: Str) -> List<u8> {
  page.encode(text) else panic("{page.title} has these")
}

fn doubted(path: Str) -> Text {
  "{path} was read as Windows-1252, but could be DOS 850. "
    + "Check the accents in edits.csv, or save it as UTF-8.\n"
}

fn guessed(path: Str, page: Str, characters: Str) -> Text {
  "{path} was read as {page}, which is a guess. Check these characters in edits.csv: {characters}\n"
}

test "the command says so if the restored file needs another encoding" with scenarios {
  with_files(concat(["id,name\n1,B", [0xe4], "r\n"]), "id;name\n1;Jurić\n", () => {
    expect run_command("a.csv b.csv -o out").stdout
      .ends_with("restored.csv is in UTF-8, since Windows-1252 can't hold the edits\n")
  })
}

test "everyday accents leave no doubt about the code page" with scenarios {
  page = each(encoding.CodePage.all)
  text = "id,name\n1,{each("Zürich", "Delémont", "Bären Löwen", "Genève Hôpital Città")}\n"
  with_files(text, saved_in(page, text), () => {
    expect run_command("a.csv b.csv -o out").stdout.ends_with("Cells: 0 edited, 0 restored\n")
  })
}

test "a doubt about the original's code page is reported too" with scenarios {
  with_files(concat(["id,name\n1,bald", [0x85]]), returned, () => {
    expect run_command("a.csv b.csv -o out").stdout
      .contains("a.csv was read as Windows-1252, but could be DOS 850.")
  })
}

test "a doubt about the code page of the repairs is reported" with scenarios {
  with_files(three_pharmacies, four_pharmacies, () => {
    write_file("p.csv", concat([
      "cell;repair;inputs\nC5;[bald",
      [0x85],
      "];",
      four_pharmacies_inputs,
    ]))
    expect run_command("a.csv b.csv --repairs p.csv -o out").stdout
      .contains("p.csv was read as Windows-1252, but could be DOS 850.")
    expect read_file("out/restored.csv")?.contains(",bald…,") == true
  })
}

const typed_words: List<Text> = [
  "„Stern“", "“Stern”", "«Stern»", "« Étoile »", "l’Ours", "8–12", "bald…", "Stern™", "5 €", "N° 3",
  "Ärzte", "Öl", "Über", "École", "Île", "ZÜRICH", "GENÈVE", "GENèVE", "Bären", "Löwen", "Zürich",
  "Straße", "école", "Santé", "Genève", "à", "Château", "Hôpital", "François", "Forêt", "Noël",
  "Benoît", "Cœur", "Città", "Gesù", "Forlì", "Niccolò", "García", "Miloš", "Šimek", "Žana",
]

test "what's typed in any code page is kept, or else the command says that it guessed" (
  page: encoding.CodePage,
  picks: List<u8>,
) with scenarios {
  words = picks.first_items(3).map(pick => typed_words[Int(pick) % typed_words.size])
  text = "id,name\n1,{words.filter(word => page.encode(word) is not none).join(" ")}\n"
  with_files("id,name\n1,Adler\n", saved_in(page, text), () => {
    printed = run_command("a.csv b.csv -o out").stdout
    expect read_file("out/restored.csv") == text
      or printed.lines().any(line => line.starts_with("b.csv") and line.contains(page.title))
  })
}

test "an accent that was typed in a wrongly guessed code page is pointed out" with scenarios {
  sent = saved_in(:windows_1252, "id,name\n1,Bären\n2,Löwen\n3,Zürich\n")
  back = saved_in(:mac_roman, "id;name\n1;B‰ren\n2;Lˆwen\n3;Z¸rich\n4;Müller\n")
  with_files(sent, back, () => {
    expect run_command("a.csv b.csv -o out") == CommandResult {
      stdout: "Rows, by id: 3 matched, 1 added, 0 removed, 0 held\nCells: 0 edited, 0 restored\n"
        + guessed("a.csv", "Windows-1252", "Ÿ")
        + guessed("b.csv", "Windows-1252", "Ÿ"),
    }
  })
}

// Where an editor typed. What's in a held row isn't an edit yet.
type Spot = cell | new_row | held_row | added_name | added_cell | new_name

test "whatever is typed anywhere, each guessed code page is named with the edits' characters" (
  seed: u64,
) with scenarios {
  var rng = random.new(seed), typed = Map<Spot, Text>()
  pages = [0, 1].map(_ => encoding.CodePage.all[rng.below(3)])
  for place in Spot.all {
    byte = u8(0xa1 + rng.below(0x5f))
    typed[place] = if rng.below(3) == 0 { "x{pages[1].char_for(byte)}x" } else { "x" }
  }

  // The copy has the original's accents as the editor's code page shows them.
  town = pages[1].decode(pages[0].encode("Zürich") else panic("each has ü"))
  sent = "id,town,name\n1,Zürich,Adler\n2,Bern,Rigi\n"
  back = """
    id;town;{typed[:new_name]}1;{typed[:added_name]}2
    1;{town};{typed[:cell]};{typed[:added_cell]}
    2;Bern;Rigi
    2;Bern;{typed[:held_row]}
    3;Chur;{typed[:new_row]}
    """
  var files = List<List<u8>>(), guesses = List<(Text, Text)>()
  for at, (path, text) in [("a.csv", sent), ("b.csv", back)] {
    choices: List<encoding.Encoding> = [:utf8, :legacy(pages[at]), :legacy_with_mark(pages[at])]
    bytes = choices[rng.below(3)].encode(text) else panic("it was typed in that page")
    if bytes.utf8() is none { guesses.push((path, sheet.read(bytes).encoding.title())) }
    files.push(bytes)
  }

  with_files(files[0], files[1], () => {
    printed = run_command("a.csv b.csv -o out").stdout
    listed = read_lines("out/edits.csv")
      .map(line => line[if line["change"] == "column added" { "column" } else { "after" }])
    accents = Set.of(listed.join("").char_list()).keys().filter(char => Int(char) > 127).sorted()
    if accents.is_empty() { guesses.clear() }
    characters = accents.map(char => "{char}").join(" ")
    expect printed.lines()
        .filter(line => not line.starts_with("restored.csv is in UTF-8"))
        .last_items(guesses.size)
        .map(line => "{line}\n")
      == guesses.map(((path, page)) => guessed(path, page, characters))
    expect printed.count("which is a guess") == guesses.size
  })
}

test "repairs don't change those characters, and have their own if their code page is guessed"
    with scenarios {
  (saved, repair, of_repairs) = each<(encoding.Encoding, Text, Text)>(
    (:utf8, "[Genève]", ""),
    (:legacy(:windows_1252), "[Genf]", ""),
    (:legacy(:windows_1252), "[Genève]", guessed("p.csv", "Windows-1252", "è")),
  )
  (sent, back) = ("id;town\n1;Bern\n", "id;town\n1;Zürich\n")
  with_files(sent, saved_in(:windows_1252, back), () => {
    expect run_command("a.csv b.csv -o first").exit_code == 0
    inputs = passed_back.fingerprint(sheet.read(sent), sheet.read(back))
    list = "cell;repair;inputs;came_back_as\nB2;{repair};{inputs};Zürich\n"
    write_file("p.csv", saved.encode(list) else panic("{saved.title()} has these"))
    expect run_command("a.csv b.csv --repairs p.csv -o out").stdout
      .ends_with("1 made, 0 kept\n" + guessed("b.csv", "Windows-1252", "ü") + of_repairs)
  })
}

test "the doubts come first, then the characters to check, and then the new encoding"
    with scenarios {
  sent = saved_in(:windows_1252, "id;note\n1;bald…\n")
  back = saved_in(:windows_1252, "id;note\n1;jetzt…\n2;x\n")
  with_files(sent, back, () => {
    inputs = passed_back.fingerprint(sheet.read(sent), sheet.read(back))
    doubts = doubted("a.csv") + doubted("b.csv")
    guesses = guessed("a.csv", "Windows-1252", "…") + guessed("b.csv", "Windows-1252", "…")
    (page, repair, ending) = each<(encoding.CodePage, Text, Text)>(
      (:windows_1252, "nie…", doubts + doubted("p.csv") + guesses),
      (
        :mac_roman,
        "Zürich Genève Ω",
        doubts
          + guesses
          + guessed("p.csv", "Mac Roman", "è ü Ω")
          + "restored.csv is in UTF-8, since Windows-1252 can't hold the edits\n",
      ),
    )
    write_file("p.csv", saved_in(page, "cell;repair;inputs\nB2;[{repair}];{inputs}\n"))
    expect run_command("a.csv b.csv --repairs p.csv -o out").stdout
      .ends_with("1 made, 0 kept\n" + ending)
  })
}
