# undamage

`undamage` is a command for whoever keeps a Swiss pharmacy directory. You export the directory as a
CSV file, and editors correct it in spreadsheets that are set to German, French or Italian. The copy
that comes back has their corrections, but the spreadsheet has also changed cells by itself. Phone
numbers have lost their zeros, house numbers have become dates, accents are garbled, and each GLN
(the 13-digit number that identifies a pharmacy) reads 7.601E+12.

Give the command your original and the returned copy. It undoes what the spreadsheet did, keeps what
the editors did, and lists both. Where it can't tell which pharmacy a row is, it asks you.

## Running it
The folder examples/ has an export of three pharmacies, and the copy that came back. The editor
renamed one pharmacy, added another and sorted the rows. From the top of the project, build the
command and run it:

    stet build -o tmp/undamage
    tmp/undamage examples/export.csv examples/returned.csv --out tmp/result

The second line prints what it found:

    Rows, by id: 3 matched, 1 added, 0 removed, 0 held
    Cells: 1 edited, 14 restored
      id: leading zeros or plus dropped in 3 cells (0017 -> 17)
      gln: scientific notation in 3 cells (7601001000011 -> 7.601E+12)
      name: accents garbled in 1 cell (Bären Apotheke -> BÃ¤ren Apotheke)
      house: turned into a month's name in 2 cells (3-5 -> 03. Mai)
      city: accents garbled in 2 cells (Zürich -> ZÃ¼rich)
      phone: leading zeros or plus dropped in 3 cells (0441234567 -> 441234567)
    Check 1 edit with a warning in edits.csv.
    Open in repairs.csv: 3 cells, 2 with a suggestion. Fill in its repair column and run again with --repairs.

Your corrected directory is then in tmp/result/restored.csv:

    id,gln,name,street,house,city,phone
    0017,7601001000011,Bären Apotheke,Marktgasse,3-5,Zürich,0441234567
    0042,7601001000028,Pharmacie du Port,Quai Wilson,12,Genève,0227654321
    0108,7601001000035,Farmacia Centrale,Via Nassa,12/14,Lugano,0919876543
    230,7.601E+12,Aare Apotheke,Bundesgasse,7,Bern,311112233

The new pharmacy is still damaged, since it has no original to go back to. You can repair it as
shown below. The folder that `--out` names mustn't exist yet, and it gets five files:

| File | What it holds |
|-|-|
| restored.csv | The original with the real edits made, in its own order, separator and encoding |
| edits.csv | Each edited cell, and each added or removed row or column. One that still looks damaged has a warning |
| undone.csv | Each cell that was restored, and what had happened to it |
| held.csv | The rows that a person has to decide |
| repairs.csv | The edited cells and new rows' cells that may still be damaged, for you to mend |

The four lists are meant for a spreadsheet, so a value that it could damage again begins with `'`.
The command exits with 0 when it's done, 1 if rows are held, 2 if the input can't be used, and 3 if
the folder exists already or can't be saved.

Rows are matched by a *key*, which is the original's first column whose cells are all filled in and
all different. To choose another, give `--key COLUMN`, more than once if it takes several columns.

## Deciding held rows
A row is *held* for you to decide if the command can't tell which original row it is. Every Swiss
GLN comes back as 7.601E+12, so with that as the key, all four rows of the example are held:

    tmp/undamage examples/export.csv examples/returned.csv --key gln --out tmp/first

Until a row is decided, the originals that it may be stay unchanged in restored.csv. Open held.csv,
and in its `decision` column write the row's number in the original, `new`, or `drop` to leave it
out. An original is removed once no row is or may be it, so `drop` can remove one. The `suggestion`
column has the row that the other cells point to. Save it, and run again:

    tmp/undamage examples/export.csv examples/returned.csv --key gln --decisions tmp/first/held.csv --out tmp/second

Rows that you leave blank stay held. Each new held.csv includes the decisions so far. Its `inputs`
column ties them to the two files, so a list is refused if it lacks that column, or if either file
has changed. A list that you write by hand needs `returned_row`, `decision` and `inputs`.

## Repairing edited and new cells
A cell that an editor typed has no original to go back to, so it stays as it came back. After the
first example above, tmp/result/repairs.csv lists three such cells. These are its first columns:

| cell | repair | suggestion | came_back_as |
|-|-|-|-|
| A5 | | [0230] | 230 |
| B5 | | | '7.601E+12 |
| G5 | | [0311112233] | 311112233 |

If the same text was restored elsewhere in the column, and always to the same original, that's the
suggestion. So a new row's `Z?rich` gets `[Zürich]`, and its `WAHR` gets `[true]`. Digits that
another row lost are never suggested, so `7.601E+12` doesn't get that row's GLN. Otherwise a
suggestion undoes the column's usual damage to zeros, dates, decimal points or garbled accents.

`cell` is the address in the returned copy. Open the list in a spreadsheet, and fill in `repair`:

| Repair | What becomes of the cell |
|-|-|
| blank | It stays open |
| `keep` | It's right as it came, and loses its warning |
| `[7601001000042]` | It gets exactly what's between the outer brackets, and `[]` empties it |

A suggestion is only used if you copy it there. Save the list as CSV in UTF-8, and run again, with
the same `--key` and `--decisions` if you gave any:

    tmp/undamage examples/export.csv examples/returned.csv --repairs tmp/result/repairs.csv --out tmp/mended

restored.csv and edits.csv now have the repaired text. Each new repairs.csv includes the repairs so
far, so you can pass that on next time. Open cells don't affect the exit code.

You can add a line for any edited cell or any cell of a new row, even one without a warning. A line
needs only `cell`, `repair` and `inputs`. The whole list is refused, naming the row, if a repair has
any other form, was made for other files, names any other cell or one that's been named already, or
changes a key so that two rows would share it.

## The conversions that it knows
A *conversion* is a change that a spreadsheet makes by itself. Some *lose detail*, which means that
different cells can come back the same, as all GLNs do.

| Kind | Examples |
|-|-|
| Zeros and plus signs | 0441234567 → 441234567, +41441234567 → 41441234567 |
| Long numbers | 7601001234567 → 7.601E+12, 7,60E+12 or 7601000000000; digits after the 15th → 0; 12E3 → 1.20E+04 |
| Decimals | 12.50 → 12,5; 47.376887129 → 47.37688713; 47.376887 → 47.376.887 |
| Long decimals | 47.376887123456789 → 47.3768871234568 or 47,3768871234567, rounded or cut to 15 digits |
| House numbers | 3-5 → 03. Mai, 03-mai, 03.mag, 03.05.2027 or 46510; 12/14 → déc.14 or 01.12.2014; 3 a → 3:00 AM |
| Dates and times | 2024-03-01 → 01.03.2024, 01/03/24 or 45352; 8:00 → 08:00:00 |
| Truth values and formulas | true → WAHR, VRAI or VERO; +41-44-123-45-67 → -238; +plus → #NOM? |
| Accents and line breaks | ü → Ã¼, √º, � or ?; é → È; CR LF → LF |

Either file can be in UTF-8, UTF-16, Windows-1252, Mac Roman or DOS 850, with commas, semicolons,
tabs or bars. A code page has to be guessed, and a file with few accents may leave a doubt, which
the command then prints. Even with no doubt the guess can be wrong, so it also lists the edits'
characters outside ASCII, for you to check in edits.csv. Saving as UTF-8 avoids both.

## Limits
Most of these cases end with exit code 0, so read edits.csv and undone.csv before you use the result.

Rows:
- The copy must be the whole directory. Any row that it lacks is removed.
- New rows can share a key or have none, with no warning.
- Don't give a new row an old row's id. It's held if it would get lost detail back and little else
  agrees. But it's taken for an edit, and gets the old row's GLN, if only one cell differs or if it
  keeps a cell that only the old row had, such as its town.
- An intact key always wins. So a new row that's typed as 017 overwrites the old 017 that came back
  as 17, and no decision can undo that.
- Don't renumber the ids. In a file without GLNs, each row then takes its neighbor's place. In any
  file, a row with a new id may count as removed and added, and so lose its GLN.

Cells:
- An edit that the spreadsheet erased, such as to a GLN's last digit, can't be seen. That cell gets
  its original back.
- A changed GLN that shows as 7.601E+12, where the old one would show as 7.60101E+12, is kept only
  if such cells are fewer than five, and outnumbered by those that show the missing digits.
  Otherwise it gets the old GLN back, as it does if it was spelled out as 7601000000000. An
  unchanged GLN that was saved from a narrower column than the rest can be taken for an edit, and
  then has a warning.
- An edit that looks like a conversion can be undone. That goes for corrections of old garbling,
  such as `Z¸rich` to `Zürich`, and for a `?` that's typed over a `✓`.
- A conversion that the program doesn't know passes as an edit, with no warning. Examples are
  47.376887 saved as `47.3769`, and Jurić saved as `Juric`.
- A zero that was lost in an added column gets no warning either.

Columns:
- A column that takes another's name gets that one's lost digits, with no warning. So does a new
  column in the place of a removed one, since that looks like a rename. There the command asks you
  to check each renamed column that got lost detail back.
- A renamed column of GLNs or of reformatted times is only found if it still follows the same column
  that kept its name. Otherwise it counts as removed and added, and keeps its damage. In turn, a new
  column that mostly repeats a removed one's values is taken for it.

Files:
- Give the original first. In the other order, the damage counts as edits.
- Only the last `--repairs` counts, so put all your repairs in one list.
- A wrong guess at a code page isn't put right. If `Müller` is read as `MŸller`, you're asked to
  check `Ÿ`, but the cell stays so until you repair it.
- One stray byte makes a UTF-8 file count as a code page, so all its accents are misread. In turn, a
  file that's valid UTF-8 is always read as that, with no notice, even if it was saved in a code
  page.
- A comma file that was opened with semicolons is refused if its header was padded with them, or if
  a row was saved as one cell. Split it into columns, and save it again. That can be missed if the
  last column was renamed too, or if a row's only quoted cell is its first and has a line break. The
  padding or the junk rows are then listed as edits.
- A copy with CR line endings is refused if a column's name has a line break.
- edits.csv is for people, not programs. It names a column only by its name, which two may share,
  and joins a row's cells with " | ", which a cell may contain.
- Both files are held in memory. 20,000 rows take under 2 seconds, and 500,000 rows (50 MB) take
  about 40 seconds and 2 GB. On such huge files, a key of several columns with few values each can
  take minutes.

## How sure it is
Some things are proved, which means that they hold for every input on which the command finishes.
The proofs take the conversions as given. They start once the files have been read and end before
the results are written, so they don't rule out the limits above. NOTES.md has the exact rules.

**Proved, before your repairs are made:**
- A changed cell gets its original back only if a conversion of the original gives exactly what came
  back. Any other change to a matched row is kept as it came.
- Known damage in a matched row is always undone, with two exceptions that are kept as edits. One is
  a rare change that someone could have typed. The other is a long number that the rest of its
  column shows was changed.
- Every edited cell, added row and removed row gets a line in the list of edits.
- New rows are added exactly as they came back. Lining up the columns alters no cell, and drops no
  column that came back with a name or contents.
- Unless you decide it, a row is matched only if the keys leave no doubt, where an intact key wins
  over damaged ones. Nor is a row matched that looks like another pharmacy. Such a row would get
  lost detail back and differs in two or more cells, and outside the key, no cell that kept its
  detail singles out the original.
- Any other row is matched if its key is filled in, came back intact and can't be mistaken for
  another.
- Unless you decide it, a row counts as new only if its key fits no original. Any other unmatched
  row is held, and no original that its key leaves in doubt is removed in the meantime.
- No two returned rows are taken for the same original, even by your decision.

**Proved, of your lists and of the command:**
- A decision or a repair is followed only if its `inputs` is this run's, and just as you wrote it.
  Every line that you filled in is followed, or else the list is refused.
- A decision only settles a held row, and a repair only changes the edited or new cell that it
  names. Without `--repairs`, nothing is repaired.
- An original is suggested for the same text only if that text was always restored to it in the
  column's unedited cells of matched rows, in whatever order, and it lost no digits on the way.
- A run whose input is refused writes nothing. The compiler also checks that, apart from making the
  new folder, the program only reads files.

**Only tested:**
- The conversions are tried on examples and an imitation spreadsheet, but not on a real Excel or
  LibreOffice. That includes which could be typed or lose detail or digits, how many digits a long
  number shows, and that no unlisted variant counts, such as one that adds the year 1950.
- The remaining rules for matching, holding and adding rows are compared with a plain model on
  generated tables. So are accepting valid decisions and repairs, refusing a shared key, the cells'
  addresses, the choice of suggestions, and what the five files say.
- Tests alone cover reading the files, guessing their code pages and separators, refusing a copy
  that was never split, choosing the key and telling which column is which. The same goes for the
  warnings, what's printed, and that the other suggestions invent no digits.
- It's only tested that the proved steps are put together correctly, and that `inputs` changes when
  a file does.
- It's only tested that nothing is overwritten, and that the folder is whole or missing after a
  crash or a power cut.

To run the proofs and the tests yourself, use `stet prove` and `stet test --scripts`.
