# undamage

Compares a CSV file with the copy that came back from a spreadsheet. It undoes the spreadsheet's
automatic changes to codes, dates and accents, and keeps the deliberate edits.

## Running it
Build it with `stet build -o tmp/undamage`, and then:

    tmp/undamage examples/export.csv examples/returned.csv --out tmp/result

It prints which conversions it found in each column, and makes a new folder with five files:

| File | What it holds |
|-|-|
| restored.csv | The original with the real edits made, in its own order, separator and encoding |
| edits.csv | Each edited cell, and each added or removed row or column. One that still looks damaged has a warning |
| undone.csv | Each cell that was restored, and what had happened to it |
| held.csv | The rows that a person has to decide |
| repairs.csv | The edited cells and new rows' cells that may still be damaged, for you to mend |

The four lists are meant for a spreadsheet, so a value that it could damage again begins with `'`.
The command exits with 0 when it's done, 1 if rows are held, 2 if the input can't be used, and 3 if
the folder exists already or can't be saved.

Rows are matched by the original's first column whose cells are all filled in and all different.
To choose the key, give `--key COLUMN`, more than once if it takes several columns.

## Deciding held rows
Every Swiss GLN comes back as 7.601E+12, so this holds all four rows:

    tmp/undamage examples/export.csv examples/returned.csv --key gln --out tmp/first

Until a row is decided, the originals that it may be stay unchanged in restored.csv. Open held.csv,
and in its `decision` column write the row's number in the original, `new`, or `drop` to leave it
out. An original is removed once no row is or may be it, so `drop` can remove one. The `suggestion`
column has the row that the other cells point to. Save it, and run again:

    tmp/undamage examples/export.csv examples/returned.csv --key gln --decisions tmp/first/held.csv --out tmp/second

Rows that you leave blank stay held. Each new held.csv includes the decisions so far. Its `inputs`
column ties them to the two files, so a list is refused if it lacks that column, or if either file
has changed. A list that you write by hand needs `returned_row`, `decision` and `inputs`.

## Repairing edited and new cells
A cell that an editor typed has no original to go back to, so it stays as it came back. After the
first command above, tmp/result/repairs.csv lists three such cells. These are its first columns:

| cell | repair | suggestion | came_back_as |
|-|-|-|-|
| A5 | | [0230] | 230 |
| B5 | | | '7.601E+12 |
| G5 | | [0311112233] | 311112233 |

If the same text was restored elsewhere in the column, and always to the same original, that's the
suggestion. So a new row's `Z?rich` gets `[Zürich]`, and its `WAHR` gets `[true]`. Digits that
another row lost are never suggested, so `7.601E+12` doesn't get that row's GLN. Otherwise a
suggestion undoes the column's usual damage to zeros, dates, decimal points or garbled accents.

`cell` is the address in the returned copy. Open the list in a spreadsheet, and fill in `repair`:

| Repair | What becomes of the cell |
|-|-|
| blank | It stays open |
| `keep` | It's right as it came, and loses its warning |
| `[7601001000042]` | It gets exactly what's between the outer brackets, and `[]` empties it |

A suggestion is only used if you copy it there. Save the list as CSV in UTF-8, and run again, with
the same `--key` and `--decisions` if you gave any:

    tmp/undamage examples/export.csv examples/returned.csv --repairs tmp/result/repairs.csv --out tmp/mended

restored.csv and edits.csv now have the repaired text. Each new repairs.csv includes the repairs so
far, so you can pass that on next time. Open cells don't affect the exit code.

You can add a line for any edited cell or any cell of a new row, even one without a warning. A line
needs only `cell`, `repair` and `inputs`. The whole list is refused, naming the row, if a repair has
any other form, was made for other files, names any other cell or one that's been named already, or
changes a key so that two rows would share it.

## The conversions that it knows
| Kind | Examples |
|-|-|
| Zeros and plus signs | 0441234567 → 441234567, +41441234567 → 41441234567 |
| Long numbers | 7601001234567 → 7.601E+12, 7,60E+12 or 7601000000000; digits after the 15th → 0; 12E3 → 1.20E+04 |
| Decimals | 12.50 → 12,5; 47.376887129 → 47.37688713; 47.376887 → 47.376.887 |
| Long decimals | 47.376887123456789 → 47.3768871234568 or 47,3768871234567, rounded or cut to 15 digits |
| House numbers | 3-5 → 03. Mai, 03-mai, 03.mag, 03.05.2027 or 46510; 12/14 → déc.14 or 01.12.2014; 3 a → 3:00 AM |
| Dates and times | 2024-03-01 → 01.03.2024, 01/03/24 or 45352; 8:00 → 08:00:00 |
| Truth values and formulas | true → WAHR, VRAI or VERO; +41-44-123-45-67 → -238; +plus → #NOM? |
| Accents and line breaks | ü → Ã¼, √º, � or ?; é → È; CR LF → LF |

Either file can be in UTF-8, UTF-16, Windows-1252, Mac Roman or DOS 850, with commas, semicolons,
tabs or bars. A code page has to be guessed, and a file with few accents may leave a doubt, which
the command then prints. Even with no doubt the guess can be wrong, so it also lists the edits'
characters outside ASCII, for you to check in edits.csv. Saving as UTF-8 avoids both.

NOTES.md has the finer rules.

## Limits
Most of these cases end with exit code 0, so read edits.csv and undone.csv before you use the result.

Rows:
- The copy must be the whole directory. Any row that it lacks is removed.
- New rows can share a key or have none, with no warning.
- Don't give a new row an old row's id. It's held if it would get lost detail back and little else
  agrees. But it's taken for an edit, and gets the old row's GLN, if only one cell differs or if it
  keeps a cell that only the old row had, such as its town.
- An intact key always wins. So a new row that's typed as 017 overwrites the old 017 that came back
  as 17, and no decision can undo that.
- Don't renumber the ids. In a file without GLNs, each row then takes its neighbor's place. In any
  file, a row with a new id may count as removed and added, and so lose its GLN.

Cells:
- An edit that the spreadsheet erased, such as to a GLN's last digit, can't be seen. That cell gets
  its original back.
- A changed GLN that shows as 7.601E+12, where the old one would show as 7.60101E+12, is kept only
  if such cells are fewer than five, and outnumbered by those that show the missing digits.
  Otherwise it gets the old GLN back, as it does if it was spelled out as 7601000000000. An
  unchanged GLN that was saved from a narrower column than the rest can be taken for an edit, and
  then has a warning.
- An edit that looks like a conversion can be undone. That goes for corrections of old garbling,
  such as `Z¸rich` to `Zürich`, and for a `?` that's typed over a `✓`.
- A conversion that the program doesn't know passes as an edit, with no warning. Examples are
  47.376887 saved as `47.3769`, and Jurić saved as `Juric`.
- A zero that was lost in an added column gets no warning either.

Columns:
- A column that takes another's name gets that one's lost digits, with no warning. So does a new
  column in the place of a removed one, since that looks like a rename. There the command asks you
  to check each renamed column that got lost detail back.
- A renamed column of GLNs or of reformatted times is only found if it still follows the same column
  that kept its name. Otherwise it counts as removed and added, and keeps its damage. In turn, a new
  column that mostly repeats a removed one's values is taken for it.

Files:
- Give the original first. In the other order, the damage counts as edits.
- Only the last `--repairs` counts, so put all your repairs in one list.
- A wrong guess at a code page isn't put right. If `Müller` is read as `MŸller`, you're asked to
  check `Ÿ`, but the cell stays so until you repair it.
- One stray byte makes a UTF-8 file count as a code page, so all its accents are misread. In turn, a
  file that's valid UTF-8 is always read as that, with no notice, even if it was saved in a code
  page.
- A comma file that was opened with semicolons is refused if its header was padded with them, or if
  a row was saved as one cell. Split it into columns, and save it again. That can be missed if the
  last column was renamed too, or if a row's only quoted cell is its first and has a line break. The
  padding or the junk rows are then listed as edits.
- A copy with CR line endings is refused if a column's name has a line break.
- edits.csv is for people, not programs. It names a column only by its name, which two may share,
  and joins a row's cells with " | ", which a cell may contain.
- Both files are held in memory. 20,000 rows take under 2 seconds, and 500,000 rows (50 MB) take
  about 40 seconds and 2 GB. On such huge files, a key of several columns with few values each can
  take minutes.

## How sure it is
The proofs begin with the two files as tables of cells, and end with the rows and the edits that the
program decides to write. They cover the runs that finish, and they take the conversions as given.
What they say of cells and rows holds before your repairs, which are made last.

Two things can go wrong in spite of them:
- A wrong guess at a code page changes the letters that an editor typed. You have to check those.
- Apart from the two exceptions below, a conversion needn't agree with the rest of its column. So an
  edit that looks like one is undone, such as a `?` that's typed over a `✓`.

**Proved, of cells:**
- In a matched row, a cell that came back changed gets its original text only if a conversion of
  that text gives exactly what came back. Otherwise it's marked as an edit, and kept as it came.
- If a known conversion does give that, the cell is restored, with two exceptions. One is a rare
  change that could have been typed. Rare means that, in the column's matched rows, it hit fewer
  than five cells and spared more than it hit.
- The other is a long whole number that fits only if rounded to fewer than N digits, where fewer
  than five in those rows do, and more show N digits or more. It never gets its old digits back.
  Telling whether a cell is such a number, and how many digits it fits and shows, is only tested.
- Each edited cell has a line in the list of edits, with its row, its column and its text before and
  after. Each added or removed row has one too. Only changes to the columns add further lines.
- Lining up the columns alters no cell, and drops no column that came back with a name or contents.

**Proved, of rows:** a cell *fits* an original row if it's that row's text, intact or converted, and
otherwise it *differs*. One that's empty or has lost detail, as 7.601E+12 has, never counts as
fitting one row *alone*.
- Without a decision, a row is matched only if its key fits that original and no other, and no other
  returned row's key fits that original. The exceptions are that an intact key wins over damaged
  ones, and that 007 is no rival for 7 if both are back.
- If that key is empty or has lost detail, either no cell differs, or more cells fit that original
  alone than differ. The key's own cells can count among those.
- Without a decision, no row is matched that looks like another pharmacy, whatever its key. That's a
  row in which one cell is the original's with detail lost, two or more cells differ, and no cell
  outside the key fits that original alone.
- Without a decision, a row is taken for new only if its key fits no original, and no cell of its
  key could be an unmatched original's, damaged. Every other unmatched row is held.
- While a row is held, no original is removed whose key could have come back as that row's (again
  apart from 007 for 7), or has a cell that could have been damaged into that row's. Nor is any
  other of its candidates.
- A key that isn't empty, came back intact and can't be mistaken for another is matched, unless
  its row looks like another pharmacy.
- A held row is settled only by a decision whose `inputs` is this run's, and just as that says. Each
  decision is followed or else the list is refused, and none overrules a row that wasn't held.
- No two returned rows are taken for the same original row, even by a person's decision.
- The rows that were found to be new are all added, exactly as they came back, and no others are.

**Proved, of repairs:**
- A repair is made only if a line whose `inputs` is this run's asks for it, and only to an edited
  cell or a new row's. Every line that isn't blank is followed, or else the list is refused.
- A repaired cell gets exactly the text between the brackets, and is marked as an edit unless that's
  its original text. No other cell changes, and nor does the way that rows are matched.
- Without `--repairs`, the step that makes repairs isn't run. So no suggestion is used by itself.

**Proved, of suggesting what the same text stood for:**
- It looks at all of the column's intact and restored cells in matched rows, and at no others.
- It suggests an original only if at least one of those cells came back as the same text, and all
  that did were restored to that original. The order of the rows makes no difference.
- That original wins over any other kind of suggestion, unless it lost digits on the way. Then this
  kind suggests nothing. Telling which conversions lose digits is only tested.

**Proved, of the command:** a run whose input is refused writes nothing.

**Checked by the compiler:** apart from making the new folder, the program only reads files.

**Only tested:**
- The conversions, which of them are known, and which could be typed or lose detail. They're checked
  against examples and an imitation spreadsheet, and not against a real Excel or LibreOffice.
- That a row whose key is damaged but has lost no detail, such as 7 for 007, is held if two or more
  cells differ and no other cell fits that original alone. The proof lets the key vouch for itself.
- That a row with a damaged key is matched, or a new row added, whenever it should be, and that
  valid decisions are accepted. The same goes for the suggestions in held.csv, and for holding a row
  whose other cells point to an unmatched original. These are compared with a plain model on
  generated tables, with keys of up to three columns.
- That valid repairs are accepted, that a repair to a shared key is refused, and which letters a
  column has in an address. These are compared with that model too.
- The other suggestions for repairs, and that none invents a digit other than leading zeros. That
  each line gets its own column's suggestion is compared with the model.
- Writing the five files. On those tables, the original with the changes in edits.csv made has to be
  restored.csv, undone.csv has to list just the restored cells, and repairs.csv has to carry the
  repairs on to the next run.
- Reading the files, guessing their code pages and separators, refusing a copy that was never
  split, choosing the key, telling which column is which, the warnings, and the lines that ask you
  to check a rename or the edits' characters.
- That a conversion which restores a cell is among those listed above. The proof would allow a
  variant too, such as one that adds the year 1950. Likewise, it would let such a variant make a row
  look like another pharmacy, and so be held.
- That the command gives each proved step the last one's result, passes on the decisions and the
  repairs it's given, and works out another `inputs` once a file has changed.
- That nothing is overwritten, and that the folder is whole or missing after a crash or a power cut.
