# Reviews

## 2027-01-09, of 170d30b
Tried on the built program, with made-up files, since there was no real spreadsheet. Each run is
`undamage o.csv r.csv --out x`. Below, ` / ` parts a file's lines, and files are UTF-8 unless it says
otherwise.

No fault showed in these: the 22 given cases; 4,000 random pairs of files with odd text, separators,
line endings and encodings, each with a round trip of repairs; extreme numbers and dates; links,
pipes and an `--out` that exists; a run's own files as input; and 20,000 rows, 2,000 columns, 99,500
repairs and cells of 32,000 letters, each in under 3 seconds. 500,000 rows weren't run again.

### Bugs, worst first
**1. A visible edit to a GLN is undone, and isn't listed as an edit.**
- o.csv: `id,gln / 1,7601009000011 / 2,7601009000028 / 3,7601009000035`
- r.csv: `id;gln / 1;7.60101E+12 / 2;7.601E+12 / 3;7.60101E+12`. The editor changed id 2's GLN to
  7601001234567.
- Right: one edit, with a warning and a line in repairs.csv. The other rows show that this column
  kept six digits, so the old GLN would have come back as 7.60101E+12. SPEC.md says that the command
  infers which conversions took place and keeps deliberate edits. README.md excuses only an edit
  that the spreadsheet erased, and this one can be seen.
- Got: exit 0, `0 edited, 3 restored`, an empty edits.csv, and the old GLN in restored.csv. It's the
  same when 199 of 200 rows show six digits, and for 7.6E+12 among rows of 7.61235E+12.

**2. Accents typed on a Mac are corrupted if the export is in Windows-1252.**
- o.csv, in Windows-1252: `id,name / 1,Bären / 2,Löwen / 3,Zürich`
- r.csv, in Mac Roman: `id;name / 1;B‰ren / 2;Lˆwen / 3;Z¸rich / 4;Müller`. The export was opened and
  saved in Mac Roman, and one row was added.
- Right: the new row is `4,Müller`, or at least a doubt or a warning is given. README.md lists both
  code pages and this mix-up (é → È), and rule 2 of NOTES.md keeps what an editor typed. A copy like
  this gives the right file if it's saved as UTF-8.
- Got: exit 0 and `4,MŸller`, with no doubt, no warning and nothing in repairs.csv. In a like run,
  a cell that was edited to `Hôpital` became `H™pital`.

**3. A typed sign becomes another character, with no doubt printed.**
- o.csv: `id,town,note / 1,Zürich,offen`
- r.csv, in Windows-1252: `id;town;note / 1;ZÃ¼rich;Mo · Fr`
- Right: the note is `Mo · Fr` (rule 2), or the command prints its doubt, as README.md says it does.
- Got: exit 0 and `Mo À Fr`, with no doubt or warning. Likewise `nach § 5` gives `nach ß 5`, and
  `Covilhã` gives `Covilh„`. `Mo • Fr` gives `Mo ï Fr`, with a doubt that doesn't name Windows-1252.
  It takes a copy in which no ordinary accent was typed.
- The original can be misjudged too. Take `id,note / 1,nach § 5 / 2,x` in Windows-1252, and a copy in
  UTF-8 with `x` edited to `Zürich`. In Windows-1252, restored.csv then reads `ZŸrich`.

**4. A spreadsheet's padding ends up in the last column of an unsplit copy.**
- o.csv: `id,hours,phone / 1,Mo-Fr; Sa,0441234567 / 2,Mo-Fr,0227654321`
- r.csv: `id,hours,phone; / 1,Mo-Fr; Sa,0441234567 / 2,Mo-Fr,0227654321;`. A spreadsheet that expects
  semicolons splits only the line that has one, and pads the others to two cells. Nobody edited it.
- Right: no edits, or a refusal, as for a row that was saved as one cell. SPEC.md asks for a list of
  the real edits.
- Got: exit 0, the column renamed to `phone;`, and the phone `0227654321;` in restored.csv. Both are
  in edits.csv as edits, with no warning.

### For the owner to decide
These follow README.md or NOTES.md, but could hurt. Each was seen, with exit 0 unless it says so.
- **A copy that's cut short is accepted.** The missing rows are removed, and a phone that's cut to
  `22765` is an edit. A header alone empties the directory. Should many removals stop the run?
- **A reused id can get the old GLN.** `2;7.601E+12;Stern;Chur` gets Rigi's GLN, if only Rigi was in
  Chur. So does a new column `gln_owner` in the place of `gln`, though a line asks you to check it.
- **A changed id can lose the GLN.** If a branch shares its name and town with another, it's removed
  and added again as 7.601E+12, with a warning. Moving and renaming the GLN's column loses them all.
- **An intact key beats the real row, and no decision can undo that.** If 017 comes back as 17 and a
  new row is typed as 017, the new row overwrites the old. 17 is held (exit 1), but deciding that
  it's the old row is refused.
- **New rows can share a key, or have none,** with no warning. A header that's pasted in again is
  added as a row.
- **Unknown conversions pass as edits with no warning:** 47.376887 as `47.3769` or `47'376'887`,
  7.70% as `7,70%`, and 2024-03-01 08:30:15.123 as `30:15.1`.
- **Some damage to typed cells isn't in repairs.csv:** a lost zero in an added column, or in two
  columns of one name that were swapped, and a new row's `08:00:00` where 8:00 came back so.
- **The last ticket isn't followed where digits were lost,** which is the open question in NOTES.md.
  That reaches beyond GLNs: `01.04.19` and `08:30` get no suggestion, and `12,5` gets `[12.5]`,
  although the same texts were restored to 2019-04-01, 08:30:00 and 12.50.
- **One stray byte in a UTF-8 original** makes it count as a code page. With a copy in UTF-8, the
  other accented cells are then listed as edits, and restored.csv is in that code page.

### What's called proved
The claim that a row with a damaged key, such as 7 for 007, needs another cell to agree lets the key
itself be that cell. So with a key of one column it rules nothing out. The program does hold such a
row, and that's tested.

## 2027-01-09, a second review, of 678009e
This looked where the first didn't, and is written in the same way. The code is the same, so the four
bugs above are still open. Again there was no real spreadsheet, so each copy was made by hand.

Tried: columns that are renamed, moved and replaced at once; renumbered and swapped ids; line breaks
in cells and headers; edits that resemble damage; and runs that are interrupted.

No fault showed in these: commas in the header of a semicolon file; a fully quoted original; two
byte-order marks; stray or unclosed quotes, which are refused; Ctrl-C or a file size limit while
saving, which leave no result; a million blank rows, 16,384 columns of padding, or 50,000 rows that
are all held or all replaced, each in about a second or less; and 500,000 rows of four columns, in
13 seconds.

### Bugs, worst first
**5. A renamed column keeps all its damage if another column was moved.**
- o.csv: `id,name,phone,town / 1,Adler,0441234567,Bern / 2,Rigi,0227654321,Chur`
- r.csv: `id;Telefon;town;name / 1;441234567;Bern;Adler / 2;227654321;Chur;Rigi`. The editor renamed
  `phone`, and moved `name` to the end.
- Right: one rename, and both phones restored, which is what either change gives alone. NOTES.md says
  that moving a column is no edit, and that a new name in the place of a missing one is a rename.
  README.md excuses only a column that's itself both moved and renamed.
- Got: exit 0, `phone` removed and `Telefon` added. Every phone lacks its zero in restored.csv and is
  listed as an edit, with no warning and nothing in repairs.csv. A GLN column in that place loses
  every GLN, with warnings.
- With two renames, a column can get another's digits. Take the header `id,name,gln,owner` and the
  row `1,Adler,7601001000011,7601002000010`, which come back as `id;GLN;Inhaber;name` and
  `1;7.601E+12;7.601E+12;Adler`. `Inhaber` gets the pharmacy's 7601001000011, with a line that asks
  you to check the rename, and `GLN` stays 7.601E+12.

**6. In an unsplit copy, a pharmacy with a line break in a cell is replaced by two junk rows.**
- o.csv: `id,name,hours / 1,Adler,"Mo-Fr / Sa" / 2,Rigi,Mo-Fr`. Adler's hours are one cell of two
  lines.
- r.csv: `id,name,hours / "1,Adler,""Mo-Fr" / "Sa""" / 2,Rigi,Mo-Fr`. A spreadsheet that expects
  semicolons keeps each line in column A, and quotes those that have a quote. Nobody edited it.
- Right: a refusal, as when that cell is `"a, b"`, or no edits. NOTES.md words the refusal only for a
  row that's whole in one cell, but SPEC.md asks for the real edits, and there were none.
- Got: exit 0 and `1 matched, 2 added, 1 removed`. Adler is gone from restored.csv, which has new
  rows with the ids `1,Adler,"Mo-Fr` and `Sa"`. There's no warning. It takes an export in which no
  row of one line has quotes, since such a row gets the copy refused.

**7. A copy with Mac line endings is refused if a column's name has a line break.** Nothing is lost.
- o.csv: `id,"Tel.\nNotfall"\n1,0441234567\n`, where `\n` is LF and `\r` is CR.
- r.csv: `id;"Tel.\nNotfall"\r1;441234567\r`
- Right: the phone is restored. It is if the lines end in CR LF, and a file whose lines end in CR is
  read if the line break is in any other row.
- Got: exit 2, `r.csv: line 2: a CR isn't followed by an LF`.

### For the owner to decide
These follow README.md or NOTES.md, or neither speaks of them, but could hurt. Each was seen, with
exit 0.
- **Correcting old garbling is undone.** If the export has `DelÈmont` and an editor corrects five such
  cells to `Delémont`, all five are put back, although seven `Zürich` in that column came back
  intact. So is a single correction of `Z¸rich`, beside one intact `Genève`. Only undone.csv and the
  printed tally show it. Should a column's intact accents count for more than five hits?
- **A typed `?` is undone** where the cell was a sign such as `✓` or `–`, even if the same sign came
  back intact in the other rows.
- **Renumbered ids can cost every phone its zero.** If the first row is deleted and the rest are
  numbered from 1 again, in a file without GLNs, each row is taken for its neighbor. No phone is
  restored, so none gets a warning. With GLNs, the rows are held if two cells differ.
- **A column that takes another's name gets that one's digits, with no line to check.** Delete `gln`
  and rename `gln_new` to `gln`, and the old GLNs are kept. If two columns are both called `gln` and
  the first is renamed, the second gets the first's GLNs.
- **A second `--repairs` silently replaces the first,** as when two editors each fill in a list.
- **More unknown damage passes as edits with no warning:** `Jurić` saved as `Juric`, a line break in
  a cell saved as a lone CR, and a renamed column's garbled name, `Ã–ffnung Sommer`, which no repair
  can name.
- **Giving the two files in the wrong order** makes each damaged cell count as edited, with no hint.
- **A key of several columns that each have few values is slow on a large file.** With three columns
  of about 80 values each, 499,200 rows took 155 seconds, where README.md says about 40. That's far
  more rows than the directory has.
