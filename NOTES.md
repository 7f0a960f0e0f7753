# Notes

## Rules that must always hold
1. Unless I repair it so, a cell gets its original text back only when a known conversion of that
   text gives exactly what was returned, and never if it's a number that its column shows was
   changed (see "Cells").
2. Every other change that an editor made is kept as it came back unless I repair it, and is in the
   list of edits.
3. A new row is never given digits that didn't come back with it, except by my repair. Nor does a
   row that looks like another pharmacy get an old row's lost digits, unless I decide so.
4. Rows that can't be told apart by their keys are never guessed at. They wait for a person, and
   until then the original rows stay as they were.
5. No two returned rows are taken for the same original row.
6. My files are never overwritten, I never get half a result, and a refused run writes nothing.
7. Decisions and repairs are followed only for the two files that they were made for, and all or
   none.
8. A repair changes only the cell that it names, to exactly my text.
9. No suggestion reaches restored.csv by itself, or invents a digit other than leading zeros. A
   suggestion of what the same text stood for is the original text of a cell that this run restored
   in the same column, whatever the order of the rows.
10. Values that lost detail never show that a column in another place is a rename.
11. If an edit's characters depend on a guessed code page, I'm told.

## Other rules
Cells
- A cell has *lost detail* if it's in scientific notation, its digits were rounded away or turned
  into zeros, it was run as a formula, or its accents were replaced by a sign. A reformatted time
  always counts as lost detail too.
- A change that someone could have typed (a dropped zero, a rewritten decimal, date, time or truth
  value, or a mix-up of two code pages) is an edit if it hit fewer than five cells of its column and
  spared more than it hit, counting matched rows only. It then gets a warning.
- Take a column's long whole numbers, in matched rows, whose scientific notation fits their
  originals. Suppose that for some N, some show N digits or more before the E, and others fit only
  if rounded to fewer than N. If those others are fewer than five and outnumbered, they were
  changed. They're edits with a warning, but count as fitting when rows are matched.
- Any other known conversion is always undone, including zeros for a long number's last digits, a
  day's serial number such as 46510, other garbling, and a mix-up on top of another conversion, as
  in 01. M‰r for 1-3.
- An edited cell isn't restored in part, so garbled accents beside the edit stay, with a warning.
- In a new row, damage that looks like ordinary text, as -238 or L?we does, gets a warning only if
  such damage was undone elsewhere in its column. A decimal only looks rounded if it has 11
  characters or 15 significant digits.
- In a column where reformatted times were undone, an edited or new time with seconds of 00, alone
  or after a date, gets that damage's warning.
- A change of case, or of the spaces around text, is an edit.
- A year that a spreadsheet adds to a day and a month can be any from 2000 to 2099.

Rows
- A cell *fits* an original row if it's that row's text, intact or converted, and otherwise it
  *differs*. It's a *clue* if it fits that row alone, and is neither empty nor a damaged cell of the
  key. A clue is *firm* if it hasn't lost detail.
- A row is held if its key fits several original rows, or if another returned row fits the same one.
  A key that came back intact wins over damaged ones, and 007 is no rival for 7 if both are back.
  The other columns never settle such a row, and only give a suggestion.
- The less a key says, the more has to agree, or else the row is held:
  - A key that's empty or has lost detail, as 7.61235E+12 has, matches only if no cell differs, or
    if there are more firm clues than cells that differ.
  - Any other damaged key, such as 7 for 007, needs a firm clue if two or more cells differ.
  - Any key, even an intact one, needs a firm clue outside the key if two or more cells differ and
    one cell is the original's with detail lost. Otherwise the row *looks like another pharmacy*.
- A row whose key fits no original is held if it has more clues to one unmatched row than cells that
  differ from it, or if one cell of its key could be an unmatched row's, damaged. Otherwise it's
  new.
- A held row's candidates are the unmatched rows that its key fits, and those that either of these
  two signs points to. held.csv shows the first five, and all of them stay until it's decided. So
  if the GLN is one of several key columns, a single held row can put off every removal.
- The suggestion is the candidate with the most clues, unless there's a tie, more cells than that
  differ from it, or it would be suggested for two rows.
- A decision can name any unmatched original row, but can only be about a held row.
- Sorting the rows is no edit. New rows go at the end, and a row with only empty cells is ignored.
- Row numbers are those that a spreadsheet shows, so the header is row 1.

Repairs
- repairs.csv has a line for each edited cell or new row's cell that gets a warning or has a repair,
  by the copy's rows and then its columns. A held row has none. A line's warning and suggestion are
  about the cell as it came back, so they stay once it's repaired.
- What the same text stood for is told from the column's unedited cells, in matched rows, that came
  back as exactly the whole text. So one that came back intact rules it out. A row that I matched by
  a decision counts, and my repairs don't.
- The lost digits that keep an original from being suggested are any but leading zeros: those that
  were rounded, cut off or run as a formula, a decimal's last zeros (12.50 for 12,5), a century
  (2019-04-01 for 01.04.19) and seconds (08:30:00 for 08:30). A month's name and a day's serial
  number carry their digits, so 03. Mai can get 3-5.
- Where the same text gives nothing, only these are suggested, each only where that damage was
  undone in the same column. If they give different texts, none is.
  - Digits alone get the zeros or plus that more than half had lost, of the column's unedited cells
    that came back as that many digits. Those have to have lost the same, so 0 and 00 don't add up.
  - A real day-first date with a four-digit year is written like 2027-01-09, if such dates were
    restored.
  - A decimal comma becomes a point, if points became commas. Scientific notation gets no
    point, since it would still be damaged.
  - Each letter of UTF-8 that was misread in a code page, once or twice, is put right. Everyday
    characters stay if they'd give an unlikely letter, as ’é would in Mac Roman, and so does what
    another code page garbled.
- Repairs apply after decisions, and never change how rows are matched or other cells are judged.
- A cell that's repaired to its original text counts as neither edited nor restored.
- Whether a repair makes two rows share a key is judged once all repairs are made, so two keys can
  be swapped. Held rows' originals count, and removed rows don't. The first such repair in the list
  is named.
- Text in brackets is written to repairs.csv as it is, and never gets a ', so it can be passed on.

Columns and files
- Columns are found by name, even a damaged one, and moving them is no edit. Added columns go at
  the end, and removed ones are left out.
- A new name is a missing column renamed, wherever it stands, if more than half of its different,
  non-empty values fit that column without lost detail, with no rival. A value doesn't count if any
  of that column's cells could have become it by losing detail, even if another cell has it intact.
- Of the remaining columns, a new name can only be a missing one in the same place. That means that
  the nearest column to the left that kept its name is the same in both files, or there's none in
  either. There the contents tell which is which: more than half of its values have to fit, even
  with lost detail, and with no rival. Otherwise it has to have the same position too.
- Columns that share a name go in order, unless one was added or removed and the contents tell.
- With no edits, restored.csv is the original byte for byte, except that lines that end in a lone CR
  are given LF. If the columns have changed, cells are quoted only where they need it.
- The code page of a file that isn't valid UTF-8 is the one in which the fewest characters look odd.
  There's a doubt if another would do as well.
- After the doubts, the original, the copy and the list of repairs each get a line if they were read
  in a code page. It has the characters outside ASCII, once each and in Unicode order, with a
  control character as U+FFFD. With no such characters there's no line.
  - For the first two, those are in edited cells, new rows and new column names, before repairs.
  - For the list, they're in its own repairs. It gets no such line if a doubt was printed for it.
- If the original's code page lacks a letter that was typed, restored.csv is in UTF-8 with a
  byte-order mark, and the command says so.
- A short row is filled with empty cells. A row with text beyond the header's width is refused.
- A copy counts as padded if its last column name is the original's last, even a damaged one,
  followed only by semicolons. That's checked first.
- A row counts as saved as one cell if it has text in its first cell alone, which is a row exactly
  as wide as the header when it's read with the copy's separator, or has that separator directly
  followed by a double quote. That doesn't apply to a header of one column, or if an original row
  has that text in that column, wherever it was moved.
- The lists are in UTF-8 with a byte-order mark, and have the returned copy's separator.
