# Notes

## Open questions about the spec
- Is a list of repairs among the files whose guessed code page I'm told of? The ticket collects the
  characters before repairs, but rule 16 covers a repaired cell too. So the list gets a line of its
  own, as "Columns and files" says.
- Can a value that came back intact show a rename, if other cells could have become it by losing
  detail? An old 7.601E+12 among the original's GLNs would then give them to any new column of GLNs.
  So rule 15 is kept, and such a value doesn't count.

## Rules that must always hold
1. A cell gets its original text back only when a known conversion of that text gives exactly what
   was returned, or when I repair it to that.
2. Every other change that an editor made is kept as it came back unless I repair it, and is in the
   list of edits.
3. A new row is never given digits that didn't come back with it, except by my repair.
4. Rows that can't be told apart by their keys are never guessed at. They wait for a person, and
   until then the original rows stay as they were.
5. No two returned rows are taken for the same original row.
6. My files are never overwritten, and I never get half a result.
7. A row that looks like another pharmacy never gets an old row's lost digits unless I decide so.
8. A decision is only followed for the two files that it was made for.
9. A refused run writes nothing.
10. A repair changes only the cell that it names, to exactly my text. No suggestion reaches
    restored.csv by itself.
11. A suggestion never invents a digit, other than leading zeros.
12. Repairs are followed only for the two files that they were made for, and all or none.
13. A suggestion of what the same text stood for is the original text of a cell that this run
    restored in the same column. The order of the rows makes no difference to it.
14. A number that its column shows was changed, by the rule under "Cells", never gets its old digits
    back, except by my repair.
15. Values that lost detail never show that a column in another place is a rename.
16. If an edit's characters depend on a guessed code page, I'm told.

## Other rules
Cells
- A change that someone could have typed (a dropped zero, a rewritten decimal, date, time or truth
  value, or a mix-up of two code pages) is an edit if it hit fewer than five cells of its column and
  spared more than it hit, counting matched rows only. It then gets a warning.
- Take a column's long whole numbers, in matched rows, whose scientific notation fits their
  originals. Suppose that for some N, some show N digits or more before the E, and others fit only
  if rounded to fewer than N. If those others are fewer than five and outnumbered, they were
  changed. They're edits with a warning, but still count as fitting when rows are matched.
- Any other known conversion is always undone, including zeros for a long number's last digits, a
  day's serial number such as 46510, other garbling, and a mix-up on top of another conversion, as
  in 01. M‰r for 1-3.
- An edited cell isn't restored in part, so garbled accents beside the edit stay, with a warning,
  until I repair it.
- In a new row, damage that looks like ordinary text, as -238 or L?we does, gets a warning only if
  such damage was undone elsewhere in its column. A decimal only looks rounded if it has 11
  characters or 15 significant digits.
- In a column where reformatted times were undone, an edited or new time with seconds of 00, alone
  or after a date, gets that damage's warning.
- A new row with lost digits goes into restored.csv as it came back, with a warning, until I repair
  it. That alone doesn't change the exit code.
- A change of case, or of the spaces around text, is an edit.
- A year that a spreadsheet adds to a day and a month can be any from 2000 to 2099.

Rows
- A row is held if its key fits several original rows, or if another returned row fits the same one.
  A key that came back intact wins over damaged ones, and 007 is no rival for 7 if both are back.
  The other columns never settle such a row, and only give a suggestion.
- A key that's empty or has lost detail, as 7.61235E+12 has, could be a new row's. It matches only
  if no other cell differs, or if more cells fit that row alone than differ. Otherwise the row is
  held.
- Any other damaged key, such as 7 for 007, is held if two or more cells differ and none fits that
  row alone. Here and above, a cell that has lost detail doesn't count as fitting a row alone.
- Whatever its key, even an intact one, a row looks like another pharmacy and is held if one of its
  cells is the original's with detail lost, two or more cells differ, and no cell outside the key
  fits that original alone. Again a cell that has lost detail doesn't count, and nor does an empty
  one. One such cell does vouch for an intact key.
- A row whose key fits no original is held if more of its cells fit one unmatched row alone than
  differ from it, or if one cell of its key could be an unmatched row's, damaged. Otherwise it's
  new.
- A held row's candidates are the unmatched rows that its key fits, and those that either of these
  two signs points to. held.csv shows the first five, and all of them stay until it's decided. So
  if the GLN is one of several key columns, a single held row can put off every removal.
- The suggestion is the candidate that the most cells fit alone, unless there's a tie, more cells
  differ from it, or it would be suggested for two rows.
- A decision can name any unmatched original row.
- Sorting the rows is no edit. New rows go at the end, and a row with only empty cells is ignored.
- Row numbers are those that a spreadsheet shows, so the header is row 1.

Repairs
- repairs.csv has a line for each edited cell or new row's cell that gets a warning or has a repair,
  by the copy's rows and then its columns. A held row has none. A line's warning and suggestion are
  about the cell as it came back, so they stay once it's repaired.
- The first choice of suggestion is what the same text stood for. That takes the column's unedited
  cells, in matched rows, that came back as exactly the whole text. There has to be one, and all
  have to have been restored to the same original, so one that came back intact rules it out. A row
  that I matched by a decision counts, and my repairs don't.
- That original isn't suggested if it lost a digit on the way, other than a leading zero. That goes
  for digits that were rounded, cut off or run as a formula, a decimal's last zeros (12.50 for
  12,5), a century (2019-04-01 for 01.04.19) and seconds (08:30:00 for 08:30). A month's name and a
  day's serial number carry their digits, so 03. Mai can get 3-5.
- Where that gives nothing, only these are suggested, each only where that damage was undone in the
  same column. If they give different texts, none is.
  - Digits alone get the zeros or plus that more than half had lost, of the column's unedited cells
    that came back as that many digits. Those have to have lost the same, so 0 and 00 don't add up.
  - A real day-first date with a four-digit year is written like 2027-01-09, if such dates were
    restored.
  - A decimal comma becomes a point, if points became commas. Scientific notation gets no
    point, since it would still be damaged.
  - Each letter of UTF-8 that was misread in a code page, once or twice, is put right. Everyday
    characters stay if they'd give an unlikely letter, as ’é would in Mac Roman, and so does what
    another code page garbled.
- Repairs apply after decisions, and never change how rows are matched or other cells are judged.
- A cell that's repaired to its original text counts as neither edited nor restored.
- The list is refused if a repair changes a key so that two rows of restored.csv share it. That's
  judged once all repairs are made, so two keys can be swapped. Held rows' originals count, and
  removed rows don't. The first such repair in the list is named.
- Text in brackets is written to repairs.csv as it is, and never gets a ', so it can be passed on.

Columns and files
- Columns are found by name, even a damaged one, and moving them is no edit. Added columns go at
  the end, and removed ones are left out.
- A new name is a missing column renamed, wherever it stands, if more than half of its different,
  non-empty values fit that column without lost detail, with no rival. A value doesn't count if any
  of that column's cells could have become it by losing detail, even if another cell has it intact.
- Of the remaining columns, a new name can only be a missing one in the same place. That means that
  the nearest column to the left that kept its name is the same in both files, or there's none in
  either. There the contents tell which is which: more than half of its values have to fit, even
  with lost detail, and with no rival. Otherwise it has to have the same position too.
- Columns that share a name go in order, unless one was added or removed and the contents tell.
- With no edits, restored.csv is the original byte for byte, except that lines that end in a lone CR
  are given LF. If the columns have changed, cells are quoted only where they need it.
- The code page of a file that isn't valid UTF-8 is the one in which the fewest characters look odd,
  and the command says so if another would do as well.
- After those doubts, the original and then the copy each get a line if they were read in a code
  page. It lists the characters outside ASCII in edited cells, new rows and new column names, before
  repairs, once each and in Unicode order. With no such characters there's no line. A control
  character is shown as U+FFFD.
- A list of repairs that was read in a code page gets that line too, last, with the characters of
  its own repairs, unless a doubt was printed for it.
- If the original's code page lacks a letter that was typed, restored.csv is in UTF-8 with a
  byte-order mark, and the command says so.
- A short row is filled with empty cells. A row with text beyond the header's width is refused.
- The copy is refused if a row was saved as one cell: it has text in its first cell alone, which is
  a row exactly as wide as the header when it's read with the copy's separator, or has that
  separator directly followed by a double quote. That doesn't apply to a header of one column, or if
  an original row has that text in that column, wherever it was moved.
- Before that, the copy is refused as padded if its last column name is the original's last, even a
  damaged one, followed only by semicolons.
- The lists are in UTF-8 with a byte-order mark, and have the returned copy's separator.
