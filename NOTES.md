# Notes

## Open questions about the spec
- **May other columns settle keys that have become indistinguishable?** Every Swiss GLN turns into
  7.601E+12, so a whole directory can be held. The spec says that a person decides, so the other
  columns only give a suggestion.
- **Is a cell always restored when a conversion produces it?** The spec says "only when". An editor
  could have typed 815 for 0815, so it's restored only if the rest of its column bears that out.

## Rules that must always hold
1. A cell gets its original text back only when a known conversion of that text gives exactly what
   was returned.
2. Every other change that an editor made is kept as it came back, and is in the list of edits.
3. A new row is never given digits that didn't come back with it.
4. Rows that can't be told apart by their keys are never guessed at. They wait for a person, and
   until then the original rows stay as they were.
5. No two returned rows are taken for the same original row.
6. My files are never overwritten, and I never get half a result.
