# Notes

## Open questions
- **What does the source server look like?** SPEC.md doesn't say. The command assumes a catalog in
  JSON, with tables and mappings in CSV.
- **Can the figures be added?** They're taken to be levels, such as millions at the prices of the
  base year. Index numbers and chained volumes splice correctly, but a sum of them means little
  without weights, and the command can't tell them apart.
- **Does the server ever rewrite a file?** A correction is taken to come as a new release or mapping,
  with its own date. A file that's changed in place, or a backdated one, can't be noticed.
- **Which part of an overlap gives the factor?** One period, next to the join, and not an average,
  so that the growth across the join is one that was really published.
- **May an older edition fill in a suppressed figure?** No, since that would publish an estimate of
  what the source chose to withhold.

## Rules that must always hold
1. Nothing published after my chosen date affects my result.
2. Rescaling never changes a growth rate within a stretch.
3. Two values that no usable overlap connects have a marked break between them.
4. Every period appears exactly once in a series, with a value or the reason that it has none.
5. A suppressed figure never becomes a number, alone or in a sum, and a zero stays a zero.
6. Industries are combined only where the mapping shows that they cover the same activities.
7. I get the whole result or an error, and never a history that lacks a file that failed to arrive.
