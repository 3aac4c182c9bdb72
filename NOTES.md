# Notes

## Open questions
- **What does the source server look like?** SPEC.md doesn't say. The command assumes a catalog in
  JSON, with tables and mappings in CSV. Columns that it doesn't know are ignored. So if the server
  wrote a suppressed figure as 0 with a flag beside it, that would be read as a true zero.
- **Can the figures be added?** They're taken to be levels, such as millions at the prices of the
  base year. Index numbers and chained volumes splice correctly, but a sum of them means little
  without weights, and the command can't tell them apart.
- **Does the server ever rewrite a file?** A correction is taken to come as a new release or mapping,
  with its own date. A file that's changed in place, or a backdated one, can't be noticed.
- **Which part of an overlap gives the factor?** One period, next to the join, and not an average,
  so that the growth across the join is one that was really published.
- **May an older edition fill in a suppressed figure?** No, since that would publish an estimate of
  what the source chose to withhold. But it does once a later release replaces `suppressed` with an
  empty value, or if the edition that suppresses it has no counterpart for the series. The alternative
  to the first is that only a number lifts a suppression.
- **May a superseded figure link two other editions?** No. An overlap counts only against the figure
  that the history took for that period. If that's suppressed, the overlap is unusable, even where an
  edition in between has a number there. The alternative is to link through that number where there
  would otherwise be a break, with a factor that the output's own rows couldn't confirm.
- **May an older edition link two newer ones that don't overlap?** No. An edition is only rescaled to
  newer ones, so a break is marked even where an older edition overlaps both. The alternative is to
  take the growth between them from the older edition.
- **Should an industry that the newest edition doesn't list get a series?** It gets none, and no
  message. So if a new edition's first release covers only some industries, the others' histories are
  left out. The alternative is to list them too, with a reason in the periods that they lack.
- **May a faulty later entry stop a run for an earlier date?** It does if its date isn't a plain day,
  as with 2030-01-01T09:00:00Z, or if it leaves the catalog invalid as JSON or UTF-8. The run fails,
  and never gives other figures. The alternative is to skip what looks later, which is a guess.

## Rules that must always hold
1. Nothing published after my chosen date affects my result.
2. Rescaling never changes a growth rate within a stretch.
3. Two values that no usable overlap connects have a marked break between them.
4. Every period appears exactly once in a series, with a value or the reason that it has none.
5. A suppressed figure never becomes a number, alone or in a sum, and a zero stays a zero.
6. Industries are combined only where the mapping shows that they cover the same activities.
7. I get the whole result or an error, and never a history that lacks a file that failed to arrive.

## Other rules
- The frequency is annual unless it's given. Releases of other frequencies aren't converted or used.
- Every series runs from the first period that any selected table lists to the last.
- Releases or mappings of the same day take effect in the order of their ids, compared as text, so
  r9 overrides r10.
- Of two editions with the same base year, the newer is the one whose first release came later.
- An empty value in a release withdraws its edition's earlier figure. An older edition may fill it in.
- A mapping works in both directions, and replaces an earlier one between the same classifications.
- Mappings are chained by the shortest route. Of two as short, the one that starts with the later
  mapping is used. The same code in two classifications means nothing without a mapping.
- A series has a counterpart through a chain only if it has one in each classification on the way.
- These fail the run once they're available: a repeated id, an empty table or mapping, two figures
  for one industry and period in a table, an industry code with any kind of space or invisible
  character, and a release that changes its edition's base year or classification. That goes for a
  mapping that no edition needs, too.
- A file has to come with a length or in chunks, within 2 minutes, and be at most 1 GiB. A figure may
  have 5,000 digits. A call is tried three times, and redirects are followed only below `--source`.
- The whole part of a number is never rounded, even if it has more than 15 digits.
- A name that a spreadsheet would run as a formula is written with a `'` before it. A line with such
  a name, or with a negative number, has all of its cells in quotes.
