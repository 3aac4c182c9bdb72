# longseries

Splices economic series that were published with different base years and industry groupings into
one history, using only the releases that were available on a chosen date.

    longseries --source URL --as-of DATE [--frequency annual|quarterly|monthly] [--out FILE]

To build it, and try it on the small archive in example/:

    stet build
    python3 -m http.server 8123 --bind 127.0.0.1 --directory example &
    sleep 1
    tmp/main --source http://127.0.0.1:8123 --as-of 2009-03-31
    kill $!

It prints CSV, which begins:

    series,period,value,status,break,edition,release,industries,source_value,factor,linked_at,basis,base_year
    mining,1999,45,ok,,base-1995,2002-09,coal & oil,30,1.5,2001,base-2006,2006
    mining,2000,,suppressed,,base-1995,2002-09,coal & oil,,1.5,2001,base-2006,2006
    mining,2001,75,ok,,base-2003,2006-09,coal & oil,60,1.25,2005,base-2006,2006

| Column | Meaning |
|-|-|
| series | An industry of the newest edition, or a group of them, such as `power & water`, that an older edition has only as a whole. Groups repeat their members, so don't add up all the series |
| value | `source_value` times `factor` |
| status | `ok`, or why there's no value: `suppressed`, `not_published`, `no_mapping` (an edition has figures for the period, but no available mapping leads to it) or `no_counterpart` (the mapping can't isolate this series there) |
| break | `break` if this value can't be compared with the last one before it |
| edition, release, industries, source_value | Where the figure came from, and what it was there |
| factor, linked_at | The linking factor, and the period of the overlap that gave it |
| basis, base_year | The edition whose prices the value is in, and its base year |

The exit code is 1 if no release was available, 2 for a wrong option, 3 if a file couldn't be fetched
or used, 4 if the output couldn't be written, and 141 if its pipe was closed. Nothing is written until
every file has arrived.

## How it splices
- An edition is built from its releases, each of which revises just the figures that it lists.
- A period takes its figure from the newest edition that has one, even a suppressed one. The newest
  is the one with the latest base year.
- Industries are added up where the mappings show the same activities on both sides. They're never
  split, and a sum with a suppressed part is suppressed.
- An older stretch is rescaled to meet the history at the first usable overlap after it, or else the
  last one before it. An overlap is usable if the stretch's edition and the history of the newer ones
  both have nonzero numbers there, of the same sign. With none, the stretch keeps its own prices, and
  a break is marked.

## What the server provides
Any static file server will do. example/ has one of each file.

| Path under URL | Contents |
|-|-|
| catalog.json | `releases`, each with an `id`, a `published` date, an `edition`, a `base_year`, a `classification` and a `frequency`. `mappings`, each with an `id`, a `published` date, and the classifications `from` and `to` |
| tables/ID.csv | The columns `industry`, `period` (1997, 1997-Q3 or 1997-08) and `value` (a plain decimal, `suppressed`, or empty for no figure) |
| mappings/ID.csv | The columns `from` and `to`, with a line for each two industries that share any activity |

## What's proved, and what's tested
The proofs cover every input, for a run that doesn't crash or run out of memory. They rely on the
claims of Stet's own libraries, such as its big integers.

**The date** (src/catalog.stet, src/source.stet, src/main.stet). Proved:
- The selection has just the releases of the chosen frequency that were published by the chosen day,
  and for each two classifications, the latest mapping that was. Both are in order of date and id.
- Two catalogs that differ only in entries with a later date give the same selection, or both fail.
  That's for catalogs that are valid JSON, in UTF-8, and an entry only counts as later if its date can
  be read. Such a catalog is accepted exactly if all of its other entries can be read, and neither
  list repeats an id among them.
- Each selected release and mapping is read, in order, and no other is. No CSV is written if fetching
  or reading one fails, its status isn't 200, or the HTTP client says that it may have been cut short.

Only tested: decoding the JSON, that each id fetches its own file, that the client notices a file
that was cut short, that the history is given all that was read, and that the whole output stays the
same when later publications are added or removed.

**The figures** (src/ratio.stet, src/figure.stet, src/edition.stet). Proved:
- A value is accepted exactly if it's `suppressed`, empty, or a plain decimal of up to 5,000 digits.
  It's read as just what it says.
- A table whose lines can be read is refused only if it has none, repeats an industry and period, or
  changes its edition's base year or classification.
- A release gives its edition each figure that was read from its table, and changes no other.
- A sum is suppressed if any part is. Otherwise it's missing if any part is, or else is exactly the
  sum of its parts.
- Ranking the editions loses none, and a history has them in order of base year.

Only tested: splitting a table or a mapping into lines and cells, that no line is skipped, reading a
period, which codes are allowed, and the rank of two editions with one base year.

**The industries** (src/industries.stet). Proved:
- Each classification that the selected mappings lead to has a route, which is a shortest chain of
  them.
- A group has a counterpart exactly if each mapping on the route lists all of the industries that
  the group has reached, and merges none of them with one outside it.
- Through a chain of any length, an activity is in the counterpart exactly if it's in the group. The
  counterpart has only industries that the group leads to, and none twice.

Only tested: which of two equally short routes is used, and which groups get a series.

**The rows** (src/splice.stet, src/history.stet). Proved:
- Each industry of the newest edition has a series, and no series is repeated.
- A series' rows list each period of the history once, in order, with a value or a reason. Where no
  edition gives it a figure, the reason is `not_published` exactly if the series has a counterpart in
  every edition with figures for that period. Otherwise it comes from the newest where it has none.
- A row's source figure is what its edition published, in that period, for the series' counterpart,
  and no newer edition has one. The row names just the industries and releases that it came from.
- Its value is exactly that figure times a positive factor, so only a zero becomes a zero. A
  suppressed figure gets no value.
- Consecutive rows from one edition share a factor, which keeps their growth rates exactly.
- The factor takes the edition's own figure for `linked_at` exactly to that period's value, and the
  row takes that value's basis. It's the first usable overlap after the row, or else the last one
  before it. If there's none, the factor is 1, and the edition is its own basis.
- A row has a break mark exactly if it has a value, on another basis than the last value before it.
  So any two values on different bases have a mark between them.

Only tested: that the history runs no further than the tables do, and the order of the series, and
of a row's industries and releases.

**The output** (src/report.stet, src/ratio.stet). Proved:
- Each row of each series goes to the CSV writer once, in order, with cells that give its period,
  value or reason, break mark, source and factor.
- A printed number is off by at most half of its 15th significant digit, and by at most a half. So it
  keeps its sign, and only a zero prints as 0. Printed growth rates are only as exact as that.

Only tested: the header, quoting, getting the writer's text to the output, the exit codes, and that a
failing disk never leaves a partial result in `--out`.

test/model.py compares the whole output with an independent model's on 500 random archives. It runs
each again with replaced and later mappings added, and with all later publications removed.
test/large.py splices 96 releases into 270,000 rows, which takes about 1 s and 100 MB.
test/tangled.py checks that many-to-many mappings take about as long as one-to-one ones. The time
grows with the square of the industries: in 8 classifications, 1,000 take 0.4 s and 4,000 take 5 s.
