# longseries

Splices economic series that were published with different base years and industry groupings into
one history, using only the releases that were available on a chosen date.

    longseries --source URL --as-of DATE [--frequency annual|quarterly|monthly] [--out FILE]

To build it, and try it on the small archive in example/:

    stet build
    python3 -m http.server 8123 --bind 127.0.0.1 --directory example &
    sleep 1
    tmp/main --source http://127.0.0.1:8123 --as-of 2009-03-31
    kill $!

It prints CSV, which begins:

    series,period,value,status,break,edition,release,industries,source_value,factor,linked_at,basis,base_year
    mining,1999,45,ok,,base-1995,2002-09,coal & oil,30,1.5,2001,base-2006,2006
    mining,2000,,suppressed,,base-1995,2002-09,coal & oil,,1.5,2001,base-2006,2006
    mining,2001,75,ok,,base-2003,2006-09,coal & oil,60,1.25,2005,base-2006,2006

| Column | Meaning |
|-|-|
| series | An industry of the newest edition, or a group of them, such as `power & water`, that an older edition has only as a whole. Groups repeat their members, so don't add up all the series |
| value | `source_value` times `factor` |
| status | `ok`, or why there's no value: `suppressed`, `not_published`, `no_mapping` (none available leads to the edition that covers the period) or `no_counterpart` (the mapping can't isolate this series there) |
| break | `break` if this value can't be compared with the last one before it |
| edition, release, industries, source_value | Where the figure came from, and what it was there |
| factor, linked_at | The linking factor, and the period of the overlap that gave it |
| basis, base_year | The edition whose prices the value is in, and its base year |

The exit code is 1 if no release was available, 2 for a wrong option, 3 if a file couldn't be fetched
or used, and 4 if the output couldn't be written. Nothing is written until every file has arrived.

## How it splices
- An edition is built from its releases, each of which revises just the figures that it lists.
- A period takes its figure from the newest edition that has one, even a suppressed one. The newest
  is the one with the latest base year.
- Industries are added up where the mappings show the same activities on both sides. They're never
  split, and a sum with a suppressed part is suppressed.
- An older stretch is rescaled to meet the history at the first usable overlap after it, or else the
  last one before it. An overlap is usable if both figures are nonzero numbers of the same sign.
  With none, the stretch keeps its own prices, and a break is marked.

## What the server provides
Any static file server will do. example/ has one of each file.

| Path under URL | Contents |
|-|-|
| catalog.json | `releases`, each with an `id`, a `published` date, an `edition`, a `base_year`, a `classification` and a `frequency`. `mappings`, each with an `id`, a `published` date, and the classifications `from` and `to` |
| tables/ID.csv | The columns `industry`, `period` (1997, 1997-Q3 or 1997-08) and `value` (a plain decimal, `suppressed`, or empty for no figure) |
| mappings/ID.csv | The columns `from` and `to`, with a line for each two industries that share any activity |

## What's proved, and what's tested
Proved, for every input:
- No release or mapping dated after the chosen day is selected or fetched.
- A series' rows list each period of the history once, in order, with a value or a reason.
- The splice gives a period the newest figure that isn't missing. A row's value is exactly its
  source figure times a positive factor, so only a zero becomes a zero, and a suppressed figure gets
  no value.
- Consecutive periods from one edition share a factor, which keeps their growth rates exactly. The
  factor makes that edition meet a newer one at an overlap, unless there's no usable one.
- The splice finds a break exactly where a value's basis differs from that of the last value.
- A sum is suppressed exactly when a part is, and is a number exactly when all of its parts are.
- When one mapping gives a group a counterpart, it links neither to any industry outside the other.

Only tested:
- That everything available is selected, and that later entries in the catalog change nothing else.
- Reading the files, applying revisions, ranking editions, chaining mappings, choosing the groups,
  the amounts of sums, which overlap is chosen, which reason is given, and copying sources and breaks
  into the rows.
- Writing the CSV, where numbers are rounded to 15 significant digits.
- That a failing server or disk never leaves a partial result in `--out`.

test/model.py compares the whole output with an independent model's on 500 random archives.
test/large.py splices 96 releases into 270,000 rows, which takes about 2 s and 100 MB.
