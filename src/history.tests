import time
import ./catalog { Release }
import ./edition { Editions }
import ./industries { Pair }

// Takes each edition's base year, classification and rows, and a mapping from old to new.
fn history_of(tables: [(Int, Str, Str)], pairs: [(Str, Str)] = []) -> History {
  published = time.Date.of(2020, 1, 1) else panic("that's a date")
  var editions = Editions.new()
  for (base_year, classification, rows) in tables {
    (id, edition) = ("r{base_year}", "e{base_year}")
    release = Release { id, published, edition, base_year, classification, frequency: :annual }
    editions.add(release, "industry,period,value\n{rows.replace(" ", "\n")}")
  }

  mapping = Concordance {
    from: "old",
    to: "new",
    pairs: pairs.map(((from, to)) => Pair { from, to }),
  }

  History.new(editions.newest_first(), if pairs.is_empty() { [] } else { [mapping] })
}

fn readings(history: History, series: [Code]) -> Text {
  words = history.rows(series).map(row => match row.reading {
    :value(value) => "{if row.is_break { "|" } else { "" }}{value.decimal()}"
    :absent(reason) => "{reason.name}"
  })

  words.join(" ")
}

test "older industries are added up and then rescaled, and the row says how" {
  history = history_of(
    [
      (2000, "old", "a,2000,1 b,2000,2 a,2001,1 b,2001,suppressed a,2002,2 b,2002,3"),
      (2010, "new", "A,2002,10 A,2003,11"),
    ],
    [("a", "A"), ("b", "A")],
  )
  expect history.series() == [["A"]]
  expect readings(history, ["A"]) == "6 suppressed 10 11"

  row = history.rows(["A"])[0]
  source = row.source else panic("it has a value")
  expect row.period == 2000 and source.linked_at == 2002 and source.factor.decimal() == "2"
  expect source.edition == "e2000" and source.releases == ["r2000"]
  expect source.industries == ["a", "b"] and source.basis == "e2010" and source.base_year == 2010
}

test "a split industry goes back only as a group" {
  history = history_of(
    [(2000, "old", "a,2000,4 a,2001,5"), (2010, "new", "A,2001,3 B,2001,7")],
    [("a", "A"), ("a", "B")],
  )
  expect history.series() == [["A"], ["A", "B"], ["B"]]
  expect readings(history, ["A"]) == "no_counterpart 3"
  expect readings(history, ["A", "B"]) == "8 10"
}

test "without a mapping, the same code in another classification isn't the same industry" {
  history = history_of([(2000, "old", "A,2000,4 A,2001,5"), (2010, "new", "A,2001,3")])
  expect readings(history, ["A"]) == "no_mapping 3"
}

test "a period that an older edition published isn't called unpublished" {
  // The newer edition carries only B back to 2000.
  tables: List<(Int, Str, Str)> = [
    (2000, "old", "a,2000,4 a,2001,5 a,2002,6"),
    (2010, "new", "A,2002,3 B,2000,1"),
  ]
  expect readings(history_of(tables), ["A"]) == "no_mapping no_mapping 3"
  expect readings(history_of(tables, [("a", "A"), ("a", "C")]), ["A"])
    == "no_counterpart no_counterpart 3"
}

test "a mapping isn't blamed for a period that no edition has a figure for" {
  history =
    history_of([(2000, "old", "a,2000,4 a,2002, a,2003,suppressed"), (2010, "new", "A,2004,3")])
  expect readings(history, ["A"]) == "no_mapping not_published not_published no_mapping 3"
}

test "periods between editions, and those before an industry begins, are still listed" {
  history = history_of([(2000, "new", "A,2000,4"), (2010, "new", "A,2002,3 B,2003,0")])
  expect readings(history, ["A"]) == "4 not_published |3 not_published"
  expect readings(history, ["B"]) == "not_published not_published not_published 0"
}

test "a break is marked on both sides of an unlinked stretch, at the next row with a value" {
  history = history_of([
    (2000, "new", "A,2001,4 A,2002,5"),
    (2010, "new", "A,2000,3 A,2003,suppressed A,2005,7"),
  ])
  expect readings(history, ["A"]) == "3 |4 5 suppressed not_published |7"
  expect history.rows(["A"]).count(row => row.is_break) == 2
}
