import time
import ./helpers { shown }

fn release(id: Str, edition: Str = "e", base_year: Int = 2015) -> Release {
  published = time.Date.of(2020, 1, 1) else panic("that's a date")
  Release { id, published, edition, base_year, classification: "c", frequency: :annual }
}

// Takes each table's rows separated by spaces.
fn editions_of(tables: [(Release, Str)]) -> List<Edition> {
  var editions = Editions.new()
  for (entry, rows) in tables {
    editions.add(entry, "industry,period,value\n{rows.replace(" ", "\n")}")
  }

  editions.newest_first()
}

fn refusal(table_csv: Str) -> Text {
  var editions = Editions.new()
  editions.add(release("r"), table_csv) catch e { return e.reason }
  "accepted"
}

test "a later release revises, suppresses or withdraws just what it lists" {
  edition = editions_of([
    (release("r1"), "A,2000,1 A,2001,2 A,2002,3 A,2003,4 B,2001,10"),
    (release("r2"), "A,2004,5 A,2001,2.5 A,2002,suppressed A,2003,"),
  ])[0]
  expect edition.span == Span { first: 2000, last: 2004 }
  expect [2000, 2001, 2002, 2003, 2004].map(year => shown(edition.figure(["A"], year))).join(" ")
    == "1 2.5 x _ 5"
  expect shown(edition.figure(["A", "B"], 2001)) == "12.5"
  expect edition.sources(["A", "B"], 2001).join(" ") == "r1 r2"
  expect edition.sources(["A"], 2000).join(" ") == "r1"
}

test "a code with a space that can't be seen is refused, and isn't taken for another industry" {
  unseen = each("\u{a0}", "\u{3000}", "\u{200b}", "\u{feff}", "\u{200e}", "\u{7f}", "\t")
  revision: Text = "A{unseen},2000,suppressed"
  expect editions_of([(release("r1"), "A,2000,1"), (release("r2"), revision)]) fails Invalid { .. }
}

test "an industry that a table lacks is missing, and not zero" {
  edition = editions_of([(release("r"), "A,2000,1")])[0]
  expect edition.figure(["A", "B"], 2000) is :missing
}

test "editions rank by base year, and then by their first release" {
  editions = editions_of([
    (release("r1", "first", 2015), "A,2000,1"),
    (release("r2", "second", 2015), "A,2000,1"),
    (release("r3", "first", 2015), "A,2000,1"),
    (release("r4", "archive", 1990), "A,2000,1"),
  ])
  expect editions.map(edition => edition.name).join(" ") == "second first archive"
}

test "an edition can't change its base year or its classification" {
  changed = each(release("r2", base_year: 2020), Release { ..release("r2"), classification: "d" })
  expect editions_of([(release("r1"), "A,2000,1"), (changed, "A,2000,1")]) fails Invalid { .. }
}

test "columns are found by name" {
  expect refusal("value,note,period,industry\r\n1,,2000,A\r\n") == "accepted"
  expect refusal("industry,period\nA,2000\n").contains("value")
  expect refusal("industry,period,value,value\nA,2000,1,2\n").contains("line 1")
}

type Tenths = Int where -999 <= it <= 999
type Entry = amount(Tenths) | suppressed | empty
data Layout { is_quoted: Bool, has_crlf: Bool, has_mark: Bool, has_last_ending: Bool }

test "every line of a table is read, however it's laid out" (entries: List<Entry>, layout: Layout) {
  codes = ["01", "1", "1.0", "a", "A", "NULL", "'=A", "#A", "é"]
  values: List<Text> = entries.map(entry => match entry {
    :amount(tenths) => "{if tenths < 0 { "-" } else { "" }}{tenths.abs() / 10}.{tenths.abs() % 10}"
    :suppressed => "suppressed"
    :empty => ""
  })

  quote = if layout.is_quoted { "\"" } else { "" }
  ending = if layout.has_crlf { "\r\n" } else { "\n" }
  var text = "{if layout.has_mark { "\u{feff}" } else { "" }}industry,period,value"
  for at, value in values {
    text.add("{ending}{quote}{codes[at % codes.size]}{quote},{1000 + at},{quote}{value}{quote}")
  }

  if layout.has_last_ending { text.add(ending) }

  rows = read_table(text, :annual)
  expect rows.size == values.size
  for at, row in rows {
    expect row.industry == codes[at % codes.size] and row.period == 1000 + at
    expect row.figure == Figure.parse(values[at])
  }
}

test "a faulty table is refused" {
  header = "industry,period,value\n"
  expect refusal("") == "the table has no figures"
  expect refusal(header) == "the table has no figures"
  expect refusal("{header}A,2000,1\nA,2000,1") == "it has two figures for A in 2000"
  expect refusal("{header}A,2000-Q1,1") == "line 2: expected a period like 1997"
  expect refusal("{header}A,2000,1\nA,2001,n/a").starts_with("line 3: expected a decimal")
  expect refusal("{header}A ,2000,1").contains("must be a code with no spaces")
  expect refusal("{header}A,2000").contains("line 2")
}
