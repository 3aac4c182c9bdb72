import time
import ./catalog { Release }
import ./edition { Editions }

fn report_of(tables: [(Int, Str)]) -> Text {
  published = time.Date.of(2020, 1, 1) else panic("that's a date")
  var editions = Editions.new()
  for (base_year, rows) in tables {
    (id, edition) = ("r{base_year}", "e{base_year}")
    editions.add(
      Release { id, published, edition, base_year, classification: "c", frequency: :quarterly },
      "industry,period,value\n{rows.replace(" ", "\n")}",
    )
  }

  var bytes = List<u8>()
  write(History.new(editions.newest_first(), []), :quarterly, piece => bytes.extend(piece))
  bytes.into_text() else panic("a report is text")
}

// The writer quotes all of a line in which a cell begins like a formula, as a negative number does.
test "each kind of row has its own cells" {
  report = report_of([
    (1990, "A,1999-Q2,7"),
    (2000, "A,1999-Q4,-1.5 A,2000-Q1,0 A,2000-Q2,suppressed A,2000-Q3,3"),
    (2010, "A,2000-Q3,4"),
  ])
  expect report == """
    series,period,value,status,break,edition,release,industries,source_value,factor,linked_at,basis,base_year
    A,1999-Q2,7,ok,,e1990,r1990,A,7,1,,e1990,1990
    A,1999-Q3,,not_published,,,,,,,,,
    "A","1999-Q4","-2","ok","break","e2000","r2000","A","-1.5","1.33333333333333","2000-Q3","e2010","2010"
    A,2000-Q1,0,ok,,e2000,r2000,A,0,1.33333333333333,2000-Q3,e2010,2010
    A,2000-Q2,,suppressed,,e2000,r2000,A,,1.33333333333333,2000-Q3,e2010,2010
    A,2000-Q3,4,ok,,e2010,r2010,A,4,1,,e2010,2010

    """
}

test "a code can't run as a formula" {
  expect report_of([(2010, "=RUN(),2000-Q1,4")]).lines()[1]
    == `"'=RUN()","2000-Q1","4","ok","","e2010","r2010","'=RUN()","4","1","","e2010","2010"`
}
