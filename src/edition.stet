// Builds each edition from the tables of its releases.
import csv
import ./catalog { Invalid, Name, Release }
import ./figure { Figure }
import ./industries { Code }
import ./period { Frequency, Period, Span }

pub type Edition {
  pub readonly name: Name,
  pub readonly base_year: Int,
  pub readonly classification: Name,
  pub readonly span: Span,
  releases: List<Name> = [],
  cells: Map<Code, Map<Period, Cell>> = Map(),
}
  claim every _, by_period in @cells {
    every period, cell in by_period { @span.has(period) and cell.release < @releases.size }
  }

// `release` is a position in the edition's releases.
data Cell { figure: Figure, release: Size }

// The editions are in the order of their first releases.
pub type Editions { by_name: Map<Name, Edition> }
  claim every name, edition in @by_name { edition.name == name }

pub fn Editions.new() -> Editions { Editions { by_name: Map() } }

// Takes the releases in order of publication. Each revises just the figures that it lists.
pub fn Editions.add(edit self, release: Release, table_csv: Str) {
  claim if succeeds and read_table(table_csv, release.frequency) returns rows {
    @by_name.get(release.edition) is some(revised)
      and revised.base_year == release.base_year
      and revised.classification == release.classification
      and is_revision(revised, (old @by_name).get(release.edition), release.id, rows)
  }

  claim succeeds
    == (read_table(table_csv, release.frequency) returns rows
      and rows.size > 0
      and rows.all_distinct(row => (row.industry, row.period))
      and continues((old @by_name).get(release.edition), release))

  claim every other: Name {
    other == release.edition or identical(@by_name.get(other), (old @by_name).get(other))
  }

  claim (old @by_name).keys().is_prefix_of(@by_name.keys())

  rows = read_table(table_csv, release.frequency)
  first_row = rows.first() else fail Invalid { reason: "the table has no figures" }

  edit edition = @by_name.get_or_insert(release.edition, Edition {
    name: release.edition,
    base_year: release.base_year,
    classification: release.classification,
    span: Span.of(first_row.period),
  })

  if edition.base_year != release.base_year or edition.classification != release.classification {
    fail Invalid { reason: "it changes the base year or the classification of its edition" }
  }

  edition.revise(release, rows)
}

fn Edition.revise(edit self, release: Release, take rows: List<Row>) {
  claim succeeds == (old rows).all_distinct(row => (row.industry, row.period))
  claim if succeeds { is_revision(self, old self, release.id, old rows) }

  spec before = self
  position = @releases.size
  @releases.push(release.id)
  for at, row in take rows {
    invariant @releases == before.releases + [release.id]
    invariant (old rows)[..at].all_distinct(done => (done.industry, done.period))
    invariant every done in (old rows)[..at] {
      cell_in(@cells, done.industry, done.period) is some(cell)
        and cell.figure == done.figure
        and cell.release == position
    }

    invariant every code: Code {
      every period: Period {
        lists((old rows)[..at], code, period)
          or cell_in(@cells, code, period) == cell_in(before.cells, code, period)
      }
    }

    invariant every _, by_period in @cells {
      every period, cell in by_period { @span.has(period) and cell.release < @releases.size }
    }

    edit cells = @cells.get_or_insert(row.industry, Map())
    if cells.get(row.period) is some(cell) and cell.release == position {
      label = release.frequency.label(row.period)
      fail Invalid { reason: "it has two figures for {row.industry} in {label}" }
    }

    @span = @span.joined(Span.of(row.period))
    cells[row.period] = Cell { figure: take row.figure, release: position }
  }
}

// A late correction to an old edition doesn't make it the newest, and nor does a new edition with
// an earlier base year. Of two with the same base year, the newer is the one that began later.
pub fn Editions.newest_first(take self) -> List<Edition> {
  claim is_permutation(result, (old @by_name).values())
  claim result.all_distinct(edition => edition.name)
  claim is_newest_first(result)

  var editions = List<Edition>()
  for _, edition in take @by_name { editions.push(edition) }
  editions.sort_by(edition => edition.base_year)
  editions.reverse()
  editions
}

pub fn Edition.industries(self) -> List<Code> {
  claim every code: Code { result.has(code) == @has(code) }

  @cells.keys().sorted()
}

pub fn Edition.covered_periods(self) -> Set<Period> {
  claim every period: Period { result.has(period) == @covers(period) }

  var periods = Set<Period>()
  for code, by_period in @cells {
    invariant every period in periods { @covers(period) }
    invariant every done: Code {
      every period: Period {
        _rest.has(done) or @published(done, period) is :missing or periods.has(period)
      }
    }

    spec before = periods
    for period, cell in by_period {
      invariant every known in periods { @covers(known) }
      invariant periods.has_all(before)
      invariant every done: Period {
        _rest.has(done) or @published(code, done) is :missing or periods.has(done)
      }

      prove @published(code, period) == cell.figure
      if cell.figure is not :missing { periods.add(period) }
    }
  }

  periods
}

// Returns the figure for these industries together.
pub fn Edition.figure(self, group: [Code], period: Period) -> Figure {
  require not group.is_empty()
  claim @gives(group, period, result)

  figure.total(group.map(code => @cell(code, period)?.figure else Figure.missing))
}

// Returns the releases that `figure` draws on, in order of publication.
pub fn Edition.sources(self, group: [Code], period: Period) -> List<Name> {
  claim @are_sources(group, period, result)

  var positions = group.filter_map(code => @cell(code, period)?.release).sorted()
  positions.dedup()
  prove every position in positions {
    any code in group { cell_in(@cells, code, period)?.release == position }
  }

  prove every code in group {
    if cell_in(@cells, code, period) is some(cell) { positions.has(cell.release) }
  }

  positions.map(position => @releases[position])
}

fn Edition.cell(self, code: Code, period: Period) -> read Cell? {
  claim identical(result, cell_in(@cells, code, period))

  (try @cells.get(code)).get(period)
}

// ## Reading a table

data Line is csv.Csv { industry: Code, period: Text, value: Text }
data Row { industry: Code, period: Period, figure: Figure }

fn read_table(text: Str, frequency: Frequency) -> List<Row> {
  // It reads to the end, and each row that's read is kept as it is.
  claim if succeeds {
    result.size == Line.row.calls.size
      and last csv.Reader.next returned false
      and every Line.row(_, _, _) returned row { result.has(row) }
  }

  var rows = List<Row>()
  var reader = csv.named_reader(text, ',') catch e { fail Invalid { reason: "{e}" } }
  while reader.next() catch e { fail Invalid { reason: "{e}" } } {
    line = reader.decode<Line>() catch e { fail Invalid { reason: "{e}" } }
    rows.push(line.row(frequency, reader.line))
  }

  rows
}

fn Line.row(take self, frequency: Frequency, number: Int) -> Row {
  claim if succeeds {
    result.industry == old @industry
      and frequency.parse(old @period) == result.period
      and figure.is_written_as(result.figure, old @value)
  }

  claim succeeds
    == (frequency.parse(old @period) is not none and Figure.parse(old @value) is not none)

  period = frequency.parse(@period)
    else fail Invalid { reason: "line {number}: expected a period like {frequency.example}" }
  value = Figure.parse(@value) else fail Invalid {
    reason: "line {number}: expected a decimal, the word suppressed or an empty value",
  }

  Row { industry: @industry, period, figure: value }
}

// ## Terms for the claims

pub spec fn is_newest_first(editions: [Edition]) -> Bool {
  every rank, older in editions {
    every newer in editions[..rank] { newer.base_year >= older.base_year }
  }
}

spec fn cell_in(cells: Map<Code, Map<Period, Cell>>, code: Code, period: Period) -> Cell? {
  (try cells.get(code)).get(period)
}

pub spec fn Edition.has(self, code: Code) -> Bool { @cells.has(code) }

// What the edition's latest release to list this industry and period said of it.
pub spec fn Edition.published(self, code: Code, period: Period) -> Figure {
  cell_in(@cells, code, period)?.figure else Figure.missing
}

// It has a figure in the period for some industry, even a suppressed one.
pub spec fn Edition.covers(self, period: Period) -> Bool {
  any code: Code { @published(code, period) is not :missing }
}

// The id of the release that `published` comes from.
pub spec fn Edition.published_in(self, code: Code, period: Period) -> Name? {
  claim if result is not none { @has(code) and @span.has(period) }

  @releases.get((try cell_in(@cells, code, period)).release)
}

pub spec fn Edition.gives(self, group: [Code], period: Period, total: Figure) -> Bool {
  figure.is_total(total, group.map(code => @published(code, period)))
}

pub spec fn Edition.are_sources(self, group: [Code], period: Period, ids: [Name]) -> Bool {
  every id: Name {
    ids.has(id) == any code in group { @published_in(code, period) == id }
  }
}

spec fn continues(before: Edition?, release: Release) -> Bool {
  edition = before else return true
  edition.base_year == release.base_year and edition.classification == release.classification
}

spec fn lists(rows: [Row], code: Code, period: Period) -> Bool {
  any row in rows { row.industry == code and row.period == period }
}

// Each row's figure is now the edition's, under the release's id, and all else is as it was.
spec fn is_revision(after: Edition, before: Edition?, id: Name, rows: [Row]) -> Bool {
  (every row in rows {
    after.published(row.industry, row.period) == row.figure
      and after.published_in(row.industry, row.period) == id
  })
    and every code: Code {
      every period: Period {
        if not lists(rows, code, period) {
          after.published(code, period) == (before?.published(code, period) else Figure.missing)
            and after.published_in(code, period) == before?.published_in(code, period)
        }
      }
    }
}
