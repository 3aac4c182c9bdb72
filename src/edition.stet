// Builds each edition from the tables of its releases.
import csv
import ./catalog { Invalid, Name, Release }
import ./figure { Figure }
import ./industries { Code }
import ./period { Frequency, Period, Span }

pub type Edition {
  pub readonly name: Name,
  pub readonly base_year: Int,
  pub readonly classification: Name,
  pub readonly span: Span,
  releases: List<Name> = [],
  cells: Map<Code, Map<Period, Cell>> = Map(),
}

// `release` is a position in the edition's releases.
data Cell { figure: Figure, release: Size }

// The editions are in the order of their first releases.
pub type Editions { by_name: Map<Name, Edition> }

pub fn Editions.new() -> Editions { Editions { by_name: Map() } }

// Takes the releases in order of publication. Each revises just the figures that it lists.
pub fn Editions.add(edit self, release: Release, table_csv: Str) {
  rows = read_table(table_csv, release.frequency)
  first_row = rows.first() else fail Invalid { reason: "the table has no figures" }

  edit edition = @by_name.get_or_insert(release.edition, Edition {
    name: release.edition,
    base_year: release.base_year,
    classification: release.classification,
    span: Span.of(first_row.period),
  })

  if edition.base_year != release.base_year or edition.classification != release.classification {
    fail Invalid { reason: "it changes the base year or the classification of its edition" }
  }

  position = edition.releases.size
  edition.releases.push(release.id)
  for row in take rows {
    edit cells = edition.cells.get_or_insert(row.industry, Map())
    if cells.get(row.period) is some(cell) and cell.release == position {
      label = release.frequency.label(row.period)
      fail Invalid { reason: "it has two figures for {row.industry} in {label}" }
    }

    edition.span = edition.span.joined(Span.of(row.period))
    cells[row.period] = Cell { figure: take row.figure, release: position }
  }
}

// A late correction to an old edition doesn't make it the newest, and nor does a new edition with
// an earlier base year. Of two with the same base year, the newer is the one that began later.
pub fn Editions.newest_first(take self) -> List<Edition> {
  var editions = List<Edition>()
  for _, edition in take @by_name { editions.push(edition) }
  editions.sort_by(edition => edition.base_year)
  editions.reverse()
  editions
}

pub fn Edition.industries(self) -> List<Code> { @cells.keys().sorted() }

// Returns the figure for these industries together.
pub fn Edition.figure(self, group: [Code], period: Period) -> Figure {
  require not group.is_empty()

  figure.total(group.map(code => @cell(code, period)?.figure else Figure.missing))
}

// Returns the releases that `figure` draws on, in order of publication.
pub fn Edition.sources(self, group: [Code], period: Period) -> List<Name> {
  var positions = group.filter_map(code => @cell(code, period)?.release).sorted()
  positions.dedup()
  positions.map(position => @releases[position])
}

fn Edition.cell(self, code: Code, period: Period) -> read Cell? {
  (try @cells.get(code)).get(period)
}

// ## Reading a table

data Line is csv.Csv { industry: Code, period: Text, value: Text }
data Row { industry: Code, period: Period, figure: Figure }

fn read_table(text: Str, frequency: Frequency) -> List<Row> {
  var rows = List<Row>()
  var reader = csv.named_reader(text, ',') catch e { fail Invalid { reason: "{e}" } }
  while reader.next() catch e { fail Invalid { reason: "{e}" } } {
    line = reader.decode<Line>() catch e { fail Invalid { reason: "{e}" } }
    period = frequency.parse(line.period)
      else fail Invalid { reason: "line {reader.line}: expected a period like {frequency.example}" }
    figure = Figure.parse(line.value) else fail Invalid {
      reason: "line {reader.line}: expected a decimal, the word suppressed or an empty value",
    }

    rows.push(Row { industry: line.industry, period, figure })
  }

  rows
}
