// Decides which series there are, and what each says of every period.
part proofs/history

import ./catalog { Name }
import ./edition { Edition, is_newest_first }
import ./figure { Figure }
import ./industries { Code, Concordance, Route }
import ./period { Period, Span }
import ./ratio { Ratio }
import ./splice { Point }

pub type Absence =
  | suppressed
  | not_published
  | no_mapping      // No mapping leads to an edition that has figures for the period.
  | no_counterpart  // One does, but no industries there cover just this series' activities.

pub type Reading = value(Ratio) | absent(Absence)

pub data Row { period: Period, reading: Reading, source: Source?, is_break: Bool }

// Where a figure came from, and how it was rescaled.
pub data Source {
  edition: Name,
  releases: List<Name>,
  industries: List<Code>,
  figure: Figure,
  factor: Ratio,
  linked_at: Period?,
  basis: Name,
  base_year: Int,
}

// The editions have the newest first, and the routes lead from its classification.
pub type History {
  editions: List<Edition>,
  covered: List<Set<Period>>,  // The periods in which each edition has any figure.
  routes: Map<Name, Route>,
  pub readonly span: Span,
}
  claim @editions.all_distinct(edition => edition.name)
  claim is_newest_first(@editions)
  claim @editions.size > 0 and @routes.get(@editions[0].classification)?.steps.size == 0
  claim @covered.size == @editions.size and every rank, edition in @editions {
    every period: Period { @covered[rank].has(period) == edition.covers(period) }
  }

pub fn History.new(take editions: List<Edition>, concordances: [Concordance]) -> History {
  require not editions.is_empty()
  proved require editions.all_distinct(edition => edition.name), is_newest_first(editions)
  claim every listed in result.editions {
    result.span.first <= listed.span.first and listed.span.last <= result.span.last
  }

  claim identical(result.editions, old editions)
  claim identical(
    result.routes,
    industries.routes_from((old editions)[0].classification, concordances),
  )

  var span = editions[0].span
  for each_edition in editions { span = span.joined(each_edition.span) }
  routes = industries.routes_from(editions[0].classification, concordances)
  covered = editions.map(edition => edition.covered_periods())
  History { editions, covered, routes, span }
}

// There's a series for each industry of the newest edition, and one for each group of them that an
// older edition has only as a whole.
pub fn History.series(self) -> List<List<Code>> {
  claim result.all_distinct(series => series)
  claim every code: Code {
    if @editions[0].has(code) { result.has([code]) }
  }

  var groups = Set<List<Code>>()
  newest = @editions[0].industries()
  for at, industry in newest {
    invariant every done in newest[..at] { groups.has([done]) }

    groups.add([industry])
  }

  for older in @editions[1..] {
    invariant every industry in newest { groups.has([industry]) }

    route = @routes.get(older.classification) else continue
    groups.extend(route.smallest_groups(newest))
  }

  groups.keys().sorted()
}

pub fn History.rows(self, series: [Code]) -> List<Row> {
  claim result.size == @span.last - @span.first + 1
  claim every at, row in result { row.period == @span.first + at }
  claim every row in result { follows_source(row) }
  claim marks_breaks(result)
  claim has_one_factor_per_stretch(result)
  claim every row in result { @is_sourced(row, series) }
  claim every row in result { @has_true_reason(row, series) }
  claim @is_spliced(result, @figures(@counterparts(series)))

  counterparts = @counterparts(series)
  figures = @figures(counterparts)
  points = splice.splice(figures, @span.size())
  breaks = splice.breaks(points)

  rows =
    List.filled_by(points.size, at => @row(@span.first + at, points[at], breaks[at], counterparts))
  proof rows_keep_breaks(self, rows, points)
  proof rows_keep_stretches(self, rows, points)
  prove every at in 0..rows.size {
    @is_sourced(rows[at], series) and @has_true_reason(rows[at], series)
  } by {
    row_keeps_source(self, rows[at], points[at], at, series, counterparts, figures)
  }

  prove every at in 0..rows.size {
    @takes_newest(rows[at], figures, at) and @is_linked(rows, figures, at)
  } by {
    row_keeps_link(self, rows, points, figures, at)
  }

  rows
}

fn History.row(
  self,
  period: Period,
  found: Point?,
  is_break: Bool,
  counterparts: [Counterpart],
) -> Row {
  proved require if found is some(point) { point.link.factor.top() > 0 }
  claim result.period == period and result.is_break == is_break and @shows(result, found)
  claim @explains(result, found, counterparts)

  match found {
    some(point) => Row {
      period,
      reading: reading_of(point),
      source: @source(period, point, counterparts[point.edition]),
      is_break,
    }
    none => Row { period, reading: :absent(@absence(period, counterparts)), source: none, is_break }
  }
}

// A series' industries in one edition, or why it has none.
type Counterpart = found(List<Code>) | lacking(Absence)

// Returns the series' counterpart in each edition.
fn History.counterparts(self, series: [Code]) -> List<Counterpart> {
  claim @are_counterparts(result, series)

  @editions.map(edition => @counterpart(series, edition))
}

fn History.counterpart(self, series: [Code], edition: Edition) -> Counterpart {
  claim @is_counterpart(result, series, edition)

  route = @routes.get(edition.classification) else return :lacking(:no_mapping)
  :found(route.counterpart(series) else return :lacking(:no_counterpart))
}

// Returns what each edition published for its counterpart, in each period.
fn History.figures(self, counterparts: [Counterpart]) -> List<List<Figure>> {
  require counterparts.size == @editions.size
  claim @are_published(result, counterparts)

  List.filled_by(@editions.size, rank => figures_in(@editions[rank], counterparts[rank], @span))
}

fn figures_in(edition: Edition, counterpart: Counterpart, span: Span) -> List<Figure> {
  claim are_figures_in(result, edition, counterpart, span)

  :found(group) = counterpart else return List.filled(span.size(), Figure.missing)
  List.filled_by(span.size(), at => edition.figure(group, span.first + at))
}

fn reading_of(point: Point) -> Reading {
  require point.figure is not :missing

  if point.value() is some(value) { :value(value) } else { :absent(:suppressed) }
}

fn History.source(self, period: Period, point: Point, counterpart: Counterpart) -> Source {
  :found(group) = counterpart else panic("only an edition with a counterpart has figures")
  edition = @editions[point.edition]
  basis = @editions[point.link.basis]
  Source {
    edition: edition.name,
    releases: edition.sources(group, period),
    industries: group,
    figure: point.figure,
    factor: point.link.factor,
    linked_at: point.link.at.map(at => @span.first + at),
    basis: basis.name,
    base_year: basis.base_year,
  }
}

// Where no edition gives a figure, the reason comes from the newest whose figures are out of reach.
fn History.absence(self, period: Period, counterparts: [Counterpart]) -> Absence {
  require counterparts.size == @editions.size
  claim @is_first_lack(result, period, counterparts)

  for rank, counterpart in counterparts {
    if counterpart is :lacking(reason) and @covered[rank].has(period) { return reason }
  }

  :not_published
}

// ## Terms for the claims

// A value is its source's figure times a positive factor, and a suppressed figure stays suppressed.
pub spec fn follows_source(row: Row) -> Bool {
  source = row.source else return row.reading is :absent(_)
  source.factor.top() > 0 and match source.figure {
    :amount(amount) => row.reading is :value(value)
      and value.top() == amount.top() * source.factor.top()
      and value.bottom() == amount.bottom() * source.factor.bottom()
    :suppressed => row.reading is :absent(:suppressed)
    :missing => false
  }
}

// A row is marked exactly if it has a value, on another basis than the last value before it.
pub spec fn marks_breaks(rows: [Row]) -> Bool {
  every at, row in rows {
    row.is_break
      == (basis_of(row) is some(basis)
        and latest_basis(rows[..at]) is some(earlier)
        and basis != earlier)
  }
}

spec fn basis_of(row: Row) -> Name? {
  if row.reading is :value(_) { row.source?.basis } else { none }
}

spec fn latest_basis(rows: [Row]) -> Name? {
  last = try rows.last()
  basis_of(last) else latest_basis(rows[..rows.size - 1])
}

pub spec fn has_one_factor_per_stretch(rows: [Row]) -> Bool {
  every at in 1..rows.size {
    if rows[at - 1].source is some(a) and rows[at].source is some(b) and a.edition == b.edition {
      a.factor == b.factor and a.linked_at == b.linked_at and a.basis == b.basis
    }
  }
}

// The row's figure is what the edition and releases that it names published, in its period, for the
// series' counterpart. Or it has no source, and the newest edition that's out of reach says why.
pub spec fn History.is_sourced(self, row: Row, series: [Code]) -> Bool {
  match row.source {
    some(source) => (any edition in @editions {
      cites(source, edition, row.period)
        and @is_counterpart(:found(source.industries), series, edition)
    })
      and any basis in @editions {
        basis.name == source.basis and basis.base_year == source.base_year
      }
    none => row.reading is :absent(reason) and match @first_out_of_reach(series, row.period) {
      some(rank) => @obstacle(series, @editions[rank]) == reason
      none => reason is :not_published
    }
  }
}

// A period isn't called unpublished while it has figures that are out of the series' reach, and a
// mapping isn't blamed unless it has.
pub spec fn History.has_true_reason(self, row: Row, series: [Code]) -> Bool {
  :absent(reason) = row.reading else return true
  match reason {
    :suppressed => row.source?.figure is some(:suppressed)
    :not_published => every edition in @editions {
      if edition.covers(row.period) { @obstacle(series, edition) is none }
    }
    :no_mapping | :no_counterpart => any edition in @editions {
      edition.covers(row.period) and @obstacle(series, edition) == reason
    }
  }
}

spec fn cites(source: Source, edition: Edition, period: Period) -> Bool {
  source.edition == edition.name
    and edition.gives(source.industries, period, source.figure)
    and edition.are_sources(source.industries, period, source.releases)
}

spec fn History.first_out_of_reach(self, series: [Code], period: Period) -> Int? {
  @editions.find_where(edition => edition.covers(period) and @obstacle(series, edition) is not none)
}

// Why the series can't be found in the edition, if it can't.
spec fn History.obstacle(self, series: [Code], edition: Edition) -> Absence? {
  route = @routes.get(edition.classification) else return :no_mapping
  if industries.stays_whole(series, route.steps) { none } else { :no_counterpart }
}

spec fn History.is_counterpart(
  self,
  counterpart: Counterpart,
  series: [Code],
  edition: Edition,
) -> Bool {
  match counterpart {
    :found(group) => @routes.get(edition.classification) is some(route)
      and industries.is_counterpart(group, series, route.steps)
    :lacking(reason) => @obstacle(series, edition) == reason
  }
}

spec fn History.are_counterparts(self, counterparts: [Counterpart], series: [Code]) -> Bool {
  counterparts.size == @editions.size
    and every rank, edition in @editions { @is_counterpart(counterparts[rank], series, edition) }
}

spec fn History.are_published(self, figures: [List<Figure>], counterparts: [Counterpart]) -> Bool {
  figures.size == @editions.size
    and counterparts.size == @editions.size
    and every rank, edition in @editions {
      are_figures_in(figures[rank], edition, counterparts[rank], @span)
    }
}

spec fn are_figures_in(
  figures: [Figure],
  edition: Edition,
  counterpart: Counterpart,
  span: Span,
) -> Bool {
  figures.size == span.last - span.first + 1 and every at in 0..figures.size {
    match counterpart {
      :found(group) => edition.gives(group, span.first + at, figures[at])
      :lacking(_) => figures[at] is :missing
    }
  }
}

// Given each edition's figures, every row has the newest one, linked next to the join.
pub spec fn History.is_spliced(self, rows: [Row], figures: [List<Figure>]) -> Bool {
  every at in 0..rows.size {
    @takes_newest(rows[at], figures, at) and @is_linked(rows, figures, at)
  }
}

spec fn History.rank(self, name: Name) -> Int {
  @editions.find_where(edition => edition.name == name) else @editions.size
}

spec fn figure_at(figures: [List<Figure>], rank: Int, at: Int) -> Figure? {
  (try figures.get(rank)).get(at)
}

spec fn History.takes_newest(self, row: Row, figures: [List<Figure>], at: Int) -> Bool {
  passed_over = if row.source is some(source) { @rank(source.edition) } else { @editions.size }
  every rank in 0..passed_over { figure_at(figures, rank, at) is some(:missing) }
}

// The factor takes the edition's own figure for `linked_at` exactly to that row's value, and no
// usable overlap is nearer. Or there's none at all, and the edition keeps its own prices.
spec fn History.is_linked(self, rows: [Row], figures: [List<Figure>], at: Int) -> Bool {
  source = rows.get(at)?.source else return true
  rank = @rank(source.edition)
  match source.linked_at {
    some(period) => {
      join = period - @span.first
      @is_overlap(rows, figures, rank, join)
        and meets(source, figure_at(figures, rank, join), rows[join])
        and every other in 0..rows.size {
          if @is_overlap(rows, figures, rank, other) {
            if other >= at { at <= join <= other } else { other <= join }
          }
        }
    }
    none => source.factor.top() == source.factor.bottom()
      and source.basis == source.edition
      and every other in 0..rows.size { not @is_overlap(rows, figures, rank, other) }
  }
}

// A newer edition gave the row a value, this one has an amount of the same sign, and neither is
// zero.
spec fn History.is_overlap(self, rows: [Row], figures: [List<Figure>], rank: Int, at: Int) -> Bool {
  0 <= at < rows.size
    and rows[at].source is some(newer)
    and @rank(newer.edition) < rank
    and rows[at].reading is :value(value)
    and figure_at(figures, rank, at) is some(:amount(amount))
    and value.top() * amount.top() > 0
}

spec fn meets(source: Source, own: Figure?, newer: Row) -> Bool {
  own is some(:amount(amount))
    and newer.reading is :value(value)
    and newer.source?.basis == source.basis
    and source.factor.top() * amount.top() * value.bottom()
      == value.top() * source.factor.bottom() * amount.bottom()
}

// However far apart they are, two values with no mark between them are in the same prices.
pub proof fn no_break_is_hidden(rows: [Row], early: Int, late: Int) {
  require marks_breaks(rows), 0 <= early <= late < rows.size
  require every at in early + 1..=late { not rows[at].is_break }
  claim if basis_of(rows[early]) is some(a) and basis_of(rows[late]) is some(b) { a == b }

  basis_carries_on(rows, early, late)
}

// Any two values in a stretch of one edition stand in the proportion that it published.
pub proof fn stretch_keeps_growth(rows: [Row], edition: Name, early: Int, late: Int) {
  require has_one_factor_per_stretch(rows), every row in rows { follows_source(row) }
  require 0 <= early <= late < rows.size
  require every at in early..=late { rows[at].source?.edition == edition }
  claim if rows[early].source?.figure is some(:amount(a))
      and rows[late].source?.figure is some(:amount(b)) {
    rows[early].reading is :value(new_a)
      and rows[late].reading is :value(new_b)
      and new_b.top() * new_a.bottom() * (a.top() * b.bottom())
        == new_a.top() * new_b.bottom() * (b.top() * a.bottom())
  }

  factor_carries_on(rows, edition, early, late)
}
