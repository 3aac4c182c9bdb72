// Lemmas that carry what's proved of the splice's points over to the rows.
part of history

// The row says what the point does, with names in place of ranks and periods in place of positions.
spec fn History.shows(self, row: Row, found: Point?) -> Bool {
  follows_source(row) and match found {
    some(point) => row.source is some(source)
      and point.edition < @editions.size
      and point.link.basis < @editions.size
      and source.edition == @editions[point.edition].name
      and source.basis == @editions[point.link.basis].name
      and identical(source.figure, point.figure)
      and identical(source.factor, point.link.factor)
      and match point.link.at {
        some(at) => source.linked_at is some(period) and period == @span.first + at
        none => source.linked_at is none
      }
    none => row.source is none
  }
}

spec fn History.shows_all(self, rows: [Row], points: [Point?]) -> Bool {
  rows.size == points.size and every at in 0..rows.size { @shows(rows[at], points[at]) }
}

proof fn rows_keep_breaks(history: History, rows: [Row], points: [Point?]) {
  require history.shows_all(rows, points)
  require every at, row in rows { row.is_break == splice.changes_basis(points, at) }
  claim marks_breaks(rows)

  prove every at in 0..rows.size { history.has_same_basis(rows[..at], points[..at]) }
}

spec fn History.has_same_basis(self, rows: [Row], points: [Point?]) -> Bool {
  match splice.latest_basis(points) {
    some(rank) => rank < @editions.size and latest_basis(rows) == @editions[rank].name
    none => latest_basis(rows) is none
  }
}

proof fn rows_keep_stretches(history: History, rows: [Row], points: [Point?]) {
  require history.shows_all(rows, points), splice.has_one_link_per_stretch(points)
  claim has_one_factor_per_stretch(rows)
}

proof fn basis_carries_on(rows: [Row], early: Int, late: Int) {
  require marks_breaks(rows), 0 <= early <= late < rows.size
  require every at in early + 1..=late { not rows[at].is_break }
  claim if basis_of(rows[early]) is some(basis) { latest_basis(rows[..late + 1]) == basis }

  if early < late { basis_carries_on(rows, early, late - 1) }
}

proof fn factor_carries_on(rows: [Row], edition: Name, early: Int, late: Int) {
  require has_one_factor_per_stretch(rows), 0 <= early <= late < rows.size
  require every at in early..=late { rows[at].source?.edition == edition }
  claim rows[early].source?.factor == rows[late].source?.factor

  if early < late { factor_carries_on(rows, edition, early, late - 1) }
}

// The row has the industries, releases and base year that go with the point, or the reason for
// none.
spec fn History.explains(self, row: Row, found: Point?, counterparts: [Counterpart]) -> Bool {
  match found {
    some(point) => row.source is some(source)
      and point.edition < min(@editions.size, counterparts.size)
      and counterparts[point.edition] == :found(source.industries)
      and @editions[point.edition].are_sources(source.industries, row.period, source.releases)
      and @editions.get(point.link.basis)?.base_year == source.base_year
    none => row.reading is :absent(reason) and @is_first_lack(reason, row.period, counterparts)
  }
}

spec fn History.is_first_lack(
  self,
  reason: Absence,
  period: Period,
  counterparts: [Counterpart],
) -> Bool {
  (any rank in 0..@editions.size {
    @lack(rank, period, counterparts) == reason
      and every newer in 0..rank { @lack(newer, period, counterparts) is none }
  })
    or (reason is :not_published
      and every rank in 0..@editions.size { @lack(rank, period, counterparts) is none })
}

// Why the edition has no counterpart, if it covers the period and has none.
spec fn History.lack(self, rank: Int, period: Period, counterparts: [Counterpart]) -> Absence? {
  :lacking(reason) = try counterparts.get(rank) else return none
  if (try @editions.get(rank)).covers(period) { reason } else { none }
}

proof fn row_keeps_source(
  history: History,
  row: Row,
  found: Point?,
  at: Int,
  series: [Code],
  counterparts: [Counterpart],
  figures: [List<Figure>],
) {
  require history.shows(row, found), history.explains(row, found, counterparts)
  require history.are_counterparts(counterparts, series),
    history.are_published(figures, counterparts)
  require row.period == history.span.first + at, splice.takes_newest(found, figures, at)
  claim history.is_sourced(row, series) and history.has_true_reason(row, series)
}

proof fn row_keeps_link(
  history: History,
  rows: [Row],
  points: [Point?],
  figures: [List<Figure>],
  at: Int,
) {
  require history.shows_all(rows, points),
    0 <= at < rows.size,
    figures.size == history.editions.size
  require splice.takes_newest(points[at], figures, at)
  require if points[at] is some(point) {
    splice.is_linked(point.link, point.edition, figures[point.edition], points)
      and splice.is_nearest(point.link, at, point.edition, figures[point.edition], points)
  }

  claim history.takes_newest(rows[at], figures, at) and history.is_linked(rows, figures, at)

  prove every rank, edition in history.editions { history.rank(edition.name) == rank }

  if points[at] is some(point) {
    prove every other in 0..rows.size {
      history.is_overlap(rows, figures, point.edition, other)
        == (points[other] is some(newer)
          and newer.edition < point.edition
          and splice.is_usable(newer, figures[point.edition][other]))
    }

    if point.link.at is some(join)
        and points[join] is some(newer)
        and rows[at].source is some(source) {
      prove history.is_overlap(rows, figures, point.edition, join)
      prove meets(source, figure_at(figures, point.edition, join), rows[join])
    }
  }
}
