// Lemmas that carry what's proved of the splice's points over to the rows.
part of history

// The row says what the point does, with names in place of ranks and periods in place of positions.
spec fn History.shows(self, row: Row, found: Point?) -> Bool {
  follows_source(row) and match found {
    some(point) => row.source is some(source)
      and point.edition < @editions.size
      and point.link.basis < @editions.size
      and source.edition == @editions[point.edition].name
      and source.basis == @editions[point.link.basis].name
      and identical(source.figure, point.figure)
      and identical(source.factor, point.link.factor)
      and match point.link.at {
        some(at) => source.linked_at is some(period) and period == @span.first + at
        none => source.linked_at is none
      }
    none => row.source is none
  }
}

spec fn History.shows_all(self, rows: [Row], points: [Point?]) -> Bool {
  rows.size == points.size and every at in 0..rows.size { @shows(rows[at], points[at]) }
}

proof fn rows_keep_breaks(history: History, rows: [Row], points: [Point?]) {
  require history.shows_all(rows, points)
  require every at, row in rows { row.is_break == splice.changes_basis(points, at) }
  claim marks_breaks(rows)

  prove every at in 0..rows.size { history.has_same_basis(rows[..at], points[..at]) } by {
    bases_agree(history, rows, points, at)
  }
}

spec fn History.has_same_basis(self, rows: [Row], points: [Point?]) -> Bool {
  match splice.latest_basis(points) {
    some(rank) => rank < @editions.size and latest_basis(rows) == @editions[rank].name
    none => latest_basis(rows) is none
  }
}

proof fn bases_agree(history: History, rows: [Row], points: [Point?], end: Int) {
  require history.shows_all(rows, points), 0 <= end <= rows.size
  claim history.has_same_basis(rows[..end], points[..end])

  if end > 0 { bases_agree(history, rows, points, end - 1) }
}

proof fn rows_keep_stretches(history: History, rows: [Row], points: [Point?]) {
  require history.shows_all(rows, points), splice.has_one_link_per_stretch(points)
  claim has_one_factor_per_stretch(rows)
}

proof fn basis_carries_on(rows: [Row], early: Int, late: Int) {
  require marks_breaks(rows), 0 <= early <= late < rows.size
  require every at in early + 1..=late { not rows[at].is_break }
  claim if basis_of(rows[early]) is some(basis) { latest_basis(rows[..late + 1]) == basis }

  if early < late { basis_carries_on(rows, early, late - 1) }
}

proof fn factor_carries_on(rows: [Row], edition: Name, early: Int, late: Int) {
  require has_one_factor_per_stretch(rows), 0 <= early <= late < rows.size
  require every at in early..=late { rows[at].source?.edition == edition }
  claim rows[early].source?.factor == rows[late].source?.factor

  if early < late { factor_carries_on(rows, edition, early, late - 1) }
}
