// Joins the editions of one series into one history. Here an edition is its rank, where 0 is the
// newest, and a period is its position in the history.
import ./figure { Figure }
import ./ratio { Ratio }

// How a stretch of one edition is rescaled.
pub data Link {
  factor: Ratio,
  at: Size?,    // The period of the overlap that gave the factor. Without one, the factor is 1.
  basis: Size,  // The edition whose prices the rescaled values are in.
}

// The figure that a period takes, as its edition published it.
pub data Point { edition: Size, figure: Figure, link: Link }

pub fn Point.value(self) -> Ratio? {
  if @figure is :amount(amount) { amount.times(@link.factor) } else { none }
}

// Each edition has a figure for each of the periods. A period takes the newest one that isn't
// missing, and has no point if they all are.
pub fn splice(editions: [List<Figure>], periods: Size) -> List<Point?> {
  require every figures in editions { figures.size == periods }

  var history = List<Point?>.filled(periods, none)
  for edition, figures in editions { history = extended(history, edition, figures) }
  history
}

// Fills the periods that newer editions left open. Each stretch is linked at the first usable
// overlap after it, or if there's none, at the last one before it.
fn extended(history: [Point?], edition: Size, figures: [Figure]) -> List<Point?> {
  require figures.size == history.size

  var filled = copy history
  var link = last_link(history, figures)
    else Link { factor: Ratio.whole(1), at: none, basis: edition }
  for at in reverse 0..history.size {
    if history[at] is some(newer) {
      if link_at(at, newer, figures[at]) is some(nearer) { link = nearer }
    } else if figures[at] is not :missing {
      filled[at] = Point { edition, figure: figures[at], link }
    }
  }

  filled
}

fn last_link(history: [Point?], figures: [Figure]) -> Link? {
  require figures.size == history.size

  for at in reverse 0..history.size {
    if history[at] is some(newer) and link_at(at, newer, figures[at]) is some(link) { return link }
  }

  none
}

// An overlap is usable if it gives a positive factor. A factor of zero would erase the older
// stretch, and a negative one would turn its rises into falls.
fn link_at(at: Size, newer: Point, older: Figure) -> Link? {
  :amount(amount) = older else return none
  factor = try (try newer.value()).divided_by(amount)
  if not factor.is_positive() { return none }
  Link { factor, at, basis: newer.link.basis }
}

// Says, for each period, whether its value can't be compared with the last value before it.
pub fn breaks(history: [Point?]) -> List<Bool> {
  var marks = List<Bool>(), last_basis: Size? = none
  for point in history {
    basis = basis_of_value(point)
    marks.push(basis is not none and last_basis is not none and basis != last_basis)
    last_basis = basis else last_basis
  }

  marks
}

fn basis_of_value(point: Point?) -> Size? {
  if point is some(placed) and placed.figure is :amount(_) { placed.link.basis } else { none }
}
