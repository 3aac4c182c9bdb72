// Joins the editions of one series into one history. Here an edition is its rank, where 0 is the
// newest, and a period is its position in the history.
import ./figure { Figure }
import ./ratio { Ratio }

// How a stretch of one edition is rescaled.
pub data Link {
  factor: Ratio,
  at: Size?,    // The period of the overlap that gave the factor. Without one, the factor is 1.
  basis: Size,  // The edition whose prices the rescaled values are in.
}

// The figure that a period takes, as its edition published it.
pub data Point { edition: Size, figure: Figure, link: Link }

pub fn Point.value(self) -> Ratio? {
  claim (result is not none) == (@figure is :amount(_))
  claim if @figure is :amount(amount) and result is some(value) {
    value.top() == amount.top() * @link.factor.top()
      and value.bottom() == amount.bottom() * @link.factor.bottom()
  }

  if @figure is :amount(amount) { amount.times(@link.factor) } else { none }
}

// Each edition has a figure for each of the periods. A period takes the newest one that isn't
// missing, and has no point if they all are.
pub fn splice(editions: [List<Figure>], periods: Size) -> List<Point?> {
  require every figures in editions { figures.size == periods }
  claim result.size == periods
  claim every at in 0..periods { takes_newest(result[at], editions, at) }
  claim every at in 0..periods {
    if result[at] is some(point) {
      is_linked(point.link, point.edition, editions[point.edition], result)
        and is_nearest(point.link, at, point.edition, editions[point.edition], result)
    }
  }

  claim has_one_link_per_stretch(result)

  var history = List<Point?>.filled(periods, none)
  for edition, figures in editions {
    // The history so far is the splice of the newer editions.
    invariant every at in 0..periods { takes_newest(history[at], editions[..edition], at) }
    invariant every at in 0..periods {
      if history[at] is some(point) {
        is_linked(point.link, point.edition, editions[point.edition], history)
          and is_nearest(point.link, at, point.edition, editions[point.edition], history)
      }
    }

    history = extended(history, edition, figures)
  }

  history
}

// Fills the periods that newer editions left open. Each stretch is linked at the first usable
// overlap after it, or if there's none, at the last one before it.
fn extended(history: [Point?], edition: Size, figures: [Figure]) -> List<Point?> {
  require figures.size == history.size
  proved require every found in history {
    if found is some(point) { point.edition < edition }
  }

  claim result.size == history.size
  claim every at in 0..history.size { is_filled(result[at], history, edition, figures, at) }
  claim every at in 1..history.size {
    if history[at - 1] is none
        and history[at] is none
        and result[at - 1] is some(a)
        and result[at] is some(b) {
      a.link == b.link
    }
  }

  var filled = copy history
  var link = last_link(history, figures)
    else Link { factor: Ratio.whole(1), at: none, basis: edition }
  for at in reverse 0..history.size {
    invariant is_linked(link, edition, figures, history)
    invariant is_nearest(link, at, edition, figures, history)

    invariant if at < history.size and history[at] is none and filled[at] is some(point) {
      point.link == link
    }

    if history[at] is some(newer) {
      if link_at(at, newer, figures[at]) is some(nearer) { link = nearer }
    } else if figures[at] is not :missing {
      filled[at] = Point { edition, figure: figures[at], link }
    }
  }

  filled
}

fn last_link(history: [Point?], figures: [Figure]) -> Link? {
  require figures.size == history.size
  claim match result {
    some(link) => link.at is some(at)
      and at < history.size
      and history[at] is some(newer)
      and joins(link, newer, figures[at])
      and every later in at + 1..history.size {
        if history[later] is some(other) { not is_usable(other, figures[later]) }
      }
    none => every at in 0..history.size {
      if history[at] is some(newer) { not is_usable(newer, figures[at]) }
    }
  }

  for at in reverse 0..history.size {
    if history[at] is some(newer) and link_at(at, newer, figures[at]) is some(link) { return link }
  }

  none
}

// An overlap is usable if it gives a positive factor. A factor of zero would erase the older
// stretch, and a negative one would turn its rises into falls.
fn link_at(at: Size, newer: Point, older: Figure) -> Link? {
  claim (result is not none) == is_usable(newer, older)
  claim if result is some(link) { link.at == at and joins(link, newer, older) }

  :amount(amount) = older else return none
  factor = try (try newer.value()).divided_by(amount)
  if not factor.is_positive() { return none }
  Link { factor, at, basis: newer.link.basis }
}

// Says, for each period, whether its value can't be compared with the last value before it.
pub fn breaks(history: [Point?]) -> List<Bool> {
  claim result.size == history.size

  claim every at in 0..history.size { result[at] == changes_basis(history, at) }

  var marks = List<Bool>(), last_basis: Size? = none
  for at, point in history {
    invariant marks.size == at and last_basis == latest_basis(history[..at])

    basis = basis_of_value(point)
    marks.push(basis is not none and last_basis is not none and basis != last_basis)
    last_basis = basis else last_basis
  }

  marks
}

fn basis_of_value(point: Point?) -> Size? {
  if point is some(placed) and placed.figure is :amount(_) { placed.link.basis } else { none }
}

// ## Terms for the claims

// The point is the first figure for its period that isn't missing.
pub spec fn takes_newest(found: Point?, editions: [List<Figure>], at: Int) -> Bool {
  match found {
    some(point) => point.edition < editions.size
      and 0 <= at < editions[point.edition].size
      and point.figure == editions[point.edition][at]
      and point.figure is not :missing
      and every newer in 0..point.edition { lacks(editions[newer], at) }
    none => every edition in 0..editions.size { lacks(editions[edition], at) }
  }
}

spec fn lacks(figures: [Figure], at: Int) -> Bool {
  0 <= at < figures.size and figures[at] is :missing
}

// Both are amounts, with the same sign, and neither is zero.
pub spec fn is_usable(newer: Point, older: Figure) -> Bool {
  newer.figure is :amount(new_amount)
    and older is :amount(old_amount)
    and new_amount.top() * newer.link.factor.top() * old_amount.top() > 0
}

// The overlap is usable, and the link's factor takes the older figure exactly to the newer value.
spec fn joins(link: Link, newer: Point, older: Figure) -> Bool {
  newer.figure is :amount(new_amount)
    and older is :amount(old_amount)
    and is_usable(newer, older)
    and link.factor.top() > 0
    and link.basis == newer.link.basis
    and link.factor.top() * old_amount.top() * (new_amount.bottom() * newer.link.factor.bottom())
      == new_amount.top() * newer.link.factor.top() * link.factor.bottom() * old_amount.bottom()
}

// The link joins the edition to a newer one's point. Or there's no usable overlap, and the edition
// stays as it is, on a basis of its own.
pub spec fn is_linked(link: Link, edition: Int, figures: [Figure], history: [Point?]) -> Bool {
  figures.size == history.size and match link.at {
    some(at) => at < history.size
      and history[at] is some(newer)
      and newer.edition < edition
      and joins(link, newer, figures[at])
    none => link.factor.top() == 1
      and link.factor.bottom() == 1
      and link.basis == edition
      and every at in 0..history.size {
        if history[at] is some(newer) and newer.edition < edition {
          not is_usable(newer, figures[at])
        }
      }
  }
}

// The link is at the first usable overlap from `start` on, or if there's none, at the last of all.
pub spec fn is_nearest(
  link: Link,
  start: Int,
  edition: Int,
  figures: [Figure],
  history: [Point?],
) -> Bool {
  chosen = link.at else return true
  figures.size == history.size and every at in 0..history.size {
    if history[at] is some(newer) and newer.edition < edition and is_usable(newer, figures[at]) {
      if at >= start { start <= chosen <= at } else { at <= chosen }
    }
  }
}

pub spec fn has_one_link_per_stretch(history: [Point?]) -> Bool {
  every at in 1..history.size {
    if history[at - 1] is some(a) and history[at] is some(b) and a.edition == b.edition {
      a.link == b.link
    }
  }
}

spec fn is_filled(
  found: Point?,
  history: [Point?],
  edition: Int,
  figures: [Figure],
  at: Int,
) -> Bool {
  if not (0 <= at < history.size and figures.size == history.size) { return false }
  if history[at] is not none or figures[at] is :missing {
    found == history[at]
  } else {
    found is some(point)
      and point.edition == edition
      and point.figure == figures[at]
      and is_linked(point.link, edition, figures, history)
      and is_nearest(point.link, at, edition, figures, history)
  }
}

// The basis of the last point that has a value.
pub spec fn latest_basis(history: [Point?]) -> Size? {
  last = history.last() else return none
  if last is some(point) and point.figure is :amount(_) { return point.link.basis }
  latest_basis(history[..history.size - 1])
}

pub spec fn changes_basis(history: [Point?], at: Int) -> Bool {
  0 <= at < history.size
    and history[at] is some(point)
    and point.figure is :amount(_)
    and latest_basis(history[..at]) is some(earlier)
    and earlier != point.link.basis
}

// Two values that share a link stand in the same proportion as the figures that were published, and
// each keeps its sign. So no growth rate changes, and only a zero becomes a zero.
pub proof fn keeps_growth(early: Point, late: Point) {
  require early.link == late.link and early.link.factor.top() > 0
  claim if early.figure is :amount(a)
      and late.figure is :amount(b)
      and early.value() is some(new_a)
      and late.value() is some(new_b) {
    new_b.top() * new_a.bottom() * (a.top() * b.bottom())
      == new_a.top() * new_b.bottom() * (b.top() * a.bottom())
  }

  claim if early.figure is :amount(a) and early.value() is some(new_a) {
    new_a.top().sign() == a.top().sign()
  }
}
