// Writes a history as CSV, with a line for each period of each series.
import csv
import ./history { History, Row, Source }
import ./period { Frequency }
import ./ratio { is_printed_as }

const reading_columns: List<Text> = ["series", "period", "value", "status", "break"]

const source_columns: List<Text> = [
  "edition", "release", "industries", "source_value", "factor", "linked_at", "basis", "base_year",
]

// Passes the text to `add` a series at a time.
pub fn write<E>(history: History, frequency: Frequency, add: fn([u8]) fails E) {
  // Each series is written once, with its own rows.
  claim before write_rows(_, name, rows, labels) {
    labels == frequency
      and last History.series returned all
      and all.get(write_rows.calls.size) is some(series)
      and name == series.join(" & ")
      and last History.rows(_, asked) returned given
      and asked == series
      and identical(rows, given)
  }

  claim if succeeds {
    last History.series returned all and write_rows.calls.size == all.size
  }

  // The names come from the server, so none may reach a spreadsheet as a formula.
  var writer = csv.Writer.for_people(',', line_ending: :lf)
  writer.write_row(reading_columns + source_columns)
  for series in history.series() {
    write_rows(edit writer, series.join(" & "), history.rows(series), frequency)
    add(writer.take_text())
  }
}

fn write_rows(edit writer: csv.Writer, series: Str, rows: [Row], frequency: Frequency) {
  // Each row gets one line, in order.
  claim before csv.Writer.write_row(_, line) {
    rows.get(csv.Writer.write_row.calls.size) is some(row)
      and is_line_of(line, series, row, frequency)
  }

  claim csv.Writer.write_row.calls.size == rows.size

  for row in rows { writer.write_row(cells(series, row, frequency)) }
}

fn cells(series: Str, row: Row, frequency: Frequency) -> List<Text> {
  claim is_line_of(result, series, row, frequency)

  (value, status): (Text, Text) = match row.reading {
    :value(amount) => (amount.decimal(), "ok")
    :absent(reason) => ("", reason.name)
  }

  mark = if row.is_break { "break" } else { "" }
  reading: List<Text> = [series, frequency.label(row.period), value, status, mark]
  reading + match row.source {
    some(source) => source_cells(source, frequency)
    none => source_columns.map(_ => "")
  }
}

fn source_cells(source: Source, frequency: Frequency) -> List<Text> {
  claim are_cells_of(result, source, frequency)

  [
    source.edition,
    source.releases.join(" & "),
    source.industries.join(" & "),
    if source.figure is :amount(amount) { amount.decimal() } else { "" },
    source.factor.decimal(),
    source.linked_at.map(period => frequency.label(period)) else "",
    source.basis,
    "{source.base_year}",
  ]
}

// ## Terms for the claims

spec fn is_line_of(line: [Text], series: Str, row: Row, frequency: Frequency) -> Bool {
  if line.size != 13 { return false }
  [name, period, value, status, mark] = line[..5] else return false
  name == series
    and period == frequency.spelling(row.period)
    and (match row.reading {
      :value(amount) => status == "ok" and is_printed_as(amount, value)
      :absent(reason) => status == reason.name and value.is_empty()
    })
    and mark == (if row.is_break { "break" } else { "" })
    and match row.source {
      some(source) => are_cells_of(line[5..], source, frequency)
      none => every cell in line[5..] { cell.is_empty() }
    }
}

spec fn are_cells_of(line: [Text], source: Source, frequency: Frequency) -> Bool {
  [edition, releases, industries, value, factor, linked_at, basis, base_year] =
    line else return false
  edition == source.edition
    and releases == source.releases.join(" & ")
    and industries == source.industries.join(" & ")
    and (if source.figure is :amount(amount) {
      is_printed_as(amount, value)
    } else {
      value.is_empty()
    })
    and is_printed_as(source.factor, factor)
    and (if source.linked_at is some(period) {
      linked_at == frequency.spelling(period)
    } else {
      linked_at.is_empty()
    })
    and basis == source.basis
    and base_year == signed_decimal(source.base_year)
}
