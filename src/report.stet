// Writes a history as CSV, with a line for each period of each series.
import csv
import ./history { History, Row, Source }
import ./period { Frequency }

const reading_columns: List<Text> = ["series", "period", "value", "status", "break"]

const source_columns: List<Text> = [
  "edition", "release", "industries", "source_value", "factor", "linked_at", "basis", "base_year",
]

// Passes the text to `add` a series at a time.
pub fn write<E>(history: History, frequency: Frequency, add: fn([u8]) fails E) {
  // The names come from the server, so none may reach a spreadsheet as a formula.
  var writer = csv.Writer.for_people(',', line_ending: :lf)
  writer.write_row(reading_columns + source_columns)
  for series in history.series() {
    name = series.join(" & ")
    for row in history.rows(series) { writer.write_row(cells(name, row, frequency)) }
    add(writer.take_text())
  }
}

fn cells(series: Str, row: Row, frequency: Frequency) -> List<Text> {
  (value, status): (Text, Text) = match row.reading {
    :value(amount) => (amount.decimal(), "ok")
    :absent(reason) => ("", reason.name)
  }

  mark = if row.is_break { "break" } else { "" }
  reading: List<Text> = [series, frequency.label(row.period), value, status, mark]
  reading + match row.source {
    some(source) => source_cells(source, frequency)
    none => source_columns.map(_ => "")
  }
}

fn source_cells(source: Source, frequency: Frequency) -> List<Text> {
  [
    source.edition,
    source.releases.join(" & "),
    source.industries.join(" & "),
    if source.figure is :amount(amount) { amount.decimal() } else { "" },
    source.factor.decimal(),
    source.linked_at.map(period => frequency.label(period)) else "",
    source.basis,
    "{source.base_year}",
  ]
}
