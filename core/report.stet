// Writes a comparison for a person to read.

part of comparison

import unicode

// `time` is on the observed events' clock.
type Row { time: i128, cells: List<Text> }

// A stretch as a plain number, such as 1.1.
type Ratio = Decimal(6)

// A summary, and then a row for each event that's early, late, missing or extra, in order of time.
pub Comparison is Shown {
  fn text(self) -> Text {
    ratio = Ratio.units(@stretch).text().without_trailing_zeros()
    stretch = if @stretch == as_written { "" } else { ", stretch {ratio}" }
    var lines: List<Text> = [
      "distance {@distance} at delay {@delay}{stretch}",
      "{@on_time().size} on time, {@early().size} early, {@late().size} late, "
        + "{@missing.size} missing, {@extra.size} extra",
      "drift: {if @drift() is some(found) { "{found}" } else { "unknown" }}",
    ]

    rows = @rows()
    if not rows.is_empty() {
      heading: List<Text> = ["", "label", "expected", "observed", "offset", "cost"]
      cells = [heading] + rows.map(row => row.cells)
      grid = unicode.format_table(cells, [:left, :left, :right, :right, :right, :right])
      lines.push(grid.trim_end())
    }

    lines.join("\n")
  }
}

fn Comparison.rows(self) -> List<Row> {
  var rows = List<Row>()
  for pair in @pairs {
    if pair.offset == 0 { continue }
    kind = if pair.offset < 0 { "early" } else { "late" }
    rows.push(Row {
      time: pair.observed_time,
      cells: [
        kind,
        pair.label,
        "{pair.expected_time}",
        "{pair.observed_time}",
        "{pair.offset}",
        "{pair.cost}",
      ],
    })
  }

  origin = @origin()
  for event in @missing {
    rows.push(Row {
      time: tempo.due_time(event.time, origin, @stretch) + @delay,
      cells: ["missing", event.label, "{event.time}", "", "", "{event.cost}"],
    })
  }

  for event in @extra {
    rows.push(Row {
      time: event.time,
      cells: ["extra", event.label, "", "{event.time}", "", "{event.cost}"],
    })
  }

  rows.sorted_by(row => row.time)
}
