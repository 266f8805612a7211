// A report as a table, or as CSV. Each line is passed on by itself, since there can be millions.
import ./figures { Figures }
import ./report { Report }
import ./time_format { minutes }

pub fn write_table(report: Report, write_line: fn(Str)) {
  var widths = List<Size>()
  each_table_row(report, cells => {
    widths.grow_to(cells.size, 0)
    for column, cell in cells { widths[column] = max(widths[column], cell.size) }
  })

  each_table_row(report, cells => {
    var line = cells[0].pad_end(widths[0])
    for column in 1..cells.size { line.add("  " + cells[column].pad_start(widths[column])) }
    write_line(line)
  })
}

fn each_table_row(report: Report, handle: fn([Text])) {
  handle(headings(report, "minutes"))
  for row in report.rows {
    handle(cells_of(report.unit.label(row.period.day), row.figures, minutes))
  }

  handle(cells_of("total", report.total, minutes))
}

pub fn write_csv(report: Report, write_line: fn(Str)) {
  write_line(headings(report, "seconds").join(","))
  for row in report.rows {
    cells = cells_of(report.unit.label(row.period.day), row.figures, seconds => "{seconds}")
    write_line(cells.join(","))
  }
}

fn headings(report: Report, length: Str) -> List<Text> {
  [
    report.unit.name,
    "sessions",
    length,
    "zone_1",
    "zone_2",
    "zone_3",
    "zone_4",
    "zone_5",
    "unmeasured",
  ]
}

fn cells_of(label: Str, figures: Figures, show_time: fn(Int) -> Text) -> List<Text> {
  var cells: List<Text> = [label, "{figures.sessions}", show_time(figures.seconds)]
  for seconds in figures.zone_seconds { cells.push(show_time(seconds)) }
  cells.push(show_time(figures.unmeasured_seconds))
  cells
}
