// Lines up the table: a name on the left, and three numbers on the right. `unicode.format_table`
// would drop the marks around a right-to-left name.
import unicode { display_width }
import ./report_meaning { is_gap, is_line_of, is_table_of }

const column_count = 4

pub fn lined_up(rows: [List<Text>]) -> Text {
  require rows.all(row => row.size == column_count)
  claim is_table_of(result, rows)

  var widths = [0; column_count]
  for row in rows {
    for column, cell in row { widths[column] = max(widths[column], display_width(cell)) }
  }

  rows.map(row => line_of(row, widths)).join("")
}

fn line_of(row: [Text], widths: [Int; column_count]) -> Text {
  require row.size == column_count
  claim is_line_of(result, row)

  spare = List.filled_by(column_count, column => widths[column] - display_width(row[column]))
  "{row[0]}{gap(spare[0] + spare[1])}{row[1]}{gap(spare[2])}{row[2]}{gap(spare[3])}{row[3]}\n"
}

fn gap(padding: Size) -> Text {
  claim is_gap(result)

  " ".repeat(padding + 2)
}
