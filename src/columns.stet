// Lines up the table: a name on the left, and three numbers on the right. `unicode.format_table`
// would drop the marks around a right-to-left name.
import unicode { display_width }

const column_count = 4

spec fn is_gap(text: [u8]) -> Bool {
  text.size >= 2 and every byte in text { byte == ' ' }
}

// Whether `line` has the row's cells in order, with only spaces between them.
spec fn is_line_of(line: [u8], row: [Text]) -> Bool {
  row.size == 4 and any first: Text, second: Text, third: Text {
    line == "{row[0]}{first}{row[1]}{second}{row[2]}{third}{row[3]}\n"
      and is_gap(first)
      and is_gap(second)
      and is_gap(third)
  }
}

spec fn is_table_of(text: [u8], rows: [List<Text>]) -> Bool {
  any lines: List<Text> {
    text == lines.join("")
      and lines.size == rows.size
      and every at, line in lines { is_line_of(line, rows[at]) }
  }
}

pub fn lined_up(rows: [List<Text>]) -> Text {
  require rows.all(row => row.size == column_count)
  claim is_table_of(result, rows)

  var widths = [0; column_count]
  for row in rows {
    for column, cell in row { widths[column] = max(widths[column], display_width(cell)) }
  }

  rows.map(row => line_of(row, widths)).join("")
}

fn line_of(row: [Text], widths: [Int; column_count]) -> Text {
  require row.size == column_count
  claim is_line_of(result, row)

  spare = List.filled_by(column_count, column => widths[column] - display_width(row[column]))
  "{row[0]}{gap(spare[0] + spare[1])}{row[1]}{gap(spare[2])}{row[2]}{gap(spare[3])}{row[3]}\n"
}

fn gap(padding: Size) -> Text {
  claim is_gap(result)

  " ".repeat(padding + 2)
}
