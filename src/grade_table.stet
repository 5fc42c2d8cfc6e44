// The report's table: its headings, a row for each grade and perhaps the Total, all lined up.
part proofs/grade_table

import unicode { display_width }
import ./forecast { Forecast, possibilities_of }
import ./headroom { Policy, extra_bookings, is_most }
import ./names { name_cell }
import ./night { Grade, grade_steps, steps_of }
import ./outcome
import ./report_meaning {
  are_rows_for, is_gap, is_grade_table, is_line_of, is_table_of, is_total_row,
}

const column_count = 4
const headings: List<Text> = ["Grade", "Rooms", "Rooms booked", "Extra bookings"]

pub fn grade_table(forecast: Forecast, policy: Policy, has_total: Bool) -> Text {
  claim is_grade_table(result, forecast, policy, has_total)

  lined_up(table_rows(forecast, policy, has_total))
}

fn table_rows(forecast: Forecast, policy: Policy, has_total: Bool) -> List<List<Text>> {
  claim are_rows_for(result, forecast, policy, has_total)

  extras = extra_bookings(forecast, policy)
  var rows: List<List<Text>> = [headings]
  for at, grade in forecast.night.grades { rows.push(grade_row(grade, extras[at])) }
  if has_total {
    rows.push(total_row(forecast, extras[0], proof_only(policy)))
  }

  rows
}

fn grade_row(grade: Grade, extras: Int) -> List<Text> {
  [name_cell(grade.name), "{grade.rooms}", "{grade.rooms_booked()}", "{extras}"]
}

// The grades share their spare rooms, so their extra bookings can't be added up. A guest in the
// lowest grade can use any room, which makes its number the most that the hotel can take.
fn total_row(forecast: Forecast, lowest_extras: Int, policy: ProofOnly<Policy>) -> List<Text> {
  proved require is_most(lowest_extras, possibilities_of(forecast), 0, policy)
  claim is_total_row(result, forecast, policy)

  rooms = forecast.night.grades.sum(grade => Int(grade.rooms))
  booked = forecast.night.grades.sum(grade => grade.rooms_booked())
  proof each_grade_counts_once(forecast.night.grades)
  ["Total", "{rooms}", "{booked}", "{lowest_extras}"]
}

// Puts the names on the left and the numbers on the right. `unicode.format_table` would drop the
// marks around a right-to-left name.
fn lined_up(rows: [List<Text>]) -> Text {
  require rows.all(row => row.size == column_count)
  claim is_table_of(result, rows)

  var widths = [0; column_count]
  for row in rows {
    for column, cell in row { widths[column] = max(widths[column], display_width(cell)) }
  }

  rows.map(row => line_of(row, widths)).join("")
}

fn line_of(row: [Text], widths: [Int; column_count]) -> Text {
  require row.size == column_count
  claim is_line_of(result, row)

  spare = List.filled_by(column_count, column => widths[column] - display_width(row[column]))
  "{row[0]}{gap(spare[0] + spare[1])}{row[1]}{gap(spare[2])}{row[2]}{gap(spare[3])}{row[3]}\n"
}

fn gap(padding: Size) -> Text {
  claim is_gap(result)

  " ".repeat(padding + 2)
}
