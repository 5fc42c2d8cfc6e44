// Words the answers for the desk.
import unicode
import ./night { Night }

pub fn report(night: Night) -> Text {
  var rows: List<List<Text>> = [["Grade", "Rooms", "Booked"]]
  for grade in night.grades {
    rows.push([grade.name, "{grade.rooms}", "{grade.rooms_booked()}"])
  }

  unicode.format_table(rows, [:left, :right, :right])
}
