// Words the answers for the desk.
import unicode
import ./night { Night }
import ./outcome

pub fn report(night: Night) -> Text { "{grade_table(night)}\n{worst_case(night)}\n" }

fn worst_case(night: Night) -> Text {
  tally = outcome.place(night.steps())
  demanded = tally.demanded.with_noun("room", "rooms")
  "If everyone arrives: {demanded} demanded, {tally.filled} filled, {tally.refused} refused"
}

fn grade_table(night: Night) -> Text {
  var rows: List<List<Text>> = [["Grade", "Rooms", "Booked"]]
  for grade in night.grades {
    rows.push([grade.name, "{grade.rooms}", "{grade.rooms_booked()}"])
  }

  unicode.format_table(rows, [:left, :right, :right])
}
