// Reads a night from lines such as these:
//
//     grade standard 40
//     booking 2 standard 90% x15  # fifteen parties, each of two rooms
part proofs/night_file

import unicode
import ./chance { Chance }
import ./forecast { Forecast }
import ./lines
import ./night { Booking, Count, Grade, Night, Rooms, max_count }
import ./night_format {
  are_read_from, are_understood, bookings, bookings_on, heading_in, headings, is_understood, key_of,
  lists_grade, parties_in, words_on,
}

pub type Mistake =
  | not_utf8
  | unknown_line
  | grade_shape
  | booking_shape
  | bad_rooms
  | bad_size
  | bad_chance
  | bad_repeat
  | repeated_grade(Text)
  | unknown_grade(Text)

pub type Invalid = line(number: Int, mistake: Mistake) | no_grades

fn Mistake.message(self) -> Text {
  most = max_count.with_commas()
  match self {
    :not_utf8 => "the line isn't UTF-8"
    :unknown_line => "a line must begin with `grade` or `booking`"
    :grade_shape => "expected `grade NAME ROOMS`, with a name of one word"
    :booking_shape => "expected `booking SIZE GRADE CHANCE`, and perhaps a repeat such as x12"
    :bad_rooms => "the rooms must be a whole number from 0 to {most}"
    :bad_size => "the size must be a whole number of rooms from 1 to {most}"
    :bad_chance => "the chance {Chance.misfit}"
    :bad_repeat => "a repeat must be x and a whole number from 1 to {most}"
    :repeated_grade(name) => "there's already a grade named {name}"
    :unknown_grade(name) => "no grade named {name} is listed above this line"
  }
}

pub fn Invalid.message(self) -> Text {
  match self {
    :line(number, mistake) => "line {number}: {mistake.message()}"
    :no_grades => "there are no rooms: begin with a line such as `grade standard 40`"
  }
}

const byte_order_mark = "\u{feff}"

// The grades that have been read so far, in order, by their names' keys.
type Grades = Map<Text, Grade>

pub fn parse(input: [u8]) -> Forecast {
  claim succeeds == (are_understood(lines_of(input)) and headings(lines_of(input)).size > 0)
  claim if succeeds { are_read_from(result.night.grades, lines_of(input)) }

  // A refusal names the first line that's wrong.
  claim if fails Invalid.line(number, _) {
    1 <= number <= lines_of(input).size
      and are_understood(lines_of(input)[..number - 1])
      and not are_understood(lines_of(input)[..number])
  }

  all_lines = lines_of(input)
  var grades = Grades()
  for at, line in all_lines {
    invariant are_understood(all_lines[..at]) and is_state_after(grades, all_lines[..at])

    spec before = grades
    proof keys_are_listed(grades, all_lines[..at])
    read_line(edit grades, line) catch mistake { fail Invalid.line(at + 1, mistake) }
    proof one_more_line(before, grades, all_lines[..at], line)
    prove all_lines[..at + 1] == all_lines[..at] + [line]
  }

  if grades.is_empty() { fail Invalid.no_grades }
  Forecast { night: Night { grades: grades.values() } }
}

fn lines_of(input: [u8]) -> List<[u8]> {
  // Only a byte-order mark is skipped.
  claim result
    == lines.split(if input.starts_with([0xef, 0xbb, 0xbf]) { input[3..] } else { input })

  lines.split(input.strip_prefix(byte_order_mark) else input)
}

fn read_line(edit grades: Grades, line: [u8]) {
  claim succeeds == fits(line, old grades)
  claim if succeeds { takes_in(old grades, grades, line) }

  (before_comment, _) = line.cut('#')
  text = before_comment.utf8() else fail Mistake.not_utf8
  match text.words().list() {
    [] => {}
    ["grade", name, rooms] => add_grade(edit grades, name, rooms)
    ["grade", ..] => fail Mistake.grade_shape
    ["booking", size, name, chance] => add_bookings(edit grades, name, booking(size, chance), 1)
    ["booking", size, name, chance, times] =>
      add_bookings(edit grades, name, booking(size, chance), repeat(times))
    ["booking", ..] => fail Mistake.booking_shape
    else => fail Mistake.unknown_line
  }
}

fn add_grade(edit grades: Grades, name: Str, rooms: Str) {
  key = unicode.name_key(name)
  if grades.has(key) { fail Mistake.repeated_grade(name) }
  grades[key] = Grade { name, rooms: parse_rooms(rooms) else fail Mistake.bad_rooms }
}

fn add_bookings(edit grades: Grades, name: Str, booking: Booking, times: Count) {
  edit grade = grades.get(unicode.name_key(name)) else fail Mistake.unknown_grade(name)
  grade.bookings.grow_by(times, booking)
}

fn booking(size: Str, chance: Str) -> Booking {
  Booking {
    size: parse_count(size) else fail Mistake.bad_size,
    chance: Chance.read(chance) else fail Mistake.bad_chance,
  }
}

fn repeat(word: Str) -> Count {
  digits = word.strip_prefix("x") else fail Mistake.bad_repeat
  parse_count(digits) else fail Mistake.bad_repeat
}

fn parse_rooms(word: Str) -> Rooms? { Rooms.of(try word.parse_digits(10)) }

fn parse_count(word: Str) -> Count? { Count.of(try word.parse_digits(10)) }
