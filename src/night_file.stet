// Reads a night from lines such as these:
//
//     scenario calm 90%
//     scenario storm 10% new-chance 60%
//     grade standard 40
//     booking 2 standard 90% x15 if storm 55%  # fifteen parties, each of two rooms
part proofs/night_file

import unicode
import ./chance { Chance, NewChance }
import ./compensation { Compensation }
import ./forecast { Forecast, Scenario }
import ./fraction { Fraction }
import ./lines
import ./listing { ListedBooking, ListedGrade, OwnChance, night_in }
import ./night { Booking, Count, Night, Rooms, max_count }
import ./night_format {
  IfPart, are_understood, chances_add_up, heading_in, headings, ifs_in, is_read_from, is_understood,
  key_of, lists_grade, lists_scenario, name_no_scenario_twice, outlook_in, outlook_of, outlooks,
  parties_in, parties_of, parties_on, total_chance, words_on,
}

pub type Mistake =
  | not_utf8
  | unknown_line
  | grade_shape
  | booking_shape
  | scenario_shape
  | bad_rooms
  | bad_size
  | bad_chance
  | bad_repeat
  | bad_new_chance
  | bad_compensation
  | repeated_grade(Text)
  | unknown_grade(Text)
  | repeated_scenario(Text)
  | unknown_scenario(Text)
  | repeated_if(Text)

pub type Invalid = line(number: Int, mistake: Mistake) | wrong_total(Fraction) | no_grades

fn Mistake.message(self) -> Text {
  most = max_count.with_commas()
  match self {
    :not_utf8 => "the line isn't UTF-8"
    :unknown_line => "a line must begin with `grade`, `booking` or `scenario`"
    :grade_shape => "expected `grade NAME ROOMS`, with a name of one word"
    :booking_shape => "expected `booking SIZE GRADE CHANCE`, and perhaps a repeat such as x12, "
      + "and then any parts such as `if storm 60%`"
    :scenario_shape => "expected `scenario NAME CHANCE [new-chance CHANCE] [compensation AMOUNT]`"
    :bad_rooms => "the rooms must be a whole number from 0 to {most}"
    :bad_size => "the size must be a whole number of rooms from 1 to {most}"
    :bad_chance => "the chance {Chance.misfit}"
    :bad_repeat => "a repeat must be x and a whole number from 1 to {most}"
    :bad_new_chance => "the new chance must be above 0%"
    :bad_compensation => "the compensation {Compensation.misfit}"
    :repeated_grade(name) => "there's already a grade named {name}"
    :unknown_grade(name) => "no grade named {name} is listed above this line"
    :repeated_scenario(name) => "there's already a scenario named {name}"
    :unknown_scenario(name) => "no scenario named {name} is listed above this line"
    :repeated_if(name) => "this booking already has a chance for {name}"
  }
}

pub fn Invalid.message(self) -> Text {
  match self {
    :line(number, mistake) => "line {number}: {mistake.message()}"
    :wrong_total(total) =>
      "the scenarios' chances add up to {total.times(100).exact_decimal()}%, and not 100%"
    :no_grades => "there are no rooms: begin with a line such as `grade standard 40`"
  }
}

const byte_order_mark = "\u{feff}"

// The grades that have been read so far, in order, by their names' keys.
type Grades = Map<Text, ListedGrade>

// The same for the scenarios, whose nights are empty until every line has been read.
type Scenarios = Map<Text, Scenario>

pub fn parse(input: [u8]) -> Forecast {
  claim succeeds
    == (are_understood(lines_of(input))
      and chances_add_up(lines_of(input))
      and headings(lines_of(input)).size > 0)
  claim if succeeds { is_read_from(result, lines_of(input)) }

  // A refusal names the first line that's wrong.
  claim if fails Invalid.line(number, _) {
    1 <= number <= lines_of(input).size
      and are_understood(lines_of(input)[..number - 1])
      and not are_understood(lines_of(input)[..number])
  }

  // Any other refusal comes only once every line is right.
  claim are_understood(lines_of(input)) or fails Invalid.line(_, _)
  claim if fails Invalid.wrong_total(total) { total.ratio().equals(total_chance(lines_of(input))) }

  all_lines = lines_of(input)
  var grades = Grades(), scenarios = Scenarios()
  for at, line in all_lines {
    invariant are_understood(all_lines[..at]) and is_state_after(grades, all_lines[..at])
    invariant are_scenarios_after(scenarios, all_lines[..at])

    spec before = grades
    proof keys_are_listed(grades, all_lines[..at])
    proof scenarios_are_listed(scenarios, all_lines[..at])
    read_line(edit grades, edit scenarios, line) catch mistake {
      fail Invalid.line(at + 1, mistake)
    }

    proof one_more_line(before, grades, all_lines[..at], line)
    prove all_lines[..at + 1] == all_lines[..at] + [line]
  }

  total = fraction.sum(scenarios.values().map(scenario => Fraction.from_chance(scenario.chance)))
  if not scenarios.is_empty() and total.numerator != total.denominator {
    fail Invalid.wrong_total(total)
  }

  if grades.is_empty() { fail Invalid.no_grades }
  forecast_of(grades.values(), scenarios)
}

fn forecast_of(grades: [ListedGrade], scenarios: Scenarios) -> Forecast {
  Forecast {
    night: night_in(grades, none),
    scenarios: scenarios.entry_list()
      .map(entry => Scenario { ..entry.value, night: night_in(grades, entry.key) }),
  }
}

fn lines_of(input: [u8]) -> List<[u8]> {
  // Only a byte-order mark is skipped.
  claim result
    == lines.split(if input.starts_with([0xef, 0xbb, 0xbf]) { input[3..] } else { input })

  lines.split(input.strip_prefix(byte_order_mark) else input)
}

fn read_line(edit grades: Grades, edit scenarios: Scenarios, line: [u8]) {
  claim succeeds == fits(line, old grades, old scenarios)
  claim if succeeds { takes_in(old grades, grades, line) }
  claim if succeeds { takes_in_scenario(old scenarios, scenarios, line) }

  (before_comment, _) = line.cut('#')
  text = before_comment.utf8() else fail Mistake.not_utf8
  words = text.words().list()
  match words {
    [] => {}
    ["grade", name, rooms] => add_grade(edit grades, name, rooms)
    ["grade", ..] => fail Mistake.grade_shape
    ["booking", size, name, chance, ..] =>
      add_booking(edit grades, name, booking(size, chance, words[4..], scenarios))
    ["booking", ..] => fail Mistake.booking_shape
    ["scenario", name, chance, ..] =>
      add_scenario(edit scenarios, scenario(name, chance, words[3..]))
    ["scenario", ..] => fail Mistake.scenario_shape
    else => fail Mistake.unknown_line
  }
}

fn add_grade(edit grades: Grades, name: Str, rooms: Str) {
  key = unicode.name_key(name)
  if grades.has(key) { fail Mistake.repeated_grade(name) }
  grades[key] = ListedGrade { name, rooms: parse_rooms(rooms) else fail Mistake.bad_rooms }
}

fn add_booking(edit grades: Grades, name: Str, take booking: ListedBooking) {
  edit grade = grades.get(unicode.name_key(name)) else fail Mistake.unknown_grade(name)
  grade.bookings.push(booking)
}

fn add_scenario(edit scenarios: Scenarios, take scenario: Scenario) {
  key = unicode.name_key(scenario.name)
  if scenarios.has(key) { fail Mistake.repeated_scenario(scenario.name) }
  scenarios[key] = scenario
}

fn scenario(name: Str, chance: Str, parts: [Str]) -> Scenario {
  plain = Scenario { name, chance: read_chance(chance), night: Night { grades: [] } }
  match parts {
    [] => plain
    ["new-chance", new] => Scenario { ..plain, new_chance: read_new_chance(new) }
    ["compensation", amount] => Scenario { ..plain, compensation: read_amount(amount) }
    ["new-chance", new, "compensation", amount]
      | ["compensation", amount, "new-chance", new] => Scenario {
        ..plain,
        new_chance: read_new_chance(new),
        compensation: read_amount(amount),
      }
    else => fail Mistake.scenario_shape
  }
}

fn booking(size: Str, chance: Str, parts: [Str], scenarios: Scenarios) -> ListedBooking {
  has_repeat = parts.size > 0 and parts[0] != "if"
  if_words = if has_repeat { parts[1..] } else { parts }
  if if_words.size % 3 != 0 { fail Mistake.booking_shape }
  ListedBooking {
    booking: Booking {
      size: parse_count(size) else fail Mistake.bad_size,
      chance: read_chance(chance),
    },
    times: if has_repeat { repeat(parts[0]) } else { 1 },
    ifs: read_ifs(if_words, scenarios),
  }
}

fn read_ifs(words: [Str], scenarios: Scenarios) -> List<OwnChance> {
  var ifs = List<OwnChance>()
  for part in words.chunks(3) {
    ["if", name, chance] = part else fail Mistake.booking_shape
    scenario_key = unicode.name_key(name)
    if not scenarios.has(scenario_key) { fail Mistake.unknown_scenario(name) }
    if ifs.any(own => own.scenario_key == scenario_key) { fail Mistake.repeated_if(name) }
    ifs.push(OwnChance { scenario_key, chance: read_chance(chance) })
  }

  ifs
}

fn repeat(word: Str) -> Count {
  digits = word.strip_prefix("x") else fail Mistake.bad_repeat
  parse_count(digits) else fail Mistake.bad_repeat
}

fn read_chance(word: Str) -> Chance { Chance.read(word) else fail Mistake.bad_chance }

fn read_new_chance(word: Str) -> NewChance {
  NewChance.of(read_chance(word)) else fail Mistake.bad_new_chance
}

fn read_amount(word: Str) -> Compensation {
  Compensation.read(word) else fail Mistake.bad_compensation
}

fn parse_rooms(word: Str) -> Rooms? { Rooms.of(try word.parse_digits(10)) }

fn parse_count(word: Str) -> Count? { Count.of(try word.parse_digits(10)) }
