// What the lines of a night say, as README.md defines them. Only claims use this module.
import unicode
import ./chance { Chance }
import ./compensation { Compensation }
import ./forecast { Forecast, Scenario }
import ./night { Booking, Grade }
import ./ratio { Ratio, ratio_of, sum_of }

// A `grade` line. It mirrors a ListedGrade's name and rooms.
pub spec data GradeLine { name: List<u8>, rooms: Int }

// A `scenario` line. It mirrors a ListedScenario.
pub spec data ScenarioLine {
  name: List<u8>,
  chance: Chance,
  new_chance: Chance?,
  compensation: Compensation?,
}

// An `if` part of a `booking` line. It mirrors a ListedIfPart.
pub spec data IfPart { scenario_key: List<u8>, chance: Chance }

// A `booking` line, apart from its grade. It mirrors a ListedBooking.
pub spec data BookingLine { booking: Booking, times: Int, ifs: List<IfPart> }

pub spec fn words_on(line: [u8]) -> [[u8]] { line.cut('#').0.word_list() }

// Two names are the same if their keys are. The condition holds for any word of a line that's read.
pub spec fn key_of(name: [u8]) -> [u8] {
  if name.size <= Size.max_items()
      and name.utf8() is some(text)
      and unicode.name_key(text) returns _ {
    unicode.name_key(text)
  } else {
    []
  }
}

pub spec fn chance_in(word: [u8]) -> Chance? {
  if word.size <= Size.max_items() and word.utf8() is some(text) and Chance.read(text) returns _ {
    Chance.read(text)
  } else {
    none
  }
}

pub spec fn new_chance_in(word: [u8]) -> Chance? {
  if chance_in(word) is some(chance) and chance.yes > 0 { chance } else { none }
}

pub spec fn compensation_in(word: [u8]) -> Compensation? {
  if word.size <= Size.max_items()
      and word.utf8() is some(text)
      and Compensation.read(text) returns _ {
    Compensation.read(text)
  } else {
    none
  }
}

pub spec fn number_in(word: [u8], least: Int) -> Int? {
  if word.parse_digits(10) is some(number) and least <= number <= 100_000 { number } else { none }
}

pub spec fn times_in(word: [u8]) -> Int? {
  if word.starts_with("x") { number_in(word[1..], 1) } else { none }
}

pub spec fn grade_line_in(words: [[u8]]) -> GradeLine? {
  if words.size != 3 or words[0] != "grade" { return none }
  GradeLine { name: words[1], rooms: try number_in(words[2], 0) }
}

// The word that follows `label`, among a scenario's two optional parts.
spec fn value_of(label: [u8], parts: [[u8]]) -> [u8]? {
  if parts.size >= 2 and parts[0] == label { return parts[1] }
  if parts.size >= 4 and parts[2] == label { parts[3] } else { none }
}

pub spec fn scenario_line_in(words: [[u8]]) -> ScenarioLine? {
  if words.size < 3 or words[0] != "scenario" { return none }
  new_chance = value_of("new-chance", words[3..])
  compensation = value_of("compensation", words[3..])

  // No word is left over.
  used = 3 + (if new_chance is none { 0 } else { 2 }) + (if compensation is none { 0 } else { 2 })
  if words.size != used { return none }
  if new_chance is some(word) and new_chance_in(word) is none { return none }
  if compensation is some(word) and compensation_in(word) is none { return none }
  ScenarioLine {
    name: words[1],
    chance: try chance_in(words[2]),
    new_chance: if new_chance is some(word) { new_chance_in(word) } else { none },
    compensation: if compensation is some(word) { compensation_in(word) } else { none },
  }
}

// The three words from `at` on, such as `if storm 60%`.
pub spec fn if_at(words: [[u8]], at: Int) -> IfPart? {
  if at < 0 or at + 3 > words.size or words[at] != "if" { return none }
  IfPart { scenario_key: key_of(words[at + 1]), chance: try chance_in(words[at + 2]) }
}

// The words are `if` parts, and nothing else.
pub spec fn ifs_in(words: [[u8]]) -> [IfPart]? {
  parts = range_list(0, words.size / 3).map(index => if_at(words, 3 * index))
  if words.size % 3 != 0 or any part in parts { part is none } { return none }
  parts.map(part => part else IfPart { scenario_key: [], chance: chance.certain })
}

pub spec fn booking_line_in(words: [[u8]]) -> BookingLine? {
  claim result is none or words.size >= 4

  if words.size < 4 or words[0] != "booking" { return none }
  has_repeat = words.size > 4 and words[4] != "if"
  BookingLine {
    booking: Booking { size: try number_in(words[1], 1), chance: try chance_in(words[3]) },
    times: if has_repeat { try times_in(words[4]) } else { 1 },
    ifs: try ifs_in(if has_repeat { words[5..] } else { words[4..] }),
  }
}

pub spec fn grade_lines(lines: [[u8]]) -> [GradeLine] {
  lines.flat_map(line => if grade_line_in(words_on(line)) is some(found) { [found] } else { [] })
}

pub spec fn scenario_lines(lines: [[u8]]) -> [ScenarioLine] {
  lines.flat_map(line => if scenario_line_in(words_on(line)) is some(found) { [found] } else { [] })
}

pub spec fn booking_lines_on(line: [u8], grade_key: [u8]) -> [BookingLine] {
  words = words_on(line)
  if booking_line_in(words) is some(found) and key_of(words[2]) == grade_key { [found] } else { [] }
}

pub spec fn booking_lines(lines: [[u8]], grade_key: [u8]) -> [BookingLine] {
  lines.flat_map(line => booking_lines_on(line, grade_key))
}

// A booking has its `if` chance in that scenario, and its first chance in every other, or in none.
pub spec fn booking_in(line: BookingLine, scenario_key: [u8]?) -> Booking {
  key = scenario_key else return line.booking
  at = line.ifs.find_where(part => part.scenario_key == key) else return line.booking
  Booking { size: line.booking.size, chance: line.ifs[at].chance }
}

pub spec fn bookings_in(lines: [BookingLine], scenario_key: [u8]?) -> [Booking] {
  lines.flat_map(line => range_list(0, line.times).map(_ => booking_in(line, scenario_key)))
}

pub spec fn lists_grade(lines: [[u8]], key: [u8]) -> Bool {
  any grade in grade_lines(lines) { key_of(grade.name) == key }
}

pub spec fn lists_scenario(lines: [[u8]], key: [u8]) -> Bool {
  any scenario in scenario_lines(lines) { key_of(scenario.name) == key }
}

pub spec fn name_no_scenario_twice(ifs: [IfPart]) -> Bool {
  every later in 0..ifs.size {
    every earlier in 0..later { ifs[earlier].scenario_key != ifs[later].scenario_key }
  }
}

// A line is blank, or lists a new grade or scenario, or is a booking whose grade and scenarios are
// listed above it.
pub spec fn is_understood(line: [u8], above: [[u8]]) -> Bool {
  words = words_on(line)
  if line.cut('#').0.utf8() is none { return false }
  if grade_line_in(words) is some(grade) { return not lists_grade(above, key_of(grade.name)) }
  if scenario_line_in(words) is some(scenario) {
    return not lists_scenario(above, key_of(scenario.name))
  }

  if booking_line_in(words) is some(booking) {
    return lists_grade(above, key_of(words[2]))
      and name_no_scenario_twice(booking.ifs)
      and every part in booking.ifs { lists_scenario(above, part.scenario_key) }
  }

  words.size == 0
}

// Every `if` on a line that's understood sets its booking's chance in a scenario that's listed.
pub proof fn no_if_is_ignored(line: [u8], above: [[u8]]) {
  require is_understood(line, above)
  claim if booking_line_in(words_on(line)) is some(booking) {
    every part in booking.ifs {
      lists_scenario(above, part.scenario_key)
        and booking_in(booking, part.scenario_key).chance == part.chance
    }
  }
}

pub spec fn are_understood(lines: [[u8]]) -> Bool {
  every at in 0..lines.size { is_understood(lines[at], lines[..at]) }
}

// The grades are those that the lines list, in order, and each has all the bookings that name it.
pub spec fn are_read_from(grades: [Grade], lines: [[u8]], scenario_key: [u8]?) -> Bool {
  grades.size == grade_lines(lines).size and every at, grade in grades {
    grade.name == grade_lines(lines)[at].name
      and grade.rooms == grade_lines(lines)[at].rooms
      and grade.bookings == bookings_in(booking_lines(lines, key_of(grade.name)), scenario_key)
  }
}

pub spec fn total_chance(lines: [[u8]]) -> Ratio {
  sum_of(scenario_lines(lines).map(scenario => ratio_of(scenario.chance)))
}

// There are no scenarios, or else their chances add up to exactly 100%.
pub spec fn chances_add_up(lines: [[u8]]) -> Bool {
  scenario_lines(lines).size == 0 or total_chance(lines).part == total_chance(lines).whole
}

pub spec fn scenario_line_of(scenario: Scenario) -> ScenarioLine {
  ScenarioLine {
    name: scenario.name,
    chance: scenario.chance,
    new_chance: scenario.new_chance,
    compensation: scenario.compensation,
  }
}

// The scenarios are those that the lines list, in order, and each has the whole night at its own
// chances.
pub spec fn is_read_from(forecast: Forecast, lines: [[u8]]) -> Bool {
  are_read_from(forecast.night.grades, lines, none)
    and forecast.scenarios.map(scenario => scenario_line_of(scenario)) == scenario_lines(lines)
    and every scenario in forecast.scenarios {
      are_read_from(scenario.night.grades, lines, key_of(scenario.name))
    }
}
