// Reads a night from lines such as these:
//
//     scenario calm 90%
//     scenario storm 10% new-chance 60%
//     grade standard 40
//     booking 2 standard 90% x15 if storm 55%  # fifteen parties, each of two rooms
part proofs/night_file

import unicode
import ./chance { Chance, NewChance }
import ./compensation { Compensation }
import ./forecast { Forecast, Scenario }
import ./fraction { Fraction, ratios }
import ./lines
import ./listing { ListedBooking, ListedGrade, ListedIfPart, ListedScenario, if_parts, night_in }
import ./night { Booking, Count, Rooms, max_count }
import ./night_format {
  IfPart, are_read_from, are_understood, booking_line_in, booking_lines, booking_lines_on,
  chances_add_up, grade_line_in, grade_lines, if_at, ifs_in, is_read_from, is_understood, key_of,
  lists_grade, lists_scenario, name_no_scenario_twice, scenario_line_in, scenario_line_of,
  scenario_lines, total_chance, words_on,
}
import ./ratio { Ratio, equals_compare_alike, ratio_of }

pub type Mistake =
  | not_utf8
  | unknown_line
  | grade_shape
  | booking_shape
  | scenario_shape
  | bad_rooms
  | bad_size
  | bad_chance
  | bad_repeat
  | bad_new_chance
  | bad_compensation
  | repeated_grade(Text)
  | unknown_grade(Text)
  | repeated_scenario(Text)
  | unknown_scenario(Text)
  | repeated_if(Text)

pub type Invalid = line(number: Int, mistake: Mistake) | wrong_total(Fraction) | no_grades

fn Mistake.message(self) -> Text {
  most = max_count.with_commas()
  match self {
    :not_utf8 => "the line isn't UTF-8"
    :unknown_line => "a line must begin with `grade`, `booking` or `scenario`"
    :grade_shape => "expected `grade NAME ROOMS`, with a name of one word"
    :booking_shape => "expected `booking SIZE GRADE CHANCE`, and perhaps a repeat such as x12, "
      + "and then any parts such as `if storm 60%`"
    :scenario_shape => "expected `scenario NAME CHANCE [new-chance CHANCE] [compensation AMOUNT]`"
    :bad_rooms => "the rooms must be a whole number from 0 to {most}"
    :bad_size => "the size must be a whole number of rooms from 1 to {most}"
    :bad_chance => "the chance {Chance.misfit}"
    :bad_repeat => "a repeat must be x and a whole number from 1 to {most}"
    :bad_new_chance => "the new chance must be above 0%"
    :bad_compensation => "the compensation {Compensation.misfit}"
    :repeated_grade(name) => "there's already a grade named {name}"
    :unknown_grade(name) => "no grade named {name} is listed above this line"
    :repeated_scenario(name) => "there's already a scenario named {name}"
    :unknown_scenario(name) => "no scenario named {name} is listed above this line"
    :repeated_if(name) => "this booking already has a chance for {name}"
  }
}

pub fn Invalid.message(self) -> Text {
  match self {
    :line(number, mistake) => "line {number}: {mistake.message()}"
    :wrong_total(total) =>
      "the scenarios' chances add up to {total.times(100).exact_decimal()}%, and not 100%"
    :no_grades => "there are no rooms: begin with a line such as `grade standard 40`"
  }
}

const byte_order_mark = "\u{feff}"

// Each holds what has been read so far, in order, by its name's key.
type Grades = Map<Text, ListedGrade>
type Scenarios = Map<Text, ListedScenario>

data Listing { grades: Grades = Map(), scenarios: Scenarios = Map() }

pub fn parse(input: [u8]) -> Forecast {
  claim succeeds
    == (are_understood(lines_of(input))
      and chances_add_up(lines_of(input))
      and grade_lines(lines_of(input)).size > 0)
  claim if succeeds { is_read_from(result, lines_of(input)) }

  // A refusal names the first line that's wrong.
  claim if fails Invalid.line(number, _) {
    1 <= number <= lines_of(input).size
      and are_understood(lines_of(input)[..number - 1])
      and not are_understood(lines_of(input)[..number])
  }

  // Any other refusal comes only once every line is right.
  claim are_understood(lines_of(input)) or fails Invalid.line(_, _)
  claim if are_understood(lines_of(input)) and not chances_add_up(lines_of(input)) {
    fails Invalid.wrong_total(total) and total.ratio().equals(total_chance(lines_of(input)))
  }

  all_lines = lines_of(input)
  var listing = Listing {}
  for at, line in all_lines {
    invariant are_understood(all_lines[..at]) and listing.is_after(all_lines[..at])

    spec before = listing
    proof has_what_is_listed(listing, all_lines[..at])
    listing.read_line(line) catch mistake { fail Invalid.line(at + 1, mistake) }
    proof one_more_line(before, listing, all_lines[..at], line)
    prove all_lines[..at + 1] == all_lines[..at] + [line]
  }

  prove all_lines[..all_lines.size] == all_lines
  listing.check_total(proof_only(all_lines))
  if listing.grades.is_empty() { fail Invalid.no_grades }
  listing.forecast(proof_only(all_lines))
}

fn Listing.check_total(self, read: ProofOnly<List<[u8]>>) {
  proved require @is_after(read)
  claim succeeds == chances_add_up(read)
  claim succeeds or (fails Invalid.wrong_total(total) and total.ratio().equals(total_chance(read)))

  if @scenarios.is_empty() { return }
  chances = @scenarios.values().map(scenario => Fraction.from_chance(scenario.chance))
  total = fraction.sum(chances)
  prove ratios(chances) == scenario_lines(read).map(scenario => ratio_of(scenario.chance))
  proof equals_compare_alike(total.ratio(), total_chance(read), Ratio { part: 1, whole: 1 })
  if total.numerator.compare(total.denominator) != 0 { fail Invalid.wrong_total(total) }
}

fn Listing.forecast(self, read: ProofOnly<List<[u8]>>) -> Forecast {
  proved require @is_after(read)
  claim is_read_from(result, read)

  grades = @grades.values()
  night = night_in(grades, none)
  var scenarios = List<Scenario>()
  for at, entry in @scenarios.entry_list() {
    // Each scenario so far is the one on its line, and has the night at its own chances.
    invariant scenarios.size == at and every done, scenario in scenarios {
      scenario_line_of(scenario) == scenario_lines(read)[done]
        and are_read_from(scenario.night.grades, read, key_of(scenario.name))
    }

    scenarios.push(entry.value.with_night(night_in(grades, entry.key)))
  }

  Forecast { night, scenarios }
}

fn lines_of(input: [u8]) -> List<[u8]> {
  // Only a byte-order mark is skipped.
  claim result
    == lines.split(if input.starts_with([0xef, 0xbb, 0xbf]) { input[3..] } else { input })

  lines.split(input.strip_prefix(byte_order_mark) else input)
}

fn Listing.read_line(edit self, line: [u8]) {
  claim succeeds == (old self).fits(line)
  claim if succeeds { takes_in(old self, self, line) }

  (before_comment, _) = line.cut('#')
  text = before_comment.utf8() else fail Mistake.not_utf8
  words = text.words().list()
  match words {
    [] => {}
    ["grade", name, rooms] => @add_grade(name, rooms)
    ["grade", ..] => fail Mistake.grade_shape
    ["booking", _, name, ..] => @add_booking(name, booking(words, @scenarios))
    ["booking", ..] => fail Mistake.booking_shape
    ["scenario", ..] => @add_scenario(scenario(words))
    else => fail Mistake.unknown_line
  }
}

fn Listing.add_grade(edit self, name: Str, rooms: Str) {
  key = unicode.name_key(name)
  if @grades.has(key) { fail Mistake.repeated_grade(name) }
  @grades[key] = ListedGrade { name, rooms: parse_rooms(rooms) else fail Mistake.bad_rooms }
}

fn Listing.add_booking(edit self, name: Str, take booking: ListedBooking) {
  edit grade = @grades.get(unicode.name_key(name)) else fail Mistake.unknown_grade(name)
  grade.bookings.push(booking)
}

fn Listing.add_scenario(edit self, take scenario: ListedScenario) {
  key = unicode.name_key(scenario.name)
  if @scenarios.has(key) { fail Mistake.repeated_scenario(scenario.name) }
  @scenarios[key] = scenario
}

fn scenario(words: [Str]) -> ListedScenario {
  claim succeeds == (scenario_line_in(words) is not none)
  claim if succeeds { scenario_line_in(words) == result.line() }

  ["scenario", name, chance, ..] = words else fail Mistake.scenario_shape
  plain = ListedScenario { name, chance: read_chance(chance) }
  match words[3..] {
    [] => plain
    ["new-chance", new] => ListedScenario { ..plain, new_chance: read_new_chance(new) }
    ["compensation", amount] => ListedScenario { ..plain, compensation: read_compensation(amount) }
    ["new-chance", new, "compensation", amount]
      | ["compensation", amount, "new-chance", new] => ListedScenario {
        ..plain,
        new_chance: read_new_chance(new),
        compensation: read_compensation(amount),
      }
    else => fail Mistake.scenario_shape
  }
}

fn booking(words: [Str], scenarios: Scenarios) -> ListedBooking {
  claim succeeds == (booking_line_in(words) is some(line) and ifs_fit(line.ifs, scenarios))
  claim if succeeds { booking_line_in(words) == result.line() }

  ["booking", size, _, chance, ..] = words else fail Mistake.booking_shape
  has_repeat = words.size > 4 and words[4] != "if"
  if_words = if has_repeat { words[5..] } else { words[4..] }
  if if_words.size % 3 != 0 { fail Mistake.booking_shape }
  ListedBooking {
    booking: Booking {
      size: parse_count(size) else fail Mistake.bad_size,
      chance: read_chance(chance),
    },
    times: if has_repeat { repeat(words[4]) } else { 1 },
    ifs: read_ifs(if_words, scenarios),
  }
}

fn read_ifs(words: [Str], scenarios: Scenarios) -> List<ListedIfPart> {
  proved require words.size % 3 == 0
  claim succeeds == (ifs_in(words) is some(parts) and ifs_fit(parts, scenarios))
  claim if succeeds { ifs_in(words) == if_parts(result) }

  var ifs = List<ListedIfPart>()
  for index in 0..words.size / 3 {
    invariant ifs.size == index and ifs_fit(if_parts(ifs), scenarios)
    invariant every done, part in ifs { if_at(words, 3 * done) == part.if_part() }

    proof ifs_by_index(words)
    part = read_if(words, 3 * index, scenarios)
    if ifs.any(earlier => earlier.scenario_key == part.scenario_key) {
      fail Mistake.repeated_if(words[3 * index + 1])
    }

    ifs.push(part)
  }

  proof ifs_by_index(words)
  ifs
}

fn read_if(words: [Str], at: Size, scenarios: Scenarios) -> ListedIfPart {
  claim succeeds == (if_at(words, at) is some(part) and has_scenario(scenarios, part.scenario_key))
  claim if succeeds { if_at(words, at) == result.if_part() }

  ["if", name, chance, ..] = words[at..] else fail Mistake.booking_shape
  scenario_key = unicode.name_key(name)
  if not scenarios.has(scenario_key) { fail Mistake.unknown_scenario(name) }
  ListedIfPart { scenario_key, chance: read_chance(chance) }
}

fn repeat(word: Str) -> Count {
  digits = word.strip_prefix("x") else fail Mistake.bad_repeat
  parse_count(digits) else fail Mistake.bad_repeat
}

fn read_chance(word: Str) -> Chance { Chance.read(word) else fail Mistake.bad_chance }

fn read_new_chance(word: Str) -> NewChance {
  NewChance.of(read_chance(word)) else fail Mistake.bad_new_chance
}

fn read_compensation(word: Str) -> Compensation {
  Compensation.read(word) else fail Mistake.bad_compensation
}

fn parse_rooms(word: Str) -> Rooms? { Rooms.of(try word.parse_digits(10)) }

fn parse_count(word: Str) -> Count? { Count.of(try word.parse_digits(10)) }
