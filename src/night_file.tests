import ./night { Grade, Night }

test "grades keep their order, and each booking goes to the grade that it names" {
  night = parse("""
    # Friday
    grade standard 2
    grade Suite 0  # closed for painting

    booking 1 suite 50%
    booking 3 STANDARD 92.5% x2
    """).night
  single = Booking { size: 1, chance: Chance { yes: 1, no: 1 } }
  family = Booking { size: 3, chance: Chance { yes: 37, no: 3 } }
  expect night.grades == [
    Grade { name: "standard", rooms: 2, bookings: [family, family] },
    Grade { name: "Suite", rooms: 0, bookings: [single] },
  ]
}

test "a file that was saved on Windows reads the same" {
  expect parse("\u{feff}grade a 1\r\nbooking\t1 a 5%\r\n") == parse("grade a 1\nbooking 1 a 5%")
}

table LineEnd | bytes: Str {
  lf          | "\n"
  cr_lf       | "\r\n"
  cr          | "\r"
  vertical    | "\u{b}"
  page        | "\u{c}"
  file        | "\u{1c}"
  group       | "\u{1d}"
  record      | "\u{1e}"
  next_line   | "\u{85}"
  line        | "\u{2028}"
  paragraph   | "\u{2029}"
}

test "a comment ends at any kind of line end, and each counts as one line" {
  end = each(LineEnd.all).bytes
  expect parse("grade a 1 # note{end}booking 1 a 5%").night.grades[0].bookings.size == 1
  expect parse("grade a 1{end}oops") fails :line(2, :unknown_line)
}

test "a comment goes on past characters that share bytes with a line end" {
  note = each("\t", "Å", "…", "\u{2027}", "\u{3028}")
  expect parse("grade a 1 # {note} note") == parse("grade a 1")
}

test "a comment needn't be UTF-8" {
  expect parse(concat(["grade a 1 # ", [0xe9, 0x85], " note"])) == parse("grade a 1")
}

fn mistake_in(line: [u8]) -> Mistake? {
  _ = parse(concat(["grade a 1\n\n", line])) catch invalid {
    :line(3, mistake) = invalid else panic("the mistake is on line 3")
    return mistake
  }

  none
}

test "a line that can't be understood is refused, with its number" {
  expect mistake_in([0xff]) == :not_utf8
  expect mistake_in("boking 1 a 5%") == :unknown_line
  expect mistake_in(each("grade", "grade b", "grade junior suite 4")) == :grade_shape
  expect mistake_in(each("booking 1 a", "booking 1 a 5% x2 x2")) == :booking_shape
  expect mistake_in("grade b {each("-1", "1.5", "100001", "99999999999999999999")}") == :bad_rooms
  expect mistake_in("booking {each("0", "-1", "two", "100001")} a 5%") == :bad_size
  expect mistake_in("booking 1 a {each("0.9", "101%")}") == :bad_chance
  expect mistake_in("booking 1 a 5% {each("2", "x", "x0", "x100001")}") == :bad_repeat
  expect mistake_in("grade A 2") == :repeated_grade("A")
  expect mistake_in("booking 1 b 5%\ngrade b 1") == :unknown_grade("b")
}

test "scenarios keep their order, and each has its own parts and the whole night" {
  parts = each("new-chance 50% compensation 99.50", "compensation 99.50 new-chance 50%")
  forecast = parse("scenario Suite 50% {parts}\ngrade suite 1\nbooking 1 suite 5%\nscenario b 50%")
  (night, half) = (forecast.night, Chance { yes: 1, no: 1 })
  expect night == parse("grade suite 1\nbooking 1 suite 5%").night
  expect forecast.scenarios == [
    Scenario {
      name: "Suite",
      chance: half,
      night,
      new_chance: half,
      compensation: Compensation { cents: 9950 },
    },
    Scenario { name: "b", chance: half, night },
  ]
}

test "a scenario with a part that's missing, left over or invalid is refused" {
  expect mistake_in(each("scenario", "scenario s", "scenario s 100% new-chance")) == :scenario_shape
  expect mistake_in("scenario s 100% {each("x2", "limit 5%", "compensation 1 2")}")
    == :scenario_shape
  twice = each("new-chance 5% ", "compensation 1 ").repeat(2)
  expect mistake_in("scenario s 100% {twice}") == :scenario_shape
  expect mistake_in("scenario {each("s 100", "s 101%", "bad storm 100%")}") == :bad_chance
  expect mistake_in("scenario s 100% new-chance {each("0.9", "101%")}") == :bad_chance
  expect mistake_in("scenario s 100% new-chance 0%") == :bad_new_chance
  expect mistake_in("scenario s 100% compensation {each("-1", "1.500", "1,500")}")
    == :bad_compensation
}

expect parse("scenario s 50%\nscenario S 50%") fails :line(2, :repeated_scenario("S"))

test "scenarios that don't add up to 100% are refused with their sum, after any wrong line" {
  (scenarios, sum) = each(
    ("scenario a 66.6666%\nscenario b 33.3333%", "99.9999%"),
    ("scenario a 100%\nscenario b 0.0001%", "100.0001%"),
    ("scenario a 100%\nscenario b 100%", "200%"),
    ("scenario a 0%\nscenario b 0%", "0%"),
  )
  expect parse("{scenarios}{each("", "\ngrade a 1")}") fails invalid
    and invalid.message() == "the scenarios' chances add up to {sum}, and not 100%"
  expect parse("{scenarios}\noops") fails :line(3, :unknown_line)
}

fn chances_in(night: Night) -> List<Text> {
  night.grades.flat_map(grade => grade.bookings.map(booking => "{booking.chance}"))
}

test "a booking has its `if` chance in that scenario, and its first chance in every other" {
  forecast = parse("""
    scenario if 50%
    grade a 1
    scenario x2 0%
    booking 1 a 1% x2 {each("if IF 2% if X2 3%", "if x2 3% if if 2%")}
    scenario a 50%
    booking 1 a 4% if a 5%
    """)
  expect chances_in(forecast.night) == ["1%", "1%", "4%"]
  expect forecast.scenarios.map(scenario => chances_in(scenario.night).join(" "))
    == ["2% 2% 4%", "3% 3% 4%", "1% 1% 5%"]
}

test "an `if` that's incomplete, misplaced, repeated or for no scenario above it is refused" {
  (parts, expected) = each(
    ("if", Mistake.booking_shape),
    ("if s", :booking_shape),
    ("if 5%", :booking_shape),
    ("s 5%", :booking_shape),
    ("IF s 5%", :booking_shape),
    ("x2 when s 5%", :booking_shape),
    ("if s 5% x2", :booking_shape),
    ("if s 5% if", :booking_shape),
    ("if s 5", :bad_chance),
    ("x0 if s 5%", :bad_repeat),
    ("if s 5% if S 5%", :repeated_if("S")),
    ("if a 5%", :unknown_scenario("a")),
    ("if s 5% if later 5%", :unknown_scenario("later")),
  )
  expect parse("grade a 1\nscenario s 50%\nbooking 1 a 5% {parts}\nscenario later 50%") fails :line(
    3,
    mistake,
  ) and mistake == expected
}

expect mistake_in("booking 1 a 5% if s 5%") == :unknown_scenario("s")

test "damaged scenarios are read or refused, and never panic" (position: u8, new_byte: u8?) {
  check_damaged(
    "scenario s 100% new-chance 9% compensation 1.5\ngrade a 2\nbooking 1 a 9% x3 if s 5%\n",
    position,
    new_byte,
  )
}

test "the largest numbers are accepted" {
  expect mistake_in("grade b 100000\nbooking 100000 b 100% x100000") is none
}

expect parse(each("", "# nothing yet\n", "scenario a 100%")) fails :no_grades

test "damaged input is read or refused, and never panics" (position: u8, new_byte: u8?) {
  check_damaged("grade a 2 # note\nbooking 1 a 92.5% x3\n", position, new_byte)
}

fn check_damaged(sample: Str, position: u8, new_byte: u8?) {
  var input = copy sample.bytes
  index = Int(position) % input.size
  if new_byte is some(byte) { input[index] = byte } else { input.truncate(index) }
  _ = parse(input) catch invalid { expect not invalid.message().is_empty() }
}

// The rest writes a night in many styles, and expects to get back what it wrote.

// The last grade's accent is one character where it's listed, and two where it's booked.
table Name | listed: Str | booked: Str {
  plain    | "a"         | "a"
  keyword  | "booking"   | "BOOKING"
  accented | "Caf\u{e9}" | "cafe\u{301}"
}

type Letters = List<u8> where it.size <= 8
type Comment = absent | old_booking | letters(Letters)
data Style { is_tabbed: Bool, comment: Comment, end: LineEnd }

fn Style.line(self, words: [Text]) -> Text {
  gap = if @is_tabbed { "\t " } else { " " }
  comment = match @comment {
    :absent => ""
    :old_booking => " # booking 9 a 9%"
    :letters(letters) => "#{letters.map(letter => "{Char(0xa0 + letter % 0x60)}").join("")}"
  }

  "{gap}{words.join(gap)}{comment}{@end.bytes}"
}

data Entry {
  size: Count,
  name: Name,
  millionths: Int where 0 <= it <= 1_000_000,
  times: Int where 1 <= it <= 30,
  style: Style,
}

fn Entry.line(self) -> Text {
  chance = "{@millionths / 10_000}.{(@millionths % 10_000).zero_pad(4)}%"
  words: List<Text> = ["booking", "{@size}", @name.booked, chance]
  @style.line(if @times == 1 { words } else { words + ["x{@times}"] })
}

// `:accented` is only listed once some of the bookings have been.
fn written(entries: [Entry], style: Style) -> List<Text> {
  grades = Name.all.map(name => style.line(["grade", name.listed, "{Int(name)}"]))
  first_use = entries.find_where(entry => entry.name is :accented) else entries.size
  bookings = entries.map(entry => entry.line())
  grades[..2] + bookings[..first_use] + grades[2..] + bookings[first_use..]
}

test "every booking is read, however its line is written" (entries: List<Entry>, style: Style) {
  night = parse(written(entries, style).join("")).night
  expect night.grades.size == 3
  for at, name in Name.all {
    grade = night.grades[at]
    expect grade.name == name.listed and grade.rooms == at
    expected = entries
      .filter(entry => entry.name == name)
      .flat_map(entry => List.filled(entry.times, (entry.size, Int(entry.millionths))))
    expect grade.bookings.map(
      booking => (booking.size, booking.chance.yes * 1_000_000 / booking.chance.ways())
    ) == expected
  }
}

test "a wrong line stops the run, wherever it is" (entries: List<Entry>, style: Style, place: u8) {
  var file = written(entries, style)
  at = Int(place) % (file.size + 1)
  file.insert(at, style.line(["boking", "1", "a", "5%"]))
  expect parse(file.join("")) fails :line(number, :unknown_line) and number == at + 1
}
