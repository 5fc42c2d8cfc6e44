test "grades keep their order, and each booking goes to the grade that it names" {
  night = parse("""
    # Friday
    grade standard 2
    grade Suite 0  # closed for painting

    booking 1 suite 50%
    booking 3 STANDARD 92.5% x2
    """)
  single = Booking { size: 1, chance: Chance { yes: 1, no: 1 } }
  family = Booking { size: 3, chance: Chance { yes: 37, no: 3 } }
  expect night.grades == [
    Grade { name: "standard", rooms: 2, bookings: [family, family] },
    Grade { name: "Suite", rooms: 0, bookings: [single] },
  ]
}

test "a file that was saved on Windows reads the same" {
  expect parse("\u{feff}grade a 1\r\nbooking\t1 a 5%\r\n") == parse("grade a 1\nbooking 1 a 5%")
}

test "a comment ends at any kind of line end, and each counts as one line" {
  end = each(
    "\n",
    "\r\n",
    "\r",
    "\u{b}",
    "\u{c}",
    "\u{1c}",
    "\u{1d}",
    "\u{1e}",
    "\u{85}",
    "\u{2028}",
    "\u{2029}",
  )
  expect parse("grade a 1 # note{end}booking 1 a 5%").grades[0].bookings.size == 1
  expect parse("grade a 1{end}oops") fails :line(2, :unknown_line)
}

test "a comment goes on past characters that share bytes with a line end" {
  note = each("\t", "Å", "…", "\u{2027}", "\u{3028}")
  expect parse("grade a 1 # {note} note") == parse("grade a 1")
}

test "a comment needn't be UTF-8" {
  expect parse(concat(["grade a 1 # ", [0xe9, 0x85], " note"])) == parse("grade a 1")
}

fn mistake_in(line: [u8]) -> Mistake? {
  _ = parse(concat(["grade a 1\n\n", line])) catch invalid {
    :line(3, mistake) = invalid else panic("the mistake is on line 3")
    return mistake
  }

  none
}

test "a line that can't be understood is refused, with its number" {
  expect mistake_in([0xff]) == :not_utf8
  expect mistake_in("boking 1 a 5%") == :unknown_line
  expect mistake_in(each("grade", "grade b", "grade junior suite 4")) == :grade_shape
  expect mistake_in(each("booking 1 a", "booking 1 a 5% x2 x2")) == :booking_shape
  expect mistake_in("grade b {each("-1", "1.5", "100001", "99999999999999999999")}") == :bad_rooms
  expect mistake_in("booking {each("0", "-1", "two", "100001")} a 5%") == :bad_size
  expect mistake_in("booking 1 a {each("0.9", "101%")}") == :bad_chance
  expect mistake_in("booking 1 a 5% {each("2", "x", "x0", "x100001")}") == :bad_repeat
  expect mistake_in("grade A 2") == :repeated_grade("A")
  expect mistake_in("booking 1 b 5%\ngrade b 1") == :unknown_grade("b")
}

test "the largest numbers are accepted" {
  expect mistake_in("grade b 100000\nbooking 100000 b 100% x100000") is none
}

expect parse(each("", "# nothing yet\n")) fails :no_grades

test "damaged input is read or refused, and never panics" (position: u8, new_byte: u8?) {
  var input = copy "grade a 2 # note\nbooking 1 a 92.5% x3\n".bytes
  index = Int(position) % input.size
  if new_byte is some(byte) { input[index] = byte } else { input.truncate(index) }
  _ = parse(input) catch invalid { expect not invalid.message().is_empty() }
}
