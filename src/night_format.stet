// What the lines of a night say, as README.md defines them. Only claims use this module.
import unicode
import ./chance { Chance }
import ./night { Booking, Grade }

// A `grade` line, or the same parts of a Grade.
pub spec data Heading { name: List<u8>, rooms: Int }

// A `booking` line.
pub spec data Parties { grade_key: List<u8>, booking: Booking, times: Int }

pub spec fn words_on(line: [u8]) -> [[u8]] { line.cut('#').0.word_list() }

// Two names are the same if their keys are. The condition holds for any word of a line that's read.
pub spec fn key_of(name: [u8]) -> [u8] {
  if name.size <= Size.max_items()
      and name.utf8() is some(text)
      and unicode.name_key(text) returns _ {
    unicode.name_key(text)
  } else {
    []
  }
}

pub spec fn chance_in(word: [u8]) -> Chance? {
  if word.size <= Size.max_items() and word.utf8() is some(text) and Chance.read(text) returns _ {
    Chance.read(text)
  } else {
    none
  }
}

pub spec fn number_in(word: [u8], least: Int) -> Int? {
  if word.parse_digits(10) is some(number) and least <= number <= 100_000 { number } else { none }
}

pub spec fn times_in(word: [u8]) -> Int? {
  if word.starts_with("x") { number_in(word[1..], 1) } else { none }
}

pub spec fn heading_in(words: [[u8]]) -> Heading? {
  if words.size != 3 or words[0] != "grade" { return none }
  Heading { name: words[1], rooms: try number_in(words[2], 0) }
}

pub spec fn parties_in(words: [[u8]]) -> Parties? {
  if words.size < 4 or words.size > 5 or words[0] != "booking" { return none }
  Parties {
    grade_key: key_of(words[2]),
    booking: Booking { size: try number_in(words[1], 1), chance: try chance_in(words[3]) },
    times: if words.size == 5 { try times_in(words[4]) } else { 1 },
  }
}

pub spec fn headings(lines: [[u8]]) -> [Heading] {
  lines.flat_map(line => if heading_in(words_on(line)) is some(heading) { [heading] } else { [] })
}

pub spec fn bookings_on(line: [u8], grade_key: [u8]) -> [Booking] {
  if parties_in(words_on(line)) is some(parties) and parties.grade_key == grade_key {
    range_list(0, parties.times).map(_ => parties.booking)
  } else {
    []
  }
}

pub spec fn bookings(lines: [[u8]], grade_key: [u8]) -> [Booking] {
  lines.flat_map(line => bookings_on(line, grade_key))
}

pub spec fn lists_grade(lines: [[u8]], key: [u8]) -> Bool {
  any heading in headings(lines) { key_of(heading.name) == key }
}

// A line is blank, or lists a new grade, or books a grade that's listed above it.
pub spec fn is_understood(line: [u8], above: [[u8]]) -> Bool {
  words = words_on(line)
  if line.cut('#').0.utf8() is none { return false }
  if heading_in(words) is some(heading) { return not lists_grade(above, key_of(heading.name)) }
  if parties_in(words) is some(parties) { return lists_grade(above, parties.grade_key) }
  words.size == 0
}

pub spec fn are_understood(lines: [[u8]]) -> Bool {
  every at in 0..lines.size { is_understood(lines[at], lines[..at]) }
}

// The grades are those that the lines list, in order, and each has all the bookings that name it.
pub spec fn are_read_from(grades: [Grade], lines: [[u8]]) -> Bool {
  grades.size == headings(lines).size and every at, grade in grades {
    grade.name == headings(lines)[at].name
      and grade.rooms == headings(lines)[at].rooms
      and grade.bookings == bookings(lines, key_of(grade.name))
  }
}
