// Why reading one line at a time into a Listing gives the night that the lines describe. A rule on
// the whole Listing comes first, and then its two halves, named for the grades and the scenarios.
part of night_file

// The listing holds just what the lines that were read say.
spec fn Listing.is_after(self, read: [[u8]]) -> Bool {
  grades_are_after(@grades, read) and scenarios_are_after(@scenarios, read)
}

spec fn grades_are_after(grades: Grades, read: [[u8]]) -> Bool {
  grades.size == grade_lines(read).size and every at, entry in grades.entry_list() {
    entry.key == key_of(entry.value.name)
      and entry.value.name == grade_lines(read)[at].name
      and entry.value.rooms == grade_lines(read)[at].rooms
      and entry.value.booking_lines() == booking_lines(read, entry.key)
  }
}

spec fn scenarios_are_after(scenarios: Scenarios, read: [[u8]]) -> Bool {
  scenarios.values().map(scenario => scenario.line()) == scenario_lines(read)
    and (every entry in scenarios.entry_list() { entry.key == key_of(entry.value.name) })
}

// The same as `is_understood`, from the listing so far.
spec fn Listing.fits(self, line: [u8]) -> Bool {
  words = words_on(line)
  if line.cut('#').0.utf8() is none { return false }
  if grade_line_in(words) is some(grade) { return not has_grade(@grades, key_of(grade.name)) }
  if scenario_line_in(words) is some(scenario) {
    return not has_scenario(@scenarios, key_of(scenario.name))
  }

  if booking_line_in(words) is some(booking) {
    return has_grade(@grades, key_of(words[2])) and ifs_fit(booking.ifs, @scenarios)
  }

  words.size == 0
}

spec fn has_grade(grades: Grades, key: [u8]) -> Bool {
  any entry in grades.entry_list() { entry.key == key }
}

spec fn has_scenario(scenarios: Scenarios, key: [u8]) -> Bool {
  any entry in scenarios.entry_list() { entry.key == key }
}

spec fn ifs_fit(ifs: [IfPart], scenarios: Scenarios) -> Bool {
  name_no_scenario_twice(ifs) and every part in ifs { has_scenario(scenarios, part.scenario_key) }
}

// The listing keeps all that it had, and gains just what the line says.
spec fn takes_in(before: Listing, after: Listing, line: [u8]) -> Bool {
  grades_take_in(before.grades, after.grades, line)
    and scenarios_take_in(before.scenarios, after.scenarios, line)
}

spec fn grades_take_in(before: Grades, after: Grades, line: [u8]) -> Bool {
  was = before.entry_list()
  now = after.entry_list()
  now.size >= was.size
    and (every at in 0..was.size {
      now[at].key == was[at].key
        and now[at].value.name == was[at].value.name
        and now[at].value.rooms == was[at].value.rooms
        and now[at].value.booking_lines()
          == was[at].value.booking_lines() + booking_lines_on(line, was[at].key)
    })
    and if grade_line_in(words_on(line)) is some(grade) {
      now.size == was.size + 1
        and now[was.size].key == key_of(grade.name)
        and now[was.size].value.name == grade.name
        and now[was.size].value.rooms == grade.rooms
        and now[was.size].value.bookings.size == 0
    } else {
      now.size == was.size
    }
}

spec fn scenarios_take_in(before: Scenarios, after: Scenarios, line: [u8]) -> Bool {
  was = before.entry_list()
  now = after.entry_list()
  scenario = scenario_line_in(words_on(line)) else return now == was
  now.size == was.size + 1
    and now[..was.size] == was
    and now[was.size].key == key_of(scenario.name)
    and now[was.size].value.line() == scenario
}

proof fn has_what_is_listed(listing: Listing, read: [[u8]]) {
  require listing.is_after(read)
  claim every key: List<u8> { has_grade(listing.grades, key) == lists_grade(read, key) }
  claim every key: List<u8> {
    has_scenario(listing.scenarios, key) == lists_scenario(read, key)
  }
}

proof fn one_more_line(before: Listing, after: Listing, read: [[u8]], line: [u8]) {
  require before.is_after(read), are_understood(read), is_understood(line, read)
  require takes_in(before, after, line)
  claim after.is_after(read + [line]) and are_understood(read + [line])

  grades_after_one_more(before.grades, after.grades, read, line)
  scenarios_after_one_more(before.scenarios, after.scenarios, read, line)
}

proof fn grades_after_one_more(before: Grades, after: Grades, read: [[u8]], line: [u8]) {
  require grades_are_after(before, read), are_understood(read), is_understood(line, read)
  require grades_take_in(before, after, line)
  claim grades_are_after(after, read + [line])

  if grade_line_in(words_on(line)) is some(grade) {
    no_bookings_before_grade(read, key_of(grade.name))
  }
}

proof fn scenarios_after_one_more(before: Scenarios, after: Scenarios, read: [[u8]], line: [u8]) {
  require scenarios_are_after(before, read), scenarios_take_in(before, after, line)
  claim scenarios_are_after(after, read + [line])
}

proof fn no_bookings_before_grade(read: [[u8]], key: [u8]) {
  require are_understood(read), not lists_grade(read, key)
  claim booking_lines(read, key).size == 0
}

proof fn ifs_by_index(words: [[u8]]) {
  require words.size % 3 == 0
  claim (ifs_in(words) is not none)
    == every index in 0..words.size / 3 { if_at(words, 3 * index) is not none }
  claim if ifs_in(words) is some(parts) {
    parts.size == words.size / 3 and every index, part in parts { if_at(words, 3 * index) == part }
  }
}
