// A night as it's written, and the plain night that it makes in each scenario.
import ./chance { Chance, NewChance }
import ./compensation { Compensation }
import ./forecast { Scenario }
import ./night { Booking, Count, Grade, Night, Rooms }
import ./night_format { BookingLine, IfPart, ScenarioLine, booking_in, bookings_in }

// An `if` part.
pub data ListedIfPart { scenario_key: Text, chance: Chance }

// A `booking` line.
pub data ListedBooking { booking: Booking, times: Count, ifs: List<ListedIfPart> }

// A `grade` line, and the `booking` lines that name it.
pub data ListedGrade { name: Text, rooms: Rooms, bookings: List<ListedBooking> = [] }

// A `scenario` line.
pub data ListedScenario {
  name: Text,
  chance: Chance,
  new_chance: NewChance? = none,
  compensation: Compensation? = none,
}

pub spec fn ListedIfPart.if_part(self) -> IfPart {
  IfPart { scenario_key: @scenario_key, chance: @chance }
}

pub spec fn if_parts(ifs: [ListedIfPart]) -> [IfPart] { ifs.map(part => part.if_part()) }

pub spec fn ListedBooking.line(self) -> BookingLine {
  BookingLine { booking: @booking, times: @times, ifs: if_parts(@ifs) }
}

pub spec fn ListedGrade.booking_lines(self) -> [BookingLine] {
  @bookings.map(listed => listed.line())
}

pub spec fn ListedScenario.line(self) -> ScenarioLine {
  ScenarioLine {
    name: @name,
    chance: @chance,
    new_chance: @new_chance,
    compensation: @compensation,
  }
}

pub fn ListedScenario.with_night(self, take night: Night) -> Scenario {
  Scenario {
    name: @name,
    chance: @chance,
    night,
    new_chance: @new_chance,
    compensation: @compensation,
  }
}

// With no scenario, every booking has its first chance.
pub fn night_in(grades: [ListedGrade], scenario_key: Text?) -> Night {
  claim result.grades.size == grades.size
  claim every at, grade in result.grades {
    grade.name == grades[at].name
      and grade.rooms == grades[at].rooms
      and grade.bookings == bookings_in(grades[at].booking_lines(), scenario_key)
  }

  Night { grades: grades.map(grade => grade.given(scenario_key)) }
}

fn ListedGrade.given(self, scenario_key: Text?) -> Grade {
  claim result.name == @name and result.rooms == @rooms
  claim result.bookings == bookings_in(@booking_lines(), scenario_key)

  var bookings = List<Booking>()
  for listed in @bookings { bookings.grow_by(listed.times, listed.given(scenario_key)) }

  Grade { name: @name, rooms: @rooms, bookings }
}

fn ListedBooking.given(self, scenario_key: Text?) -> Booking {
  claim result == booking_in(@line(), scenario_key)

  part = @ifs.first_where(part => part.scenario_key == scenario_key) else return @booking
  Booking { ..@booking, chance: part.chance }
}
