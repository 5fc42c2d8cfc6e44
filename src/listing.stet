// The grades and bookings as they're written, and the plain night that they make in a scenario.
import ./chance { Chance }
import ./night { Booking, Count, Grade, Night, Rooms }
import ./night_format { IfPart, Parties, booking_in, bookings_in }

// An `if` part.
pub data OwnChance { scenario_key: Text, chance: Chance }

// A `booking` line.
pub data ListedBooking { booking: Booking, times: Count, ifs: List<OwnChance> }

pub data ListedGrade { name: Text, rooms: Rooms, bookings: List<ListedBooking> = [] }

pub spec fn OwnChance.if_part(self) -> IfPart {
  IfPart { scenario_key: @scenario_key, chance: @chance }
}

pub spec fn if_parts(ifs: [OwnChance]) -> [IfPart] { ifs.map(own => own.if_part()) }

pub spec fn ListedBooking.parties(self) -> Parties {
  Parties { booking: @booking, times: @times, ifs: if_parts(@ifs) }
}

pub spec fn ListedGrade.parties(self) -> [Parties] { @bookings.map(listed => listed.parties()) }

// With no scenario, every booking has its first chance.
pub fn night_in(grades: [ListedGrade], scenario_key: Text?) -> Night {
  claim result.grades.size == grades.size
  claim every at, grade in result.grades {
    grade.name == grades[at].name
      and grade.rooms == grades[at].rooms
      and grade.bookings == bookings_in(grades[at].parties(), scenario_key)
  }

  Night { grades: grades.map(grade => grade.given(scenario_key)) }
}

fn ListedGrade.given(self, scenario_key: Text?) -> Grade {
  claim result.name == @name and result.rooms == @rooms
  claim result.bookings == bookings_in(@parties(), scenario_key)

  var bookings = List<Booking>()
  for listed in @bookings { bookings.grow_by(listed.times, listed.given(scenario_key)) }

  Grade { name: @name, rooms: @rooms, bookings }
}

fn ListedBooking.given(self, scenario_key: Text?) -> Booking {
  claim result == booking_in(@parties(), scenario_key)

  own = @ifs.first_where(own => own.scenario_key == scenario_key) else return @booking
  Booking { ..@booking, chance: own.chance }
}
