// One night's rooms and bookings.
import ./chance { Chance }

// This is over ten times the size of the largest hotel, so a number beyond it is a typing mistake.
pub const max_count = 100_000

pub type Rooms = Int where 0 <= it <= max_count
pub type Count = Int where 1 <= it <= max_count

// A party that needs `size` rooms if it shows up, and otherwise none.
pub data Booking { size: Count, chance: Chance }

pub data Grade { name: Text, rooms: Rooms, bookings: List<Booking> = [] }

// The grades go from the lowest to the best.
pub data Night { grades: List<Grade> }

pub fn Grade.rooms_booked(self) -> Int { @bookings.sum(booking => booking.size) }

pub fn Night.booking_count(self) -> Int { @grades.sum(grade => grade.bookings.size) }

// Guests are placed from the lowest grade up. A grade's parties join those who are waiting, and
// then its rooms take as many as they can. Whoever still waits after the last step is refused.
pub type Step = party(Booking) | rooms(Rooms)

pub spec fn grade_steps(grade: Grade) -> [Step] {
  grade.bookings.map(booking => Step.party(booking)) + [Step.rooms(grade.rooms)]
}

pub spec fn steps_of(grades: [Grade]) -> [Step] { grades.flat_map(grade => grade_steps(grade)) }

pub fn Grade.steps(self) -> List<Step> {
  claim result == grade_steps(self)

  @bookings.map(booking => Step.party(booking)) + [Step.rooms(@rooms)]
}

pub fn Night.steps(self) -> List<Step> {
  claim result == steps_of(@grades)

  @grades.flat_map(grade => grade.steps())
}
