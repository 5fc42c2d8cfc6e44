// One night's rooms and bookings.
import ./chance { Chance }

// This is over ten times the size of the largest hotel, so a number beyond it is a typing mistake.
pub const max_count = 100_000

pub type Rooms = Int where 0 <= it <= max_count
pub type Count = Int where 1 <= it <= max_count

// A party that needs `size` rooms if it shows up, and otherwise none.
pub data Booking { size: Count, chance: Chance }

pub data Grade { name: Text, rooms: Rooms, bookings: List<Booking> = [] }

// The grades go from the lowest to the best.
pub data Night { grades: List<Grade> }

pub fn Grade.rooms_booked(self) -> Int { @bookings.sum(booking => booking.size) }
