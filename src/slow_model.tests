// A slow model of SPEC.md. It visits every outcome and hands out the rooms one at a time, the best
// grade's guests first, so it shares neither its method nor any of our code with the program.
import big { Integer }

// Every chance here is in millionths.
pub const million = 1_000_000

pub data Party { size: Int, grade: Int, chance: Int }
pub data Hotel { rooms: List<Int>, parties: List<Party> }

// A small hotel's rooms are often just enough, and its risk often equals a limit in sixteenths.
pub type Small = Int where 0 <= it <= 3
pub type Quarters = Int where 0 <= it <= 4

pub data SmallParty {
  size: Int where 1 <= it <= 3,
  grade: Int where 0 <= it <= 2,
  quarters: Quarters,
}

pub type SmallParties = List<SmallParty> where it.size <= 6
pub data SmallHotel { rooms: [Small; 3], parties: SmallParties }

pub fn SmallHotel.model(self) -> Hotel {
  Hotel {
    rooms: @rooms.map(count => Int(count)),
    parties: @parties.map(party => Party {
      size: party.size,
      grade: party.grade,
      chance: party.quarters * 250_000,
    }),
  }
}

// Generated numbers lean toward 0, so a chance is drawn as its whole percent and the rest.
pub data AnyChance { percent: Int where 0 <= it <= 100, rest: Int where 0 <= it <= 9999 }

pub fn AnyChance.millionths(self) -> Int { min(@percent * 10_000 + @rest, million) }

pub fn AnyChance.as_limit(self) -> Int { min(@millionths(), million - 1) }

// This is from 20% up, since the model takes too long over the many bookings of a lower chance.
pub fn AnyChance.as_new_chance(self) -> Int { million - @millionths() * 4 / 5 }

pub type AnyRooms = Int where 0 <= it <= 12
pub type AnyGrades = List<AnyRooms> where 1 <= it.size <= 6
pub data AnyParty { size: Int where 1 <= it <= 15, grade: u8, chance: AnyChance }
pub type AnyParties = List<AnyParty> where it.size <= 7
pub data AnyHotel { rooms: AnyGrades, parties: AnyParties }

pub fn AnyHotel.model(self) -> Hotel {
  Hotel {
    rooms: @rooms.map(count => Int(count)),
    parties: @parties.map(party => Party {
      size: party.size,
      grade: Int(party.grade) % @rooms.size,
      chance: party.chance.millionths(),
    }),
  }
}

pub fn percent(chance: Int) -> Text { "{chance / 10_000}.{(chance % 10_000).zero_pad(4)}%" }

pub fn Hotel.file(self) -> Text {
  var file = ""
  for grade, rooms in @rooms { file.add("grade g{grade} {rooms}\n") }
  for party in @parties {
    file.add("booking {party.size} g{party.grade} {percent(party.chance)}\n")
  }

  file
}

// `demand` has the rooms that each grade's guests need.
pub fn rooms_refused(rooms: [Int], demand: [Int]) -> Int {
  var free = copy rooms, refused = 0
  for grade in reverse 0..rooms.size {
    for _ in 0..demand[grade] {
      if free[grade..].find_where(count => count > 0) is some(above) {
        free[grade + above] -= 1
      } else {
        refused += 1
      }
    }
  }

  refused
}

data Outcome { demand: List<Int>, ways: Integer }

fn Hotel.outcomes(self) -> List<Outcome> {
  List.filled_by(1 << @parties.size, arrivals => {
    var outcome = Outcome { demand: List.filled(@rooms.size, 0), ways: Integer.from_int(1) }
    for index, party in @parties {
      arrives = ((arrivals >> index) & 1) == 1
      if arrives { outcome.demand[party.grade] += party.size }
      outcome.ways =
        outcome.ways.mul_int(if arrives { party.chance } else { million - party.chance })
    }

    outcome
  })
}

pub fn Hotel.all_ways(self) -> Integer { @total(_ => 1) }

// Adds up a score of the rooms refused, over all the ways.
pub fn Hotel.total(self, score: fn(Int) -> Int) -> Integer {
  var total = Integer.from_int(0)
  for outcome in @outcomes() {
    total = total.add(outcome.ways.mul_int(score(rooms_refused(@rooms, outcome.demand))))
  }

  total
}

// The risk in whole millionths, and whether it's a little more than that.
pub fn Hotel.risk(self) -> (Int, Bool) {
  bad_ways = @total(refused => min(refused, 1))
  division =
    bad_ways.mul_int(million).div_rem_floor(@all_ways()) else panic("there's at least one way")
  (
    division.quotient.to_int() else panic("it's at most a million"),
    not division.remainder.is_zero(),
  )
}

// Adds one-room bookings to a grade, one by one, until the risk would pass the limit.
pub fn Hotel.most_extra(self, grade: Int, chance: Int, limit: Int) -> Int {
  outcomes = @outcomes()

  // `bad[n]` is the ways in which someone is refused if n of the extra bookings show up.
  var bad: List<Integer> = [@bad_ways(outcomes, grade, 0)]
  var shows: List<Integer> = [Integer.from_int(1)]
  var all_ways = @all_ways()
  loop {
    bad.push(@bad_ways(outcomes, grade, bad.size))
    var next = List.filled(shows.size + 1, Integer.from_int(0))
    for n, ways in shows {
      next[n] = next[n].add(ways.mul_int(million - chance))
      next[n + 1] = next[n + 1].add(ways.mul_int(chance))
    }

    var bad_ways = Integer.from_int(0)
    for n, ways in next { bad_ways = bad_ways.add(ways.mul(bad[n])) }
    all_ways = all_ways.mul_int(million)
    if bad_ways.mul_int(million).compare(all_ways.mul_int(limit)) > 0 { return shows.size - 1 }
    shows = next
  }
}

fn Hotel.bad_ways(self, outcomes: [Outcome], grade: Int, more_rooms: Int) -> Integer {
  var total = Integer.from_int(0)
  for outcome in outcomes {
    var demand = copy outcome.demand
    demand[grade] += more_rooms
    if rooms_refused(@rooms, demand) > 0 { total = total.add(outcome.ways) }
  }

  total
}
