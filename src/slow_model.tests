// A slow model of SPEC.md. It visits every outcome and hands out the rooms one at a time, the best
// grade's guests first, so it shares neither its method nor any of our code with the program.
import big { Integer }

pub type Small = Int where 0 <= it <= 3

// A party's chance of showing up is in quarters.
pub type Quarters = Int where 0 <= it <= 4
pub data Party { size: Int where 1 <= it <= 3, grade: Int where 0 <= it <= 2, quarters: Quarters }
pub type Parties = List<Party> where it.size <= 6
pub data Hotel { rooms: [Small; 3], parties: Parties }

pub fn Hotel.file(self) -> Text {
  var file = ""
  for grade, rooms in @rooms { file.add("grade g{grade} {rooms}\n") }
  for party in @parties {
    file.add("booking {party.size} g{party.grade} {party.quarters * 25}%\n")
  }

  file
}

// `demand` has the rooms that each grade's guests need.
pub fn rooms_refused(rooms: [Small; 3], demand: [Int; 3]) -> Int {
  var free = rooms.map(count => Int(count)), refused = 0
  for grade in reverse 0..3 {
    for _ in 0..demand[grade] {
      if free[grade..].find_where(count => count > 0) is some(above) {
        free[grade + above] -= 1
      } else {
        refused += 1
      }
    }
  }

  refused
}

pub data Outcome { demand: [Int; 3], ways: Int }

pub fn Hotel.outcomes(self) -> List<Outcome> {
  List.filled_by(1 << @parties.size, arrivals => {
    var outcome = Outcome { demand: [0; 3], ways: 1 }
    for index, party in @parties {
      arrives = ((arrivals >> index) & 1) == 1
      if arrives { outcome.demand[party.grade] += party.size }
      outcome.ways *= if arrives { party.quarters } else { 4 - party.quarters }
    }

    outcome
  })
}

pub fn Hotel.all_ways(self) -> Int { @outcomes().sum(outcome => outcome.ways) }

// Adds up a score of the rooms refused, over all the ways.
pub fn Hotel.total(self, score: fn(Int) -> Int) -> Int {
  @outcomes().sum(outcome => outcome.ways * score(rooms_refused(@rooms, outcome.demand)))
}

// Adds one-room bookings to a grade, one by one, until the risk would pass the limit.
pub fn Hotel.most_extra(self, grade: Int, quarters: Quarters, limit_sixteenths: Int) -> Int {
  // `bad[n]` is the ways in which someone is refused if n of the extra bookings show up.
  var bad: List<Int> = [@bad_ways(grade, 0)]
  var shows: List<Integer> = [Integer.from_int(1)]
  var all_ways = Integer.from_int(@all_ways())
  loop {
    bad.push(@bad_ways(grade, bad.size))
    var next = List.filled(shows.size + 1, Integer.from_int(0))
    for n, ways in shows {
      next[n] = next[n].add(ways.mul_int(4 - quarters))
      next[n + 1] = next[n + 1].add(ways.mul_int(quarters))
    }

    var bad_ways = Integer.from_int(0)
    for n, ways in next { bad_ways = bad_ways.add(ways.mul_int(bad[n])) }
    all_ways = all_ways.mul_int(4)
    if bad_ways.mul_int(16).compare(all_ways.mul_int(limit_sixteenths)) > 0 {
      return shows.size - 1
    }

    shows = next
  }
}

fn Hotel.bad_ways(self, grade: Int, more_rooms: Int) -> Int {
  var total = 0
  for outcome in @outcomes() {
    var demand = copy outcome.demand
    demand[grade] += more_rooms
    if rooms_refused(@rooms, demand) > 0 { total += outcome.ways }
  }

  total
}
