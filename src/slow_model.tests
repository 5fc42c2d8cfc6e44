// A slow model of SPEC.md. It visits every outcome and hands out the rooms one at a time, the best
// grade's guests first, so it shares neither its method nor any of our code with the program.
import big { Integer }

// Every chance here is in millionths.
pub const million = 1_000_000

pub data Party { size: Int, grade: Int, chance: Int }
pub data Hotel { rooms: List<Int>, parties: List<Party>, scenarios: List<Scenario> = [] }

// `ifs` has each party's own chance in this scenario, if the party has one.
pub data Scenario { chance: Int, new_chance: Int?, cents: Int?, ifs: List<Int?> }

// The plain night that there is if this scenario happens.
pub fn Hotel.given(self, scenario: Scenario) -> Hotel {
  var parties = copy @parties
  for index, chance in scenario.ifs { parties[index].chance = chance else parties[index].chance }
  Hotel { rooms: @rooms, parties }
}

// Takes one more booking. A scenario's own new chance replaces `chance`.
pub fn Hotel.take_extra(edit self, grade: Int, chance: Int) {
  @parties.push(Party { size: 1, grade, chance })
  for edit scenario in @scenarios { scenario.ifs.push(scenario.new_chance) }
}

// A night without scenarios can go only one way.
fn Hotel.possibilities(self) -> List<Scenario> {
  if not @scenarios.is_empty() { return @scenarios }
  [Scenario { chance: million, new_chance: none, cents: none, ifs: [] }]
}

// A small hotel's rooms are often just enough, and its risk often equals a limit in sixteenths.
pub type Small = Int where 0 <= it <= 3
pub type Quarters = Int where 0 <= it <= 4

pub data SmallParty {
  size: Int where 1 <= it <= 3,
  grade: Int where 0 <= it <= 2,
  quarters: Quarters,
}

pub type SmallParties = List<SmallParty> where it.size <= 6
pub data SmallHotel { rooms: [Small; 3], parties: SmallParties }

pub fn SmallHotel.model(self) -> Hotel {
  Hotel {
    rooms: @rooms.map(count => Int(count)),
    parties: @parties.map(party => Party {
      size: party.size,
      grade: party.grade,
      chance: party.quarters * 250_000,
    }),
  }
}

// Generated numbers lean toward 0, so a chance is drawn as its whole percent and the rest.
pub data AnyChance { percent: Int where 0 <= it <= 100, rest: Int where 0 <= it <= 9999 }

pub fn AnyChance.millionths(self) -> Int { min(@percent * 10_000 + @rest, million) }

pub fn AnyChance.as_limit(self) -> Int { min(@millionths(), million - 1) }

// This is from 20% up, since the model takes too long over the many bookings of a lower chance.
pub fn AnyChance.as_new_chance(self) -> Int { million - @millionths() * 4 / 5 }

pub type AnyRooms = Int where 0 <= it <= 12
pub type AnyGrades = List<AnyRooms> where 1 <= it.size <= 6
pub data AnyParty { size: Int where 1 <= it <= 15, grade: u8, chance: AnyChance }
pub type AnyParties = List<AnyParty> where it.size <= 7
pub data AnyHotel { rooms: AnyGrades, parties: AnyParties }

pub fn AnyHotel.model(self) -> Hotel {
  Hotel {
    rooms: @rooms.map(count => Int(count)),
    parties: @parties.map(party => Party {
      size: party.size,
      grade: Int(party.grade) % @rooms.size,
      chance: party.chance.millionths(),
    }),
  }
}

// Quarters often make a risk equal its limit, and a scenario's chance 0%.
pub type RoundOrAny = round(Quarters) | other(AnyChance)

fn RoundOrAny.millionths(self) -> Int {
  match self {
    :round(quarters) => quarters * 250_000
    :other(chance) => chance.millionths()
  }
}

pub data AnyScenario {
  share: RoundOrAny,
  new_chance: AnyChance?,
  cents: u32?,
  ifs: [RoundOrAny?; 7],
}

pub type AnyScenarios = List<AnyScenario> where 1 <= it.size <= 4

// Each scenario takes its share of the chance that's left, and the last takes it all.
pub fn Hotel.with_scenarios(self, drawn: AnyScenarios) -> Hotel {
  var scenarios = List<Scenario>(), left = million
  for index, scenario in drawn {
    chance = if index == drawn.size - 1 {
      left
    } else {
      left * scenario.share.millionths() / million
    }

    left -= chance
    scenarios.push(Scenario {
      chance,
      new_chance: scenario.new_chance?.as_new_chance(),
      cents: scenario.cents.map(cents => Int(cents)),
      ifs: scenario.ifs[..@parties.size].map(own => own?.millionths()),
    })
  }

  Hotel { ..self, scenarios }
}

pub fn percent(chance: Int) -> Text { "{chance / 10_000}.{(chance % 10_000).zero_pad(4)}%" }

pub fn amount(cents: Int) -> Text { "{cents / 100}.{(cents % 100).zero_pad(2)}" }

fn Scenario.line(self, index: Int) -> Text {
  var parts = List<Text>()
  if @new_chance is some(chance) { parts.push("new-chance {percent(chance)}") }
  if @cents is some(cents) { parts.push("compensation {amount(cents)}") }
  if index % 2 == 1 { parts.reverse() }
  "scenario S{index} {percent(@chance)} {parts.join(" ")}\n"
}

// A scenario is listed only once a booking is about to name it, or else at the end.
pub fn Hotel.file(self) -> Text {
  var file = "", listed = 0
  for grade, rooms in @rooms { file.add("grade g{grade} {rooms}\n") }
  for at, party in @parties {
    var ifs = List<Text>()
    for index, scenario in @scenarios {
      own = scenario.ifs[at] else continue
      ifs.push("if s{index} {percent(own)}")
      while listed <= index {
        file.add(@scenarios[listed].line(listed))
        listed += 1
      }
    }

    if at % 2 == 1 { ifs.reverse() }
    file.add("booking {party.size} g{party.grade} {percent(party.chance)} {ifs.join(" ")}\n")
  }

  for index in listed..@scenarios.size { file.add(@scenarios[index].line(index)) }
  file
}

// `demand` has the rooms that each grade's guests need.
pub fn rooms_refused(rooms: [Int], demand: [Int]) -> Int {
  var free = copy rooms, refused = 0
  for grade in reverse 0..rooms.size {
    for _ in 0..demand[grade] {
      if free[grade..].find_where(count => count > 0) is some(above) {
        free[grade + above] -= 1
      } else {
        refused += 1
      }
    }
  }

  refused
}

data Outcome { demand: List<Int>, ways: Integer }

// The outcomes in which this scenario happens.
fn Hotel.outcomes(self, scenario: Scenario) -> List<Outcome> {
  parties = @given(scenario).parties
  List.filled_by(1 << parties.size, arrivals => {
    var outcome = Outcome {
      demand: List.filled(@rooms.size, 0),
      ways: Integer.from_int(scenario.chance),
    }

    for index, party in parties {
      arrives = ((arrivals >> index) & 1) == 1
      if arrives { outcome.demand[party.grade] += party.size }
      outcome.ways =
        outcome.ways.mul_int(if arrives { party.chance } else { million - party.chance })
    }

    outcome
  })
}

pub fn Hotel.all_ways(self) -> Integer { @total(_ => 1) }

// Adds up a score of the rooms refused, over all the ways.
pub fn Hotel.total(self, score: fn(Int) -> Int) -> Integer {
  var total = Integer.from_int(0)
  for outcome in @possibilities().flat_map(scenario => @outcomes(scenario)) {
    total = total.add(outcome.ways.mul_int(score(rooms_refused(@rooms, outcome.demand))))
  }

  total
}

// Adds up the cents that are owed, over all the ways.
pub fn Hotel.cents_owed(self, usual_cents: Int) -> Integer {
  var total = Integer.from_int(0)
  for scenario in @possibilities() {
    cents = scenario.cents else usual_cents
    for outcome in @outcomes(scenario) {
      total = total.add(outcome.ways.mul_int(rooms_refused(@rooms, outcome.demand) * cents))
    }
  }

  total
}

// The risk in whole millionths, and whether it's a little more than that.
pub fn Hotel.risk(self) -> (Int, Bool) {
  bad_ways = @total(refused => min(refused, 1))
  division =
    bad_ways.mul_int(million).div_rem_floor(@all_ways()) else panic("there's at least one way")
  (
    division.quotient.to_int() else panic("it's at most a million"),
    not division.remainder.is_zero(),
  )
}

// One scenario's extra bookings. If n of them show up, which they do in `shows[n]` ways, someone is
// refused in `bad[n]` of the outcomes' ways.
data Extras { outcomes: List<Outcome>, chance: Int, bad: List<Integer>, shows: List<Integer> }

// Adds one-room bookings to a grade, one by one, until the risk would pass the limit.
pub fn Hotel.most_extra(self, grade: Int, chance: Int, limit: Int) -> Int {
  var all_extras = @possibilities().map(scenario => {
    outcomes = @outcomes(scenario)
    bad: List<Integer> = [@bad_ways(outcomes, grade, 0)]
    Extras { outcomes, chance: scenario.new_chance else chance, bad, shows: [Integer.from_int(1)] }
  })

  var all_ways = @all_ways(), taken = 0
  loop {
    var bad_ways = Integer.from_int(0)
    for edit extras in all_extras {
      extras.bad.push(@bad_ways(extras.outcomes, grade, taken + 1))
      var next = List.filled(taken + 2, Integer.from_int(0))
      for n, ways in extras.shows {
        next[n] = next[n].add(ways.mul_int(million - extras.chance))
        next[n + 1] = next[n + 1].add(ways.mul_int(extras.chance))
      }

      for n, ways in next { bad_ways = bad_ways.add(ways.mul(extras.bad[n])) }
      extras.shows = next
    }

    all_ways = all_ways.mul_int(million)
    if bad_ways.mul_int(million).compare(all_ways.mul_int(limit)) > 0 { return taken }
    taken += 1
  }
}

fn Hotel.bad_ways(self, outcomes: [Outcome], grade: Int, more_rooms: Int) -> Integer {
  var total = Integer.from_int(0)
  for outcome in outcomes {
    var demand = copy outcome.demand
    demand[grade] += more_rooms
    if rooms_refused(@rooms, demand) > 0 { total = total.add(outcome.ways) }
  }

  total
}
