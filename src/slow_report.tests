// The report that README.md describes, from the slow model. It works out digits by long division.
import big { Integer }
import ./slow_model { Hotel, rooms_refused }

// The chances are in millionths.
pub data Terms { limit: Int, new_chance: Int, cents: Int, is_exact: Bool, has_total: Bool }

pub fn Terms.options(self) -> Text {
  amount = slow_model.amount(@cents)
  chances = "--limit {slow_model.percent(@limit)} --new-chance {slow_model.percent(@new_chance)}"
  exact = if @is_exact { " --exact" } else { "" }
  "{chances} --compensation {amount}{exact}{if @has_total { " --total" } else { "" }}"
}

data Ratio { part: Integer, whole: Integer }

fn Ratio.plus_one_over(self, n: Int) -> Ratio {
  Ratio { part: @part.mul_int(n).add(@whole), whole: @whole.mul_int(n) }
}

// Drops whatever is beyond `most_places`.
fn Ratio.digits(self, least_places: Int, most_places: Int) -> Text {
  var step = @part.div_rem_floor(@whole) else panic("there's at least one way")
  var text = "{step.quotient}", places = 0
  while places < least_places or (places < most_places and not step.remainder.is_zero()) {
    step = step.remainder.mul_int(10).div_rem_floor(@whole) else panic("there's at least one way")
    text.add(if places == 0 { ".{step.quotient}" } else { "{step.quotient}" })
    places += 1
  }

  text
}

fn Ratio.all_digits(self) -> Text { @digits(0, Int.max_value()) }

fn Ratio.printed_average(self, places: Int, terms: Terms) -> Text {
  if terms.is_exact { return @all_digits() }
  @plus_one_over(2 * Int(10).pow(places)).digits(places, places)
}

fn short_percent(chance: Int) -> Text {
  "{Ratio { part: Integer.from_int(chance), whole: Integer.from_int(10_000) }.all_digits()}%"
}

fn risk(hotel: Hotel, terms: Terms) -> Text {
  (millionths, has_more) = hotel.risk()
  if has_more and not terms.is_exact {
    "{short_percent(millionths + 1)} (rounded up)"
  } else {
    bad_ways = hotel.total(refused => min(refused, 1))
    "{Ratio { part: bad_ways.mul_int(100), whole: hotel.all_ways() }.all_digits()}%"
  }
}

fn average_refused(hotel: Hotel, terms: Terms) -> Text {
  Ratio { part: hotel.total(rooms => rooms), whole: hotel.all_ways() }.printed_average(4, terms)
}

fn expected_compensation(hotel: Hotel, cents: Int, terms: Terms) -> Text {
  money = Ratio { part: hotel.cents_owed(cents), whole: hotel.all_ways().mul_int(100) }
  money.printed_average(2, terms)
}

fn scenario_odds_line(hotel: Hotel, index: Int, terms: Terms) -> Text {
  scenario = hotel.scenarios[index]
  plain = hotel.given(scenario)
  "If S{index} ({short_percent(scenario.chance)}): risk {risk(plain, terms)}, "
    + "rooms refused {average_refused(plain, terms)}, "
    + "compensation {expected_compensation(plain, scenario.cents else terms.cents, terms)}"
}

fn risk_line(hotel: Hotel, terms: Terms) -> Text {
  (millionths, has_more) = hotel.risk()
  is_over = millionths > terms.limit or (millionths == terms.limit and has_more)
  verdict = if is_over { "OVER" } else { "within" }
  limit = short_percent(terms.limit)
  "Chance of turning anyone away: {risk(hotel, terms)}, {verdict} the limit of {limit}"
}

fn booked(hotel: Hotel, grade: Int) -> Int {
  hotel.parties.filter(party => party.grade == grade).sum(party => party.size)
}

fn everyone_arrives_line(hotel: Hotel) -> Text {
  demand = List.filled_by(hotel.rooms.size, grade => booked(hotel, grade))
  refused = rooms_refused(hotel.rooms, demand)
  demanded = demand.sum().with_noun("room", "rooms")
  "If everyone arrives: {demanded} demanded, {demand.sum() - refused} filled, {refused} refused"
}

pub fn expected_report(hotel: Hotel, terms: Terms) -> Text {
  var lines: List<Text> = [
    risk_line(hotel, terms),
    "Expected rooms refused: {average_refused(hotel, terms)}",
    "Expected compensation: {expected_compensation(hotel, terms.cents, terms)}",
    everyone_arrives_line(hotel),
    "",
  ]
  for index in 0..hotel.scenarios.size { lines.push(scenario_odds_line(hotel, index, terms)) }
  if not hotel.scenarios.is_empty() { lines.push("") }
  lines.push("Grade  Rooms  Rooms booked  Extra bookings")
  var most = 0
  for grade, rooms in hotel.rooms {
    extra = hotel.most_extra(grade, terms.new_chance, terms.limit)
    lines.push("g{grade}{cell(rooms, 10)}{cell(booked(hotel, grade), 14)}{cell(extra, 16)}")
    most = max(most, extra)
  }

  if terms.has_total {
    all_booked = hotel.parties.sum(party => party.size)
    lines.push("Total{cell(hotel.rooms.sum(), 7)}{cell(all_booked, 14)}{cell(most, 16)}")
  }

  chance = short_percent(terms.new_chance)
  lines.push("\nEach extra booking is for one room, and shows up with a chance of {chance}.")
  for index, scenario in hotel.scenarios {
    own = scenario.new_chance else continue
    lines.push("If S{index}, that chance is {short_percent(own)}.")
  }

  lines.push("A grade's number holds only if no other grade takes any.")
  if terms.has_total {
    lines.push(
      "The Total's extra bookings are sure to fit only if they all go in the lowest grade."
    )
  }

  lines.join("\n") + "\n"
}

fn cell(number: Int, width: Int) -> Text { "{number}".pad_start(width) }
