// The report that README.md describes, from the slow model. It works out digits by long division.
import big { Integer }
import ./slow_model { Hotel, rooms_refused }

// The chances are in millionths.
pub data Terms { limit: Int, new_chance: Int, cents: Int, is_exact: Bool }

pub fn Terms.options(self) -> Text {
  amount = "{@cents / 100}.{(@cents % 100).zero_pad(2)}"
  chances = "--limit {slow_model.percent(@limit)} --new-chance {slow_model.percent(@new_chance)}"
  "{chances} --compensation {amount}{if @is_exact { " --exact" } else { "" }}"
}

data Ratio { part: Integer, whole: Integer }

fn Ratio.plus_one_over(self, n: Int) -> Ratio {
  Ratio { part: @part.mul_int(n).add(@whole), whole: @whole.mul_int(n) }
}

// Drops whatever is beyond `most_places`.
fn Ratio.digits(self, least_places: Int, most_places: Int) -> Text {
  var step = @part.div_rem_floor(@whole) else panic("there's at least one way")
  var text = "{step.quotient}", places = 0
  while places < least_places or (places < most_places and not step.remainder.is_zero()) {
    step = step.remainder.mul_int(10).div_rem_floor(@whole) else panic("there's at least one way")
    text.add(if places == 0 { ".{step.quotient}" } else { "{step.quotient}" })
    places += 1
  }

  text
}

fn Ratio.all_digits(self) -> Text { @digits(0, Int.max_value()) }

fn Ratio.average(self, places: Int, terms: Terms) -> Text {
  if terms.is_exact { return @all_digits() }
  @plus_one_over(2 * Int(10).pow(places)).digits(places, places)
}

fn short_percent(chance: Int) -> Text {
  "{Ratio { part: Integer.from_int(chance), whole: Integer.from_int(10_000) }.all_digits()}%"
}

fn risk_line(hotel: Hotel, terms: Terms) -> Text {
  (millionths, has_more) = hotel.risk()
  risk = if has_more and not terms.is_exact {
    "{short_percent(millionths + 1)} (rounded up)"
  } else {
    bad_ways = hotel.total(refused => min(refused, 1))
    "{Ratio { part: bad_ways.mul_int(100), whole: hotel.all_ways() }.all_digits()}%"
  }

  is_over = millionths > terms.limit or (millionths == terms.limit and has_more)
  verdict = if is_over { "OVER" } else { "within" }
  "Chance of turning anyone away: {risk}, {verdict} the limit of {short_percent(terms.limit)}"
}

fn booked(hotel: Hotel, grade: Int) -> Int {
  hotel.parties.filter(party => party.grade == grade).sum(party => party.size)
}

fn full_house_line(hotel: Hotel) -> Text {
  demand = List.filled_by(hotel.rooms.size, grade => booked(hotel, grade))
  refused = rooms_refused(hotel.rooms, demand)
  demanded = demand.sum().with_noun("room", "rooms")
  "If everyone arrives: {demanded} demanded, {demand.sum() - refused} filled, {refused} refused"
}

pub fn expected_report(hotel: Hotel, terms: Terms) -> Text {
  refused = Ratio { part: hotel.total(rooms => rooms), whole: hotel.all_ways() }
  owed = Ratio {
    part: hotel.total(rooms => rooms * terms.cents),
    whole: refused.whole.mul_int(100),
  }

  var lines: List<Text> = [
    risk_line(hotel, terms),
    "Expected rooms refused: {refused.average(4, terms)}",
    "Expected compensation: {owed.average(2, terms)}",
    full_house_line(hotel),
    "",
    "Grade  Rooms  Rooms booked  Extra bookings",
  ]
  for grade, rooms in hotel.rooms {
    extra = hotel.most_extra(grade, terms.new_chance, terms.limit)
    lines.push("g{grade}{cell(rooms, 10)}{cell(booked(hotel, grade), 14)}{cell(extra, 16)}")
  }

  chance = short_percent(terms.new_chance)
  lines.push("\nEach extra booking is for one room, and shows up with a chance of {chance}.")
  lines.push("A grade's number holds only if no other grade takes any.\n")
  lines.join("\n")
}

fn cell(number: Int, width: Int) -> Text { "{number}".pad_start(width) }
