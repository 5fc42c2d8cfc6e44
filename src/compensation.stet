// What the hotel pays for each room that it refuses.
import decimal

const places = 2

pub data Compensation { cents: Int } where cents >= 0

pub Compensation is Shown, FromText {
  misfit = "must be 0 or more, with at most 2 decimal places and no thousands separator"

  fn text(self) -> Text { decimal.text(@cents, places) }

  // Even a zero is refused in the third place, since many people write 1500 as 1.500.
  fn read(text: Str) -> Compensation? {
    claim if result is some(compensation) { decimal.read(text, 2) == compensation.cents }

    cents = try decimal.read_entered(text, places)
    if cents >= 0 { Compensation { cents } } else { none }
  }
}
