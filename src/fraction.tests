fn fraction(numerator: Int, denominator: Int) -> Fraction {
  Fraction { numerator: Integer.from_int(numerator), denominator: Integer.from_int(denominator) }
}

expect fraction(0, 7).decimal(2, :ceiling) == "0.00"
expect fraction(1, 3).decimal(4, :ceiling) == "0.3334"
expect fraction(1, 200).decimal(2, :half_up) == "0.01"
expect fraction(1, 201).decimal(2, :half_up) == "0.00"
expect fraction(9999, 1000).decimal(2, :half_up) == "10.00"
expect fraction(1, 8).times(100, 5).decimal(1, :floor) == "2.5"
expect fraction(1, 8).fits_in(3) and not fraction(1, 8).fits_in(2)
expect fraction(0, 1).exact_decimal() == "0"
expect fraction(100, 1).exact_decimal() == "100"
expect fraction(1, 1024).exact_decimal() == "0.0009765625"
expect fraction(3126, 3125).exact_decimal() == "1.00032"
expect fraction(1001, 100).short_decimal(1, :ceiling) == "10.1"
expect fraction(1001, 100).short_decimal(1, :floor) == "10"

expect fraction(1, 8).weighted(Chance { yes: 9, no: 1 }) == fraction(9, 80)
expect sum([]) == fraction(0, 1)
expect sum([fraction(1, 8), fraction(3, 50), fraction(0, 4)]) == fraction(37, 200)

data Term { numerator: u16, denominator: Int where 1 <= it <= 10_000 }

test "a sum is exact, and has the least common denominator" (a: Term, b: Term) {
  common = a.denominator * b.denominator / a.denominator.gcd(b.denominator)
  numerator = a.numerator * (common / a.denominator) + b.numerator * (common / b.denominator)
  expect sum([fraction(a.numerator, a.denominator), fraction(b.numerator, b.denominator)])
    == fraction(numerator, common)
}
