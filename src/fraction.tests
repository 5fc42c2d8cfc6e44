fn fraction(numerator: Int, denominator: Int) -> Fraction {
  Fraction { numerator: Integer.from_int(numerator), denominator: Integer.from_int(denominator) }
}

expect fraction(0, 7).decimal(2, :ceiling) == "0.00"
expect fraction(1, 3).decimal(4, :ceiling) == "0.3334"
expect fraction(1, 200).decimal(2, :half_up) == "0.01"
expect fraction(1, 201).decimal(2, :half_up) == "0.00"
expect fraction(9999, 1000).decimal(2, :half_up) == "10.00"
expect fraction(1, 8).times(100, 5).decimal(1, :floor) == "2.5"
expect fraction(1, 8).fits_in(3) and not fraction(1, 8).fits_in(2)
