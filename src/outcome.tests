import ./night_file

fn tally_of(text: Str) -> Tally { place(night_file.parse(text).night.steps()) }

test "overflow passes up through a full grade" {
  tally = tally_of("grade a 1\ngrade b 1\ngrade c 5\nbooking 3 a 50%\nbooking 1 b 50%")
  expect tally == Tally { demanded: 4, filled: 4, refused: 0 }
}

test "a guest is refused though a lower grade is empty" {
  tally = tally_of("grade a 9\ngrade b 1\nbooking 1 b 50% x2")
  expect tally == Tally { demanded: 2, filled: 1, refused: 1 }
}

test "a party that doesn't fit takes the rooms that are left" {
  expect tally_of("grade a 2\nbooking 5 a 50%") == Tally { demanded: 5, filled: 2, refused: 3 }
}
