test "every morning is a good one, and holds only what she could think of" {
  for number in 1..=mornings_in_all {
    setups = deal(number)
    expect is_good(setups)
    expect setups.map(setup => setup.place) == Place.all
    expect setups.all(setup => setup.place.may_hold(setup.truth))
  }
}

test "no morning is like the one before" {
  for number in 1..=mornings_in_all { expect deal(number) != deal(following(number)) }
}

expect following(1) == 2 and following(365) == 1
