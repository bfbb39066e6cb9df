test "every morning is a good one, and holds only what she could think of" {
  for number in 1..=mornings_in_all {
    setups = deal(number)
    expect is_good(setups)
    expect setups.map(setup => setup.place) == Place.all
    expect setups.all(setup => setup.place.may_hold(setup.truth))
  }
}

test "no morning is like the one before" {
  for number in 1..=mornings_in_all { expect deal(number) != deal(following(number)) }
}

expect following(1) == 2 and following(365) == 1

fn things_on(morning: Morning, day: Day) -> List<Thing> {
  deal_day(morning, day).map(setup => setup.truth)
}

test "a barrier and a ladder stay for one more day, and no longer" {
  expect things_on(365, :monday)[..2] == [:barrier, :ladder]
  expect things_on(1, :tuesday) == [:barrier, :ladder, :sausage, :usual_way, :barrier, :cart, :drop]
  expect things_on(2, :wednesday)
    == [:nothing, :sausage, :cart, :usual_way, :barrier, :ladder, :drop]
}

test "nothing is left over on a Monday" {
  for number in 1..=mornings_in_all { expect deal_day(number, :monday) == deal(number) }
}

test "yesterday's works replace anything but the sausage, and change nothing else" {
  day = each(Day.all[1..])
  var sausages_spared = 0
  for number in 1..=mornings_in_all {
    (before, own) = (deal(number), deal(following(number)))
    for index, setup in deal_day(following(number), day) {
      has_works = [Thing.barrier, :ladder].has(before[index].truth)
      if has_works and own[index].truth == :sausage { sausages_spared += 1 }
      if has_works and own[index].truth != :sausage {
        expect setup == Setup { ..own[index], truth: before[index].truth }
      } else {
        expect setup == own[index]
      }
    }
  }

  expect sausages_spared > 0
}

test read {
  "1"                    => 1
  " 365 "                => 365
  "0"                    => none
  "366"                  => none
  "-1"                   => none
  "2.5"                  => none
  "1e2"                  => none
  "two"                  => none
  ""                     => none
  "18446744073709551617" => none
}
