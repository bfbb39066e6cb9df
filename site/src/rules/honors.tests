import ./players

fn earned(journey: Journey) -> List<Honor> { Honor.all.filter(honor => is_earned(honor, journey)) }

test "an honest dog earns all but the sausage, and an obedient one earns nothing" {
  expect earned(players.finished(1, players.honest))
    == [:unhurt, :in_time, :fast_train, :understood]
  expect earned(players.finished(1, players.obedient)) == []
}

test "a dog who only ever refuses keeps her safe, and no more" {
  expect earned(players.finished_by(1, [:refuse])) == [:unhurt]
}
