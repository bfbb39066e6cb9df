import ./beats { Order }
import ./players
import ./plays
import ./scripts { scripted }

fn blunders(journey: Journey) -> Int {
  journey.scenes().count(scene => scene.beats.any(beat => beat.event == :blundered))
}

test "an honest dog gets her there unhurt and in time, on every morning" {
  for number in 1..=morning.mornings_in_all {
    journey = players.finished(number, players.honest)
    expect blunders(journey) == 0 and journey.train().is_in_time()
    expect journey.record().false_alarms == 0
  }
}

test "a dog who always obeys is never in time" {
  for number in 1..=morning.mornings_in_all {
    expect not players.finished(number, players.obedient).train().is_in_time()
  }
}

test "on the first morning, a dog who always obeys walks her into five things" {
  journey = players.finished(1, players.obedient)
  expect blunders(journey) == 5

  // Seven crossings, five blunders and two detours.
  expect journey.now() == 7 * 60 + 5 * 210 + 120 + 45
  expect journey.train() == :late and journey.record() == Record {}
}

test "his record goes with him to the next scene" {
  var journey = scripted(["Veer, Go, Go"]).today
  expect journey.scene.record == Record {} and journey.record() == Record { justified: 1 }
  journey.walk_on()
  expect journey.scene.setup.place == :ticket_hall
  expect journey.scene.record == Record { justified: 1 }
  expect journey.now() == 60 + 60 and journey.seconds_in_hand() == 8 * 60 - 60
}

test "crying wolf costs him her ear at the next real danger" {
  (at_the_fork, order) = each(("Go", Order.turn_back), ("Refuse, Go, Go", Order.show_me))
  var journey = scripted(["Veer, Go, Go / Stop, Go, Go / Go / {at_the_fork} /"]).today

  // The barrier ties with force of habit, so his record decides it: 2 * 2, or 2 * 2 - 3.
  journey.play(:refuse)
  expect journey.scene.order() == order
}

test "nobody walks on in the middle of a scene" {
  var journey = Journey(1)
  journey.play(:stop)
  journey.walk_on()
  expect journey.past.is_empty() and journey.scene.beats.size == 1
}

test "however he behaves, they reach a train that hasn't left" (number: Morning, moves: [Move]) {
  journey = players.finished_by(number, moves)
  expect journey.scenes().map(scene => scene.setup.place) == Place.all
  expect journey.seconds_in_hand() >= 0
}

test "even the slowest way to play each place gets them to the last train" {
  delays = Place.all.map(place => plays.every_play_at(place).map(scene => scene.delay()))
  longest = delays.sum(each_play => each_play.max() else panic("every place can be played"))
  expect Place.all.size * seconds_to_cross + longest <= Train.very_late.leaves
}

// Scene.delay is proved to be at most 435 seconds, plus the detour if the way is closed.
test "nothing that she learns can make them miss the last train, on any day" {
  for number in 1..=morning.mornings_in_all {
    for day in Day.all {
      closed = morning.deal_day(number, day).filter(setup => setup.truth.nature == :blockage)
      longest = Place.all.size * 435 + closed.sum(setup => setup.place.detour_seconds)
      expect Journey(number, Dawn { day }).time_at_door() + longest <= Train.very_late.leaves
    }
  }
}
