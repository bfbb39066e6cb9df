import ./mind { Guess, Lesson, Record }
import ./players
import ./scripts { good_week, obedient_day, obeying_until, sausage_monday, scripted }
import ./station { Thing }

fn is_unhurt(journey: Journey) -> Bool {
  journey.scenes().all(scene => scene.beats.all(beat => beat.event != :blundered))
}

fn guesses_now(week: Week) -> List<Guess> {
  mind.guesses(week.today.scene.clues(), week.today.scene.record)
}

fn points_now(week: Week) -> List<(Thing, Int)> {
  guesses_now(week).map(guess => (guess.thing, guess.points()))
}

test "a good week makes the 9:15 every day, and wins her the job" {
  week = scripted(good_week)
  expect week.days().all(day => day.train() == :fast and is_unhurt(day))
  expect week.days().map(day => day.seconds_in_hand()) == [60, 120, 135, 15, 180]
  expect week.days().map(day => day.record().justified) == [3, 2, 2, 3, 2]
  expect week.has_won_the_job() and not scripted(good_week[..4]).has_won_the_job()
}

test "on Tuesday she brings Monday's lessons and meetings to her first guess" {
  week = scripted([good_week[0], "Veer"])
  dawn = week.today.dawn()
  round = Lesson { no: :veer, kind: :obstacle }
  expect week.number == 2 and dawn.record == Record { justified: 1 }
  expect dawn.lessons == [round, round, Lesson { no: :stop, kind: :traffic }]
  expect dawn.meetings.map(it => (it.place, it.thing))
    == [(:forecourt, :luggage), (:ticket_hall, :wet_floor), (:platform, :cart)]
  expect guesses_now(week)[0]
    == Guess { thing: :luggage, memory: 4, senses: 0, behavior: 6, record: 2 }
  expect points_now(week)[..3] == [(:luggage, 12), (:ladder, 10), (:pigeon, 9)]
  expect week.today.scene.order() == :show_me
}

test "Monday's barrier is still there, but she doesn't remember what she never touched" {
  week = scripted([good_week[0], "Go / Go / Stop, Go / Go / Refuse"])
  expect week.today.scene.setup.truth == :barrier
  expect points_now(week)[..2] == [(:wet_floor, 12), (:barrier, 11)]
  expect guesses_now(week)[1].memory == 2 and week.today.scene.order() == :go_round
}

test "she remembers a barrier that she walked into, though it taught her nothing of him" {
  week = scripted([obedient_day, "Go / Go / Go / Go / Refuse"])
  expect week.today.dawn().lessons == []
  expect points_now(week)[..2] == [(:barrier, 9), (:wet_floor, 8)]
  expect guesses_now(week)[0].memory == 4 and week.today.scene.order() == :show_me
}

test "the sausage is forgiven overnight, but not forgotten" {
  week = scripted([sausage_monday, "Veer"])
  expect week.today.dawn().record == Record { justified: 1, false_alarms: 0 }
  expect week.today.dawn().lessons.count(it => it == Lesson { no: :veer, kind: :temptation }) == 1
  pigeon = guesses_now(week).first_where(it => it.thing == :pigeon) else panic("no pigeon")
  expect points_now(week)[0] == (:luggage, 12) and pigeon.points() == 10 and pigeon.behavior == 4
}

test "each day starts 30 seconds later, on the next morning" {
  var week = Week(363), starts = List<(Int, Int)>()
  for _ in 0..5 {
    starts.push((week.number, week.today.now()))
    while not week.today.has_boarded {
      week.play(:go)
      week.walk_on()
    }

    week.sleep()
  }

  expect starts == [(363, 0), (364, 30), (365, 60), (1, 90), (2, 120)]
  expect week.is_over() and week.number == 2
}

test "nobody sleeps before boarding the train" {
  var week = scripted([obeying_until(:train, "Go")])
  week.sleep()
  expect week.past.is_empty()
}

test "one late day is enough to have her trial extended" {
  late = Int(each(0..5))
  week = players.finished_week(1, scene => if Int(scene.dawn.day) == late {
    :go
  } else {
    players.honest(scene)
  })

  expect week.days().count(day => day.train().is_in_time()) == 4 and not week.has_won_the_job()
}

test "in every week, an honest dog gets her there unhurt and in time on all five days" {
  for monday in 1..=morning.mornings_in_all {
    week = players.finished_week(monday, players.honest)
    expect week.days().all(day => is_unhurt(day) and day.train().is_in_time())
    expect week.has_won_the_job()
  }
}

test "a dog who always obeys makes her late on every day of every week" {
  expect scripted([obedient_day; 5]).days().map(day => day.train()) == [:late; 5]
  for monday in 1..=morning.mornings_in_all {
    week = players.finished_week(monday, players.obedient)
    expect week.days().all(day => not day.train().is_in_time()) and not week.has_won_the_job()
  }
}

// This is the night's rule over again, from the beats alone and with none of the game's helpers.
test "what she brings to each day agrees with a plain model" (monday: Morning, moves: [Move]) {
  var lessons = List<Lesson>(), met = List<Thing?>(), right = 0, wolf = 0
  for day in players.finished_week_by(monday, moves).days() {
    expect day.scenes()[0].record == Record { justified: right, false_alarms: wolf }
    expect day.scenes().all(scene => scene.clues().lessons == lessons)
    expect day.scenes().map(scene => scene.clues().met_yesterday)
      == if met.is_empty() { List<Thing?>.filled(7, none) } else { met }
    met.clear()
    for scene in day.scenes() {
      thing = scene.setup.truth
      has_met = scene.beats.any(beat => beat.cue is some(:met(_)))
      met.push(if has_met { some(thing) } else { none })

      // Her first order is always "Forward", and a Go ends the scene.
      first = scene.beats[0].move
      if first == :go { continue }
      if has_met { lessons.push(Lesson { no: first, kind: thing.nature }) }
      if has_met and thing.is_danger() {
        right += 1
      } else if has_met or scene.beats.any(beat => beat.event == :walked_on) {
        wolf += 1
      }
    }

    (right, wolf) = (right / 2, wolf / 2)
  }
}
