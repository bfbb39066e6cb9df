import ./beats { Move }
import ./dawn { Dawn }
import ./mind { Record }
import ./morning { Morning }
import ./players
import ./plays { played, setup_at }
import ./scripts { good_week, scripted }
import ./station { Place, Thing }

fn earned(journey: Journey) -> List<Honor> { Honor.all.filter(honor => is_earned(honor, journey)) }

test "an honest dog earns all but the sausage, and an obedient one earns nothing" {
  expect earned(players.finished(1, players.honest))
    == [:unhurt, :in_time, :fast_train, :understood]
  expect earned(players.finished(1, players.obedient)) == []
}

test "a dog who only ever refuses keeps her safe, and no more" {
  expect earned(players.finished_by(1, [:refuse])) == [:unhurt]
}

// Every way to finish this scene that leaves her unhurt and understanding, and takes any sausage.
fn flawless_plays(journey: Journey) -> List<Journey> {
  scene = journey.scene
  if scene.is_over() {
    truth = scene.setup.truth
    is_flawless = if truth.is_danger() {
      was_understood(scene)
    } else {
      truth != :sausage or has_event(scene.beats, :indulged)
    }

    return if is_flawless { [journey] } else { [] }
  }

  var plays = List<Journey>()
  for move in Move.all {
    var next = copy journey
    next.play(move)
    if next.train() == :fast { plays.append(flawless_plays(next)) }
  }

  plays
}

// Of the journeys that leave him with the same record, only the quickest is worth going on with.
fn perfect_journey(number: Morning) -> Journey? {
  var journeys: List<Journey> = [Journey(number)]
  for _ in Place.all {
    var quickest = Map<Record, Journey>()
    for play in journeys.flat_map(journey => flawless_plays(journey)).sorted_by(it => -it.now()) {
      quickest[play.record()] = play
    }

    journeys = quickest.values()
    for edit journey in journeys { journey.walk_on() }
  }

  journeys.first()
}

test "all five honors can be had at once, on the first morning" {
  journey = perfect_journey(1) else panic("no way was found")
  expect earned(journey) == Honor.all
}

test "she hasn't understood a danger that she got round by the wrong name" {
  scene = played(setup_at(:ticket_hall, :wet_floor, :wheels), Record { justified: 3 }, [:veer, :go])
  expect scene.belief() == :luggage and not was_understood(scene)
}

test "having his way over something else isn't getting the sausage" {
  // At the fork he takes her down the wrong tunnel.
  journey = scripted(["Veer, Go, Go / Stop, Go, Go / Go / Veer, Veer /"]).today
  expect has_event(journey.past[3].beats, :indulged) and not is_earned(:sausage, journey)
}

test "from Tuesday, Understood allows the wrong name, but not the wrong kind" {
  dawn = Dawn { day: each(Day.all[1..]) }
  (move, belief, is_understood) =
    each((Move.veer, Thing.luggage, true), (Move.refuse, Thing.barrier, false))
  background = if move == :veer { station.Sound.wheels } else { :drill }
  setup = setup_at(:ticket_hall, :wet_floor, background)
  scene = played(setup, Record { justified: 3 }, [move, :go], dawn)
  expect scene.is_over() and scene.belief() == belief and was_understood(scene) == is_understood
}

test "each day of a good week earns all but the sausage" {
  for day in scripted(good_week).days() {
    expect earned(day) == [:unhurt, :in_time, :fast_train, :understood]
  }
}

test "on no day is falling over a thing, or finding it with her cane, understanding him" {
  for day in players.finished_week_by(1, [each(Move.go, :refuse)]).days() {
    expect not is_earned(:understood, day)
  }
}
