// More to a dog's credit, whether a better record or a lesson about a danger, never counts against
// him. Each test lines up dogs in the same scene, the least credit first, and has them all make the
// same moves.
//
// It takes two checks, since her orders soon part their ways. `expect_no_less_heed` compares all
// three degrees of heed, but only while their scenes are alike, with nothing but standstills.
// `expect_no_cost_to_credit` follows them to the end, where one may have waited in vain or met the
// thing and another not, so it can only compare whom she overrules.
import ./beats { Move }
import ./mind { Lesson, Record }
import ./morning { Morning }
import ./players
import ./plays { after_move, played, setup_at }
import ./scene { Scene, Setup }
import ./station { Place }

// They all say no in the same way, and those who are still at a standstill go on to say it again.
fn expect_no_less_heed(dogs: [Scene]) {
  heeds = dogs.map(scene => Int(mind.heed(scene.clues(), scene.record)))
  is_listened_to = dogs.map(scene => scene.order() != :forward)
  expect heeds == heeds.sorted() and is_listened_to == is_listened_to.sorted()
  for move in Move.all {
    next = dogs
      .map(scene => after_move(scene, move))
      .filter(scene => scene.beats.all(beat => beat.event.is_standstill()))
    if next.size > 1 { expect_no_less_heed(next) }
  }
}

fn is_overruled_on_a_guess(scene: Scene) -> Bool {
  clues = scene.clues()
  clues.was_disobeyed() and clues.met() is none and mind.heed(clues, scene.record) == :overrules
}

// They go wherever her orders take them, until each one's scene is over. None is overruled where a
// lesser one isn't, but for the rule's one exception.
fn expect_no_cost_to_credit(dogs: [Scene]) {
  for index, better in dogs {
    if not is_overruled_on_a_guess(better) { continue }
    for lesser in dogs[..index] {
      // A lesson can change "Wait" to another order, and so let her hear the sausage or the pigeon
      // on a Stop.
      has_heard_why = better.dawn != lesser.dawn
        and better.setup.truth is :sausage | :pigeon
        and better.clues().sounds() != lesser.clues().sounds()
      expect has_heard_why or is_overruled_on_a_guess(lesser)
    }
  }

  going_on = dogs.filter(scene => not scene.is_over())
  if going_on.size < 2 or going_on.all(scene => scene.clues().met() is not none) { return }
  for move in Move.all {
    expect_no_cost_to_credit(going_on.map(scene => after_move(scene, move)))
  }
}

// The start of one of the 28 scenes from Tuesday to Friday, with all that she has kept by then.
fn later_start(monday: Morning, moves: [Move], at: u8) -> Scene {
  scene = players.finished_week_by(monday, moves).days()[1..].flat_map(day => day.scenes())[at % 28]
  Scene(scene.setup, scene.record, scene.dawn)
}

type FewLessons = List<Lesson> where it.size <= 6

// This dog, and then one more for each of these lessons that's about a danger, who has taught her
// that one and those before it.
fn line_up_by_lessons(first: Scene, lessons: FewLessons) -> List<Scene> {
  var dawn = copy first.dawn, dogs: List<Scene> = [first]
  for lesson in lessons.filter(it => it.kind is :obstacle | :traffic | :blockage) {
    dawn.lessons.push(lesson)
    dogs.push(Scene(first.setup, first.record, dawn))
  }

  dogs
}

test "two refusals at the barrier are believed from a dog who was right once, or twice" {
  record = Record { justified: each(1, 2) }
  scene = played(setup_at(:stairs, :barrier, :wings), record, [:refuse, :refuse])
  expect mind.heed(scene.clues(), record) == :believes
}

test "a dog who was right twice isn't overruled where one who was right once is listened to" {
  setup = Setup {
    place: :concourse,
    truth: :sausage,
    background: :wings,
    sign: :offer,
    announcement: :slippery,
  }

  scene = played(setup, Record { justified: each(1, 2) }, [:veer, :refuse, :stop])
  expect scene.order() == :show_me
}

test "in every scene of a Monday, the same noes count for no less with a better record" {
  starts = plays.every_start_at(each(Place.all)).sorted_by(scene => scene.record.standing())
  for setup in Set.of(starts.map(scene => scene.setup)) {
    expect_no_less_heed(starts.filter(scene => scene.setup == setup))
  }
}

test "on later days, the same noes count for no less with a better record" (
  monday: Morning,
  moves: [Move],
  at: u8,
) {
  scene = later_start(monday, moves, at)
  records = [
    Record { false_alarms: 1 },
    Record {},
    Record { justified: 1 },
    Record { justified: 3 },
  ]
  expect_no_less_heed(records.map(record => Scene(scene.setup, record, scene.dawn)))
}

test "the same noes count for no less with each lesson about a danger" (
  monday: Morning,
  moves: [Move],
  at: u8,
  lessons: FewLessons,
) {
  expect_no_less_heed(line_up_by_lessons(later_start(monday, moves, at), lessons))
}

fn setups_at(place: Place) -> Set<Setup> {
  Set.of(plays.every_start_at(place).map(scene => Setup { ..scene.setup, sign: :welcome }))
}

test "whatever he does, a better record is never why she overrules him on a guess" {
  set_time_limit(120s)
  place = each(Place.all)
  dawn = plays.after_temptations([Move.veer, :refuse, :stop][..each(0..=3)])

  // His standing goes from -3 to 6.
  records = [(0, 1), (1, 1), (0, 0), (2, 1), (1, 0), (3, 1), (2, 0), (3, 0)].map(
    ((justified, false_alarms)) => Record { justified, false_alarms }
  )
  for setup in setups_at(place) {
    expect_no_cost_to_credit(records.map(record => Scene(setup, record, dawn)))
  }
}

test "a lesson about a danger is never why she overrules him on a guess, but for what she hears" (
  number: Morning,
  place: Place,
  justified: u8,
  tempted: [Move],
  lessons: FewLessons,
) {
  (setup, record) = (morning.deal(number)[Int(place)], Record { justified: justified % 4 })
  first = Scene(setup, record, plays.after_temptations(tempted))
  expect_no_cost_to_credit(line_up_by_lessons(first, lessons))
}

test "she may overrule a Stop on which she hears the sausage, though a lesson is why she listened" {
  setup = Setup { ..setup_at(:platform, :sausage, :frying), announcement: :vehicles }
  first = Scene(setup, Record { justified: 1 }, plays.after_temptations([:stop]))
  dogs = line_up_by_lessons(first, [Lesson { no: :refuse, kind: :obstacle }])
    .map(dog => played(setup, dog.record, [:refuse, :refuse, :stop], dog.dawn))
  expect dogs.map(dog => (dog.beats[2].order, dog.beats[2].event, dog.order()))
    == [(:wait, :waited_in_vain, :show_me), (:go_round, :listened, :forward)]
}
