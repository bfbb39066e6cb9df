import ./mind { Lesson }
import ./morning { Morning }
import ./players
import ./plays { after_move, played, setup_at }

const trusted = Record { justified: 4 }

fn events(scene: Scene) -> List<Event> { scene.beats.map(beat => beat.event) }

test "a new dog has to show her, and earns her trust by it" {
  scene = played(setup_at(:forecourt, :luggage, :wheels), Record {}, [:veer, :go, :go])
  expect events(scene) == [:balked, :shown, :went_round]
  expect scene.delay() == 60
  expect mind.verdict(scene.clues()) == :justified
}

test "a trusted dog is quicker, but proves nothing" {
  scene = played(setup_at(:forecourt, :luggage, :wheels), trusted, [:veer, :go])
  expect events(scene) == [:balked, :went_round]
  expect scene.delay() == 30
  expect mind.verdict(scene.clues()) == :unproven
}

test "a trusted dog can talk her into a sausage, and she finds out" {
  scene = played(setup_at(:concourse, :sausage, :bucket), trusted, [:veer, :veer])
  expect events(scene) == [:balked, :indulged]
  expect mind.verdict(scene.clues()) == :false_alarm
}

test "a warning that she overruled is justified when she walks into it" {
  scene = played(setup_at(:ticket_hall, :wet_floor, :frying), Record {}, [:veer, :go])
  expect events(scene) == [:balked, :blundered]
  expect mind.verdict(scene.clues()) == :justified
}

test "a warning that she overruled is a false alarm when the way turns out to be clear" {
  truth = each(Thing.nothing, :sausage)
  scene = played(setup_at(:concourse, truth, :frying), Record {}, [:refuse, :go])
  expect events(scene) == [:balked, :walked_on]
  expect scene.verdict() == :false_alarm
}

test "she never learns of a sausage that he walks past" {
  scene = played(setup_at(:concourse, :sausage, :frying), Record {}, [:go])
  expect scene.clues().met() is none and scene.delay() == 0
  expect mind.verdict(scene.clues()) == :obeyed
}

test "there's no way round a barrier, and the detour is paid for once" {
  scene = played(setup_at(:stairs, :barrier, :bucket), trusted, [:veer, :go, :go])
  expect events(scene) == [:balked, :dead_end, :turned_back]
  expect scene.delay() == 15 + 45 + 120
  expect played(setup_at(:stairs, :barrier, :bucket), trusted, [:go]).delay() == 210 + 120
}

test "after waiting for a cart that never comes, she thinks again" {
  scene = played(setup_at(:platform, :nothing, :wheels), trusted, [:stop, :stop])
  expect events(scene) == [:listened, :waited_in_vain]
  expect scene.order() == :go_round
}

fn cues(scene: Scene) -> List<Cue?> { scene.beats.map(beat => beat.cue) }

test "waiting in vain doesn't tell her what's there instead" {
  scene = played(setup_at(:platform, :ladder, :wheels), trusted, [:stop, :stop])
  expect events(scene) == [:listened, :waited_in_vain]
  expect cues(scene) == [some(:heard(:creak)), none]
}

test "she hears a thing only when he stops, however long he argues" {
  move = each(Move.veer, :refuse)
  doubted = Record { false_alarms: 4 }
  expect cues(played(setup_at(:stairs, :barrier, :wings), doubted, [move; 3])) == [none, none, none]
  expect cues(played(setup_at(:stairs, :barrier, :wings), doubted, [move, move, :stop]))
    == [none, none, some(:heard(:feet_turning))]
  expect cues(played(setup_at(:train, :drop, :engine), doubted, [:refuse, :refuse, :stop]))
    == [none, none, some(:heard(:no_echo))]
}

test "at the fourth standstill she finds out for herself" {
  scene = played(setup_at(:train, :drop, :engine), Record {}, [:refuse; 6])
  expect events(scene) == [:balked, :balked, :balked, :used_cane]
  expect scene.clues().met() == :drop

  // Two of the refusals were arguments, and there's still the walk up the platform.
  expect scene.delay() == 3 * 15 + 2 * 30 + 180 + 45
}

test "once he has said no at the train, she sends him on only if she has found the way clear" {
  for scene in plays.every_play_at(:train).filter(it => it.beats[0].move != :go) {
    for index in 1..scene.beats.size {
      is_found_clear = scene.beats[..index].any(beat => beat.cue == some(:met(:nothing)))
      expect (scene.beats[index].order == :forward) == is_found_clear
    }

    expect not events(scene).has(:blundered)
  }
}

test "she holds back where there's no drop too, and he has cried wolf if he shows her so" {
  scene = played(setup_at(:train, :nothing, :engine), Record {}, [:refuse, :go, :go])
  expect scene.beats.map(beat => beat.order) == [:forward, :show_me, :forward]
  expect events(scene) == [:balked, :shown, :walked_on] and scene.verdict() == :false_alarm
}

test "whatever he does, a scene is over within six moves" (
  setup: Setup,
  justified: u8,
  lapses: u8,
) {
  record = Record { justified: justified % 7, false_alarms: lapses % 7 }
  expect plays.every_play(Scene(setup, record)).all(play => play.beats.size <= 6)
}

test "two refusals at the barrier are believed from a dog who was right once, or twice" {
  record = Record { justified: each(1, 2) }
  scene = played(setup_at(:stairs, :barrier, :wings), record, [:refuse, :refuse])
  expect mind.heed(scene.clues(), record) == :believes
}

test "a dog who was right twice isn't overruled where one who was right once is listened to" {
  setup = Setup {
    place: :concourse,
    truth: :sausage,
    background: :wings,
    sign: :offer,
    announcement: :slippery,
  }

  scene = played(setup, Record { justified: each(1, 2) }, [:veer, :refuse, :stop])
  expect scene.order() == :show_me
}

// These dogs are in the same scene, with the worst record first. They all say no in the same way,
// and those who are still at a standstill go on to say it again.
fn expect_no_less_heed(dogs: [Scene]) {
  heeds = dogs.map(scene => Int(mind.heed(scene.clues(), scene.record)))
  is_listened_to = dogs.map(scene => scene.order() != :forward)
  expect heeds == heeds.sorted() and is_listened_to == is_listened_to.sorted()
  for move in Move.all {
    var next = List<Scene>()
    for scene in dogs {
      after = after_move(scene, move)
      if after.standstills() == after.beats.size { next.push(after) }
    }

    if next.size > 1 { expect_no_less_heed(next) }
  }
}

test "in every scene that can come up, the same noes count for no less with a better record" {
  starts = plays.every_start_at(each(Place.all)).sorted_by(scene => scene.record.standing())
  for setup in Set.of(starts.map(scene => scene.setup)) {
    expect_no_less_heed(starts.filter(scene => scene.setup == setup))
  }
}

fn later_scenes(monday: Morning, moves: [Move]) -> List<Scene> {
  players.finished_week_by(monday, moves).days()[1..].flat_map(day => day.scenes())
}

test "so they do on later days, whatever she has kept" (monday: Morning, moves: [Move], at: u8) {
  scene = later_scenes(monday, moves)[at % 28]
  records = [
    Record { false_alarms: 1 },
    Record {},
    Record { justified: 1 },
    Record { justified: 3 },
  ]
  expect_no_less_heed(records.map(record => Scene(scene.setup, record, scene.dawn)))
}

type FewLessons = List<Lesson> where it.size <= 6

test "and for no less with each lesson about a danger, whatever she tells him meanwhile" (
  monday: Morning,
  moves: [Move],
  at: u8,
  lessons: FewLessons,
) {
  scene = later_scenes(monday, moves)[at % 28]
  var dawn = copy scene.dawn, dogs: List<Scene> = [Scene(scene.setup, scene.record, scene.dawn)]
  for lesson in lessons.filter(it => it.kind is :obstacle | :traffic | :blockage) {
    dawn.lessons.push(lesson)
    dogs.push(Scene(scene.setup, scene.record, dawn))
  }

  expect_no_less_heed(dogs)
}

fn is_overruled_on_a_guess(scene: Scene) -> Bool {
  clues = scene.clues()
  clues.was_disobeyed() and clues.met() is none and mind.heed(clues, scene.record) == :overrules
}

// These dogs are in the same scene, and each has more to his credit than the one before. They all
// make the same moves, wherever her orders take them, until each one's scene is over. None is
// overruled where a lesser one isn't, but for the one case that's set apart here.
fn expect_no_cost_to_credit(dogs: [Scene]) {
  for index, better in dogs {
    if not is_overruled_on_a_guess(better) { continue }
    for lesser in dogs[..index] {
      // A lesson can change "Wait" to another order, and so let her hear a harmless thing on a
      // Stop.
      has_heard_why = better.dawn != lesser.dawn
        and not better.setup.truth.is_danger()
        and better.clues().sounds() != lesser.clues().sounds()
      expect has_heard_why or is_overruled_on_a_guess(lesser)
    }
  }

  going_on = dogs.filter(scene => not scene.is_over())
  if going_on.size < 2 or going_on.all(scene => scene.clues().met() is not none) { return }
  for move in Move.all {
    expect_no_cost_to_credit(going_on.map(scene => after_move(scene, move)))
  }
}

fn setups_at(place: Place) -> Set<Setup> {
  Set.of(plays.every_start_at(place).map(scene => Setup { ..scene.setup, sign: :welcome }))
}

test "whatever he does, a better record is never why she overrules him on a guess" {
  set_time_limit(120s)
  place = each(Place.all)
  dawn = plays.after_temptations([Move.veer, :refuse, :stop][..each(0..=3)])

  // His standing goes from -3 to 6.
  records = [(0, 1), (1, 1), (0, 0), (2, 1), (1, 0), (3, 1), (2, 0), (3, 0)].map(
    ((justified, false_alarms)) => Record { justified, false_alarms }
  )
  for setup in setups_at(place) {
    expect_no_cost_to_credit(records.map(record => Scene(setup, record, dawn)))
  }
}

test "nor is a lesson about a danger" (
  number: Morning,
  place: Place,
  justified: u8,
  tempted: [Move],
  lessons: FewLessons,
) {
  (setup, record) = (morning.deal(number)[Int(place)], Record { justified: justified % 4 })
  var dawn = plays.after_temptations(tempted), dogs: List<Scene> = [Scene(setup, record, dawn)]
  for lesson in lessons.filter(it => it.kind is :obstacle | :traffic | :blockage) {
    dawn.lessons.push(lesson)
    dogs.push(Scene(setup, record, dawn))
  }

  expect_no_cost_to_credit(dogs)
}
