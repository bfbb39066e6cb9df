import ../rules/beats { Event, Order }
import ../rules/dawn { Dawn, Meeting }
import ../rules/days { Day }
import ../rules/mind { Lesson }
import ../rules/morning { Morning }
import ../rules/players
import ../rules/plays { played, setup_at }
import ../rules/scene { Scene, Setup }
import ../rules/scripts { good_week, obedient_day, scripted }
import ../rules/station { Place }
import ./dog

const mopped = Setup { place: :ticket_hall, truth: :wet_floor, background: :frying, sign: :welcome }
const edge = Setup { place: :train, truth: :drop, background: :engine, sign: :stand_back }

fn story_of(scene: Scene) -> List<Text> { tell(scene.clues(), scene.record) }

fn latest_passage(scene: Scene) -> Text { story_of(scene)[scene.beats.size] }

test "she gives her reason, even for a wrong conclusion" {
  expect latest_passage(played(mopped, Record {}, [:veer]))
    == "The handle swings off our line. With that frying, I put it down to dropped food."
}

test "she says so when his record changes her mind, and only then" {
  expect latest_passage(played(edge, Record { justified: 3 }, [:refuse]))
    .ends_with("right 3 times since.")
  expect latest_passage(played(mopped, Record { false_alarms: 1 }, [:stop]))
    .ends_with("cried wolf once already.")
  expect latest_passage(played(mopped, Record { false_alarms: 1 }, [:veer]))
    .ends_with("dropped food.")
}

test "she owns up to a sound that she isn't going by" {
  overhead = Setup { ..mopped, place: :platform, truth: :ladder, background: :wheels }
  expect latest_passage(played(overhead, Record {}, [:stop]))
    .contains("That would fit something overhead, but")
  expect not latest_passage(played(mopped, Record {}, [:stop])).contains("would fit")
}

test "an announcement is passed on once, after his first move" {
  passages =
    story_of(played(Setup { ..edge, announcement: :short_train }, Record {}, [:refuse, :go]))
  expect passages.map(passage => passage.contains("four coaches")) == [false, true, false]
}

test "she can go round a danger and name the wrong one" {
  passages =
    story_of(played(Setup { ..mopped, background: :wheels }, Record { justified: 3 }, [:veer, :go]))
  expect passages[2].ends_with("I'm calling it luggage.")
}

test "her story gives away nothing that she hasn't sensed" (setup: Setup, other: Thing, trust: u8) {
  record = Record { justified: trust % 7 }
  for move in [Move.veer, :refuse] {
    expect story_of(played(setup, record, [move]))
      == story_of(played(Setup { ..setup, truth: other }, record, [move]))
  }
}

test "a later move never rewrites an earlier passage" (
  setup: Setup,
  moves: List<Move>,
  last: Move,
) {
  before = story_of(played(setup, Record {}, moves))
  expect story_of(played(setup, Record {}, moves + [last]))[..before.size] == before
}

// The proofs stop at what she concludes. These tests hold her words to it.
type Count = Size where it <= 4

table command(order: Order) -> (Str, Str) {
  :forward   => ("forward.", "FORWARD")
  :show_me   => ("show me.", "SHOW ME")
  :go_round  => ("find a way round.", "ROUND")
  :wait      => ("wait.", "WAIT")
  :turn_back => ("turn back.", "BACK")
}

test "the order that she gives, and that he hears, is the one that his move will answer" (
  setup: Setup,
  dawn: Dawn,
  justified: Count,
  false_alarms: Count,
  moves: List<Move>,
) {
  var scene = Scene(setup, Record { justified, false_alarms }, dawn)
  for move in moves {
    if scene.is_over() { break }
    said = speech(scene.clues(), scene.record).1.lower_ascii()
    heard = "{dog.as_he_hears(scene.glimpse().order)}"
    scene.play(move)
    (words, word) = command(scene.beats[scene.beats.size - 1].order)
    expect said == words and heard == "mm mm {word}"
  }
}

test "she says what she has concluded, as surely as she has concluded it" (
  setup: Setup,
  dawn: Dawn,
  justified: Count,
  false_alarms: Count,
  moves: List<Move>,
) {
  var scene = Scene(setup, Record { justified, false_alarms }, dawn)
  for move in moves {
    scene.play(move)
    clues = scene.clues()
    if scene.is_over() or clues.met() is not none { break }
    passage = tell(clues, scene.record)[clues.beats.size]
    name = her_lines.name(mind.belief(clues, scene.record))
    heed = mind.heed(clues, scene.record)
    expect passage.contains("I put it down to {name}.") == (heed == :overrules)
    expect passage.contains("It could be {name}.") == (heed == :checks)
    excuses = mind.guesses(clues, scene.record).filter(guess => not guess.thing.is_danger())
    rival = her_lines.name(excuses[0].thing)
    expect passage.contains("Or it could be {rival}.") == (heed == :checks)
    expect passage.contains("I think it's {name}.") == (heed == :believes)
  }
}

test "she tells of just the sounds, the things and the mishaps that she has come upon" (
  setup: Setup,
  dawn: Dawn,
  justified: Count,
  false_alarms: Count,
  moves: List<Move>,
) {
  scene = played(setup, Record { justified, false_alarms }, moves, dawn)
  story = story_of(scene).join(" ")
  for sound in Sound.all {
    expect story.contains(her_lines.hearing(sound).noticed) == scene.clues().sounds().has(sound)
  }

  has_found = scene.beats.any(beat => beat.event is :shown | :dead_end | :let_pass | :used_cane)
  is_a_door = setup.place == :train and setup.truth == :nothing
  expect story.contains("finds the train's door") == (has_found and is_a_door)
  for thing in Thing.all {
    expect story.contains(her_lines.finding(thing))
      == (has_found and thing == setup.truth and not is_a_door)
  }

  expect story.contains(her_lines.mishap(setup.truth, dawn.day))
    == scene.beats.any(beat => beat.event == :blundered)
}

test "she closes a scene with her verdict on it" {
  record = Record { justified: 2, false_alarms: 1 }
  expect latest_passage(played(mopped, record, [:stop, :go, :go]))
    .ends_with("Three times. I had thought of it as him interrupting.")
  expect latest_passage(played(mopped, record, [:veer, :go]))
    .ends_with("He did tell me. I didn't listen.")
  expect latest_passage(played(Setup { ..mopped, truth: :sausage }, record, [:veer, :go]))
    .ends_with("twice that he has cried wolf.")
}

fn passage_after(monday: Str, tuesday: Str) -> Text {
  latest_passage(scripted([monday, tuesday]).today.scene)
}

test "she says when what she met yesterday has changed her mind" {
  expect passage_after(obedient_day, "Go / Go / Go / Go / Refuse").ends_with(
    "It could be a barrier. Or it could be force of habit. "
      + "What changes my mind is that I found a barrier here yesterday."
  )
}

// Without the week's help, a pigeon has 9 points here, and luggage 6.
fn veer_among_pigeons(lessons: Size, meetings: List<Meeting>) -> Text {
  round = Lesson { no: :veer, kind: :obstacle }
  dawn = Dawn { day: :tuesday, lessons: List.filled(lessons, round), meetings }
  latest_passage(played(setup_at(:forecourt, :wet_floor, :wings), Record {}, [:veer], dawn))
}

test "she says when her lessons have changed her mind, and when it took yesterday too" {
  lesson = "he has said no like this before, about something to go round."
  expect not veer_among_pigeons(2, []).contains("changes my mind")
  expect veer_among_pigeons(3, []).ends_with("What changes my mind is that {lesson}")
  expect veer_among_pigeons(1, [Meeting { place: :forecourt, thing: :luggage }])
    .ends_with("What changes my mind is that I found luggage here yesterday, and that {lesson}")
}

test "she says when a lesson has made her doubt him" {
  dawn = Dawn { day: :tuesday, lessons: [Lesson { no: :veer, kind: :temptation }] }
  scene = played(setup_at(:forecourt, :wet_floor, :wheels), Record { justified: 1 }, [:veer], dawn)
  expect latest_passage(scene).contains("he has said no like this before, about a temptation.")
}

test "she doesn't credit the week with what she'd have thought anyway" {
  expect passage_after(good_week[0], "Go / Go / Stop").contains("I think it's a service cart.")
  expect not passage_after(good_week[0], "Go / Go / Stop").contains("changes my mind")
}

// What she says of the week has to have happened, and to be said just when it mattered.
fn expect_honest_credit(clues: Clues, record: Record) {
  plain = Clues { ..clues, lessons: [], met_yesterday: none }
  passages = tell(clues, record)
  passage = passages[clues.beats.size]
  is_renamed = mind.belief(clues, record) != mind.belief(plain, record)
  if clues.beats.any(beat => beat.event.ends_scene) {
    if is_renamed {
      expect passages[passages.size - 2..].any(it => it.contains("changes my mind"))
    }
  } else {
    expect passage.contains("changes my mind")
      == (is_renamed or mind.heed(clues, record) != mind.heed(plain, record))
  }

  expect not passage.contains("is that .")
  for thing in Thing.all {
    if passage.contains("I found {her_lines.name(thing)} here") {
      expect clues.met_yesterday == thing
    }

    if passage.contains("before, about {her_lines.kind(thing.nature)}") {
      expect clues.beats.any(
        beat => beat.is_disobedient()
          and clues.lessons.has(Lesson { no: beat.move, kind: thing.nature })
      )
    }
  }
}

test "all week, she credits what she has kept just when it changed her mind" (
  monday: Morning,
  moves: [Move],
) {
  for scene in players.finished_week_by(monday, moves).days().flat_map(day => day.scenes()) {
    for size in 1..=scene.beats.size {
      expect_honest_credit(Clues { ..scene.clues(), beats: copy scene.beats[..size] }, scene.record)
    }
  }
}

// She says it at a standstill at the train, just when a harmless guess leads her bars.
fn expect_honest_restraint(scene: Scene) {
  passages = story_of(scene)
  for index, beat in scene.beats {
    clues = Clues { ..scene.clues(), beats: copy scene.beats[..index + 1] }
    is_guessing = beat.event.is_standstill() and clues.met() is none
    would_overrule = is_guessing and not mind.guesses(clues, scene.record)[0].thing.is_danger()
    expect passages[index + 1].contains("But I don't argue with him at the edge of a platform.")
      == (would_overrule and clues.place == :train)
  }
}

test "all week, she says that she won't argue just when she would have overruled him" (
  monday: Morning,
  moves: [Move],
) {
  for scene in players.finished_week_by(monday, moves).days().flat_map(day => day.scenes()) {
    expect_honest_restraint(scene)
  }
}

test "at the edge, she doesn't credit his record with an asking that any dog would get" {
  guess = "It could be a sheer drop. Or it could be nothing at all."
  expect latest_passage(played(edge, Record { justified: 1 }, [:refuse])).ends_with(guess)
  expect latest_passage(played(edge, Record { false_alarms: each(0, 2) }, [:refuse]))
    .ends_with("{guess} But I don't argue with him at the edge of a platform.")
}

// At the edge, finding nothing is how she knows the drop.
test "however the train's scene goes, only a drop is empty air, and she finds a door to send him to" {
  set_time_limit(120s)
  for scene in plays.every_play_at(:train) {
    passages = story_of(scene)
    for index, beat in scene.beats {
      passage = passages[index + 1]
      has_found_nothing = beat.cue == some(:met(:nothing))
      expect passage.contains("finds the train's door") == has_found_nothing
      expect passage.contains("my hand finds the") == (has_found_nothing and beat.event == :shown)
      expect scene.setup.truth == :drop or not passage.contains(" air")

      before = Clues { ..scene.clues(), beats: copy scene.beats[..index] }
      if index > 0 and beat.order == :forward {
        expect speech(before, scene.record).0 == "The door's right there."
      }
    }
  }
}

test "anywhere but at the train, finding nothing is empty air" {
  (place, event) = (each(Place.all[..6]), each(Event.shown, :used_cane))
  no = Beat { order: :forward, move: :refuse, event: :balked }
  look = Beat { order: :show_me, move: :go, event, cue: :met(:nothing) }
  clues = Clues { place, background: :wings, beats: [no, look] }
  expect tell(clues, Record {})[2]
    .contains("I sweep a foot and then a hand through a good deal of empty air.")
  expect speech(clues, Record {}) == ("There's nothing there.", "Forward.")
}

test "she opens no place in the same words on two days" {
  place = each(Place.all)
  openings = Day.all.map(day => tell(Clues { place, background: :wings, day }, Record {})[0])
  expect Set.of(openings.map(opening => opening.first_bytes(16).lower_ascii())).size == 5
}

// These belong to the day of the interview, or count from a record that hasn't been halved.
const mondays_words = [
  "wish he knew", "interview", "nine o'clock", "three weeks", "twice", "three times", "wolf once",
  "right once",
]

test "after Monday, she doesn't talk as if it were Monday" (monday: Morning, moves: [Move]) {
  for day in players.finished_week_by(monday, moves).days()[1..] {
    story = day.scenes().flat_map(scene => story_of(scene)).join(" ")
    for words in mondays_words { expect not story.lower_ascii().contains(words) }
  }
}

test "she names no day but today, and those that have gone" {
  (place, day) = (each(Place.all), each(Day.all))
  for later in Day.all[Int(day) + 1..] {
    expect not her_lines.memory(place, day).contains(later.title)
  }
}

test "after Monday, she says when his record has changed her mind" {
  (record, ending) = each(
    (Record { justified: 2 }, "this one has been right before."),
    (Record { false_alarms: 1 }, "crying wolf lately."),
  )
  scene = played(mopped, record, [:stop], Dawn { day: :tuesday })
  expect latest_passage(scene).ends_with(ending)
}
