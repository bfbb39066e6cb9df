// A save has only Monday's number and the steps taken. So if the dealing or the rules change,
// people's saved journeys come back as other ones, and these tests fail. If you do mean to change
// them, add an edition, as editions.stet says.
import codec
import sha256
import ./players
import ./plays
import ./scene { Setup }
import ./scripts { obedient_day, obeying_until, save_of, steps_of }
import ./station { Place }
import ./journey { Journey }

fn setup_text(setup: Setup) -> Text {
  notices = "{setup.sign.name} {setup.announcement?.name else "quiet"}"
  "{setup.place.name} {setup.truth.name} {setup.background.name} {notices}"
}

fn beats_text(scene: Scene) -> Text {
  scene.beats.map(beat => "{beat.order.name} {beat.move.name} {beat.event.name}").join(", ")
}

fn fingerprint(lines: [Text]) -> Text { codec.hex(sha256.sha256(lines.join("\n"))[..8]) }

// What's in each place, as a saved journey finds it.
fn setups_on(number: Morning) -> List<Setup> {
  save_of([obedient_day], monday: number).replay().today.scenes().map(scene => scene.setup)
}

test "a dealt morning is the same as ever" {
  expect setups_on(2).map(setup => setup_text(setup)) == [
    "forecourt nothing wings welcome quiet",
    "ticket_hall sausage bucket look_out quiet",
    "concourse cart wings offer slippery",
    "fork usual_way wheels departures moved",
    "stairs wet_floor bucket carry_dogs quiet",
    "platform ladder wheels no_dogs unattended",
    "train drop engine stand_back short_train",
  ]
}

test "all 365 mornings are dealt as they always were" {
  var lines = List<Text>()
  for number in 1..=morning.mornings_in_all {
    for setup in setups_on(number) { lines.push(setup_text(setup)) }
  }

  expect fingerprint(lines) == "f519c2841f5d1766"
}

fn outcomes_at(place: Place) -> Text {
  fingerprint(
    plays.every_play_at(place)
      .map(scene => "{beats_text(scene)}: {scene.verdict().name} {scene.delay()}")
  )
}

// The same moves still have the same outcome, in every scene that can come up.
test outcomes_at {
  :forecourt   => "c9911f061dd66149"
  :ticket_hall => "458542bdeff9af37"
  :concourse   => "3da8948f2f9bec5f"
  :fork        => "ac15c27fab484d78"
  :stairs      => "21dc91827e79cfc5"
  :platform    => "048418d2706af4cf"
  :train       => "08393e57961b6bc0"
}

type OldEdition = Int where 1 <= it < current_rules

// A week is played by today's rules, and then passed off as an older one, which may get it cut.
test "a move loses saved steps just when there's a cut to tell of, which has the week's reach" (
  monday: Morning,
  moves: [Move],
  rules: OldEdition,
  unplayed: u8,
) {
  whole = players.steps_in(players.finished_week_by(monday, moves + [Move.stop, :go]))
  steps = whole[..whole.size - unplayed % whole.size]
  today = Progress { ..Progress(monday), steps }.replay().today
  place = if today.has_boarded { none } else { some(today.scene.setup.place) }

  var older = Progress { morning: monday, steps, rules }
  told = older.reached_before_cut()
  older.add(:move(:go))
  is_whole = older.steps[..older.steps.size - 1] == steps
  expect told == if is_whole { none } else { some(Reach { day: today.day(), place }) }
  expect older.reached_before_cut() is none
}

fn reach_after(steps: [Step]) -> Reach? {
  to_the_cut = steps_of([obeying_until(:train, "Stop")])
  Progress { morning: 1, steps: to_the_cut + steps, rules: 2 }.reached_before_cut()
}

// Two tabs can save the same step twice, and the second got the week no farther.
test reach_after {
  []                               => none
  [:move(:go)]                     => Reach { day: :monday, place: :train }
  [:move(:go), :walk_on, :walk_on] => Reach { day: :monday, place: none }
  [:move(:go), :walk_on, :tomorrow, :tomorrow] => Reach { day: :tuesday, place: :forecourt }
  [:move(:go), :walk_on, :tomorrow, :move(:go), :walk_on, :walk_on] => Reach { day: :tuesday, place: :ticket_hall }
}

// Each of these plays a whole day, or goes a little way into one, in or out of turn.
type Stretch = whole_day(Move) | one(Step)

fn steps_for(stretch: Stretch) -> List<Step> {
  match stretch {
    :whole_day(move) => Place.all.flat_map(_ => [Step.move(move); 6][..] + [Step.walk_on])
    :one(step) => [step]
  }
}

test "restarting returns to today's dawn, and leaves the earlier days alone" (
  morning: Morning,
  stretches: List<Stretch>,
) {
  var progress = Progress { ..Progress(morning), steps: stretches.flat_map(steps_for) }
  before = progress.replay()
  progress.restart_day()
  after = progress.replay()
  expect after.past == before.past and after.number == before.number
  expect after.today == Journey(before.number, before.today.dawn())
}

fn week_text(week: Week) -> Text {
  scenes = week.days().flat_map(day => day.scenes())
  scenes.map(scene => "{setup_text(scene.setup)}: {beats_text(scene)}").join("\n")
}

fn weeks_of(moves: [Move]) -> Text {
  var lines = List<Text>()
  for monday in 1..=morning.mornings_in_all {
    lines.push(week_text(players.finished_week_by(monday, moves)))
  }

  fingerprint(lines)
}

// There are too many ways to come to a later day to try them all. But a dog who makes these moves
// over and over still has the same week, from every Monday.
test weeks_of {
  [:veer, :go, :go]                        => "7ef9a862b1b32e98"
  [:stop, :go, :refuse, :go, :veer, :veer] => "ac3b7e1103fd224e"
}
