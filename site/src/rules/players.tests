// Dogs of different characters, for tests that play whole mornings.
import ./beats { Move }
import ./dawn { Dawn }
import ./journey { Journey }
import ./mind { Lesson, Record }
import ./morning { Morning }
import ./progress { Step }
import ./scene { Scene, Setup }
import ./station { Place }
import ./week { Week }

// He says what he sees, in the way that she was taught, and obeys any order that's safe.
pub fn honest(scene: Scene) -> Move {
  nature = scene.setup.truth.nature
  if scene.order() == :show_me or scene.order() == mind.remedy(nature) { return :go }
  match nature {
    :clear | :temptation => :go
    :obstacle => :veer
    :traffic => :stop
    :blockage => :refuse
  }
}

pub fn obedient(_: Scene) -> Move { :go }

pub fn finished(morning: Morning, choose: fn(Scene) -> Move) -> Journey {
  var journey = Journey(morning)
  while not journey.has_boarded {
    journey.play(choose(journey.scene))
    journey.walk_on()
  }

  journey
}

// He makes these moves over and over, whatever happens.
pub fn finished_by(morning: Morning, moves: [Move]) -> Journey {
  var journey = Journey(morning), turn = 0
  while not journey.has_boarded {
    journey.play(if moves.is_empty() { :go } else { moves[turn % moves.size] })
    journey.walk_on()
    turn += 1
  }

  journey
}

pub fn finished_week(monday: Morning, choose: fn(Scene) -> Move) -> Week {
  var week = Week(monday)
  while not week.is_over() {
    week.play(choose(week.today.scene))
    week.walk_on()
    week.sleep()
  }

  week
}

pub fn finished_week_by(monday: Morning, moves: [Move]) -> Week {
  var turn = -1
  finished_week(monday, _ => {
    turn += 1
    if moves.is_empty() { :go } else { moves[turn % moves.size] }
  })
}

// What the page would save of a finished week.
pub fn steps_in(week: Week) -> List<Step> {
  var steps = List<Step>()
  for day in week.days() {
    if day.day() != :monday { steps.push(:tomorrow) }
    for scene in day.scenes() {
      for beat in scene.beats { steps.push(:move(beat.move)) }
      steps.push(:walk_on)
    }
  }

  steps
}

// He has given each of these noes for a temptation so often that it can count no more against him.
pub fn after_temptations(noes: [Move]) -> Dawn {
  lessons = noes.flat_map(no => [Lesson { no, kind: :temptation }; 3])
  Dawn { day: :friday, lessons }
}

// Every way to finish this scene.
fn every_play(scene: Scene) -> List<Scene> {
  if scene.is_over() { return [scene] }
  Move.all.flat_map(move => {
    var next = copy scene
    next.play(move)
    every_play(next)
  })
}

// Every way to arrive at a place, on any morning, with any record that he could have by then.
pub fn every_start_at(place: Place) -> List<Scene> {
  var setups = Set<Setup>(), starts = List<Scene>()
  for number in 1..=morning.mornings_in_all { setups.add(morning.deal(number)[Int(place)]) }
  for setup in setups {
    for justified in 0..=Int(place) {
      for false_alarms in 0..=Int(place) - justified {
        starts.push(Scene(setup, Record { justified, false_alarms }))
      }
    }
  }

  starts
}

pub fn every_play_at(place: Place) -> List<Scene> {
  every_start_at(place).flat_map(scene => every_play(scene))
}
