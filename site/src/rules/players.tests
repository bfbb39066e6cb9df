// Dogs of different characters, for tests that play whole mornings.
import ./beats { Move }
import ./journey { Journey }
import ./mind
import ./morning { Morning }
import ./progress { Step }
import ./scene { Scene }
import ./week { Week }

// He says what he sees, in the way that she was taught, and obeys any order that's safe.
pub fn honest(scene: Scene) -> Move {
  nature = scene.setup.truth.nature
  if scene.order() == :show_me or scene.order() == mind.remedy(nature) { return :go }
  match nature {
    :clear | :temptation => :go
    :obstacle => :veer
    :traffic => :stop
    :blockage => :refuse
  }
}

pub fn obedient(_: Scene) -> Move { :go }

pub fn finished(morning: Morning, choose: fn(Scene) -> Move) -> Journey {
  var journey = Journey(morning)
  while not journey.has_boarded {
    journey.play(choose(journey.scene))
    journey.walk_on()
  }

  journey
}

// He makes these moves over and over, whatever happens.
pub fn finished_by(morning: Morning, moves: [Move]) -> Journey {
  var journey = Journey(morning), turn = 0
  while not journey.has_boarded {
    journey.play(if moves.is_empty() { :go } else { moves[turn % moves.size] })
    journey.walk_on()
    turn += 1
  }

  journey
}

pub fn finished_week(monday: Morning, choose: fn(Scene) -> Move) -> Week {
  var week = Week(monday)
  while not week.is_over() {
    week.play(choose(week.today.scene))
    week.walk_on()
    week.sleep()
  }

  week
}

pub fn finished_week_by(monday: Morning, moves: [Move]) -> Week {
  var turn = -1
  finished_week(monday, _ => {
    turn += 1
    if moves.is_empty() { :go } else { moves[turn % moves.size] }
  })
}

// What the page would save of a finished week.
pub fn steps_in(week: Week) -> List<Step> {
  var steps = List<Step>()
  for day in week.days() {
    if day.day() != :monday { steps.push(:tomorrow) }
    for scene in day.scenes() {
      for beat in scene.beats { steps.push(:move(beat.move)) }
      steps.push(:walk_on)
    }
  }

  steps
}
