// What's saved. A journey follows from its morning and the player's steps, so only those are kept,
// and no saved text can make a journey that the rules wouldn't.
import json { Json }
import ./beats { Move }
import ./journey { Journey }
import ./morning { Morning }

pub type Step = move(Move) | walk_on
Step is Json

pub data Progress { morning: Morning, steps: List<Step> = [] }

pub Progress is Json {
  is_saved = true
  version = 2

  // Version 1 weighed a no to her remedy differently, so the steps after one answered orders that
  // she may no longer give. The journey goes on from that no.
  fn upgrade(take old: ProgressV1) -> Progress {
    var journey = Journey(old.morning), steps = List<Step>()
    for step in old.steps {
      if has_turned_down_a_guess(journey) { break }
      take_step(edit journey, step)
      steps.push(step)
    }

    Progress { morning: old.morning, steps }
  }
}

data ProgressV1 { morning: Morning, steps: List<Step> = [] }
pub ProgressV1 is Json

fn has_turned_down_a_guess(journey: Journey) -> Bool {
  journey.scene.clues().met() is none
    and journey.scene.beats.any(
      beat => beat.is_disobedient() and beat.order is :go_round | :wait | :turn_back
    )
}

fn take_step(edit journey: Journey, step: Step) {
  match step {
    :move(move) => journey.play(move)
    :walk_on => journey.walk_on()
  }
}

pub fn Progress.replay(self) -> Journey {
  claim never panics

  var journey = Journey(@morning)
  for step in @steps { take_step(edit journey, step) }
  journey
}
