// What's saved. A journey follows from its morning and the player's steps, so only those are kept,
// and no saved text can make a journey that the rules wouldn't.
import json { Json }
import ./beats { Move }
import ./journey { Journey }
import ./morning { Morning }

pub type Step = move(Move) | walk_on
Step is Json

// `rules` is the edition of the rules that the steps were taken under. The first saved no number.
pub data Progress { morning: Morning, steps: List<Step> = [], rules: Int = 1 }
Progress is Json

const current_rules = 2

pub fn Progress.new(morning: Morning) -> Progress { Progress { morning, rules: current_rules } }

// The first rules weighed a no to her remedy differently, so the steps after one answered orders
// that she may no longer give. Such a journey goes on from that no.
fn Progress.up_to_date(self) -> Progress {
  if @rules >= current_rules { return self }
  var journey = Journey(@morning), kept = Progress(@morning)
  for step in @steps {
    if has_turned_down_a_guess(journey) { break }
    take_step(edit journey, step)
    kept.steps.push(step)
  }

  kept
}

fn has_turned_down_a_guess(journey: Journey) -> Bool {
  journey.scene.clues().met() is none
    and journey.scene.beats.any(
      beat => beat.is_disobedient() and beat.order is :go_round | :wait | :turn_back
    )
}

fn take_step(edit journey: Journey, step: Step) {
  match step {
    :move(move) => journey.play(move)
    :walk_on => journey.walk_on()
  }
}

pub fn Progress.add(edit self, step: Step) {
  self = @up_to_date()
  @steps.push(step)
}

pub fn Progress.replay(self) -> Journey {
  claim never panics

  var journey = Journey(@morning)
  for step in @up_to_date().steps { take_step(edit journey, step) }
  journey
}
