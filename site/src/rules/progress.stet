// What's saved. A journey follows from its morning and the player's steps, so only those are kept,
// and no saved text can make a journey that the rules wouldn't.
import json { Json }
import ./beats { Move }
import ./journey { Journey }
import ./morning { Morning }

pub type Step = move(Move) | walk_on
Step is Json

pub data Progress { morning: Morning, steps: List<Step> = [] }
Progress is Json

pub fn Progress.replay(self) -> Journey {
  claim never panics

  var journey = Journey(@morning)
  for step in @steps {
    match step {
      :move(move) => journey.play(move)
      :walk_on => journey.walk_on()
    }
  }

  journey
}
