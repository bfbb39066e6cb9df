// What's saved. A week follows from Monday's morning and the player's steps, so only those are
// kept, and no saved text can make a week that the rules wouldn't.
import json { Json }
import ./beats { Move }
import ./days { Day }
import ./mind { Restraint }
import ./morning { Morning }
import ./scene { Scene }
import ./station { Place }
import ./week { Week }

part editions

pub type Step = move(Move) | walk_on | tomorrow
Step is Json

// `rules` is the number of the edition that the steps were taken under. The first saved no number.
pub data Progress { morning: Morning, steps: List<Step> = [], rules: Int = 1 }
Progress is Json

pub fn Progress.new(morning: Morning) -> Progress { Progress { morning, rules: current_rules } }

// An older save goes on from just before its first step that may no longer mean the same.
fn Progress.up_to_date(self) -> Progress {
  if @rules >= current_rules { return self }
  var week = Week(@morning), kept = Progress(@morning)
  for step in @steps {
    if has_changed_since(@rules, week.today.scene, step) { break }
    take_step(edit week, step)
    kept.steps.push(step)
  }

  kept
}

fn take_step(edit week: Week, step: Step) {
  match step {
    :move(move) => week.play(move)
    :walk_on => week.walk_on()
    :tomorrow => week.sleep()
  }
}

// How far a week had got. With no place, it had come to that day's ending.
pub data Reach { day: Day, place: Place? }

// Where an older save had reached, if it has to be cut short. The lost steps can't be replayed by
// today's rules, but the page saves only steps that are in turn, so it's enough to count them.
pub fn Progress.reached_before_cut(self) -> Reach? {
  claim never panics
  claim (result is none) == (@up_to_date().steps == @steps)

  if @up_to_date().steps == @steps { return none }
  var day = Day.monday, crossed = 0, has_moved = false
  for step in @steps {
    match step {
      :move(_) => has_moved = true
      :walk_on if has_moved => (crossed, has_moved) = (crossed + 1, false)
      :tomorrow if crossed >= Place.all.size and day.tomorrow() is some(next) =>
        (day, crossed, has_moved) = (next, 0, false)
      else => {}
    }
  }

  Reach { day, place: Place.all.get(crossed) }
}

pub fn Progress.add(edit self, step: Step) {
  // It loses no step, unless there was a cut to tell of.
  claim if (old self).reached_before_cut() is none { @steps == old @steps + [step] }

  self = @up_to_date()
  @steps.push(step)
}

// Forgets every step since today's dawn.
pub fn Progress.restart_day(edit self) {
  self = @up_to_date()
  var week = Week(@morning), steps_before_dawn = 0
  for index, step in @steps {
    day = week.today.day()
    take_step(edit week, step)
    if week.today.day() != day { steps_before_dawn = index + 1 }
  }

  @steps.truncate(steps_before_dawn)
}

pub fn Progress.replay(self) -> Week {
  claim never panics

  var week = Week(@morning)
  for step in @up_to_date().steps { take_step(edit week, step) }
  week
}
