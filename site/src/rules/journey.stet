// A morning's scenes, one after another, with the dog's record carried from each to the next.
import ./beats { Move }
import ./dawn { Dawn, Meeting, lesson_in, meeting_in }
import ./days { Day }
import ./mind { Clues, Record }
import ./morning { Morning }
import ./scene { Scene, Setup }
import ./station { Place, Thing }
import ./timetable { Train }

const seconds_to_cross = 60

pub type Journey {
  pub readonly past: List<Scene>,
  pub readonly scene: Scene,
  ahead: List<Setup>,
  pub readonly has_boarded: Bool,
}
  // The record that he brings to a scene is what she kept overnight, plus the tally of her verdicts
  // on the earlier ones.
  claim is_tally(@scene.record, @scene.dawn, @past)
  claim is_halved(@scene.dawn.record)
  claim every scene in @past { scene.is_over() }
  claim @past.size + 1 + @ahead.size == Place.all.size

spec fn is_tally(record: Record, dawn: Dawn, scenes: [Scene]) -> Bool {
  record.justified == dawn.record.justified + scenes.count(scene => scene.verdict() == :justified)
    and record.false_alarms
      == dawn.record.false_alarms + scenes.count(scene => scene.verdict() == :false_alarm)
}

// A day adds at most seven to a count, so half of one never comes to more than that.
fn is_halved(record: Record) -> Bool { record.justified <= 7 and record.false_alarms <= 7 }

pub fn Journey.new(number: Morning, dawn: Dawn = Dawn {}) -> Journey {
  require is_halved(dawn.record)
  claim result.dawn() == dawn and result.scene.record == dawn.record

  setups = morning.deal_day(number, dawn.day)
  scene = Scene(setups[0], dawn.record, dawn)
  Journey { past: [], scene, ahead: setups[1..], has_boarded: false }
}

pub fn Journey.dawn(self) -> Dawn { @scene.dawn }
pub fn Journey.day(self) -> Day { @scene.dawn.day }
pub fn Journey.scenes(self) -> List<Scene> { @past + [@scene] }
pub fn Journey.her_side(self) -> List<Clues> { @scenes().map(scene => scene.clues()) }

pub fn Journey.has_moved(self) -> Bool { not @past.is_empty() or not @scene.beats.is_empty() }

// What she would keep of today.
pub fn Journey.next_dawn(self) -> Dawn? {
  // Every scene of the day counts, including the last.
  claim if result is some(next) and @scene.is_over() {
    spec right = @scenes().count(scene => scene.verdict() == :justified)
    spec wrong = @scenes().count(scene => scene.verdict() == :false_alarm)
    next.record.justified == (@dawn().record.justified + right) / 2
      and next.record.false_alarms == (@dawn().record.false_alarms + wrong) / 2
  }

  claim if result is some(next) {
    next.lessons == @dawn().lessons + @scenes().map(scene => scene.clues()).filter_map(lesson_in)
  }

  claim if result is some(next) {
    every place: Place, thing: Thing {
      next.meetings.has(Meeting { place, thing }) == any scene in @scenes() {
        scene.setup.place == place and scene.clues().met() == some(thing)
      }
    }
  }

  @scene.dawn.next(@her_side(), @record())
}

pub fn Journey.play(edit self, move: Move) {
  claim @scene.record == old @scene.record and @scene.setup == old @scene.setup
  claim @dawn() == (old self).dawn()

  // Until the scene is over, the move that he makes is the move that she gets.
  claim if not (old @scene).is_over() {
    @scene.beats.size == (old @scene).beats.size + 1
      and @scene.beats.last() is some(beat)
      and beat.move == move
  }

  @scene.play(move)
}

// His record, counting this scene if it's over.
pub fn Journey.record(self) -> Record {
  claim is_tally(result, @scene.dawn, if @scene.is_over() { @past + [@scene] } else { @past })

  if @scene.is_over() { @scene.record.after(@scene.verdict()) } else { @scene.record }
}

// Goes on to the next place, or boards the train. It does nothing in the middle of a scene.
pub fn Journey.walk_on(edit self) {
  spec left = old @scene
  spec moves_on = left.is_over() and not (old @ahead).is_empty()
  spec found = left.clues().met()
  spec had_cause = left.clues().was_disobeyed() and found is some(thing) and thing.is_danger()

  // He gains credit when he disobeyed and she then met a danger, and at no other time.
  claim @scene.record.justified
    == left.record.justified + (if moves_on and had_cause { 1 } else { 0 })

  // A real danger that she has met is never held against him.
  claim if had_cause { @scene.record.false_alarms == left.record.false_alarms }

  // What she learns today makes no difference until tomorrow.
  claim @dawn() == (old self).dawn()

  if not @scene.is_over() { return }
  if @ahead.is_empty() {
    @has_boarded = true
    return
  }

  record = @record()
  next = Scene(@ahead.remove(0), record, @scene.dawn)
  @past.push(replace(edit @scene, next))
}

fn Journey.delay(self) -> Int { @past.sum(scene => scene.delay()) + @scene.delay() }

// The time, in seconds since nine.
pub fn Journey.now(self) -> Int {
  crossed = @past.size + (if @scene.is_over() { 1 } else { 0 })
  timetable.start_time(@day()) + crossed * seconds_to_cross + @delay()
}

fn Journey.time_at_door(self) -> Int {
  timetable.start_time(@day()) + Place.all.size * seconds_to_cross + @delay()
}

// The train that they'll catch if nothing else holds them up.
pub fn Journey.train(self) -> Train { timetable.next_train(@time_at_door()) }

pub fn Journey.seconds_in_hand(self) -> Int { @train().leaves - @time_at_door() }

// Put anything at all in her way today, and write anything on the signs. If he has done the same,
// and she has sensed the same, then she keeps the same overnight.
pub proof fn she_keeps_only_her_own_side(one: Journey, other: Journey) {
  require one.dawn() == other.dawn() and one.past.size == other.past.size
  require went_alike(one.scene, other.scene)
  require every i in 0..one.past.size { went_alike(one.past[i], other.past[i]) }
  claim if one.next_dawn() returns first and other.next_dawn() returns second { first == second }

  she_makes_the_same_of_it(one.scene, other.scene)
  prove every i in 0..one.past.size {
    one.past[i].verdict() == other.past[i].verdict()
      and lesson_in(one.past[i].clues()) == lesson_in(other.past[i].clues())
      and meeting_in(one.past[i].clues()) == meeting_in(other.past[i].clues())
  } by {
    she_makes_the_same_of_it(one.past[i], other.past[i])
  }

  prove one.past.map(scene => scene.verdict()) == other.past.map(scene => scene.verdict())
  prove one.record() == other.record()
  prove one.her_side().map(lesson_in) == other.her_side().map(lesson_in)
  prove one.her_side().map(meeting_in) == other.her_side().map(meeting_in)
}

spec fn went_alike(one: Scene, other: Scene) -> Bool {
  one.setup.place == other.setup.place and one.beats == other.beats
}

proof fn she_makes_the_same_of_it(one: Scene, other: Scene) {
  require went_alike(one, other)
  claim one.verdict() == other.verdict()
  claim lesson_in(one.clues()) == lesson_in(other.clues())
  claim meeting_in(one.clues()) == meeting_in(other.clues())
}
