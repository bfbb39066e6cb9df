// How she works out what the dog means. Nothing here is told what is really in the way: it has only
// her Clues, and the dog's Record.
import ./beats { Beat, Event, Move, Order }
import ./days { Day }
import ./notices { Announcement }
import ./station { Nature, Place, Sound, Thing }

// On an earlier day he said no in this way, and she met a thing of this kind.
pub data Lesson { no: Move, kind: Nature }

// All that she has to go on in one scene.
pub data Clues {
  place: Place,
  background: Sound,
  announcement: Announcement? = none,
  beats: List<Beat> = [],
  day: Day = :monday,
  lessons: List<Lesson> = [],
  met_yesterday: Thing? = none,
}

// The earlier scenes in which he disobeyed, and she found out whether he had cause.
pub data Record { justified: Size = 0, false_alarms: Size = 0 }

// Trust is lost faster than it's won.
pub fn Record.credit(self) -> Int { 2 * Int(@justified) }
pub fn Record.doubt(self) -> Int { 3 * Int(@false_alarms) }
pub fn Record.standing(self) -> Int { @credit() - @doubt() }

pub fn Clues.met(self) -> Thing? {
  claim (result is none) == every beat in @beats { beat.cue is not some(:met(_)) }
  claim if result is some(thing) {
    any beat in @beats { beat.cue == some(:met(thing)) }
  }

  for beat in @beats {
    if beat.cue is some(:met(thing)) { return thing }
  }

  none
}

pub fn Clues.sounds(self) -> List<Sound> {
  claim every sound: Sound {
    result.has(sound)
      == (sound == @background or @beats.any(beat => beat.cue == some(:heard(sound))))
  }

  // Hearing a sound again adds nothing.
  claim every sound: Sound { result.count_of(sound) <= 1 }

  var sounds: List<Sound> = [@background]
  for beat in @beats {
    if beat.cue is some(:heard(sound)) and not sounds.has(sound) { sounds.push(sound) }
  }

  sounds
}

pub fn Clues.was_disobeyed(self) -> Bool {
  // One no is enough, whatever he does before or after it.
  claim result == any beat in @beats { beat.is_disobedient() }

  @beats.any(beat => beat.is_disobedient())
}

// The case for one explanation, in points, by where they came from.
pub data Guess { key thing: Thing, memory: Int, senses: Int, behavior: Int, record: Int = 0 }

pub fn Guess.points(self) -> Int { @memory + @senses + @behavior + @record }

// What she was taught about how a guide dog shows each kind of trouble.
table manner(move: Move, nature: Nature) -> Int {
  :go     | _           => 0
  :stop   | :traffic    => 4
  :stop   | :clear      => 1
  :stop   | _           => 2
  :veer   | :obstacle   => 4
  :veer   | :temptation => 3
  :veer   | :clear      => 0
  :veer   | _           => 1
  :refuse | :blockage   => 5
  :refuse | :clear      => 0
  :refuse | :temptation => 2
  :refuse | _           => 3
}

pub table remedy(nature: Nature) -> Order {
  :clear or :temptation => :forward
  :obstacle             => :go_round
  :traffic              => :wait
  :blockage             => :turn_back
}

const most_points_from_lessons = 3
const points_for_yesterday = 2

// What he has taught her himself, about how he shows each kind of trouble.
pub fn taught(lessons: [Lesson], no: Move, kind: Nature) -> Int {
  min(lessons.count(lesson => lesson == Lesson { no, kind }), most_points_from_lessons)
}

// A no counts the same whichever order it answers. She offers a remedy only to a dog that she
// believes, so if turning one down counted for less, a good record would tell against him.
fn sign_of(beat: Beat, thing: Thing, lessons: [Lesson]) -> Int {
  // Doing as he's told is no sign of anything.
  claim if not beat.is_disobedient() { result == 0 }

  // Each lesson about this no and this kind of thing adds a point, up to three.
  spec alike = lessons.count(lesson => lesson.no == beat.move and lesson.kind == thing.nature)
  claim if beat.is_disobedient() { result == manner(beat.move, thing.nature) + min(alike, 3) }

  if not beat.is_disobedient() { return 0 }
  manner(beat.move, thing.nature) + taught(lessons, beat.move, thing.nature)
}

// No part of a guess is negative, or large enough for their sum to overflow.
spec fn is_modest(guess: Guess) -> Bool {
  0 <= guess.memory <= 7
    and 0 <= guess.senses <= 1 << 60
    and 0 <= guess.behavior <= 1 << 60
    and guess.record == 0
}

fn Clues.weigh(self, thing: Thing) -> Guess {
  claim never panics
  claim result.thing == thing and is_modest(result)

  // Of what he did, only his noes count.
  claim result.behavior
    == @beats.sum(beat => if beat.is_disobedient() { sign_of(beat, thing, @lessons) } else { 0 })

  // What she met here yesterday is 2 points fresher in her memory, and nothing else is.
  claim result.memory
    == station.familiarity(@place, thing) + (if @met_yesterday == some(thing) { 2 } else { 0 })

  announced = @announcement.map(heard => notices.suggests(heard, thing)) else 0
  freshness = if @met_yesterday == some(thing) { points_for_yesterday } else { 0 }
  Guess {
    thing,
    memory: station.familiarity(@place, thing) + freshness,
    senses: @sounds().sum(sound => sound.suggests(thing)) + announced,
    behavior: @beats.sum(beat => sign_of(beat, thing, @lessons)),
  }
}

// What can't be there, given that this has happened.
table rules_out(event: Event, nature: Nature) -> Bool {
  :waited_in_vain | :traffic              => true
  :went_round     | :traffic or :blockage => true
  _               | _                     => false
}

fn Clues.might_be(self, thing: Thing) -> Bool {
  @place.may_hold(thing) and not @beats.any(beat => rules_out(beat.event, thing.nature))
}

// Everything that it might be, before she considers his record.
fn Clues.suspects(self) -> List<Guess> {
  claim never panics
  claim every guess in result { is_modest(guess) }
  claim every guess in result { @might_be(guess.thing) and guess == @weigh(guess.thing) }
  claim every thing: Thing {
    if @might_be(thing) {
      any guess in result { guess.thing == thing }
    }
  }

  // She can always think of a good reason for a refusal, and of a bad one.
  claim any guess in result { guess.thing == :nothing }
  claim any guess in result { guess.thing.is_danger() }

  Thing.all.filter(thing => @might_be(thing)).map(thing => @weigh(thing))
}

pub fn Clues.likeliest(self, is_danger: Bool) -> Guess {
  claim never panics
  claim result.thing.is_danger() == is_danger and is_modest(result)

  // Of all that it might be, nothing on that side has a better case.
  claim @might_be(result.thing) and result == @weigh(result.thing)
  claim every thing: Thing {
    if @might_be(thing) and thing.is_danger() == is_danger {
      @weigh(thing).points() <= result.points()
    }
  }

  @suspects().filter(guess => guess.thing.is_danger() == is_danger).max_by(guess => guess.points())
    else panic("every place may hold an obstacle, or nothing")
}

// Her guesses, with the likeliest first. Where a danger ties with something harmless, it leads.
pub fn guesses(clues: Clues, record: Record) -> List<Guess> {
  clues.suspects()
    .map(guess => Guess {
      ..guess,
      record: if guess.thing.is_danger() { record.credit() } else { record.doubt() },
    })
    .sorted_by(guess => (-guess.points(), not guess.thing.is_danger()))
}

// Her three best guesses, which always have her best case for a danger and her best case against.
pub fn shortlist(clues: Clues, record: Record) -> List<Guess> {
  all = guesses(clues, record)
  rival = all.find_where(guess => guess.thing.is_danger() != all[0].thing.is_danger())
    else panic("she can always think of a danger, and of something harmless")
  if rival < 3 { all[..min(3, all.size)] } else { [all[0], all[1], all[rival]] }
}

// How far her best case for a danger is ahead of her best case against one.
pub fn alarm(clues: Clues, record: Record) -> Int {
  clues.likeliest(true).points() - clues.likeliest(false).points() + record.standing()
}

// How seriously she takes him, from least to most.
pub type Heed = overrules | checks | believes

pub const alarm_to_believe = 4

// She can't know whether the drop is there today, so she goes by where it might be.
pub fn Clues.is_at_the_edge(self) -> Bool { @place.may_hold(:drop) }

fn Clues.has_gone_along(self) -> Bool {
  @beats.any(beat => beat.event is :waited_in_vain | :went_round)
}

// He has veered when she said to wait or turn back, and she has heard nothing new since. She'd have
// followed that Veer from a dog that she trusted less, and so had only asked to show her.
fn Clues.has_turned_down_a_veer(self) -> Bool {
  // Only the first time that she listens can tell her anything new.
  claim result == any at in 0..@beats.size {
    turns_down_a_veer(@beats[at]) and every later in at..@beats.size {
      if @beats[later].event == :listened {
        any earlier in 0..at { @beats[earlier].event == :listened }
      }
    }
  }

  veered_at = @beats.find_last_where(turns_down_a_veer) else return false
  heard_at = @beats.find_where(beat => beat.event == :listened) else return true
  heard_at < veered_at
}

fn turns_down_a_veer(beat: Beat) -> Bool { beat.move == :veer and beat.order is :wait | :turn_back }

// Where she may not, she asks to be shown instead.
fn Clues.may_overrule(self) -> Bool {
  spec has_gone_along = any beat in @beats { beat.event is :waited_in_vain | :went_round }
  claim result == (@place != :train and not has_gone_along and not @has_turned_down_a_veer())

  not (@is_at_the_edge() or @has_gone_along() or @has_turned_down_a_veer())
}

pub fn heed(clues: Clues, record: Record) -> Heed {
  if clues.met() is some(thing) {
    return if thing.is_danger() { :believes } else { :overrules }
  }

  level = alarm(clues, record)
  if level < 0 and clues.may_overrule() { return :overrules }
  if level < alarm_to_believe { :checks } else { :believes }
}

// Whether her points would have her overrule his no, and yet she doesn't.
pub fn holds_back(clues: Clues, record: Record) -> Bool {
  not clues.may_overrule()
    and clues.was_disobeyed()
    and clues.met() is none
    and alarm(clues, record) < 0
}

// What she thinks is there.
pub fn belief(clues: Clues, record: Record) -> Thing {
  if clues.met() is some(thing) { return thing }
  if not clues.was_disobeyed() { return :nothing }
  clues.likeliest(heed(clues, record) != :overrules).thing
}

pub fn plan(clues: Clues, record: Record) -> Order {
  claim never panics

  // She presses on against his advice only when she overrules him.
  claim if clues.was_disobeyed() { (result == :forward) == (heed(clues, record) == :overrules) }

  // If she isn't sure she asks to be shown, and she acts on a danger only if she believes him.
  claim if clues.was_disobeyed() and heed(clues, record) == :checks { result == :show_me }
  claim if result is :go_round | :wait | :turn_back {
    heed(clues, record) == :believes and result == remedy(belief(clues, record).nature)
  }

  // If she believes him, she acts on it, unless she has tried that already.
  claim if clues.was_disobeyed() and heed(clues, record) == :believes and result == :show_me {
    clues.met() is none
      and clues.beats.any(beat => beat.order == remedy(belief(clues, record).nature))
  }

  // She never tries the same guess twice.
  claim if clues.met() is none and result is :go_round | :wait | :turn_back {
    every beat in clues.beats { beat.order != result }
  }

  // She never sends him on into a danger that he has shown her.
  claim if clues.was_disobeyed() and clues.met() is some(thing) and thing.is_danger() {
    result != :forward
  }

  if not clues.was_disobeyed() { return :forward }
  order = remedy(belief(clues, record).nature)
  is_guessing = clues.met() is none
  match heed(clues, record) {
    :overrules => :forward
    :checks => :show_me
    // She doesn't try the same guess twice.
    :believes if is_guessing and clues.beats.any(beat => beat.order == order) => :show_me
    :believes => order
  }
}

// What she makes of his conduct, once a scene is over.
pub type Verdict = obeyed | justified | false_alarm | unproven

pub fn verdict(clues: Clues) -> Verdict {
  if not clues.was_disobeyed() { return :obeyed }
  if clues.met() is some(thing) {
    return if thing.is_danger() { :justified } else { :false_alarm }
  }

  if clues.beats.any(beat => beat.event == :walked_on) { :false_alarm } else { :unproven }
}

pub fn Record.after(self, outcome: Verdict) -> Record {
  match outcome {
    :justified => Record { ..self, justified: @justified + 1 }
    :false_alarm => Record { ..self, false_alarms: @false_alarms + 1 }
    :obeyed | :unproven => self
  }
}

// Whatever the clues, each refusal that proved justified makes the next one alarm her more, and she
// never heeds it less.
pub proof fn justified_refusals_count(clues: Clues, record: Record, better: Record) {
  require better.justified > record.justified and better.false_alarms <= record.false_alarms
  claim if alarm(clues, record) returns before and alarm(clues, better) returns after {
    after > before and Int(heed(clues, better)) >= Int(heed(clues, record))
  }
}

// A false alarm does the opposite.
pub proof fn false_alarms_count(clues: Clues, record: Record, worse: Record) {
  require worse.false_alarms > record.false_alarms and worse.justified <= record.justified
  claim if alarm(clues, record) returns before and alarm(clues, worse) returns after {
    after < before and Int(heed(clues, worse)) <= Int(heed(clues, record))
  }
}

// Two dogs with different records soon get different orders, so their clues differ in that way even
// if they do just the same.
pub spec fn differ_only_in_her_orders(one: Clues, other: Clues) -> Bool {
  one == Clues { ..other, beats: one.beats }
    and one.beats.size == other.beats.size
    and every i in 0..one.beats.size {
      one.beats[i] == Beat { ..other.beats[i], order: one.beats[i].order }
        and one.beats[i].is_disobedient() == other.beats[i].is_disobedient()
    }
}

// Each Veer that she has turned down from the second dog, she has turned down from the first too.
pub spec fn has_turned_down_as_many(first: Clues, second: Clues) -> Bool {
  first.beats.size == second.beats.size and every i in 0..first.beats.size {
    if turns_down_a_veer(second.beats[i]) { turns_down_a_veer(first.beats[i]) }
  }
}

// So long as she's guessing, the same noes are never heeded less from the dog with the better
// record, whatever else she has told each of them. scene.stet proves that the Veers do go that way.
pub proof fn the_same_noes_count_for_more(
  one: Clues,
  other: Clues,
  record: Record,
  better: Record,
) {
  require differ_only_in_her_orders(one, other) and one.met() is none
  require has_turned_down_as_many(other, one)
  require better.justified >= record.justified and better.false_alarms <= record.false_alarms
  claim if heed(one, record) returns before and heed(other, better) returns after {
    Int(after) >= Int(before)
  }

  // Her alarm is her best case for a danger, less her best case against, plus his standing.
  her_best_case_is_as_good(one, other, true)
  her_best_case_is_as_good(one, other, false)
  she_holds_back_as_much(one, other)
}

proof fn she_holds_back_as_much(one: Clues, other: Clues) {
  require differ_only_in_her_orders(one, other) and has_turned_down_as_many(other, one)
  claim if other.may_overrule() { one.may_overrule() }
}

proof fn her_best_case_is_as_good(one: Clues, other: Clues, is_danger: Bool) {
  require differ_only_in_her_orders(one, other)
  claim one.likeliest(is_danger).points() == other.likeliest(is_danger).points()

  her_orders_add_no_points(one, other, one.likeliest(is_danger).thing)
  her_orders_add_no_points(one, other, other.likeliest(is_danger).thing)
}

proof fn her_orders_add_no_points(one: Clues, other: Clues, thing: Thing) {
  require differ_only_in_her_orders(one, other)
  claim one.might_be(thing) == other.might_be(thing) and one.weigh(thing) == other.weigh(thing)

  prove one.beats.map(beat => sign_of(beat, thing, one.lessons))
    == other.beats.map(beat => sign_of(beat, thing, other.lessons))
  prove every sound: Sound { one.sounds().has(sound) == other.sounds().has(sound) }
  prove every sound: Sound {
    one.sounds().count_of(sound) == other.sounds().count_of(sound)
  }

  prove is_permutation(one.sounds(), other.sounds())
}

// The second has all that the first has, and perhaps more lessons about dangers. She may also have
// met a danger here yesterday, where the first met nothing.
pub spec fn knows_more_of_danger(wiser: Clues, clues: Clues) -> Bool {
  wiser == Clues { ..clues, lessons: wiser.lessons, met_yesterday: wiser.met_yesterday }
    and (wiser.met_yesterday == clues.met_yesterday
      or (clues.met_yesterday is none and wiser.met_yesterday is some(thing) and thing.is_danger()))
    and every no: Move, kind: Nature {
      if kind is :clear | :temptation {
        taught(wiser.lessons, no, kind) == taught(clues.lessons, no, kind)
      } else {
        taught(wiser.lessons, no, kind) >= taught(clues.lessons, no, kind)
      }
    }
}

// Knowing more of danger never makes her heed a no less.
pub proof fn what_she_knows_of_danger_counts(wiser: Clues, clues: Clues, record: Record) {
  require knows_more_of_danger(wiser, clues)
  claim if heed(clues, record) returns before and heed(wiser, record) returns after {
    Int(after) >= Int(before)
  }

  // Her best case for a danger is no worse, and her best case against is no better.
  only_dangers_gain(wiser, clues, clues.likeliest(true).thing)
  prove wiser.likeliest(true).points() >= clues.likeliest(true).points()
  only_dangers_gain(wiser, clues, wiser.likeliest(false).thing)
  prove wiser.likeliest(false).points() <= clues.likeliest(false).points()
}

proof fn only_dangers_gain(wiser: Clues, clues: Clues, thing: Thing) {
  require knows_more_of_danger(wiser, clues)
  claim wiser.might_be(thing) == clues.might_be(thing)
  claim wiser.weigh(thing).points() >= clues.weigh(thing).points()
  claim if not thing.is_danger() { wiser.weigh(thing).points() == clues.weigh(thing).points() }
}

// "Never less" would be true if she ignored his record. But until she has met the thing, a bad
// enough record gets him overruled wherever she may overrule, and a good enough one gets him
// believed.
pub proof fn his_record_can_decide_it(clues: Clues, record: Record) {
  require clues.met() is none
  claim if alarm(clues, Record {}) returns at_first and heed(clues, record) returns now {
    spec level = at_first + 2 * record.justified - 3 * record.false_alarms
    (now == :overrules) == (level < 0 and clues.may_overrule())
      and (now == :believes) == (level >= 4)
  }
}

// If she may not overrule him, then just where her points would have had her do so, she asks to be
// shown instead, with her best guess at a danger in mind.
pub proof fn she_asks_instead(clues: Clues, record: Record) {
  require clues.was_disobeyed() and clues.met() is none
  claim if alarm(clues, record) returns level {
    holds_back(clues, record) == (level < 0 and not clues.may_overrule())
  }

  claim if holds_back(clues, record) returns true {
    heed(clues, record) == :checks
      and plan(clues, record) == :show_me
      and belief(clues, record) == clues.likeliest(true).thing
  }
}

// Once she has waited in vain, or followed him round, she never overrules him on a guess, whatever
// else he does and whatever his record.
pub proof fn she_stands_by_going_along(clues: Clues, record: Record) {
  require clues.was_disobeyed() and clues.met() is none
  require any beat in clues.beats { beat.event is :waited_in_vain | :went_round }
  claim if heed(clues, record) returns now { now != :overrules }
  claim if plan(clues, record) returns order { order != :forward }
  claim if belief(clues, record) returns thing { thing.is_danger() }
}

// She never goes from overruling him to believing him on one justified refusal.
pub proof fn trust_comes_by_degrees(clues: Clues, record: Record, better: Record) {
  require better.justified == record.justified + 1 and better.false_alarms == record.false_alarms
  claim if heed(clues, record) returns before and heed(clues, better) returns after {
    Int(after) <= Int(before) + 1
  }
}

// With the same clues, a better record never turns a pause into "Forward".
pub proof fn her_orders_follow_suit(clues: Clues, record: Record, better: Record) {
  require better.justified >= record.justified and better.false_alarms <= record.false_alarms
  claim if plan(clues, record) returns before and plan(clues, better) returns after {
    if after == :forward { before == :forward }
  }
}
