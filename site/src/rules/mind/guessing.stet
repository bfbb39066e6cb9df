// The points that she gives each thing that might be there.
part of mind

// The case for one explanation, in points, by where they came from.
pub data Guess { key thing: Thing, memory: Int, senses: Int, behavior: Int, record: Int = 0 }

pub fn Guess.points(self) -> Int { @memory + @senses + @behavior + @record }

// What she was taught about how a guide dog shows each kind of trouble.
table manner(move: Move, nature: Nature) -> Int {
  :go     | _           => 0
  :stop   | :traffic    => 4
  :stop   | :clear      => 1
  :stop   | _           => 2
  :veer   | :obstacle   => 4
  :veer   | :temptation => 3
  :veer   | :clear      => 0
  :veer   | _           => 1
  :refuse | :blockage   => 5
  :refuse | :clear      => 0
  :refuse | :temptation => 2
  :refuse | _           => 3
}

const most_points_from_lessons = 3
const points_for_yesterday = 2

// What he has taught her himself, about how he shows each kind of trouble.
pub fn taught(lessons: [Lesson], no: Move, kind: Nature) -> Int {
  min(lessons.count(lesson => lesson == Lesson { no, kind }), most_points_from_lessons)
}

// A no counts the same whichever order it answers. She offers a remedy only to a dog that she
// believes, so if a no to one counted for less, a good record would tell against him.
fn sign_of(beat: Beat, thing: Thing, lessons: [Lesson]) -> Int {
  // Doing as he's told is no sign of anything.
  claim if not beat.is_disobedient() { result == 0 }

  // Each lesson about this no and this kind of thing adds a point, up to three.
  spec alike = lessons.count(lesson => lesson.no == beat.move and lesson.kind == thing.nature)
  claim if beat.is_disobedient() { result == manner(beat.move, thing.nature) + min(alike, 3) }

  if not beat.is_disobedient() { return 0 }
  manner(beat.move, thing.nature) + taught(lessons, beat.move, thing.nature)
}

// No part of a guess is negative, or large enough for their sum to overflow.
spec fn is_modest(guess: Guess) -> Bool {
  0 <= guess.memory <= 7
    and 0 <= guess.senses <= 1 << 60
    and 0 <= guess.behavior <= 1 << 60
    and guess.record == 0
}

fn Clues.weigh(self, thing: Thing) -> Guess {
  claim never panics
  claim result.thing == thing and is_modest(result)

  // Of what he did, only his noes count.
  claim result.behavior
    == @beats.sum(beat => if beat.is_disobedient() { sign_of(beat, thing, @lessons) } else { 0 })

  // What she met here yesterday is 2 points fresher in her memory, and nothing else is.
  claim result.memory
    == station.familiarity(@place, thing) + (if @met_yesterday == some(thing) { 2 } else { 0 })

  announced = @announcement.map(heard => notices.suggests(heard, thing)) else 0
  freshness = if @met_yesterday == some(thing) { points_for_yesterday } else { 0 }
  Guess {
    thing,
    memory: station.familiarity(@place, thing) + freshness,
    senses: @sounds().sum(sound => sound.suggests(thing)) + announced,
    behavior: @beats.sum(beat => sign_of(beat, thing, @lessons)),
  }
}

// What can't be there, given that this has happened.
table rules_out(event: Event, nature: Nature) -> Bool {
  :waited_in_vain | :traffic              => true
  :went_round     | :traffic or :blockage => true
  _               | _                     => false
}

fn Clues.might_be(self, thing: Thing) -> Bool {
  @place.may_hold(thing) and not @beats.any(beat => rules_out(beat.event, thing.nature))
}

// Everything that it might be, before she considers his record.
fn Clues.suspects(self) -> List<Guess> {
  claim never panics
  claim every guess in result { is_modest(guess) }
  claim every guess in result { @might_be(guess.thing) and guess == @weigh(guess.thing) }
  claim every thing: Thing {
    if @might_be(thing) {
      any guess in result { guess.thing == thing }
    }
  }

  // She can always think of a good reason for a refusal, and of a bad one.
  claim any guess in result { guess.thing == :nothing }
  claim any guess in result { guess.thing.is_danger() }

  Thing.all.filter(thing => @might_be(thing)).map(thing => @weigh(thing))
}

pub fn Clues.likeliest(self, is_danger: Bool) -> Guess {
  claim never panics
  claim result.thing.is_danger() == is_danger and is_modest(result)

  // Of all that it might be, nothing on that side has a better case.
  claim @might_be(result.thing) and result == @weigh(result.thing)
  claim every thing: Thing {
    if @might_be(thing) and thing.is_danger() == is_danger {
      @weigh(thing).points() <= result.points()
    }
  }

  @suspects().filter(guess => guess.thing.is_danger() == is_danger).max_by(guess => guess.points())
    else panic("every place may hold an obstacle, or nothing")
}

// Her guesses, with the likeliest first. Where a danger ties with something harmless, it leads.
pub fn guesses(clues: Clues, record: Record) -> List<Guess> {
  clues.suspects()
    .map(guess => Guess {
      ..guess,
      record: if guess.thing.is_danger() { record.credit() } else { record.doubt() },
    })
    .sorted_by(guess => (-guess.points(), not guess.thing.is_danger()))
}

// Her three best guesses, which always have her best case for a danger and her best case against.
pub fn shortlist(clues: Clues, record: Record) -> List<Guess> {
  all = guesses(clues, record)
  rival = all.find_where(guess => guess.thing.is_danger() != all[0].thing.is_danger())
    else panic("she can always think of a danger, and of something harmless")
  if rival < 3 { all[..min(3, all.size)] } else { [all[0], all[1], all[rival]] }
}
