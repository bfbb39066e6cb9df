// What she keeps overnight. Like her reasoning, this is given only her Clues, and is never told
// what was really there.
import ./days { Day }
import ./mind { Clues, Lesson, Record }
import ./station { Place, Thing }

pub data Meeting { key place: Place, thing: Thing }

// A day, and all that she brings to it. The lessons are the whole week's, and the meetings are just
// yesterday's.
pub data Dawn {
  day: Day = :monday,
  record: Record = Record {},
  lessons: List<Lesson> = [],
  meetings: List<Meeting> = [],
}

pub fn Dawn.met_at(self, place: Place) -> Thing? {
  claim (result is none) == every meeting in @meetings { meeting.place != place }
  claim if result is some(thing) { @meetings.has(Meeting { place, thing }) }

  @meetings.first_where(meeting => meeting.place == place)?.thing
}

pub fn meeting_in(clues: Clues) -> Meeting? {
  Meeting { place: clues.place, thing: try clues.met() }
}

pub fn lesson_in(clues: Clues) -> Lesson? {
  // There's a lesson exactly when he said no and she met the thing.
  claim (result is not none) == (clues.was_disobeyed() and clues.met() is not none)

  // It pairs his first no with that thing's kind.
  claim if result is some(lesson) {
    clues.met()?.nature == some(lesson.kind) and any at in 0..clues.beats.size {
      clues.beats[at].is_disobedient()
        and clues.beats[at].move == lesson.no
        and every earlier in 0..at { not clues.beats[earlier].is_disobedient() }
    }
  }

  first_no = try clues.beats.first_where(beat => beat.is_disobedient())
  Lesson { no: first_no.move, kind: (try clues.met()).nature }
}

// The next dawn, after a day that had these scenes and left him with this record. Friday has none.
pub fn Dawn.next(self, scenes: [Clues], record: Record) -> Dawn? {
  claim result?.day == @day.tomorrow()
  claim if result is some(next) {
    next.record.justified == record.justified / 2
      and next.record.false_alarms == record.false_alarms / 2
  }

  // She forgets no lesson, and each scene adds just its own.
  claim if result is some(next) { next.lessons == @lessons + scenes.filter_map(lesson_in) }

  // She remembers all that she met today, and nothing that she only heard, guessed or met before.
  claim if result is some(next) {
    every place: Place, thing: Thing {
      next.meetings.has(Meeting { place, thing })
        == any clues in scenes { clues.place == place and clues.met() == some(thing) }
    }
  }

  Dawn {
    day: try @day.tomorrow(),
    record: Record { justified: record.justified / 2, false_alarms: record.false_alarms / 2 },
    lessons: @lessons + scenes.filter_map(lesson_in),
    meetings: scenes.filter_map(meeting_in),
  }
}

// Take any scene in which his no was justified, and put its lesson anywhere among her others. She
// heeds no later no less for it.
pub proof fn a_justified_no_never_costs_him(
  earlier: Clues,
  clues: Clues,
  wiser: Clues,
  at: Size,
  record: Record,
) {
  require mind.verdict(earlier) == :justified and at <= clues.lessons.size
  require wiser == Clues { ..clues, lessons: wiser.lessons }
  require lesson_in(earlier) is some(lesson)
    and wiser.lessons == clues.lessons[..at] + [lesson] + clues.lessons[at..]
  claim if mind.heed(clues, record) returns before and mind.heed(wiser, record) returns after {
    Int(after) >= Int(before)
  }

  mind.what_she_knows_of_danger_counts(wiser, clues, record)
}
