// How she works out what the dog means. Nothing here is told what is really in the way: it has only
// her Clues, and the dog's Record. This file has those two, and its parts have her reasoning, in
// order.
import ./beats { Beat, Event, Move, Order, has_event, has_said_no }
import ./days { Day }
import ./notices { Announcement }
import ./station { Nature, Place, Sound, Thing }

part mind/guessing, mind/heeding, mind/holding_back, mind/verdicts, mind/trust_proofs

// On an earlier day he said no in this way, and she met a thing of this kind.
pub data Lesson { no: Move, kind: Nature }

// All that she has to go on in one scene.
pub data Clues {
  place: Place,
  background: Sound,
  announcement: Announcement? = none,
  beats: List<Beat> = [],
  day: Day = :monday,
  lessons: List<Lesson> = [],
  met_yesterday: Thing? = none,
}

// The earlier scenes in which he disobeyed, and she found out whether he had cause.
pub data Record { justified: Size = 0, false_alarms: Size = 0 }

// Trust is lost faster than it's won.
pub fn Record.credit(self) -> Int { 2 * Int(@justified) }
pub fn Record.doubt(self) -> Int { 3 * Int(@false_alarms) }
pub fn Record.standing(self) -> Int { @credit() - @doubt() }

pub fn Clues.met(self) -> Thing? {
  claim (result is none) == every beat in @beats { beat.cue is not some(:met(_)) }
  claim if result is some(thing) {
    any beat in @beats { beat.cue == some(:met(thing)) }
  }

  for beat in @beats {
    if beat.cue is some(:met(thing)) { return thing }
  }

  none
}

pub fn Clues.sounds(self) -> List<Sound> {
  claim every sound: Sound {
    result.has(sound)
      == (sound == @background or @beats.any(beat => beat.cue == some(:heard(sound))))
  }

  // Hearing a sound again adds nothing.
  claim every sound: Sound { result.count_of(sound) <= 1 }

  var sounds: List<Sound> = [@background]
  for beat in @beats {
    if beat.cue is some(:heard(sound)) and not sounds.has(sound) { sounds.push(sound) }
  }

  sounds
}

pub fn Clues.was_disobeyed(self) -> Bool {
  // One no is enough, whatever he does before or after it.
  claim result == any beat in @beats { beat.is_disobedient() }

  has_said_no(@beats)
}
