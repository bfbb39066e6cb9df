// Where the pair stands in a picture, and how. It follows from the beats, which both of them feel.
import ../rules/beats { Beat, has_event }
import ../rules/station { Thing }

pub type DogPose = standing | alert | pulling | sitting | at_heel | nose_down | ashamed
pub type HerPose = upright | reaching | with_cane | stumbling

// `x` is where her feet are. `y` is how far they've come toward us, from the line that they were
// on.
pub data Stance {
  x: Int = 120,
  y: Int = 0,
  dog: DogPose = :standing,
  her: HerPose = :upright,
  faces_back: Bool = false,
}

const within_reach = 340

// The widest things begin here, and when he's in front of her, his nose is this far from her feet.
const near_side_of_things = 374
const length_in_harness = 138

pub fn after(beats: [Beat]) -> Stance {
  var stance = Stance {}
  for beat in beats { stance = next(stance.x, beat) }
  stance
}

fn next(x: Int, beat: Beat) -> Stance {
  // Until the scene is over, he keeps clear of whatever is there.
  claim if not beat.event.ends_scene and result.dog != :at_heel {
    result.x + length_in_harness <= near_side_of_things
  }

  // They edge forward, unless she has been up to the thing. Then they step back, to give him room.
  halt = min(x + 8, near_side_of_things - length_in_harness)
  match beat.event {
    :listened | :waited_in_vain => Stance { x: halt, dog: :alert }
    :balked => Stance { x: halt, dog: if beat.move == :veer { :pulling } else { :sitting } }
    :shown | :dead_end => Stance { x: within_reach, dog: :at_heel, her: :reaching }
    :used_cane => Stance { x: within_reach, dog: :at_heel, her: :with_cane }
    :blundered => Stance { x: 296, dog: :ashamed, her: mishap(beat) }
    :let_pass => Stance { x: 170, dog: :alert }
    :walked_on => Stance { x: 490 }
    :went_round => Stance { x: 500, y: 34 }
    :indulged if has_met(beat, :usual_way) => Stance { x: 300, y: -44, dog: :ashamed }
    :indulged => Stance { x: 330, y: 26, dog: :nose_down }
    :turned_back => Stance { x: 138, faces_back: true }
  }
}

fn has_met(beat: Beat, thing: Thing) -> Bool { beat.cue == some(:met(thing)) }

// At the platform's edge she stops herself.
fn mishap(beat: Beat) -> HerPose {
  if has_met(beat, :drop) { :upright } else { :stumbling }
}

// Whether the thing has been eaten, has flown, or has driven off.
pub fn has_gone(thing: Thing, beats: [Beat]) -> Bool {
  // Until a scene is over, she may yet hear the thing or meet it.
  claim if result {
    any beat in beats { beat.event.ends_scene }
  }

  match thing {
    :sausage | :pigeon => has_event(beats, :indulged)
    :cart => has_event(beats, :let_pass) or has_event(beats, :used_cane)
    else => false
  }
}
