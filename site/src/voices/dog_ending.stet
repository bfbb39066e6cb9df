// The interview, as Dobson tells it. As ever, he has only his own side of the morning.
import ../rules/beats { Event }
import ../rules/scene { Glimpse }

fn has_event(scene: Glimpse, event: Event) -> Bool { scene.beats.any(beat => beat.event == event) }

pub fn tell(scenes: [Glimpse]) -> List<Text> {
  has_eaten = scenes.any(it => it.truth == :sausage and has_event(it, :indulged))
  has_failed = scenes.any(it => has_event(it, :blundered))
  [
    "The floor that hums, then more outside, then a room with a carpet. Three people have put on their best shoes to smell us.",
    if has_failed {
      "I keep thinking about the part where I did as I was told. Next time I'll be a worse dog, and a better one."
    } else {
      "I have brought her all this way, and she has the same number of everything that she started with."
    },
    if has_eaten {
      "She is talking, and her hand has come down to find my ears. I smell of sausage. She knows, and it comes down anyway."
    } else {
      "She is talking, and her hand has come down to find my ears. Somewhere, a sausage is still lying on a floor. I chose this."
    },
  ]
}
