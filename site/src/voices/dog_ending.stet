// The end of each day, as Dobson tells it. As ever, he has only his own side of the morning.
import ../rules/beats { has_event, has_said_no }
import ../rules/days { Day }
import ../rules/scene { Glimpse }

fn has_eaten(scenes: [Glimpse]) -> Bool {
  scenes.any(it => it.truth == :sausage and has_event(it.beats, :indulged))
}

fn has_failed(scenes: [Glimpse]) -> Bool { scenes.any(it => has_event(it.beats, :blundered)) }

pub fn at_interview(scenes: [Glimpse]) -> List<Text> {
  [
    "The floor that hums, then more outside, then a room with a carpet. Three people have put on their best shoes to smell us.",
    if has_failed(scenes) {
      "I keep thinking about the part where I did as I was told. Next time I'll be a worse dog, and a better one."
    } else {
      "I have brought her all this way, and she has the same number of everything that she started with."
    },
    if has_eaten(scenes) {
      "She is talking, and her hand has come down to find my ears. I smell of sausage. She knows, and it comes down anyway."
    } else {
      "She is talking, and her hand has come down to find my ears. Somewhere, a sausage is still lying on a floor. I chose this."
    },
  ]
}

pub fn at_work(scenes: [Glimpse], day: Day) -> List<Text> {
  conduct = if has_failed(scenes) {
    "I did as I was told this morning, and it went badly. I lie very close to her."
  } else {
    "She has been delivered in one piece."
  }

  lunch = if has_eaten(scenes) {
    "I smell of sausage, and regret nothing."
  } else {
    "I think about the sausage that I left."
  }

  [office(day), "{conduct} {lunch}"]
}

table office(day: Day) -> Str {
  :tuesday   => "The room with the carpet again. It turns out to have a desk for her, and under the desk is a cave for me."
  :wednesday => "My cave is as I left it. She taps all day, and I guard her feet from the bin."
  :thursday  => "Somebody has put a blanket in my cave. The one with the cold, I think. I shall be civil to him."
  _          => "The three people have their best shoes on again. They take turns to shake her paw, and one of them shakes mine."
}

// What the two of them have become, going by the whole week's scenes.
pub fn what_we_are(scenes: [Glimpse]) -> Str {
  noes = scenes.filter(it => has_said_no(it.beats))
  warnings = noes.count(it => it.truth.is_danger() and not has_event(it.beats, :blundered))
  slips =
    noes.count(it => not it.truth.is_danger()) + scenes.count(it => has_event(it.beats, :blundered))
  if noes.is_empty() {
    "I have done as I was told all week. I am a very good dog, and I am starting to think that she wanted something else."
  } else if warnings > 2 * slips {
    "There used to be a person at one end of the handle, and a dog at the other. I can't find the join any more."
  } else {
    "We are still two animals, with a handle in between. But she is the one that I want on the other end of it."
  }
}
