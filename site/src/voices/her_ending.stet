// The interview, as Mira tells it. As ever, she has only her own side of the morning.
import ../rules/mind { Clues, Record }
import ../rules/timetable { Train, clock_text }
import ./her_lines

// Where the two of them have got to.
pub table Bond | title: Str {
  fluent       | "Two of you, one opinion"
  learning     | "The start of a language"
  haggling     | "A reliable witness, mostly"
  on_faith     | "Taken on trust"
  doubted      | "The dog who cried wolf"
  silent       | "The dog said yes"
}

pub fn bond(scenes: [Clues], record: Record) -> Bond {
  if record.standing() < 0 { return :doubted }
  if record.false_alarms > 0 { return :haggling }
  if record.justified >= 3 { return :fluent }
  if record.justified > 0 { return :learning }
  if scenes.any(clues => clues.was_disobeyed()) { :on_faith } else { :silent }
}

pub fn tell(scenes: [Clues], record: Record, train: Train) -> List<Text> {
  falls = scenes.count(clues => clues.beats.any(beat => beat.event == :blundered))
  state = if falls == 0 { "" } else { " I'm still rather shaken, and I hope that it doesn't show." }
  [
    "{arrival(train)}{state}",
    "The job is planning timetables. “Tell us,” they say, “about a time when a colleague disagreed with you.”",
    "“{example(scenes)}{moral(bond(scenes, record))}”",
  ]
}

fn arrival(train: Train) -> Text {
  when =
    "We catch the {clock_text(train.leaves)}, and I'm at reception at {clock_text(train.arrives)}"
  match train {
    :fast => "{when}, with time for tea, and a bowl of water for my colleague."
    :stopping => "{when}, breathing as if I had strolled."
    :late | :very_late => "{when}. I rang from the train, and they've agreed to fit me in."
  }
}

// The latest time that she knows him to have been right.
fn example(scenes: [Clues]) -> Text {
  clues = scenes.last_where(it => mind.verdict(it) == :justified) else return ""
  thing = clues.met() else panic("he's justified only by a thing that she has met")
  "This morning, at {clues.place.title.lower_ascii()}. I had a plan, and he knew about {her_lines.name(thing)}. "
}

table moral(bond: Bond) -> Str {
  :fluent   => "I used to think that a good partner does as you say. Now I think it's one whose no is worth stopping for."
  :learning => "We haven't many words yet. But I've learned to ask what he means, before I tell him that he's wrong."
  :haggling => "He isn't always right, and he has interests of his own. I've learned to weigh a no, and not just to count it."
  :on_faith => "This morning. I never did find out what about. I followed him anyway, and here I am."
  :doubted  => "He disagrees with me a good deal, and too often it's over nothing. The hard part is to go on listening."
  :silent   => "I wish that he would. He did everything I asked this morning, and I have never felt so much on my own."
}
