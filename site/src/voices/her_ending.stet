// The end of each day, as Mira tells it. As ever, she has only her own side of the morning.
import ../rules/beats { has_event }
import ../rules/days { Day }
import ../rules/mind { Clues, Record }
import ../rules/station { Place, Thing }
import ../rules/timetable { Train, clock_text }
import ./her_lines

// Where the two of them have got to.
pub table Bond  | title: Str {
  fluent        | "Two of you, one opinion"
  learning      | "The start of a language"
  haggling      | "A reliable witness, mostly"
  on_faith      | "Taken on trust"
  doubted       | "The dog who cried wolf"
  too_few_noes  | "Too few noes"
  never_said_no | "The dog said yes"
}

pub fn bond(scenes: [Clues], record: Record) -> Bond {
  // His record counts only the noes that he gave, so it can't tell of those that she went without.
  noes = scenes.count(clues => clues.was_disobeyed())
  unwarned = scenes.count(clues => has_event(clues.beats, :blundered) and not clues.was_disobeyed())
  if 0 < noes < unwarned { return :too_few_noes }

  if record.standing() < 0 { return :doubted }
  if record.false_alarms > 0 { return :haggling }
  if record.justified >= 3 { return :fluent }
  if record.justified > 0 { return :learning }
  if noes > 0 { :on_faith } else { :never_said_no }
}

pub fn at_interview(scenes: [Clues], record: Record, train: Train) -> List<Text> {
  [
    "{arrival(train, :monday)}{state(scenes)}",
    "The job is planning timetables. “Tell us,” they say, “about a time when a colleague disagreed with you.”",
    "“{example(scenes)}{moral(bond(scenes, record))}”",
  ]
}

pub fn at_work(scenes: [Clues], train: Train, day: Day) -> List<Text> {
  ["{arrival(train, day)}{state(scenes)}", "{task_on(day)} {colleague(scenes)}"]
}

// The whole week counts here, with nothing halved.
pub fn bond_of_week(scenes: [Clues]) -> Bond {
  var record = Record {}
  for clues in scenes { record = record.after(mind.verdict(clues)) }
  bond(scenes, record)
}

pub fn on_friday(scenes: [Clues], has_the_job: Bool) -> List<Text> {
  decision = if has_the_job {
    "Five mornings, and never late: the job is mine. They ask whether my colleague would like a pass of his own."
  } else {
    "They like my timetables, but they'd like me to keep to one. My trial is extended."
  }

  ["At five they call me in. {decision}", what_we_are(bond_of_week(scenes))]
}

table what_we_are(bond: Bond) -> Str {
  :fluent        => "On Monday I had a dog who sometimes disobeyed. Now I have a partner, and a language that nobody else speaks. It has four words, and three of them are no."
  :learning      => "We've become two foreigners with one phrase book. It's a thin one, but everything in it we found out together."
  :haggling      => "In five days we've become an old married couple. He has his reasons, I have my doubts, and most mornings we meet in the middle."
  :on_faith      => "I have never once found out why he said no. We've become a pair who take things on trust, and I'd still like to be told."
  :doubted       => "We've become an argument with six legs. I know his no by now, and I don't know when to believe it. But it's still his handle that I reach for."
  :too_few_noes  => "We've become a pair with lovely manners and a list of accidents. I needed his no much more often than it came. He has the word, and I'd like him to wear it out."
  :never_said_no => "Five days, and not one no. We've become a woman who gives orders and a dog who takes them, and I had hoped for a partner."
}

fn state(scenes: [Clues]) -> Str {
  has_fallen = scenes.any(clues => has_event(clues.beats, :blundered))
  if has_fallen { " I'm still rather shaken, and I hope that it doesn't show." } else { "" }
}

fn arrival(train: Train, day: Day) -> Text {
  spot = if day == :monday { "reception" } else { "my desk" }
  when = "We catch the {clock_text(train.leaves)}, and I'm at {spot} at {clock_text(train.arrives)}"
  match train {
    :fast => "{when}, with time for tea, and a bowl of water for my colleague."
    :stopping => "{when}, breathing as if I had strolled."
    _ if day == :monday => "{when}. I rang from the train, and they've agreed to fit me in."
    :late | :very_late => "{when}. Nobody mentions it, and somebody writes it down."
  }
}

table task_on(day: Day) -> Str {
  :tuesday   => "They give me the Sunday service on the coast line, which nobody has ever made add up."
  :wednesday => "I move a train by two minutes, on paper, and three connections fall into place."
  :thursday  => "I check the summer timetable, and find a train that arrives before it leaves. Tomorrow they decide."
  _          => "I finish the coast line, and it adds up."
}

fn colleague(scenes: [Clues]) -> Text {
  if last_warning(scenes) is some((place, thing)) {
    return "Asleep on my foot is the one who knew about {her_lines.name(thing)} {her_lines.whereabouts(place)}."
  }

  if scenes.any(clues => mind.verdict(clues) == :false_alarm) {
    "Asleep on my foot is the one who cried wolf this morning. His conscience seems to be clear."
  } else if scenes.any(clues => clues.was_disobeyed()) {
    "I took his word this morning, and I'll never know what it saved me from."
  } else {
    "He didn't say no once this morning, and I keep listening for it."
  }
}

// The latest time that she knows him to have been right.
fn last_warning(scenes: [Clues]) -> (Place, Thing)? {
  clues = try scenes.last_where(it => mind.verdict(it) == :justified)
  (clues.place, clues.met() else panic("he's justified only by a thing that she has met"))
}

fn example(scenes: [Clues]) -> Text {
  (place, thing) = last_warning(scenes) else return ""
  "This morning, at {place.title.lower_ascii()}. I had a plan, and he knew about {her_lines.name(thing)}. "
}

table moral(bond: Bond) -> Str {
  :fluent        => "I used to think that a good partner does as you say. Now I think it's one whose no is worth stopping for."
  :learning      => "We haven't many words yet. But I've learned to ask what he means, before I tell him that he's wrong."
  :haggling      => "He isn't always right, and he has interests of his own. I've learned to weigh a no, and not just to count it."
  :on_faith      => "This morning. I never did find out what about. I followed him anyway, and here I am."
  :doubted       => "He disagrees with me a good deal, and too often it's over nothing. The hard part is to go on listening."
  :too_few_noes  => "He does disagree with me, but not enough. I needed his no much more often than I got it, and I found that out the hard way."
  :never_said_no => "I wish that he would. He did everything I asked this morning, and I have never felt so much on my own."
}
