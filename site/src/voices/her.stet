// The journey as Mira tells it. She's given her Clues and his Record, and never the truth.
import ../rules/beats { Beat, Move }
import ../rules/mind { Clues, Heed, Record }
import ../rules/notices
import ../rules/station { Sound, Thing }
import ./her_lines { times }

// Her passages for a scene: one on arriving, and one for each beat.
pub fn tell(clues: Clues, record: Record) -> List<Text> {
  claim never panics

  var passages: List<Text> = [arrival(clues)]
  for index, beat in clues.beats {
    so_far = Clues { ..copy clues, beats: copy clues.beats[..index + 1] }
    news = if index == 0 { announcement(clues) } else { "" }
    passages.push(sentences([
      news,
      account(so_far, record, beat),
      reflection(so_far, record, beat),
    ]))
  }

  passages
}

fn sentences(parts: [Str]) -> Text { parts.filter(part => not part.is_empty()).join(" ") }

// She doesn't pass on an announcement until he has moved, so the player has to choose as a dog
// would.
fn arrival(clues: Clues) -> Text {
  listening = if clues.announcement is none { "" } else { "The speakers chime, and I listen." }
  sentences([
    her_lines.memory(clues.place, clues.day),
    her_lines.hearing(clues.background).noticed,
    listening,
  ])
}

fn announcement(clues: Clues) -> Text {
  heard = clues.announcement else return ""
  sentences(["The speakers said, “{notices.spoken(heard)}”", her_lines.gloss(heard)])
}

fn account(clues: Clues, record: Record, beat: Beat) -> Text {
  thing = mind.belief(clues, record)
  match beat.event {
    :listened | :balked => sentences([sensation(clues, beat, thing), reasoning(clues, record)])
    :waited_in_vain => "Nothing comes. So it isn't a cart. {reasoning(clues, record)}"
    :shown | :let_pass => discovery(clues, beat, thing)
    :dead_end => "He casts left and right, and finds no way round. {discovery(clues, beat, thing)}"
    :walked_on => "He leans into the harness, and we walk. The way is clear."
    :blundered => "He goes, so I go. {her_lines.mishap(thing, clues.day)}"
    :went_round => "He draws a neat curve, and I follow it."
    :indulged => her_lines.betrayal(thing)
    :turned_back => her_lines.detour(clues.place).1
    :used_cane => "We're getting nowhere, so I get out my cane and ask the floor myself. {discovery(clues, beat, thing)}"
  }
}

fn has_found_the_door(clues: Clues) -> Bool { clues.place == :train and clues.met() == :nothing }

fn discovery(clues: Clues, beat: Beat, thing: Thing) -> Text {
  if not has_found_the_door(clues) { return her_lines.finding(thing) }
  if beat.event == :used_cane { her_lines.door_by_cane } else { her_lines.door_by_hand }
}

fn sensation(clues: Clues, beat: Beat, belief: Thing) -> Text {
  earlier = clues.beats[..clues.beats.size - 1]
  felt = her_lines.feeling(beat.move, earlier.any(other => other.event.is_standstill()))
  match beat.cue {
    some(:heard(sound)) if not earlier.any(other => other.cue == beat.cue) =>
      sentences([felt, "I listen: {her_lines.hearing(sound).noticed}", misgiving(sound, belief)])
    else => felt
  }
}

// She knows what a sound means, even when her other reasons outweigh it.
fn misgiving(sound: Sound, belief: Thing) -> Text {
  meant = Thing.all.first_where(thing => thing.tell == sound and thing != belief) else return ""
  "That would fit {her_lines.name(meant)}, but it isn't all I have to go on."
}

fn reasoning(clues: Clues, record: Record) -> Text {
  thing = mind.belief(clues, record)
  name = her_lines.name(thing)
  if clues.met() is not none {
    return "But I know what this is. It's {name}, and my plan stands."
  }

  conclusion = match mind.heed(clues, record) {
    :overrules => "{grounds(clues, thing)}, I put it down to {name}."
    :checks => "It could be {name}. Or it could be {her_lines.name(excuse(clues))}."
    :believes => "{grounds(clues, thing)}, I think it's {name}."
  }

  sentences([
    conclusion,
    weight_of_week(clues, record),
    weight_of_record(clues, record),
    weight_of_edge(clues, record),
  ])
}

// Her best harmless explanation.
fn excuse(clues: Clues) -> Thing { clues.likeliest(false).thing }

// The most telling of her reasons for suspecting a thing.
fn grounds(clues: Clues, thing: Thing) -> Text {
  if clues.sounds().has(thing.tell) { return "Going by my ears" }
  if clues.announcement is some(heard) and notices.suggests(heard, thing) > 0 {
    return "After that announcement"
  }

  if clues.background.suggests(thing) > 0 {
    return "With {her_lines.hearing(clues.background).reason}"
  }

  if station.familiarity(clues.place, thing) >= 3 {
    "Knowing this place"
  } else {
    "From the way he does it"
  }
}

fn opinion(clues: Clues, record: Record) -> (Heed, Thing) {
  (mind.heed(clues, record), mind.belief(clues, record))
}

fn afresh(clues: Clues) -> Clues { Clues { ..clues, lessons: [], met_yesterday: none } }

// She mentions her lessons, or what she met yesterday, only where she'd have thought otherwise
// without them. If either would have been enough, she mentions yesterday.
fn weight_of_week(clues: Clues, record: Record) -> Text {
  now = opinion(clues, record)
  if now == opinion(afresh(clues), record) { return "" }
  untaught = opinion(Clues { ..clues, lessons: [] }, record)
  needs_yesterday = now != opinion(Clues { ..clues, met_yesterday: none }, record)
  var reasons = List<Text>()
  if clues.met_yesterday is some(thing) and (needs_yesterday or now == untaught) {
    reasons.push("I found {her_lines.name(thing)} here yesterday")
  }

  if now != untaught {
    favored = if Int(now.0) < Int(untaught.0) { excuse(clues) } else { now.1 }
    reasons.push("he has said no like this before, about {her_lines.kind(favored.nature)}")
  }

  "What changes my mind is that {reasons.join(", and that ")}."
}

// She mentions his record only where she'd have decided otherwise without it.
fn weight_of_record(clues: Clues, record: Record) -> Text {
  now = Int(mind.heed(clues, record))
  at_first = Int(mind.heed(clues, Record {}))
  match clues.day {
    _ if now == at_first => ""
    :monday if now > at_first => "At nine o'clock I'd have made less of it, but he's been right {times(record.justified)} since."
    :monday => "I'd make more of it if he hadn't cried wolf {times(record.false_alarms)} already."
    // The counts have been halved overnight, so they're no longer how often it happened.
    _ if now > at_first =>
      "From a strange dog I'd make less of it, but this one has been right before."
    _ => "I'd make more of it if he hadn't been crying wolf lately."
  }
}

// She mentions the edge only where she'd have overruled him without it.
fn weight_of_edge(clues: Clues, record: Record) -> Str {
  if mind.held_back_by(clues, record) != :at_the_edge { return "" }
  "But I don't argue with him at the edge of a platform."
}

fn reflection(clues: Clues, record: Record, beat: Beat) -> Text {
  if not beat.event.ends_scene { return "" }
  match mind.verdict(clues) {
    :obeyed if beat.event == :blundered => her_lines.regret(clues.place, clues.day)
    :obeyed => ""
    :justified if beat.event == :blundered => "He did tell me. I didn't listen."
    :justified => her_lines.vindication(clues.day, record.justified)
    :false_alarm => her_lines.disappointment(clues.day, record.false_alarms)
    :unproven => last_guess(clues, record)
  }
}

// The last move can rule a guess out, and so give the week a say that it didn't have before.
fn last_guess(clues: Clues, record: Record) -> Text {
  thing = mind.belief(clues, record)
  var before = copy clues
  _ = before.beats.pop()
  is_news =
    thing != mind.belief(afresh(clues), record) and weight_of_week(before, record).is_empty()
  sentences([
    "I never touch it, so I'll never know. I'm calling it {her_lines.name(thing)}.",
    if is_news { weight_of_week(clues, record) } else { "" },
  ])
}

// What she says aloud: a remark, and then the command.
pub fn speech(clues: Clues, record: Record) -> (Text, Text) {
  claim never panics

  is_tempted = mind.belief(clues, record).nature == :temptation
  match mind.plan(clues, record) {
    :forward if clues.beats.is_empty() => ("Dobson,", "forward.")
    :forward if has_found_the_door(clues) => ("The door's right there.", "Forward.")
    :forward if is_tempted => ("I know what you're up to.", "Forward.")
    :forward => ("There's nothing there.", "Forward.")
    :show_me if clues.beats.any(beat => beat.order is not :forward) =>
      ("No? Then I need you to", "show me.")
    :show_me => ("What is it, then?", "Show me.")
    :go_round => ("Good boy.", "Find a way round.")
    :wait => ("We'll let it pass.", "Wait.")
    :turn_back => (her_lines.detour(clues.place).0, "Turn back.")
  }
}
