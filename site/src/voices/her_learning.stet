// What Mira has brought to today, in her own words.
import ../rules/beats { Move }
import ../rules/dawn { Dawn, Meeting }
import ../rules/mind { Lesson }
import ../rules/station { Nature }
import ./her_lines

pub const noes: List<Move> = [:stop, :veer, :refuse]

// The counts are of all her lessons, even those past the three that she gives points for.
pub fn meanings(dawn: Dawn, no: Move) -> Text {
  var parts = List<Text>()
  for kind in Nature.all.sorted_by(kind => -count(dawn, no, kind)) {
    times = count(dawn, no, kind)
    if times > 0 {
      parts.push("{her_lines.kind(kind)} ({her_lines.times(times)})")
    }
  }

  last =
    parts.pop() else return "I've learned nothing yet of what it means when {her_lines.manner(no)}."
  others = if parts.is_empty() { "" } else { "{parts.join(", ")} and " }
  "When {her_lines.manner(no)}, it has meant {others}{last}."
}

fn count(dawn: Dawn, no: Move, kind: Nature) -> Int {
  dawn.lessons.count(lesson => lesson == Lesson { no, kind })
}

pub fn yesterday(dawn: Dawn) -> List<Text> {
  if dawn.day == :monday { return ["The week has only just begun. Ask me tomorrow."] }
  if dawn.meetings.is_empty() {
    return ["I met nothing yesterday. Hearing or guessing isn't meeting."]
  }

  dawn.meetings.map(recollection)
}

fn recollection(meeting: Meeting) -> Text {
  where_it_was = her_lines.whereabouts(meeting.place)
  if meeting.thing == :nothing { return "I checked {where_it_was}, and found nothing at all." }
  "I met {her_lines.name(meeting.thing)} {where_it_was}."
}
