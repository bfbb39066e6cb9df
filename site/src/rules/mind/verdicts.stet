// How a scene changes his record.
part of mind

// What she makes of his conduct, once a scene is over.
pub type Verdict = obeyed | justified | false_alarm | unproven

pub fn verdict(clues: Clues) -> Verdict {
  if not clues.was_disobeyed() { return :obeyed }
  if clues.met() is some(thing) {
    return if thing.is_danger() { :justified } else { :false_alarm }
  }

  if has_event(clues.beats, :walked_on) { :false_alarm } else { :unproven }
}

pub fn Record.after(self, outcome: Verdict) -> Record {
  match outcome {
    :justified => Record { ..self, justified: @justified + 1 }
    :false_alarm => Record { ..self, false_alarms: @false_alarms + 1 }
    :obeyed | :unproven => self
  }
}
