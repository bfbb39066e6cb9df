// When she won't overrule him on a guess, whatever her points say.
part of mind

// Her reasons for asking to be shown instead.
pub type Restraint =
  // She can't know whether the drop is there today, so she goes by where it might be.
  | at_the_edge
  // She has waited in vain, or followed him round.
  | went_along
  // He has veered when she said to wait or turn back, and she has heard nothing new since. She'd
  // have followed that Veer from a dog that she trusted less, and so had only asked to show her.
  | declined_a_veer

// If several reasons apply, this is the oldest of them. An old save is cut by the edition that
// added the reason (progress.stet), so a new one has to be tried last.
fn Clues.restraint(self) -> Restraint? {
  spec has_gone_along = any beat in @beats { beat.event is :waited_in_vain | :went_round }
  claim (result is none) == (@place != :train and not has_gone_along and not @has_declined_a_veer())
  claim (result == some(:at_the_edge)) == (@place == :train)
  claim (result == some(:went_along)) == (@place != :train and has_gone_along)

  if @place.may_hold(:drop) { return :at_the_edge }
  if has_event(@beats, :waited_in_vain) or has_event(@beats, :went_round) { return :went_along }
  if @has_declined_a_veer() { return :declined_a_veer }
  none
}

fn Clues.has_declined_a_veer(self) -> Bool {
  // Only the first time that she listens can tell her anything new.
  claim result == any at in 0..@beats.size {
    @beats[at].move == :veer
      and @beats[at].order is :wait | :turn_back
      and every later in at..@beats.size {
        if @beats[later].event == :listened {
          any earlier in 0..at { @beats[earlier].event == :listened }
        }
      }
  }

  veered_at = @beats.find_last_where(declines_a_veer) else return false
  heard_at = @beats.find_where(beat => beat.event == :listened) else return true
  heard_at < veered_at
}

fn declines_a_veer(beat: Beat) -> Bool { beat.move == :veer and beat.order is :wait | :turn_back }

// Why she doesn't overrule his no, if her points would have had her do so.
pub fn held_back_by(clues: Clues, record: Record) -> Restraint? {
  reason = try clues.restraint()
  would_overrule = clues.was_disobeyed() and clues.met() is none and alarm(clues, record) < 0
  if would_overrule { reason } else { none }
}

// If she has a reason to hold back, then just where her points would have had her overrule him, she
// asks to be shown instead, with her best guess at a danger in mind.
pub proof fn she_asks_instead(clues: Clues, record: Record) {
  require clues.was_disobeyed() and clues.met() is none
  claim if alarm(clues, record) returns level {
    held_back_by(clues, record) == if level < 0 { clues.restraint() } else { none }
  }

  claim if held_back_by(clues, record) returns some(_) {
    heed(clues, record) == :checks
      and plan(clues, record) == :show_me
      and belief(clues, record) == clues.likeliest(true).thing
  }
}

// Once she has waited in vain, or followed him round, she never overrules him on a guess, whatever
// else he does and whatever his record.
pub proof fn she_stands_by_going_along(clues: Clues, record: Record) {
  require clues.was_disobeyed() and clues.met() is none
  require any beat in clues.beats { beat.event is :waited_in_vain | :went_round }
  claim if heed(clues, record) returns now { now != :overrules }
  claim if plan(clues, record) returns order { order != :forward }
  claim if belief(clues, record) returns thing { thing.is_danger() }
}
