// When she won't overrule him on a guess, whatever her points say.
part of mind

// She can't know whether the drop is there today, so she goes by where it might be.
pub fn Clues.is_at_the_edge(self) -> Bool { @place.may_hold(:drop) }

fn Clues.has_gone_along(self) -> Bool {
  @beats.any(beat => beat.event is :waited_in_vain | :went_round)
}

// He has veered when she said to wait or turn back, and she has heard nothing new since. She'd have
// followed that Veer from a dog that she trusted less, and so had only asked to show her.
fn Clues.has_turned_down_a_veer(self) -> Bool {
  // Only the first time that she listens can tell her anything new.
  claim result == any at in 0..@beats.size {
    turns_down_a_veer(@beats[at]) and every later in at..@beats.size {
      if @beats[later].event == :listened {
        any earlier in 0..at { @beats[earlier].event == :listened }
      }
    }
  }

  veered_at = @beats.find_last_where(turns_down_a_veer) else return false
  heard_at = @beats.find_where(beat => beat.event == :listened) else return true
  heard_at < veered_at
}

fn turns_down_a_veer(beat: Beat) -> Bool { beat.move == :veer and beat.order is :wait | :turn_back }

// Where she may not, she asks to be shown instead.
fn Clues.may_overrule(self) -> Bool {
  spec has_gone_along = any beat in @beats { beat.event is :waited_in_vain | :went_round }
  claim result == (@place != :train and not has_gone_along and not @has_turned_down_a_veer())

  not (@is_at_the_edge() or @has_gone_along() or @has_turned_down_a_veer())
}

// Whether her points would have her overrule his no, and yet she doesn't.
pub fn holds_back(clues: Clues, record: Record) -> Bool {
  not clues.may_overrule()
    and clues.was_disobeyed()
    and clues.met() is none
    and alarm(clues, record) < 0
}

// If she may not overrule him, then just where her points would have had her do so, she asks to be
// shown instead, with her best guess at a danger in mind.
pub proof fn she_asks_instead(clues: Clues, record: Record) {
  require clues.was_disobeyed() and clues.met() is none
  claim if alarm(clues, record) returns level {
    holds_back(clues, record) == (level < 0 and not clues.may_overrule())
  }

  claim if holds_back(clues, record) returns true {
    heed(clues, record) == :checks
      and plan(clues, record) == :show_me
      and belief(clues, record) == clues.likeliest(true).thing
  }
}

// Once she has waited in vain, or followed him round, she never overrules him on a guess, whatever
// else he does and whatever his record.
pub proof fn she_stands_by_going_along(clues: Clues, record: Record) {
  require clues.was_disobeyed() and clues.met() is none
  require any beat in clues.beats { beat.event is :waited_in_vain | :went_round }
  claim if heed(clues, record) returns now { now != :overrules }
  claim if plan(clues, record) returns order { order != :forward }
  claim if belief(clues, record) returns thing { thing.is_danger() }
}
