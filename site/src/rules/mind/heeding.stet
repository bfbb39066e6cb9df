// How seriously she takes a no, and so what she believes and what she tells him to do.
part of mind

// How far her best case for a danger is ahead of her best case against one.
pub fn alarm(clues: Clues, record: Record) -> Int {
  clues.likeliest(true).points() - clues.likeliest(false).points() + record.standing()
}

// How seriously she takes him, from least to most.
pub type Heed = overrules | checks | believes

pub const alarm_to_believe = 4

pub fn heed(clues: Clues, record: Record) -> Heed {
  if clues.met() is some(thing) {
    return if thing.is_danger() { :believes } else { :overrules }
  }

  level = alarm(clues, record)
  if level < 0 and clues.restraint() is none { return :overrules }
  if level < alarm_to_believe { :checks } else { :believes }
}

// What she thinks is there.
pub fn belief(clues: Clues, record: Record) -> Thing {
  if clues.met() is some(thing) { return thing }
  if not clues.was_disobeyed() { return :nothing }
  clues.likeliest(heed(clues, record) != :overrules).thing
}

pub table remedy(nature: Nature) -> Order {
  :clear or :temptation => :forward
  :obstacle             => :go_round
  :traffic              => :wait
  :blockage             => :turn_back
}

pub fn plan(clues: Clues, record: Record) -> Order {
  claim never panics

  // She presses on against his advice only when she overrules him.
  claim if clues.was_disobeyed() { (result == :forward) == (heed(clues, record) == :overrules) }

  // If she isn't sure she asks to be shown, and she acts on a danger only if she believes him.
  claim if clues.was_disobeyed() and heed(clues, record) == :checks { result == :show_me }
  claim if result is :go_round | :wait | :turn_back {
    heed(clues, record) == :believes and result == remedy(belief(clues, record).nature)
  }

  // If she believes him, she acts on it, unless she has tried that already.
  claim if clues.was_disobeyed() and heed(clues, record) == :believes and result == :show_me {
    clues.met() is none
      and clues.beats.any(beat => beat.order == remedy(belief(clues, record).nature))
  }

  // She never tries the same guess twice.
  claim if clues.met() is none and result is :go_round | :wait | :turn_back {
    every beat in clues.beats { beat.order != result }
  }

  // She never sends him on into a danger that he has shown her.
  claim if clues.was_disobeyed() and clues.met() is some(thing) and thing.is_danger() {
    result != :forward
  }

  if not clues.was_disobeyed() { return :forward }
  order = remedy(belief(clues, record).nature)
  is_guessing = clues.met() is none
  match heed(clues, record) {
    :overrules => :forward
    :checks => :show_me
    // She doesn't try the same guess twice.
    :believes if is_guessing and clues.beats.any(beat => beat.order == order) => :show_me
    :believes => order
  }
}
