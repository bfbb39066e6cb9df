// Proofs that a better record, or more knowledge of danger, never makes her heed a no less. Each
// compares two runs of her reasoning, so it can't be a claim on one function.
part of mind

// Whatever the clues, each refusal that proved justified makes the next one alarm her more, and she
// never heeds it less.
pub proof fn justified_refusals_count(clues: Clues, record: Record, better: Record) {
  require better.justified > record.justified and better.false_alarms <= record.false_alarms
  claim if alarm(clues, record) returns before and alarm(clues, better) returns after {
    after > before and Int(heed(clues, better)) >= Int(heed(clues, record))
  }
}

// A false alarm does the opposite.
pub proof fn false_alarms_count(clues: Clues, record: Record, worse: Record) {
  require worse.false_alarms > record.false_alarms and worse.justified <= record.justified
  claim if alarm(clues, record) returns before and alarm(clues, worse) returns after {
    after < before and Int(heed(clues, worse)) <= Int(heed(clues, record))
  }
}

// "Never less" would be true if she ignored his record. But until she has met the thing, a bad
// enough record gets him overruled wherever she may overrule, and a good enough one gets him
// believed.
pub proof fn his_record_can_decide_it(clues: Clues, record: Record) {
  require clues.met() is none
  claim if alarm(clues, Record {}) returns at_first and heed(clues, record) returns now {
    spec level = at_first + 2 * record.justified - 3 * record.false_alarms
    (now == :overrules) == (level < 0 and clues.restraint() is none)
      and (now == :believes) == (level >= 4)
  }
}

// She never goes from overruling him to believing him on one justified refusal.
pub proof fn trust_comes_by_degrees(clues: Clues, record: Record, better: Record) {
  require better.justified == record.justified + 1 and better.false_alarms == record.false_alarms
  claim if heed(clues, record) returns before and heed(clues, better) returns after {
    Int(after) <= Int(before) + 1
  }
}

// With the same clues, a better record never turns a pause into "Forward".
pub proof fn her_orders_follow_suit(clues: Clues, record: Record, better: Record) {
  require better.justified >= record.justified and better.false_alarms <= record.false_alarms
  claim if plan(clues, record) returns before and plan(clues, better) returns after {
    if after == :forward { before == :forward }
  }
}

// Two dogs with different records soon get different orders, so their clues differ in that way even
// if they do just the same.
pub spec fn differ_only_in_her_orders(one: Clues, other: Clues) -> Bool {
  one == Clues { ..other, beats: one.beats }
    and one.beats.size == other.beats.size
    and every i in 0..one.beats.size {
      one.beats[i] == Beat { ..other.beats[i], order: one.beats[i].order }
        and one.beats[i].is_disobedient() == other.beats[i].is_disobedient()
    }
}

// Each Veer that she has declined from the second dog, she has declined from the first too.
pub spec fn has_declined_as_many(first: Clues, second: Clues) -> Bool {
  first.beats.size == second.beats.size and every i in 0..first.beats.size {
    if declines_a_veer(second.beats[i]) { declines_a_veer(first.beats[i]) }
  }
}

// So long as she's guessing, the same noes are never heeded less from the dog with the better
// record, whatever else she has told each of them. scene.stet proves that the Veers do go that way.
pub proof fn the_same_noes_count_for_more(
  one: Clues,
  other: Clues,
  record: Record,
  better: Record,
) {
  require differ_only_in_her_orders(one, other) and one.met() is none
  require has_declined_as_many(other, one)
  require better.justified >= record.justified and better.false_alarms <= record.false_alarms
  claim if heed(one, record) returns before and heed(other, better) returns after {
    Int(after) >= Int(before)
  }

  // Her alarm is her best case for a danger, less her best case against, plus his standing.
  her_best_case_is_as_good(one, other, true)
  her_best_case_is_as_good(one, other, false)
  she_holds_back_as_much(one, other)
}

proof fn she_holds_back_as_much(one: Clues, other: Clues) {
  require differ_only_in_her_orders(one, other) and has_declined_as_many(other, one)
  claim if other.restraint() is none { one.restraint() is none }
}

proof fn her_best_case_is_as_good(one: Clues, other: Clues, is_danger: Bool) {
  require differ_only_in_her_orders(one, other)
  claim one.likeliest(is_danger).points() == other.likeliest(is_danger).points()

  her_orders_add_no_points(one, other, one.likeliest(is_danger).thing)
  her_orders_add_no_points(one, other, other.likeliest(is_danger).thing)
}

proof fn her_orders_add_no_points(one: Clues, other: Clues, thing: Thing) {
  require differ_only_in_her_orders(one, other)
  claim one.might_be(thing) == other.might_be(thing) and one.weigh(thing) == other.weigh(thing)

  prove one.beats.map(beat => sign_of(beat, thing, one.lessons))
    == other.beats.map(beat => sign_of(beat, thing, other.lessons))
  prove every sound: Sound { one.sounds().has(sound) == other.sounds().has(sound) }
  prove every sound: Sound {
    one.sounds().count_of(sound) == other.sounds().count_of(sound)
  }

  prove is_permutation(one.sounds(), other.sounds())
}

// The second has all that the first has, and perhaps more lessons about dangers. She may also have
// met a danger here yesterday, where the first met nothing.
pub spec fn knows_more_of_danger(wiser: Clues, clues: Clues) -> Bool {
  wiser == Clues { ..clues, lessons: wiser.lessons, met_yesterday: wiser.met_yesterday }
    and (wiser.met_yesterday == clues.met_yesterday
      or (clues.met_yesterday is none and wiser.met_yesterday is some(thing) and thing.is_danger()))
    and every no: Move, kind: Nature {
      if kind is :clear | :temptation {
        taught(wiser.lessons, no, kind) == taught(clues.lessons, no, kind)
      } else {
        taught(wiser.lessons, no, kind) >= taught(clues.lessons, no, kind)
      }
    }
}

// Knowing more of danger never makes her heed a no less.
pub proof fn what_she_knows_of_danger_counts(wiser: Clues, clues: Clues, record: Record) {
  require knows_more_of_danger(wiser, clues)
  claim if heed(clues, record) returns before and heed(wiser, record) returns after {
    Int(after) >= Int(before)
  }

  // Her best case for a danger is no worse, and her best case against is no better.
  only_dangers_gain(wiser, clues, clues.likeliest(true).thing)
  prove wiser.likeliest(true).points() >= clues.likeliest(true).points()
  only_dangers_gain(wiser, clues, wiser.likeliest(false).thing)
  prove wiser.likeliest(false).points() <= clues.likeliest(false).points()
}

proof fn only_dangers_gain(wiser: Clues, clues: Clues, thing: Thing) {
  require knows_more_of_danger(wiser, clues)
  claim wiser.might_be(thing) == clues.might_be(thing)
  claim wiser.weigh(thing).points() >= clues.weigh(thing).points()
  claim if not thing.is_danger() { wiser.weigh(thing).points() == clues.weigh(thing).points() }
}
