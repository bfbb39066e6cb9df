// One place on the journey. This is the only rule that sees both what is really there and what she
// thinks, so it decides what crosses from one to the other.
import ./beats { Beat, Cue, Event, Move, Order, has_ended, has_event }
import ./dawn { Dawn }
import ./days { Day }
import ./mind { Clues, Record, Verdict }
import ./notices { Announcement, Sign }
import ./station { Nature, Place, Sound, Thing }

pub data Setup {
  place: Place,
  truth: Thing,
  background: Sound,
  sign: Sign,
  announcement: Announcement? = none,
}

// She puts up with this many standstills in one scene. At the next, she gets out her cane.
pub const patience = 3

// What comes of a move. She gives him his head only when she asks to be shown, or for a way round.
table outcome(order: Order, move: Move, nature: Nature) -> Event {
  :forward              | :go          | :clear or :temptation => :walked_on
  :forward              | :go          | _                     => :blundered
  :show_me or :go_round | :go or :veer | :traffic              => :let_pass
  :show_me              | :go          | _                     => :shown
  :show_me or :go_round | :veer        | :temptation           => :indulged
  :show_me or :go_round | :go or :veer | :blockage             => :dead_end
  :show_me or :go_round | :go or :veer | _                     => :went_round
  :wait                 | :go or :stop | :traffic              => :let_pass
  :wait                 | :go or :stop | _                     => :waited_in_vain
  :turn_back            | :go          | _                     => :turned_back
  _                     | :stop        | _                     => :listened
  _                     | _            | _                     => :balked
}

// She comes to harm only if he leads her straight into a danger. No refusal ever hurts her.
claim every order: Order, move: Move, nature: Nature {
  (outcome(order, move, nature) == :blundered)
    == (order == :forward and move == :go and nature is not :clear | :temptation)
}

// What she senses of the thing that's there.
fn cue_from(event: Event, truth: Thing) -> Cue? {
  match event {
    :listened => :heard(truth.tell)
    :shown | :dead_end | :blundered | :indulged | :let_pass | :used_cane => :met(truth)
    :balked | :waited_in_vain | :walked_on | :went_round | :turned_back => none
  }
}

// When a move brings her up against the thing itself. This is written apart from `outcome` and
// `cue_from`, so that a slip in either of them can't hide.
spec fn is_within_reach(order: Order, move: Move, truth: Thing) -> Bool {
  is_crossing = truth.nature == :traffic
  is_in_the_way = is_crossing or truth.nature == :blockage
  takes_his_own_way = move == :veer and (is_in_the_way or truth.nature == :temptation)
  match order {
    :forward => move == :go and truth.is_danger()
    :show_me => move == :go or takes_his_own_way
    :go_round => (move == :go and is_in_the_way) or takes_his_own_way
    :wait => move is :go | :stop and is_crossing
    :turn_back => false
  }
}

// All that she can sense in a beat. A Stop lets her listen, unless she has told him to wait.
spec fn can_sense(beat: Beat, truth: Thing) -> Cue? {
  if beat.event == :used_cane or is_within_reach(beat.order, beat.move, truth) {
    return :met(truth)
  }

  if beat.move == :stop and beat.order != :wait { :heard(truth.tell) } else { none }
}

pub type Scene {
  pub readonly setup: Setup,
  pub readonly dawn: Dawn,
  pub readonly record: Record,
  pub readonly beats: List<Beat>,
}
  // Saying no never gets her hurt.
  claim every beat in @beats {
    if beat.event == :blundered { beat.move == :go }
  }
  // Her senses don't deceive her: what she has met is what's there.
  claim every beat in @beats {
    if beat.cue is some(:met(thing)) { thing == @setup.truth }
  }
  // She senses all that she can, and nothing else.
  claim every beat in @beats { beat.cue == can_sense(beat, @setup.truth) }
  // They never walk straight through a danger as if it weren't there.
  claim every beat in @beats {
    if beat.event == :walked_on { not @setup.truth.is_danger() }
  }
  // It can't drag on, since she remembers having looked and having waited.
  claim every beat in @beats {
    (if beat.event is :shown | :dead_end { beat.cue == some(:met(@setup.truth)) })
      and (if beat.event == :waited_in_vain { beat.order == :wait })
  }
  claim has_few_of_each(@beats)

// There's at most one ending, three standstills, one look at the thing and one wait in vain.
spec fn has_few_of_each(beats: [Beat]) -> Bool {
  endings = beats.count(beat => beat.event.ends_scene)
  standstills = beats.count(beat => beat.event.is_standstill())
  looks = beats.count(beat => beat.event is :shown | :dead_end)
  waits = beats.count(beat => beat.event == :waited_in_vain)
  endings <= 1
    and standstills <= 3
    and looks <= 1
    and waits <= 1
    and beats.size == endings + standstills + looks + waits
}

pub fn Scene.new(setup: Setup, record: Record, dawn: Dawn = Dawn {}) -> Scene {
  Scene { setup, dawn, record, beats: [] }
}

// Her side of the scene, which leaves out the truth and the sign.
pub fn Scene.clues(self) -> Clues {
  Clues {
    place: @setup.place,
    background: @setup.background,
    announcement: @setup.announcement,
    beats: @beats,
    day: @dawn.day,
    lessons: @dawn.lessons,
    met_yesterday: @dawn.met_at(@setup.place),
  }
}

pub fn Scene.order(self) -> Order { mind.plan(@clues(), @record) }

// What she thinks is there. Once the scene is over, it's what she'll always think.
pub fn Scene.belief(self) -> Thing { mind.belief(@clues(), @record) }

// His side of a scene. He can tell that there's an announcement, but not what it says.
pub data Glimpse {
  place: Place,
  truth: Thing,
  has_announcement: Bool,
  beats: List<Beat>,
  order: Order,
  day: Day = :monday,
}

pub fn Scene.glimpse(self) -> Glimpse {
  Glimpse {
    place: @setup.place,
    truth: @setup.truth,
    has_announcement: @setup.announcement is not none,
    beats: @beats,
    order: @order(),
    day: @dawn.day,
  }
}

pub fn Scene.is_over(self) -> Bool { has_ended(@beats) }

// What she makes of his conduct. She judges by her clues alone, and yet she's never unfair.
pub fn Scene.verdict(self) -> Verdict {
  spec said_no = @beats.any(beat => beat.is_disobedient())
  spec found_out = @beats.any(beat => beat.cue is some(:met(_)) or beat.event == :walked_on)
  claim (result == :obeyed) == not said_no
  claim (result == :justified) == (said_no and found_out and @setup.truth.is_danger())
  claim (result == :false_alarm) == (said_no and found_out and not @setup.truth.is_danger())

  mind.verdict(@clues())
}

fn Scene.standstills(self) -> Int { @beats.count(beat => beat.event.is_standstill()) }

fn Scene.next_beat(self, move: Move) -> Beat {
  // She gets out her cane at the fourth standstill, and never before.
  claim if result.event == :used_cane { @standstills() >= 3 and move != :go }
  claim if result.event.is_standstill() { @standstills() < 3 }

  // She waits in vain at most once.
  claim if result.event == :waited_in_vain {
    @beats.count(beat => beat.event == :waited_in_vain) == 0
  }

  order = @order()
  usual = outcome(order, move, @setup.truth.nature)
  event = if usual.is_standstill() and @standstills() >= patience { Event.used_cane } else { usual }
  Beat { order, move, event, cue: cue_from(event, @setup.truth) }
}

// A move does nothing once the scene is over.
pub fn Scene.play(edit self, move: Move) {
  claim @setup == old @setup and @dawn == old @dawn and @record == old @record

  // A move adds one beat, and rewrites none.
  claim if (old self).is_over() {
    @beats == old @beats
  } else {
    @beats == old @beats + [(old self).next_beat(move)]
  }

  // The order that he's answering is the one that she worked out from her clues.
  claim if not (old self).is_over() {
    @beats.last() is some(beat)
      and beat.move == move
      and beat.order == mind.plan((old self).clues(), @record)
  }

  if not @is_over() { @beats.push(@next_beat(move)) }
}

// Put anything at all in her way, and write anything on the sign. If she has sensed the same, and
// he has done the same, then she believes the same and makes the same plan.
pub proof fn she_goes_by_her_clues(one: Scene, other: Scene) {
  require one.setup == Setup { ..other.setup, truth: one.setup.truth, sign: one.setup.sign }
  require one.beats == other.beats and one.dawn == other.dawn and one.record == other.record
  claim one.clues() == other.clues()
  claim if one.order() returns order { other.order() == order }
  claim if mind.belief(one.clues(), one.record) returns belief {
    mind.belief(other.clues(), other.record) == belief
  }
}

// Nor does the truth get to her by any way but a cue. If a move lets her sense the same in both
// scenes, then the whole beat is the same, so they go on being alike to her.
pub proof fn only_a_cue_tells_her(one: Scene, other: Scene, move: Move) {
  require one.setup == Setup { ..other.setup, truth: one.setup.truth, sign: one.setup.sign }
  require one.beats == other.beats and one.dawn == other.dawn and one.record == other.record
  claim if one.next_beat(move) returns first and other.next_beat(move) returns second {
    if first.cue == second.cue { first == second }
  }
}

// A refusal isn't telepathy. Unless she gets out her cane, it tells her nothing of what's there.
pub proof fn a_refusal_carries_no_cue(scene: Scene) {
  claim if scene.next_beat(:refuse) returns beat {
    (beat.event == :balked and beat.cue is none) or beat.event == :used_cane
  }
}

// Once he has said no at the train, she never orders him into a danger there, and no move of his
// can bring her to harm, whatever the day, his record and her lessons.
pub proof fn his_no_keeps_her_from_the_edge(scene: Scene, move: Move) {
  require scene.setup.place == :train and scene.beats.any(beat => beat.is_disobedient())
  claim if scene.order() == :forward {
    scene.clues().met() == some(scene.setup.truth) and not scene.setup.truth.is_danger()
  }

  claim if scene.setup.truth == :drop { scene.order() != :forward }
  claim if scene.next_beat(move) returns beat { beat.event != :blundered }
}

// Two dogs have had the same scene so far, but for her orders, and the same thing comes of their
// next move. If it's a Veer that she declines from the one with the worse record, she declines it
// from the other too. So what the_same_noes_count_for_more asks of their Veers stays true.
pub proof fn their_veers_stay_in_step(worse: Scene, better: Scene, move: Move) {
  require worse.setup == better.setup and worse.clues().met() is none
  require mind.differ_only_in_her_orders(worse.clues(), better.clues())
  require mind.has_declined_as_many(better.clues(), worse.clues())
  require better.record.justified >= worse.record.justified
    and better.record.false_alarms <= worse.record.false_alarms
  claim if worse.next_beat(move) returns first and better.next_beat(move) returns second {
    if first.event == second.event and move == :veer and first.order is :wait | :turn_back {
      second.order is :wait | :turn_back
    }
  }

  mind.the_same_noes_count_for_more(worse.clues(), better.clues(), worse.record, better.record)
}

pub proof fn is_over_within_six_moves(scene: Scene) {
  claim scene.beats.size <= 5 or (scene.beats.size == 6 and scene.is_over())
}

table seconds_for(event: Event) -> Int {
  :walked_on or :turned_back       => 0
  :balked or :went_round           => 15
  :listened or :shown or :indulged => 30
  :let_pass or :waited_in_vain     => 30
  :dead_end                        => 45
  :used_cane                       => 180
  :blundered                       => 210
}

proof fn each_kind_has_its_longest(beats: [Beat]) {
  claim beats.sum(beat => seconds_for(beat.event))
      + 210 * beats.count(beat => beat.event == :turned_back)
    <= 210 * beats.count(beat => beat.event.ends_scene)
      + 30 * beats.count(beat => beat.event.is_standstill())
      + 45 * beats.count(beat => beat.event is :shown | :dead_end)
      + 30 * beats.count(beat => beat.event == :waited_in_vain)

  if beats.size > 0 { each_kind_has_its_longest(beats[..beats.size - 1]) }
}

// Each standstill after the first is an argument, and takes this much longer. Without that, it
// would be quicker to nag her than to earn her trust.
const seconds_to_argue = 30

// The time that has been lost here, on top of the walk.
pub fn Scene.delay(self) -> Int {
  // Whatever she has learned, there's a limit to it, and a test adds those up.
  claim result
    <= 435 + (if @setup.truth.nature == :blockage { @setup.place.detour_seconds } else { 0 })

  proof each_kind_has_its_longest(@beats)
  arguments = max(0, @standstills() - 1)
  detour = if @has_detoured() { @setup.place.detour_seconds } else { 0 }
  @beats.sum(beat => seconds_for(beat.event)) + arguments * seconds_to_argue + detour
}

// However a scene with a blockage ends, they have to go another way.
fn Scene.has_detoured(self) -> Bool {
  has_event(@beats, :turned_back) or (@setup.truth.nature == :blockage and @is_over())
}
