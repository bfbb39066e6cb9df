fn after(place: Place, background: Sound, move: Move) -> Clues {
  Clues { place, background, beats: [Beat { order: :forward, move, event: :balked }] }
}

test "until he disobeys, she expects a clear way" {
  clues = Clues { place: :stairs, background: :drill }
  expect belief(clues, Record { justified: 6 }) == :nothing
  expect plan(clues, Record { justified: 6 }) == :forward
}

test "the same refusal is overruled, checked or believed, by his record" {
  // The case for a pigeon is 3 + 3 + 2, and for a barrier it's 1 + 5.
  clues = after(:forecourt, :wings, :refuse)
  expect alarm(clues, Record {}) == -2
  expect plan(clues, Record {}) == :forward
  expect plan(clues, Record { justified: 1 }) == :show_me
  expect plan(clues, Record { justified: 2 }) == :show_me
  expect plan(clues, Record { justified: 3 }) == :turn_back
  expect plan(clues, Record { justified: 3, false_alarms: 1 }) == :show_me
}

test "at the train a refusal is never overruled, but takes as much to be believed" {
  // The case for a clear way is 5 + 3, and for a drop it's 1 + 5.
  clues = after(:train, :engine, :refuse)
  expect alarm(clues, Record {}) == -2
  expect plan(clues, Record { false_alarms: 13 }) == :show_me
  expect plan(clues, Record {}) == :show_me
  expect plan(clues, Record { justified: 1 }) == :show_me
  expect plan(clues, Record { justified: 2 }) == :show_me
  expect plan(clues, Record { justified: 3 }) == :turn_back
  expect plan(clues, Record { justified: 3, false_alarms: 1 }) == :show_me
}

test "the same veer means a sausage or a wet floor, by what she hears" {
  expect belief(after(:ticket_hall, :frying, :veer), Record {}) == :sausage
  expect belief(after(:ticket_hall, :bucket, :veer), Record {}) == :wet_floor
}

test "an announcement can make sense of a refusal" {
  clues = Clues { ..after(:train, :engine, :refuse), announcement: :short_train }
  expect belief(clues, Record {}) == :drop
}

test "each move suggests its own kind of trouble" {
  trusted = Record { justified: 4 }
  expect plan(after(:platform, :wheels, :stop), trusted) == :wait
  expect plan(after(:platform, :wheels, :veer), trusted) == :go_round
  expect plan(after(:stairs, :wings, :refuse), trusted) == :turn_back
}

test "a guess says where its points came from" {
  clues = Clues { ..after(:concourse, :bucket, :veer), announcement: :slippery }
  expect guesses(clues, Record { justified: 2, false_alarms: 1 })[..2] == [
    Guess { thing: :wet_floor, memory: 2, senses: 5, behavior: 4, record: 4 },
    Guess { thing: :sausage, memory: 4, senses: 0, behavior: 3, record: 3 },
  ]
}

test "when he says no to her plan, she asks to be shown" {
  var clues = after(:stairs, :drill, :refuse)
  clues.beats.push(Beat { order: :turn_back, move: :refuse, event: :balked })
  expect plan(clues, Record { justified: 4 }) == :show_me
}

test "doing as she says adds nothing to the case for any guess" {
  (order, move) =
    each((Order.wait, Move.stop), (Order.go_round, Move.veer), (Order.show_me, Move.go))
  before = after(:platform, :wheels, :refuse)
  var clues = copy before
  clues.beats.push(Beat { order, move, event: :balked })
  expect guesses(clues, Record {}) == guesses(before, Record {})
}

test "a Stop or a Veer adds to her guesses when she didn't ask for it" {
  move = each(Move.stop, :veer)
  before = after(:platform, :wheels, :refuse)
  var clues = copy before
  clues.beats.push(Beat { order: :show_me, move, event: :balked })
  expect guesses(clues, Record {})[0].behavior == 3 + 4
}

test "once they've walked round it, she knows that it wasn't a barrier" {
  var clues = after(:forecourt, :drill, :refuse)
  expect belief(clues, Record {}) == :barrier
  clues.beats.push(Beat { order: :show_me, move: :veer, event: :went_round })
  expect belief(clues, Record {}) == :ladder
}

test "what she has touched outweighs any record" (record: Record) {
  var clues = after(:ticket_hall, :frying, :veer)
  clues.beats.push(Beat { order: :show_me, move: :go, event: :shown, cue: :met(:wet_floor) })
  expect plan(clues, record) == :go_round
  expect verdict(clues) == :justified
}

test "a refusal that she takes on trust proves nothing" {
  var clues = after(:stairs, :drill, :refuse)
  clues.beats.push(Beat { order: :turn_back, move: :go, event: :turned_back })
  expect verdict(clues) == :unproven
  expect Record { justified: 1 }.after(:unproven) == Record { justified: 1 }
}

test "her shortlist shows both sides of the question" (clues: Clues, record: Record) {
  list = shortlist(clues, record)
  danger = list.first_where(guess => guess.thing.is_danger()) else panic("no danger is listed")
  excuse = list.first_where(guess => not guess.thing.is_danger()) else panic("no excuse is listed")
  expect list.size <= 3 and danger.points() - excuse.points() == alarm(clues, record)
}

test "she acts on her first guess, or on her first danger where she won't overrule him" (
  clues: Clues,
  record: Record,
) {
  if clues.was_disobeyed() and clues.met() is none {
    first =
      guesses(clues, record).first_where(it => clues.restraint() is none or it.thing.is_danger())
    expect first?.thing == belief(clues, record)
  }
}

// His record is so bad that her points are all against him.
const wolf_crier = Record { false_alarms: 13 }

fn clues_after(place: Place, beats: [(Order, Move, Event)]) -> Clues {
  var clues = Clues { place, background: :wings }
  for (order, move, event) in beats { clues.beats.push(Beat { order, move, event }) }
  clues
}

fn order_after(beats: [(Order, Move, Event)]) -> Order {
  plan(clues_after(:platform, beats), wolf_crier)
}

const refusal = (Order.forward, Move.refuse, Event.balked)

test order_after {
  [refusal]                                => :forward
  [refusal, (:wait, :go, :waited_in_vain)] => :show_me
  [refusal, (:wait, :go, :waited_in_vain), (:show_me, :stop, :listened)] => :show_me
  [refusal, (:wait, :refuse, :balked)]     => :forward
  [refusal, (:go_round, :stop, :listened)] => :forward
  [refusal, (:forward, :veer, :balked)]    => :forward
  [refusal, (:wait, :veer, :balked)]       => :show_me
  [refusal, (:turn_back, :veer, :balked), (:show_me, :refuse, :balked)] => :show_me
  [refusal, (:turn_back, :veer, :balked), (:show_me, :stop, :listened)] => :forward
  [(:forward, :stop, :listened), (:wait, :veer, :balked), (:show_me, :stop, :listened)] => :show_me
}

test "she holds back for the oldest reason that applies, and only from overruling a no" {
  wait = (Order.wait, Move.go, Event.waited_in_vain)
  veer = (Order.wait, Move.veer, Event.balked)
  expect held_back_by(clues_after(:train, [refusal, wait, veer]), wolf_crier) == :at_the_edge
  expect held_back_by(clues_after(:platform, [refusal, wait, veer]), wolf_crier) == :went_along
  expect held_back_by(clues_after(:platform, [refusal, veer]), wolf_crier) == :declined_a_veer
  expect held_back_by(clues_after(:platform, [refusal]), wolf_crier) is none
  expect held_back_by(clues_after(:train, []), wolf_crier) is none
  expect held_back_by(clues_after(:train, [refusal]), Record { justified: 9 }) is none
}

fn guess_at(clues: Clues, thing: Thing) -> Guess {
  guesses(clues, Record {}).first_where(guess => guess.thing == thing) else panic("no such guess")
}

test "what she met here yesterday has two more points of memory" {
  clues = Clues { ..after(:forecourt, :wings, :veer), met_yesterday: :luggage }
  expect guess_at(clues, :luggage).memory == 2 + 2 and guess_at(clues, :ladder).memory == 2
}

test "each lesson adds a point to every guess of its kind, up to three" {
  (count, points) = each((0, 0), (1, 1), (2, 2), (3, 3), (4, 3), (9, 3))
  lessons = List.filled(count, Lesson { no: :veer, kind: :obstacle })
  clues = Clues { ..after(:forecourt, :wings, :veer), lessons }
  expect guess_at(clues, :luggage).behavior == 4 + points
  expect guess_at(clues, :ladder).behavior == 4 + points
  expect guess_at(clues, :pigeon).behavior == 3
}

test "a lesson counts each time that he gives its no, and for no other move" {
  lessons = List.filled(4, Lesson { no: :veer, kind: :obstacle })
  var clues = Clues { ..after(:forecourt, :wings, :refuse), lessons }
  expect guess_at(clues, :luggage).behavior == 3
  clues.beats.push(Beat { order: :forward, move: :veer, event: :balked })
  clues.beats.push(Beat { order: :turn_back, move: :veer, event: :balked })
  expect guess_at(clues, :luggage).behavior == 3 + 2 * (4 + 3)

  // She asked for this one.
  clues.beats.push(Beat { order: :go_round, move: :veer, event: :went_round })
  expect guess_at(clues, :luggage).behavior == 3 + 2 * (4 + 3)
}

test "a lesson about a danger never makes her heed a no less" (
  clues: Clues,
  record: Record,
  lesson: Lesson,
) {
  if lesson.kind is :obstacle | :traffic | :blockage {
    wiser = Clues { ..clues, lessons: clues.lessons + [lesson] }
    expect Int(heed(wiser, record)) >= Int(heed(clues, record))
  }
}
