import ../rules/scene { Scene, Setup }

const mopped = Setup { place: :ticket_hall, truth: :wet_floor, background: :frying, sign: :welcome }
const edge = Setup { place: :train, truth: :drop, background: :engine, sign: :stand_back }

fn told(setup: Setup, record: Record, moves: [Move]) -> List<Text> {
  var scene = Scene(setup, record)
  for move in moves { scene.play(move) }
  tell(scene.clues(), record)
}

test "she gives her reason, even for a wrong conclusion" {
  expect told(mopped, Record {}, [:veer])[1]
    == "The handle swings off our line. With that frying, I put it down to dropped food."
}

test "she says so when his record changes her mind, and only then" {
  expect told(edge, Record { justified: 3 }, [:refuse])[1].ends_with("right 3 times since.")
  expect told(mopped, Record { false_alarms: 1 }, [:stop])[1].ends_with("cried wolf once already.")
  expect told(mopped, Record { false_alarms: 1 }, [:veer])[1].ends_with("dropped food.")
}

test "she owns up to a sound that she isn't going by" {
  overhead = Setup { ..mopped, place: :platform, truth: :ladder, background: :wheels }
  expect told(overhead, Record {}, [:stop])[1].contains("That would fit something overhead, but")
  expect not told(mopped, Record {}, [:stop])[1].contains("would fit")
}

test "an announcement is passed on once, after his first move" {
  passages = told(Setup { ..edge, announcement: :short_train }, Record {}, [:refuse, :go])
  expect passages.map(passage => passage.contains("four coaches")) == [false, true, false]
}

test "she can go round a danger and name the wrong one" {
  passages = told(Setup { ..mopped, background: :wheels }, Record { justified: 3 }, [:veer, :go])
  expect passages[2].ends_with("I'm calling it luggage.")
}

test "her story gives away nothing that she hasn't sensed" (setup: Setup, other: Thing, trust: u8) {
  record = Record { justified: trust % 7 }
  for move in [Move.veer, :refuse] {
    expect told(setup, record, [move]) == told(Setup { ..setup, truth: other }, record, [move])
  }
}

test "a later move never rewrites an earlier passage" (
  setup: Setup,
  moves: List<Move>,
  last: Move,
) {
  before = told(setup, Record {}, moves)
  expect told(setup, Record {}, moves + [last])[..before.size] == before
}
