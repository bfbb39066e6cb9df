import ./beats { Move }
import ./scene { Scene, Setup }

fn her_side(place: Place, truth: Thing, justified: Size, moves: [Move]) -> Clues {
  var scene =
    Scene(Setup { place, truth, background: :engine, sign: :welcome }, Record { justified })
  for move in moves { scene.play(move) }
  expect scene.is_over()
  scene.clues()
}

fn after(dawn: Dawn, scenes: [Clues]) -> Dawn {
  dawn.next(scenes, Record {}) else panic("it's Friday")
}

test "each count of his record is halved, and rounded down" {
  expect Dawn {}.next([], Record { justified: 5, false_alarms: 1 })
    == Dawn { day: :tuesday, record: Record { justified: 2, false_alarms: 0 } }
  expect Dawn { day: :friday }.next([], Record {}) is none
}

test "a lesson pairs his first no with the kind of thing that she met" {
  expect lesson_in(her_side(:forecourt, :luggage, 0, [:stop, :refuse, :refuse, :refuse]))
    == Lesson { no: :stop, kind: :obstacle }
  expect lesson_in(her_side(:train, :nothing, 1, [:refuse, :go, :go]))
    == Lesson { no: :refuse, kind: :clear }
}

test "a warning that she overruled is a lesson, once she has walked into the thing" {
  expect lesson_in(her_side(:forecourt, :barrier, 0, [:refuse, :go]))
    == Lesson { no: :refuse, kind: :blockage }
}

test "walking into a thing unwarned is meeting it, but is no lesson" {
  expect after(Dawn {}, [her_side(:stairs, :barrier, 0, [:go])])
    == Dawn { day: :tuesday, meetings: [Meeting { place: :stairs, thing: :barrier }] }
}

test "she keeps nothing of what she only heard, guessed or walked past" {
  heard = her_side(:forecourt, :luggage, 4, [:stop, :go])
  guessed = her_side(:stairs, :barrier, 4, [:refuse, :go])
  passed = her_side(:concourse, :sausage, 0, [:refuse, :go])
  expect heard.sounds().has(:tutting)
  expect after(Dawn {}, [heard, guessed, passed]) == Dawn { day: :tuesday }
}

test "a lesson lasts all week, and a meeting for one day" {
  tuesday = after(Dawn {}, [her_side(:forecourt, :luggage, 0, [:veer, :go, :go])])
  expect tuesday.met_at(:forecourt) == :luggage and tuesday.met_at(:platform) is none
  expect after(tuesday, [])
    == Dawn { day: :wednesday, lessons: [Lesson { no: :veer, kind: :obstacle }] }
}
