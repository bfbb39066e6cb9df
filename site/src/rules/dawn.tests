import ./plays { played, setup_at }
import ./scene { Scene }

// Only a scene that's over is carried into the night.
fn final_clues(scene: Scene) -> Clues {
  expect scene.is_over()
  scene.clues()
}

fn after(dawn: Dawn, scenes: [Scene]) -> Dawn {
  dawn.next(scenes.map(final_clues), Record {}) else panic("it's Friday")
}

test "each count of his record is halved, and rounded down" {
  expect Dawn {}.next([], Record { justified: 5, false_alarms: 1 })
    == Dawn { day: :tuesday, record: Record { justified: 2, false_alarms: 0 } }
  expect Dawn { day: :friday }.next([], Record {}) is none
}

test "a lesson pairs his first no with the kind of thing that she met" {
  stopped =
    played(setup_at(:forecourt, :luggage, :engine), Record {}, [:stop, :refuse, :refuse, :refuse])
  expect lesson_in(final_clues(stopped)) == Lesson { no: :stop, kind: :obstacle }
  refused =
    played(setup_at(:train, :nothing, :engine), Record { justified: 1 }, [:refuse, :go, :go])
  expect lesson_in(final_clues(refused)) == Lesson { no: :refuse, kind: :clear }
}

test "a warning that she overruled is a lesson, once she has walked into the thing" {
  scene = played(setup_at(:forecourt, :barrier, :engine), Record {}, [:refuse, :go])
  expect lesson_in(final_clues(scene)) == Lesson { no: :refuse, kind: :blockage }
}

test "walking into a thing unwarned is meeting it, but is no lesson" {
  scene = played(setup_at(:stairs, :barrier, :engine), Record {}, [:go])
  expect after(Dawn {}, [scene])
    == Dawn { day: :tuesday, meetings: [Meeting { place: :stairs, thing: :barrier }] }
}

test "she keeps nothing of what she only heard, guessed or walked past" {
  heard = played(setup_at(:forecourt, :luggage, :engine), Record { justified: 4 }, [:stop, :go])
  guessed = played(setup_at(:stairs, :barrier, :engine), Record { justified: 4 }, [:refuse, :go])
  passed = played(setup_at(:concourse, :sausage, :engine), Record {}, [:refuse, :go])
  expect heard.clues().sounds().has(:tutting)
  expect after(Dawn {}, [heard, guessed, passed]) == Dawn { day: :tuesday }
}

test "a lesson lasts all week, and a meeting for one day" {
  scene = played(setup_at(:forecourt, :luggage, :engine), Record {}, [:veer, :go, :go])
  tuesday = after(Dawn {}, [scene])
  expect tuesday.met_at(:forecourt) == :luggage and tuesday.met_at(:platform) is none
  expect after(tuesday, [])
    == Dawn { day: :wednesday, lessons: [Lesson { no: :veer, kind: :obstacle }] }
}
