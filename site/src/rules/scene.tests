import ./plays { played, setup_at }

const trusted = Record { justified: 4 }

fn events(scene: Scene) -> List<Event> { scene.beats.map(beat => beat.event) }

test "a new dog has to show her, and earns her trust by it" {
  scene = played(setup_at(:forecourt, :luggage, :wheels), Record {}, [:veer, :go, :go])
  expect events(scene) == [:balked, :shown, :went_round]
  expect scene.delay() == 60
  expect mind.verdict(scene.clues()) == :justified
}

test "a trusted dog is quicker, but proves nothing" {
  scene = played(setup_at(:forecourt, :luggage, :wheels), trusted, [:veer, :go])
  expect events(scene) == [:balked, :went_round]
  expect scene.delay() == 30
  expect mind.verdict(scene.clues()) == :unproven
}

test "a trusted dog can talk her into a sausage, and she finds out" {
  scene = played(setup_at(:concourse, :sausage, :bucket), trusted, [:veer, :veer])
  expect events(scene) == [:balked, :indulged]
  expect mind.verdict(scene.clues()) == :false_alarm
}

test "a warning that she overruled is justified when she walks into it" {
  scene = played(setup_at(:ticket_hall, :wet_floor, :frying), Record {}, [:veer, :go])
  expect events(scene) == [:balked, :blundered]
  expect mind.verdict(scene.clues()) == :justified
}

test "a warning that she overruled is a false alarm when the way turns out to be clear" {
  truth = each(Thing.nothing, :sausage)
  scene = played(setup_at(:concourse, truth, :frying), Record {}, [:refuse, :go])
  expect events(scene) == [:balked, :walked_on]
  expect scene.verdict() == :false_alarm
}

test "she never learns of a sausage that he walks past" {
  scene = played(setup_at(:concourse, :sausage, :frying), Record {}, [:go])
  expect scene.clues().met() is none and scene.delay() == 0
  expect mind.verdict(scene.clues()) == :obeyed
}

test "there's no way round a barrier, and the detour is paid for once" {
  scene = played(setup_at(:stairs, :barrier, :bucket), trusted, [:veer, :go, :go])
  expect events(scene) == [:balked, :dead_end, :turned_back]
  expect scene.delay() == 15 + 45 + 120
  expect played(setup_at(:stairs, :barrier, :bucket), trusted, [:go]).delay() == 210 + 120
}

test "after waiting for a cart that never comes, she thinks again" {
  scene = played(setup_at(:platform, :nothing, :wheels), trusted, [:stop, :stop])
  expect events(scene) == [:listened, :waited_in_vain]
  expect scene.order() == :go_round
}

fn cues(scene: Scene) -> List<Cue?> { scene.beats.map(beat => beat.cue) }

test "waiting in vain doesn't tell her what's there instead" {
  scene = played(setup_at(:platform, :ladder, :wheels), trusted, [:stop, :stop])
  expect events(scene) == [:listened, :waited_in_vain]
  expect cues(scene) == [some(:heard(:creak)), none]
}

test "she hears a thing only when he stops, however long he argues" {
  move = each(Move.veer, :refuse)
  doubted = Record { false_alarms: 4 }
  expect cues(played(setup_at(:stairs, :barrier, :wings), doubted, [move; 3])) == [none, none, none]
  expect cues(played(setup_at(:stairs, :barrier, :wings), doubted, [move, move, :stop]))
    == [none, none, some(:heard(:feet_turning))]
  expect cues(played(setup_at(:train, :drop, :engine), doubted, [:refuse, :refuse, :stop]))
    == [none, none, some(:heard(:no_echo))]
}

test "at the fourth standstill she finds out for herself" {
  scene = played(setup_at(:train, :drop, :engine), Record {}, [:refuse; 6])
  expect events(scene) == [:balked, :balked, :balked, :used_cane]
  expect scene.clues().met() == :drop

  // Two of the refusals were arguments, and there's still the walk up the platform.
  expect scene.delay() == 3 * 15 + 2 * 30 + 180 + 45
}

test "once he has said no at the train, she sends him on only if she has found the way clear" {
  for scene in plays.every_play_at(:train).filter(it => it.beats[0].move != :go) {
    for index in 1..scene.beats.size {
      is_found_clear = scene.beats[..index].any(beat => beat.cue == some(:met(:nothing)))
      expect (scene.beats[index].order == :forward) == is_found_clear
    }

    expect not events(scene).has(:blundered)
  }
}

test "she holds back at a train with no drop, and he has cried wolf if he shows her so" {
  scene = played(setup_at(:train, :nothing, :engine), Record {}, [:refuse, :go, :go])
  expect scene.beats.map(beat => beat.order) == [:forward, :show_me, :forward]
  expect events(scene) == [:balked, :shown, :walked_on] and scene.verdict() == :false_alarm
}

test "whatever he does, a scene is over within six moves" (
  setup: Setup,
  justified: u8,
  lapses: u8,
) {
  record = Record { justified: justified % 7, false_alarms: lapses % 7 }
  expect plays.every_play(Scene(setup, record)).all(play => play.beats.size <= 6)
}
