// Where each edition cuts an older save, and that what's kept turns out as it did.
import ./plays
import ./scripts { obeying_until, steps_of }

// How many of these moves an old save keeps, when they follow that script.
fn moves_kept(rules: Int, script: Str, moves: [Move]) -> Int {
  before = steps_of([script])
  steps = before + moves.map(move => Step.move(move))
  kept = Progress { morning: 1, steps, rules }.up_to_date().steps
  expect kept == steps[..kept.size]
  kept.size - before.size
}

// He has been proved right twice by then.
fn moves_kept_at_the_stairs(moves: [Move]) -> Int {
  moves_kept(1, "Veer, Go, Go / Stop, Go, Go / Go / Go /", moves)
}

// A first-edition save is cut short after a no to a remedy that she was guessing at.
test moves_kept_at_the_stairs {
  [:refuse, :go]                    => 2
  [:refuse, :refuse, :go, :go]      => 2
  [:refuse, :stop, :go, :go]        => 2
  [:refuse, :veer, :go, :go]        => 2
  [:veer, :refuse, :go, :go]        => 4
  [:veer, :veer, :refuse, :go, :go] => 5
}

fn moves_kept_at_the_train(rules: Int, moves: [Move]) -> Int {
  moves_kept(rules, obeying_until(:train), moves)
}

// A save from before the third edition is cut just before a Go or a Veer with which he answered
// being overruled at the train.
test moves_kept_at_the_train {
  1, [:stop, :go]                 => 1
  2, [:stop, :go]                 => 1
  2, [:refuse, :veer, :go, :go]   => 1
  2, [:stop, :stop, :go]          => 2
  2, [:refuse, :refuse, :go, :go] => 4
  2, [:refuse, :stop, :veer, :go] => 4
  2, [:go]                        => 1
  3, [:stop, :go, :go]            => 3
}

// How each way to finish this scene turns out, of those that an old save would keep whole.
fn kept_outcomes(rules: Int, scene: Scene) -> List<Text> {
  plays
    .every_play_where(scene, (now, move) => not has_changed_since(rules, now, :move(move)))
    .map(play => {
      moves = play.beats.map(beat => "{beat.move.name} {beat.event.name}").join(", ")
      "{moves}: {play.verdict().name} {play.delay()}"
    })
}

// This fingerprint was taken under the second rules, of the plays in which no Go or Veer answered
// her overruling him on a guess.
test "what a second-edition save keeps at the train turns out as it did" {
  outcomes = plays.every_start_at(:train).flat_map(scene => kept_outcomes(2, scene))
  expect fingerprint(outcomes) == "52d45d4bebee3f01"
}

// This fingerprint was taken under the third rules, of the plays in which no Go or Veer answered
// her overruling him after a wait in vain, or after a Veer that she had declined.
test "what a third-edition save keeps turns out as it did, in every place" {
  set_time_limit(120s)
  dawn = plays.after_temptations([:veer])
  starts = Place.all
    .flat_map(plays.every_start_at)
    .flat_map(scene => [scene, Scene(scene.setup, scene.record, dawn)])
  expect fingerprint(starts.flat_map(scene => kept_outcomes(3, scene))) == "d64b64c0714d7a04"
}
