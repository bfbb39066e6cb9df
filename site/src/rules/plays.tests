// Single scenes for tests: one that has been played some way, or every way to play one.
import ./beats { Move }
import ./dawn { Dawn }
import ./mind { Lesson, Record }
import ./morning
import ./scene { Scene, Setup }
import ./station { Place, Sound, Thing }

// There's no announcement, and the sign makes no difference to a scene.
pub fn setup_at(place: Place, truth: Thing, background: Sound) -> Setup {
  Setup { place, truth, background, sign: :welcome }
}

pub fn played(setup: Setup, record: Record, moves: [Move], dawn: Dawn = Dawn {}) -> Scene {
  var scene = Scene(setup, record, dawn)
  for move in moves { scene.play(move) }
  scene
}

pub fn after_move(take scene: Scene, move: Move) -> Scene {
  scene.play(move)
  scene
}

// Every way to finish this scene by the moves that are allowed. A play stops at its seventh move,
// so that a scene which never ended would fail a test, and not hang it.
pub fn every_play_where(scene: Scene, is_allowed: fn(Scene, Move) -> Bool) -> List<Scene> {
  if scene.is_over() or scene.beats.size > 6 { return [scene] }
  Move.all
    .filter(move => is_allowed(scene, move))
    .flat_map(move => every_play_where(after_move(scene, move), is_allowed))
}

pub fn every_play(scene: Scene) -> List<Scene> { every_play_where(scene, (_, _) => true) }

// Every way to arrive at a place, on any morning, with any record that he could have by then.
pub fn every_start_at(place: Place) -> List<Scene> {
  var setups = Set<Setup>(), starts = List<Scene>()
  for number in 1..=morning.mornings_in_all { setups.add(morning.deal(number)[Int(place)]) }
  for setup in setups {
    for justified in 0..=Int(place) {
      for false_alarms in 0..=Int(place) - justified {
        starts.push(Scene(setup, Record { justified, false_alarms }))
      }
    }
  }

  starts
}

pub fn every_play_at(place: Place) -> List<Scene> { every_start_at(place).flat_map(every_play) }

// He has given each of these noes for a temptation so often that it can count no more against him.
pub fn after_temptations(noes: [Move]) -> Dawn {
  lessons = noes.flat_map(no => [Lesson { no, kind: :temptation }; 3])
  Dawn { day: :friday, lessons }
}
