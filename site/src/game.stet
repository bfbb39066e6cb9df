// The page's state, and all that the views derive from it.
import storage
import ./rules/beats { Move }
import ./rules/morning { Morning }
import ./rules/progress { Progress, Step }

live saved = storage.slot("progress", Progress { morning: 1 })

pub live number = @saved.value.morning
pub live journey = @saved.value.replay()
pub live scene = @journey.scene
pub live glimpse = @scene.glimpse()
pub live clues = @scene.clues()

pub fn play(move: Move) {
  if not @scene.is_over() { record(:move(move)) }
}

pub fn walk_on() {
  record(:walk_on)
  Window.scroll("html", 0, 0)
}

pub fn begin(chosen: Morning) {
  @saved.set(Progress { morning: chosen })
  Window.scroll("html", 0, 0)
}

fn record(step: Step) { @saved.change(it => it.steps.push(step)) }
