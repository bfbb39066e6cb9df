// The page's state, and all that the views derive from it.
import storage
import ./rules/morning { Morning }
import ./rules/progress { Progress, Step }

live saved = storage.slot("progress", Progress(1))

// Someone who has never played has nothing saved, and gets the title screen.
pub live has_begun = @saved.found is not none
pub live number = @saved.value.morning
pub live journey = @saved.value.replay()
pub live scene = @journey.scene
pub live glimpse = @scene.glimpse()
pub live clues = @scene.clues()

// A move counts only during a scene, and walking on only after one.
pub fn take_step(step: Step) {
  if (step == :walk_on) != @scene.is_over() { return }
  @saved.change(it => it.add(step))
  if step == :walk_on { Window.scroll("html", 0, 0) }
}

pub fn begin(chosen: Morning) {
  @saved.set(Progress(chosen))
  Window.scroll("html", 0, 0)
}
