// The page's state, and all that the views derive from it.
import storage
import ./rules/morning { Morning }
import ./rules/progress { Progress, Step }

live saved = storage.slot("progress", Progress(1))

// Someone who has never played has nothing saved, and gets the title screen.
pub live has_begun = @saved.found is not none
pub live is_unreadable = @saved.is_unreadable

// An older save isn't rewritten until the player acts, so this lasts through reloads till then.
pub live reached_before_cut = @saved.value.reached_before_cut()

pub live week = @saved.value.replay()
pub live number = @week.number
pub live journey = @week.today
pub live day = @journey.day()
pub live scene = @journey.scene
pub live glimpse = @scene.glimpse()
pub live clues = @scene.clues()

fn is_in_turn(step: Step) -> Bool {
  match step {
    :move(_) => not @scene.is_over()
    :walk_on => @scene.is_over()
    :tomorrow => @journey.has_boarded and not @week.is_over()
  }
}

pub fn take_step(step: Step) {
  if not is_in_turn(step) { return }
  @saved.change(it => it.add(step))
  if step is not :move(_) { Window.scroll("html", 0, 0) }
}

pub fn restart_day() {
  @saved.change(it => it.restart_day())
  Window.scroll("html", 0, 0)
}

pub fn begin(monday: Morning) {
  @saved.set(Progress(monday))
  Window.scroll("html", 0, 0)
}
