// The page's state, and all that the views derive from it.
import ./rules/beats { Move }
import ./rules/journey { Journey }
import ./rules/morning { Morning }

pub var number: Morning = 1
pub var journey = Journey(1)

pub live scene = @journey.scene
pub live glimpse = @scene.glimpse()
pub live clues = @scene.clues()

pub fn play(move: Move) { @journey.play(move) }

pub fn walk_on() {
  @journey.walk_on()
  Window.scroll("html", 0, 0)
}

pub fn begin(chosen: Morning) {
  @number = chosen
  @journey = Journey(chosen)
  Window.scroll("html", 0, 0)
}
