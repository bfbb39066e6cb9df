import ../rules/plays
import ../rules/station { Place }
import ../voices/her

// These are her words for the sausage, the pigeon and the cart taking their leave.
const departures = ["There's a gulp", "explosion of pigeon", "hums across"]

test "a thing leaves the picture just when she tells of its going" {
  scenes = plays.every_play_at(each(Place.all))
  for _, scene in Map.of(scenes, scene => ((scene.setup.truth, scene.beats), scene)) {
    story = her.tell(scene.clues(), scene.record).join(" ")
    expect has_gone(scene.setup.truth, scene.beats) == departures.any(it => story.contains(it))
  }
}
