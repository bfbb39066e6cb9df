import widgets/dialog
import widgets/shortcuts
import ./game
import ./rules/progress { Reach }
import ./views/controls { Controls }
import ./views/ending { Ending }
import ./views/learned { Learned }
import ./views/masthead { Masthead }
import ./views/moving { Again }
import ./views/panels { DogPanel, HerPanel }
import ./views/welcome { Help, Welcome }

view Page() {
  var listener = shortcuts.Listener()
  var shows_help = false
  var shows_learned = false

  fn press(event: KeyEvent) {
    // A held key would run through scenes that nobody had read.
    if event.repeat or not game.has_begun or game.journey.has_boarded { return }
    if @listener.press(event, controls.commands()) is some(step) { game.take_step(step) }
  }

  <div class="page light" on.keydown={press(event)}>
    if not game.has_begun {
      <Welcome/>
    } else {
      <Masthead on.help={@shows_help = true} on.learned={@shows_learned = true}/>
      if game.journey.has_boarded {
        <Ending week={game.week}><Again/></Ending>
      } else {
        <Playing/>
      }
    }
    if @shows_help { <Help on.close={@shows_help = false}/> }
    if @shows_learned {
      <Learned dawn={game.journey.dawn()} on.close={@shows_learned = false}/>
    }
    <dialog.ConfirmDialog/>
  </div>
}

view Playing() {
  <main class="playing">
    if game.reached_before_cut is some(reach) { <CutShort reach={reach}/> }
    <div class="panels">
      <DogPanel glimpse={game.glimpse} record={game.journey.record()}/>
      <HerPanel clues={game.clues} record={game.scene.record}/>
    </div>
    <Controls/>
  </main>
}

view CutShort(reach: Reach) {
  live spot = reach.place.map(place => place.name.replace("_", " ")) else "ending"

  <p class="notice alert" role="status">
    "The rules have changed, so this week goes on from here. "
    "It had reached {reach.day.title}'s {@spot}."
  </p>
}
