import widgets/dialog
import widgets/shortcuts
import ./game
import ./views/controls { Controls }
import ./views/cut_short { CutShort }
import ./views/ending { Ending }
import ./views/help { Help }
import ./views/learned { Learned }
import ./views/masthead { Masthead }
import ./views/panels { DogPanel, HerPanel }
import ./views/ways_out { WaysOut }
import ./views/welcome { Welcome }

view Page() {
  var listener = shortcuts.Listener()
  var shows_help = false
  var shows_learned = false

  fn press(event: KeyEvent) {
    // A held key would run through scenes that nobody had read.
    if event.repeat or not game.has_begun or game.journey.has_boarded { return }
    if @listener.press(event, controls.commands()) is some(step) { game.take_step(step) }
  }

  <div class="page light" on.keydown={press(event)}>
    if not game.has_begun {
      <Welcome/>
    } else {
      <Masthead on.help={@shows_help = true} on.learned={@shows_learned = true}/>
      if game.journey.has_boarded {
        <Ending week={game.week}><WaysOut/></Ending>
      } else {
        <Playing/>
      }
    }
    if @shows_help { <Help on.close={@shows_help = false}/> }
    if @shows_learned {
      <Learned dawn={game.journey.dawn()} on.close={@shows_learned = false}/>
    }
    <dialog.ConfirmDialog/>
  </div>
}

view Playing() {
  <main class="playing">
    if game.reached_before_cut is some(reach) { <CutShort reach={reach}/> }
    <div class="panels">
      <DogPanel glimpse={game.glimpse} record={game.journey.record()}/>
      <HerPanel clues={game.clues} record={game.scene.record}/>
    </div>
    <Controls/>
  </main>
}
