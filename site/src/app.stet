import ./game
import ./rules/morning
import ./views/controls { Controls }
import ./views/ending { Ending }
import ./views/masthead { Masthead }
import ./views/panels { DogPanel, HerPanel }

view Page() {
  <div class="page light">
    <Masthead/>
    if game.journey.has_boarded {
      <Ending journey={game.journey}><Again/></Ending>
    } else {
      <Playing/>
    }
  </div>
}

view Playing() {
  <main class="playing">
    <div class="panels">
      <DogPanel glimpse={game.glimpse} record={game.journey.record()}/>
      <HerPanel clues={game.clues} record={game.scene.record}/>
    </div>
    <Controls/>
  </main>
}

view Again() {
  <div class="again">
    <button class="primary" on.click={game.begin(morning.following(game.number))}>
      "Another morning"
    </button>
    <button on.click={game.begin(game.number)}>"This morning again"</button>
  </div>
}
