import ./game
import ./views/controls { Controls }
import ./views/masthead { Masthead }
import ./views/panels { DogPanel, HerPanel }

view Page() {
  <div class="page light">
    <Masthead/>
    <main class="playing">
      <div class="panels">
        <DogPanel glimpse={game.glimpse} record={game.journey.record()}/>
        <HerPanel clues={game.clues} record={game.scene.record}/>
      </div>
      <Controls/>
    </main>
  </div>
}
