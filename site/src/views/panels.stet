// The two sides of a scene. Each is handed only what its narrator knows.
import ../pictures/seen { Seen }
import ../rules/mind { Clues, Record }
import ../rules/scene { Glimpse }
import ../voices/dog
import ../voices/her

pub view DogPanel(glimpse: Glimpse) {
  <section class="panel dog" aria-label="Dobson">
    <Seen glimpse={glimpse} key={glimpse.place}/>
    <div class="telling">
      <h3>"Dobson " <small>"is you"</small></h3>
      <Latest passages={dog.tell(glimpse)}/>
    </div>
  </section>
}

pub view HerPanel(clues: Clues, record: Record) {
  <section class="panel her" aria-label="Mira">
    <div class="telling">
      <h3>"Mira " <small>"holds the handle"</small></h3>
      <Latest passages={her.tell(clues, record)}/>
    </div>
  </section>
}

view Latest(passages: List<Text>) {
  <div aria-live="polite">
    if passages.last() is some(passage) { <p class="passage" key={passage}>{passage}</p> }
  </div>
}
