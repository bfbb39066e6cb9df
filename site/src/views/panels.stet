// The two sides of a scene. Each is handed only what its narrator knows.
import ../pictures/imagined { Imagined }
import ../pictures/seen { Seen }
import ../rules/mind { Clues, Record }
import ../rules/scene { Glimpse }
import ../voices/dog
import ../voices/her
import ./reasons { Reasons, Standing }

pub view DogPanel(glimpse: Glimpse, record: Record) {
  <section class="panel dog" aria-label="Dobson">
    <Seen glimpse={glimpse} key={glimpse.place}/>
    <div class="telling">
      <h3>"Dobson " <small>"is you"</small></h3>
      <Latest passages={dog.tell(glimpse)}/>
    </div>
    <Standing record={record} day={glimpse.day}/>
  </section>
}

pub view HerPanel(clues: Clues, record: Record) {
  <section class="panel her" aria-label="Mira">
    <Imagined clues={clues} record={record} key={clues.place}/>
    <div class="telling">
      <h3>"Mira " <small>"holds the handle"</small></h3>
      <Latest passages={her.tell(clues, record)}/>
    </div>
    <Reasons clues={clues} record={record}/>
  </section>
}

// The passage before the latest is kept for context, where there's room.
view Latest(passages: List<Text>) {
  if passages.size > 1 { <p class="earlier">{passages[passages.size - 2]}</p> }
  <div aria-live="polite">
    if passages.last() is some(passage) { <p class="passage" key={passage}>{passage}</p> }
  </div>
}
