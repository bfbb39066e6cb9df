// Looking back. This is the only place where the truth, her beliefs and the signs are side by side.
import ../pictures/seen { Seen }
import ../rules/mind { Verdict }
import ../rules/notices
import ../rules/scene { Glimpse, Scene }
import ../rules/timetable { span_text }
import ../voices/dog
import ../voices/her
import ../voices/her_lines

table verdict_label(verdict: Verdict) -> Str {
  :obeyed      => "You obeyed"
  :justified   => "Proved right"
  :false_alarm => "Cried wolf"
  :unproven    => "Taken on trust"
}

pub view Findings(scenes: List<Scene>) {
  <ol class="findings">
    for scene in scenes key scene.setup.place { <Finding scene={scene}/> }
  </ol>
}

view Finding(scene: Scene) {
  live belief = scene.belief()
  live verdict = scene.verdict()

  <li>
    <Seen glimpse={Glimpse { ..scene.glimpse(), beats: [], order: :forward }}/>
    <header>
      <h3>{scene.setup.place.title}</h3>
      <span class="verdict {@verdict.name}">{verdict_label(@verdict)}</span>
    </header>
    <dl>
      <dt>"It was"</dt>
      <dd class="truth">{her_lines.name(scene.setup.truth)}</dd>
      <dt>"She thinks"</dt>
      <dd class="belief" class.mistaken={@belief != scene.setup.truth}>
        {her_lines.name(@belief)}
      </dd>
      <dt>"Time lost"</dt>
      <dd class="lost">
        if scene.delay() == 0 { "none" } else { {span_text(scene.delay())} }
      </dd>
      <dt>"The sign"</dt>
      <dd class="sign">"“{notices.written(scene.setup.sign)}”"</dd>
    </dl>
  </li>
}

pub view Story(scenes: List<Scene>) {
  <div class="story">
    for scene in scenes key scene.setup.place {
      his = dog.tell(scene.glimpse())
      <h3>{scene.setup.place.title}</h3>
      for i, hers in her.tell(scene.clues(), scene.record) key i {
        <p class="his"><b>"Dobson "</b>{his[i]}</p>
        <p class="hers"><b>"Mira "</b>{hers}</p>
      }
    }
  </div>
}
