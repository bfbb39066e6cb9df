// The last screen: the interview, the honors, and a look back at the morning.
import icons { Icon }
import widgets/tabs
import ../pictures/interview { InterviewImagined, InterviewSeen }
import ../rules/honors { Honor }
import ../rules/journey { Journey }
import ../voices/dog_ending
import ../voices/her_ending
import ./review { Findings, Story }

table Look | label: Str {
  findings | "What was really there"
  story    | "The whole story"
}

pub view Ending(journey: Journey, children: view()) {
  var look = Look.findings
  live her_side = journey.scenes().map(scene => scene.clues())
  live his_side = journey.scenes().map(scene => scene.glimpse())

  <main class="ending">
    <h2 class="bond" tabindex="-1" autofocus>
      {her_ending.bond(@her_side, journey.record()).title}
    </h2>
    <div class="panels">
      <section class="panel dog" aria-label="Dobson">
        <InterviewSeen/>
        <Paragraphs passages={dog_ending.tell(@his_side)}/>
      </section>
      <section class="panel her" aria-label="Mira">
        <InterviewImagined/>
        <Paragraphs passages={her_ending.tell(@her_side, journey.record(), journey.train())}/>
      </section>
    </div>
    <Honors journey={journey}/>
    children()
    <tabs.Tabs
      id="review"
      aria-label="Look back"
      items={Look.all}
      selected={@look}
      on.select={@look = value}
    >
      view label(choice) { {choice.label} }
    </tabs.Tabs>
    <tabs.Panel id="review">
      match @look {
        :findings => <Findings scenes={journey.scenes()}/>
        :story => <Story scenes={journey.scenes()}/>
      }
    </tabs.Panel>
  </main>
}

view Paragraphs(passages: List<Text>) {
  <div class="telling">
    for i, passage in passages key i { <p class="passage">{passage}</p> }
  </div>
}

table emblem(honor: Honor) -> icons.Drawing {
  :unhurt     => icons.shield_check
  :in_time    => icons.clock
  :fast_train => icons.coffee
  :understood => icons.heart_handshake
  :sausage    => icons.bone
}

view Honors(journey: Journey) {
  <ul class="honors" aria-label="Honors">
    for honor in Honor.all {
      is_earned = honors.is_earned(honor, journey)
      <li class.earned={is_earned}>
        <span class="medal" role="img" aria-label={if is_earned { "Earned" } else { "Not earned" }}>
          <Icon name={emblem(honor)}/>
        </span>
        <strong>{honor.title}</strong>
        <small>{honors.condition(honor, journey.day())}</small>
      </li>
    }
  </ul>
}
