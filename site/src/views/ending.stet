// The last screen: the interview or her work, the honors, and a look back at the morning.
import icons { Icon }
import widgets/tabs
import ../pictures/interview { InterviewImagined, InterviewSeen, WorkImagined, WorkSeen }
import ../rules/honors { Honor }
import ../rules/journey { Journey }
import ../rules/week { Week }
import ../voices/dog_ending
import ../voices/her_ending
import ./review { Findings, Story }
import ./summary { Summary }

table Look | label: Str {
  findings | "What was really there"
  story    | "The whole story"
}

data Telling { title: Text, his: List<Text>, hers: List<Text> }

fn telling_of(week: Week) -> Telling {
  journey = week.today
  (day, her_side) = (journey.day(), journey.her_side())
  his_side = journey.scenes().map(scene => scene.glimpse())
  match day {
    :monday => Telling {
      title: her_ending.bond(her_side, journey.record()).title,
      his: dog_ending.at_interview(his_side),
      hers: her_ending.at_interview(her_side, journey.record(), journey.train()),
    }
    :friday => {
      scenes = week.days().flat_map(it => it.scenes())
      her_week = scenes.map(scene => scene.clues())
      Telling {
        title: her_ending.bond_of_week(her_week).title,
        his: dog_ending.at_work(his_side, day)
          + [dog_ending.what_we_are(scenes.map(scene => scene.glimpse()))],
        hers: her_ending.at_work(her_side, journey.train(), day)
          + her_ending.on_friday(her_week, week.has_won_the_job()),
      }
    }
    else => Telling {
      title: "{day.title}, at work",
      his: dog_ending.at_work(his_side, day),
      hers: her_ending.at_work(her_side, journey.train(), day),
    }
  }
}

// Its children are the ways out of the day, which need the game's state.
pub view Ending(week: Week, children: view()) {
  var look = Look.findings
  live telling = telling_of(week)
  live is_interview = week.today.day() == :monday

  <main class="ending">
    <h2 class="bond" tabindex="-1" autofocus>{@telling.title}</h2>
    if week.is_over() {
      <p class="decision" class.won={week.has_won_the_job()}>
        if week.has_won_the_job() { "The job is hers." } else { "Her trial is extended." }
      </p>
    }
    <div class="panels">
      <section class="panel dog" aria-label="Dobson">
        if @is_interview { <InterviewSeen/> } else { <WorkSeen/> }
        <Paragraphs passages={@telling.his}/>
      </section>
      <section class="panel her" aria-label="Mira">
        if @is_interview { <InterviewImagined/> } else { <WorkImagined/> }
        <Paragraphs passages={@telling.hers}/>
      </section>
    </div>
    <Honors journey={week.today}/>
    if week.is_over() { <Summary days={week.days()}/> }
    if @is_interview {
      <p class="offer">"They offer her four days' trial. She's due at ten, starting tomorrow."</p>
    }
    children()
    <tabs.Tabs
      id="review"
      aria-label="Look back"
      items={Look.all}
      selected={@look}
      on.select={@look = value}
    >
      view label(choice) { {choice.label} }
    </tabs.Tabs>
    <tabs.Panel id="review">
      match @look {
        :findings => <Findings scenes={week.today.scenes()}/>
        :story => <Story scenes={week.today.scenes()}/>
      }
    </tabs.Panel>
  </main>
}

view Paragraphs(passages: List<Text>) {
  <div class="telling">
    for i, passage in passages key i { <p class="passage">{passage}</p> }
  </div>
}

table emblem(honor: Honor) -> icons.Drawing {
  :unhurt     => icons.shield_check
  :in_time    => icons.clock
  :fast_train => icons.coffee
  :understood => icons.heart_handshake
  :sausage    => icons.bone
}

view Honors(journey: Journey) {
  <ul class="honors" aria-label="Honors">
    for honor in Honor.all {
      is_earned = honors.is_earned(honor, journey)
      <li class.earned={is_earned}>
        <span class="medal" role="img" aria-label={if is_earned { "Earned" } else { "Not earned" }}>
          <Icon name={emblem(honor)}/>
        </span>
        <strong>{honor.title}</strong>
        <small>{honors.condition(honor, journey.day())}</small>
      </li>
    }
  </ul>
}
