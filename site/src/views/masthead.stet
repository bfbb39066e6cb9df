// The bar along the top: where they are, and how they stand with the timetable.
import icons { Icon }
import ../game
import ../rules/journey { Journey }
import ../rules/station { Place }
import ../rules/timetable { clock_text, span_text }

pub view Masthead(on.help, on.learned) {
  <header class="masthead">
    <div class="heading">
      <h1>"The Dog Says " <em>"No"</em></h1>
      <p class="day"><strong>{game.day.title}</strong> ", morning {game.number}"</p>
    </div>
    if not game.journey.has_boarded {
      <Route here={game.scene.setup.place}/>
      <Timing journey={game.journey}/>
    }
    <div class="tools">
      <button class="ghost" on.click={on.learned()}>
        <Icon name={icons.lightbulb}/>"What she has learned"
      </button>
      <button class="ghost icon" aria-label="How to play" on.click={on.help()}>
        <Icon name={icons.circle_question_mark}/>
      </button>
    </div>
  </header>
}

view Route(here: Place) {
  <div class="route">
    <div class="stops" role="img" aria-label="Scene {Int(here) + 1} of {Place.all.size}">
      for place in Place.all {
        <span class.passed={Int(place) < Int(here)} class.here={place == here}></span>
      }
    </div>
    <h2>{here.title}</h2>
  </div>
}

view Timing(journey: Journey) {
  live train = journey.train()
  live spare = journey.seconds_in_hand()

  <div class="timing" class.late={not @train.is_in_time()}>
    <span class="clock">{clock_text(journey.now())}</span>
    <p>
      <strong>"Making the {clock_text(@train.leaves)}"</strong>
      <span class="margin">
        if not @train.is_in_time() {
          "too late for ten"
        } else if @spare == 0 {
          "with nothing to spare"
        } else {
          "with {span_text(@spare)} to spare"
        }
      </span>
    </p>
  </div>
}
