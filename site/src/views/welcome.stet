// The title screen.
import icons { Icon }
import ../game
import ../pictures/imagined { Imagined }
import ../pictures/seen { Seen }
import ../rules/mind { Record }
import ../rules/scene { Scene, Setup }
import ./help { Vocabulary }

// He has refused a wet floor, and she thinks that it's about a sausage.
fn cover_scene() -> Scene {
  setup = Setup { place: :ticket_hall, truth: :wet_floor, background: :frying, sign: :welcome }
  var scene = Scene(setup, Record {})
  scene.play(:refuse)
  scene
}

pub view Welcome() {
  live cover = cover_scene()

  <main class="welcome">
    <h1>"The Dog Says " <em>"No"</em></h1>
    if game.is_unreadable {
      <p class="notice alert" role="status">
        "Your saved week can't be read, so you'll have to start again."
      </p>
    }
    <p class="premise">
      "Mira knows the timetable, understands the announcements, and has an interview at ten. "
      "You can see the floor. You are her guide dog, and sometimes you'll have to disobey."
    </p>
    <div class="cover">
      <figure><Seen glimpse={@cover.glimpse()}/><figcaption>"What you see"</figcaption></figure>
      <figure>
        <Imagined clues={@cover.clues()} record={@cover.record}/>
        <figcaption>"What she thinks you mean"</figcaption>
      </figure>
    </div>
    <button class="primary onward" on.click={game.begin(1)}>
      "Put on the harness" <Icon name={icons.paw_print}/>
    </button>
    <Vocabulary/>
  </main>
}
