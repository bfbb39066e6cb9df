// The ways out of a day: on to the next, back to its dawn, or into a new week.
import widgets/dialog
import ../game
import ../rules/morning { mornings_in_all }

pub view WaysOut() {
  <div class="button-row">
    if not game.week.is_over() {
      <button class="primary" on.click={game.take_step(:tomorrow)}>"Tomorrow"</button>
    }
    <Restart label="This morning again"/>
  </div>
  <NewWeek/>
}

pub view Restart(label: Str, on.done) {
  fn restart() {
    asked_about = (game.day, game.number)
    if game.journey.has_moved() {
      detail = "Today's moves will be lost, and she'll keep nothing from them."
      question = "Restart {game.day.title}?"
      if not await dialog.confirm(question, detail, accept: "Restart", is_destructive: true) {
        return
      }
    }

    // Another tab may have gone on to another day while the question was open.
    if (game.day, game.number) != asked_about { return }
    game.restart_day()
    await on.done()
  }

  <button on.click={await restart()}>{label}</button>
}

pub view NewWeek(on.done) {
  var typed = ""
  var is_refused = false

  fn begin() {
    chosen = morning.read(@typed)
    @is_refused = chosen is none
    monday = chosen else return
    if game.week.has_moved() {
      detail = "This week's moves will be lost, and all that she has learned."
      question = "Start a new week at morning {monday}?"
      if not await dialog.confirm(question, detail, accept: "Start", is_destructive: true) {
        return
      }
    }

    game.begin(monday)
    await on.done()
  }

  <form class="new-week" on.submit={await begin()}>
    <label>
      <span>"Monday's number"</span>
      <input
        inputmode="numeric"
        autocomplete="off"
        placeholder="1 to {mornings_in_all}"
        aria-invalid={@is_refused}
        value={edit @typed}
      />
    </label>
    <button>"New week"</button>
    if @is_refused {
      <p role="alert">"Monday's number has to be a whole number from 1 to {mornings_in_all}."</p>
    }
  </form>
}
