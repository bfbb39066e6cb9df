// The ways out of a day: on to the next, or back to its dawn.
import widgets/dialog
import ../game

pub view Again() {
  <div class="again">
    if not game.week.is_over() {
      <button class="primary" on.click={game.take_step(:tomorrow)}>"Tomorrow"</button>
    }
    <Restart label="This morning again"/>
  </div>
}

pub view Restart(label: Str, on.done) {
  fn restart() {
    asked_about = (game.day, game.number)
    if game.journey.has_moved() {
      detail = "Today's moves will be lost, and she'll keep nothing from them."
      question = "Restart {game.day.title}?"
      if not await dialog.confirm(question, detail, accept: "Restart", is_destructive: true) {
        return
      }
    }

    // Another tab may have gone on to another day while the question was open.
    if (game.day, game.number) != asked_about { return }
    game.restart_day()
    await on.done()
  }

  <button on.click={await restart()}>{label}</button>
}
