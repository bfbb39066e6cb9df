// How to play: the four moves, how she takes a no, and the week.
import icons { Icon }
import widgets/dialog
import ../game
import ../rules/beats { Move }
import ./controls
import ./ways_out { NewWeek, Restart }

table meaning(move: Move) -> Str {
  :go     => "Do as she says."
  :stop   => "“Something's coming.” It's slower, but she gets to listen."
  :veer   => "“Let's go round this.” Or, possibly, “sausage.”"
  :refuse => "“Not this way at all.”"
}

// The title screen shows this too.
pub view Vocabulary() {
  <dl class="vocabulary">
    for move in Move.all {
      <div>
        <dt><Icon name={controls.icon(move)}/>{controls.label(move)}</dt>
        <dd>{meaning(move)}</dd>
      </div>
    }
  </dl>
}

pub view Help(on.close) {
  <dialog.Dialog class="help" aria-label="How to play" on.close={on.close()}>
    <h2>"How to play"</h2>
    <p>"Mira gives an order, and you have four ways to answer."</p>
    <Vocabulary/>
    <p>
      "When you disobey, she guesses why, from what she hears, what she remembers and your record. "
      "She may overrule you, ask to be shown, or believe you. You can say no again, but arguing is "
      "slow, and at the fourth standstill she gets out her cane, which takes three minutes. "
      "At the train, where there may be a drop, she asks to be shown rather than overrule you. "
      "She does the same after waiting in vain, or if you veer when she says to wait or turn back."
    </p>
    <p>
      "Showing her a danger takes time, and earns trust that saves time later. Veering instead is "
      "quicker, but may prove nothing. A false alarm costs trust, if she finds out."
    </p>
    <p>"The keys are G, S, V and R, and W to walk on."</p>
    <TheWeek/>
    <footer class="button-row">
      <button class="primary" on.click={on.close()}>"Back to the station"</button>
      <Restart label="Restart morning {game.number}" on.done={on.close()}/>
      <NewWeek on.done={on.close()}/>
    </footer>
  </dialog.Dialog>
}

view TheWeek() {
  <h3>"The week"</h3>
  <p>
    "Monday is the interview, and Tuesday to Friday are her trial. The job is hers if she's there "
    "by ten on all five days. Each day you start 30 seconds later, and a barrier or a ladder may "
    "still be where it was yesterday."
  </p>
  <p>"Overnight she keeps three things:"</p>
  <ul>
    <li><b>"Your record,"</b> " with each count halved and rounded down."</li>
    <li>
      <b>"What she met,"</b>
      " which has 2 more points of memory in that place tomorrow. Hearing or guessing isn't meeting."
    </li>
    <li>
      <b>"What your noes mean."</b>
      " If you say no and she meets the thing, she pairs your first no with its kind. For the rest "
      "of the week, that no gives guesses of that kind a point for each such lesson, up to 3."
    </li>
  </ul>
  <p>
    "“What she has learned” shows what she brought to today. Restarting a day takes you back to its "
    "dawn, and a new week carries nothing over."
  </p>
}
