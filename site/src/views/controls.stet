// Her order, and the four things that a dog can do about it.
import icons { Icon }
import widgets/shortcuts { Command }
import ../game
import ../rules/beats { Move, Order }
import ../rules/progress { Step }
import ../voices/her

pub table label(move: Move) -> Str {
  :go     => "Go"
  :stop   => "Stop"
  :veer   => "Veer"
  :refuse => "Refuse"
}

pub table icon(move: Move) -> icons.Drawing {
  :go     => icons.arrow_right
  :stop   => icons.pause
  :veer   => icons.corner_right_down
  :refuse => icons.ban
}

table shortcut(move: Move) -> shortcuts.Keys {
  :go     => "g"
  :stop   => "s"
  :veer   => "v"
  :refuse => "r"
}

pub fn commands() -> List<Command<Step>> {
  Move.all.map(move => Command { id: Step.move(move), label: label(move), keys: shortcut(move) })
    + [Command { id: Step.walk_on, label: "Walk on", keys: "w" }]
}

table hint(move: Move, order: Order) -> Str {
  :go          | :forward              => "Walk straight on"
  :go          | :show_me              => "Take her up to it"
  :go          | :go_round             => "Lead her round"
  :go          | :turn_back            => "Take her route"
  :go or :stop | :wait                 => "Wait with her"
  :stop        | _                     => "Let her listen"
  :veer        | :show_me or :go_round => "Go your way"
  :veer        | _                     => "Pull to one side"
  :refuse      | _                     => "Sit down. No."
}

pub view Controls() {
  live is_over = game.scene.is_over()

  <section class="controls" aria-label="Your move">
    // The focus rests here when "Walk on" goes, so that a second Enter makes no move.
    <div class="cue" tabindex="-1" aria-live="polite">
      if @is_over { <Onward/> } else { <Speech/> }
    </div>
    <div class="moves">
      for move in Move.all {
        <button
          class="move"
          aria-label={label(move)}
          aria-describedby="hint-{move.name}"
          disabled={@is_over}
          on.click={game.take_step(:move(move))}
        >
          <Icon name={icon(move)}/>
          <strong>{label(move)} <kbd>{shortcut(move)}</kbd></strong>
          <small id="hint-{move.name}">{hint(move, game.scene.order())}</small>
        </button>
      }
    </div>
  </section>
}

view Speech() {
  live speech = her.speech(game.clues, game.scene.record)

  <p class="command" key={game.scene.beats.size}>
    <small>"Mira says"</small>
    <q>"{@speech.0} " <strong>{@speech.1}</strong></q>
  </p>
}

view Onward() {
  <button class="primary onward" autofocus on.click={game.take_step(:walk_on)}>
    if game.scene.setup.place == :train { "Board the train" } else { "Walk on" }
    <Icon name={icons.paw_print}/>
  </button>
}
