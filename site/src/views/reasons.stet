// Her reasoning, laid open: the case for each of her guesses, and the record that tips it.
import icons { Icon }
import ../rules/days { Day }
import ../rules/mind { Clues, Guess, Heed, Record }
import ../voices/her_lines

// A bar is full at this many points, unless some guess has more.
const usual_points = 20

table Source | label: Str {
  memory     | "memory"
  senses     | "senses"
  behavior   | "what you did"
  record     | "your record"
}

fn points_from(guess: Guess, source: Source) -> Int {
  match source {
    :memory => guess.memory
    :senses => guess.senses
    :behavior => guess.behavior
    :record => guess.record
  }
}

table heading(heed: Heed) -> Str {
  :overrules => "She overrules you"
  :checks    => "She isn't sure"
  :believes  => "She believes you"
}

pub view Reasons(clues: Clues, record: Record) {
  <div class="footing reasons">
    if clues.met() is some(thing) {
      <h4>"She knows"</h4>
      <p class="note">"It's {her_lines.name(thing)}. She has no more need to guess."</p>
    } else if clues.was_disobeyed() {
      <Guesses heed={mind.heed(clues, record)} guesses={mind.shortlist(clues, record)}/>
    } else {
      <h4>"She suspects nothing"</h4>
      <p class="note">"Disobey her, and she'll try to work out why."</p>
    }
  </div>
}

view Guesses(heed: Heed, guesses: List<Guess>) {
  live scale = max(usual_points, guesses.first()?.points() else 0)

  <header>
    <h4>{heading(heed)}</h4>
    <p class="legend" aria-hidden="true">
      for source in Source.all { <span class={source.name}>{source.label}</span> }
    </p>
  </header>
  <ol>
    for guess in guesses {
      <li>
        <span class="name">{her_lines.name(guess.thing)}</span>
        <span class="bar" role="img" aria-label={breakdown(guess)}>
          for source in Source.all {
            <span
              class={source.name}
              style.width="{points_from(guess, source) * 100 / @scale}%"
            ></span>
          }
        </span>
        <b>{guess.points()}</b>
      </li>
    }
  </ol>
}

fn breakdown(guess: Guess) -> Text {
  Source.all.map(source => "{source.label} {points_from(guess, source)}").join(", ")
}

table weight(standing: Int, day: Day) -> Str {
  ..=-1 | _       => "She's inclined to doubt you."
  0     | :monday => "She doesn't know what your no is worth."
  0     | _       => "It counts neither for you nor against you."
  1..=3 | :monday => "She's beginning to listen."
  1..=3 | _       => "She's inclined to listen."
  4..=5 | _       => "She takes your no seriously."
  _     | _       => "Your no is as good as her own."
}

pub view Standing(record: Record, day: Day) {
  <div class="footing standing">
    <h4>"Your record"</h4>
    <div class="tallies">
      <Tally label="Proved right" count={record.justified} mark={icons.paw_print}/>
      <Tally label="Cried wolf" count={record.false_alarms} mark={icons.circle_x}/>
    </div>
    <p class="note">{weight(record.standing(), day)}</p>
  </div>
}

view Tally(label: Str, count: Int, mark: icons.Drawing) {
  <p class="tally">
    <span>"{label}: " <b>{count}</b></span>
    for i in 0..count { <Icon name={mark} key={i}/> }
  </p>
}
