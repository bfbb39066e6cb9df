// The station as Mira has it: walls from memory, sounds as they come, and her guess at the rest.
import ../rules/mind { Clues, Record }
import ../rules/notices
import ../rules/station { Sound, Thing }
import ../voices/her_lines
import ./pair { Pair, ground }
import ./places { Backdrop }
import ./stance
import ./things

pub view Imagined(clues: Clues, record: Record) {
  live belief = mind.belief(clues, record)

  <svg class="picture imagined" viewBox="0 0 640 300" role="img" aria-label="What Mira has in mind">
    <Backdrop place={clues.place}/>
    <g transform="translate(440 {ground})">
      if clues.place == :train and @belief != :drop {
        <g class="remembered" transform="translate(24 0)"><things.Carriage/></g>
      }
      <g
        key={@belief}
        class="thing {@belief.name}"
        class.certain={clues.met() is not none}
        class.gone={stance.has_gone(@belief, clues.beats)}
      >
        <things.Drawing thing={@belief}/>
      </g>
    </g>
    <Pair stance={stance.after(clues.beats)}></Pair>
    for sound in clues.sounds() { <Ripple sound={sound}/> }
    if clues.was_disobeyed() or clues.met() is not none {
      <Label thing={@belief} is_certain={clues.met() is not none}/>
    }
    if clues.announcement is some(announcement) {
      <text class="announcement" x="320" y="25">
        if clues.beats.is_empty() { "♪ listening…" } else { "“{notices.spoken(announcement)}”" }
      </text>
    }
  </svg>
}

// Where a sound seems to come from.
table source(sound: Sound) -> (Int, Int) {
  :wings or :drill              => (250, 62)
  :wheels or :frying or :bucket => (250, 72)
  :engine                       => (575, 50)
  :whine or :lip_smack          => (305, 160)
  _                             => (575, 138)
}

view Ripple(sound: Sound) {
  live at = source(sound)

  <g class="ripple" transform="translate({@at.0} {@at.1})">
    for ring in 1..=3 {
      <circle r={ring * 9} style.animation-delay="{ring * 200}ms"/>
    }
    <text y="44">{her_lines.hearing(sound).caption}</text>
  </g>
}

view Label(thing: Thing, is_certain: Bool) {
  <text class="label" class.certain={is_certain} x="420" y="64">
    if is_certain { "{her_lines.name(thing)}!" } else { "{her_lines.name(thing)}?" }
  </text>
}
