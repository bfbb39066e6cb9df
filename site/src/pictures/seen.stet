// The station as Dobson sees it: all there, in blues and yellows, with scribbles for words.
import ../rules/beats { has_ended }
import ../rules/scene { Glimpse }
import ../voices/dog
import ./pair { Pair, ground }
import ./places { Backdrop }
import ./stance
import ./things

pub view Seen(glimpse: Glimpse) {
  <svg class="picture seen" viewBox="0 0 640 300" role="img" aria-label="What Dobson sees">
    <Backdrop place={glimpse.place}/>
    <Sign/>
    if glimpse.has_announcement { <Loudspeaker/> }
    <g transform="translate(440 {ground})">
      if glimpse.place == :train and glimpse.truth != :drop {
        <g transform="translate(24 0)"><things.Carriage/></g>
      }
      <g
        class="thing {glimpse.truth.name}"
        class.gone={stance.has_gone(glimpse.truth, glimpse.beats)}
      >
        <things.Drawing thing={glimpse.truth}/>
      </g>
    </g>
    <Pair stance={stance.after(glimpse.beats)}>
      if not has_ended(glimpse.beats) {
        <Bubble words={dog.as_he_hears(glimpse.order)} key={glimpse.beats.size}/>
      }
    </Pair>
  </svg>
}

view Sign() {
  <g transform="translate(306 14)">
    <path class="fine" d="M16 0 v-14 M84 0 v-14"/>
    <rect class="dark" width="100" height="36" rx="4"/>
    <path
      class="scribble"
      d="M11 15 q3 -10 6 0 t6 0 t6 -1 m7 1 c10 -12 -4 -10 4 0 s6 -8 9 -2 m7 2 q3 -10 6 0 t6 0 c9 -12 -3 -10 5 0 t12 -2 M20 27 q3 -7 6 0 t6 0 t6 0 m8 0 c8 -9 -3 -8 4 0 t8 -1 t8 0 t10 0"
    />
  </g>
}

view Loudspeaker() {
  <g class="loudspeaker" transform="translate(600 34)">
    <path class="dark" d="M0 -17 L24 -6 H40 V6 H24 L0 17 Z"/>
    <rect class="white" x="-176" y="-15" width="166" height="30" rx="15"/>
    <text x="-93" y="5">"BING-BONG wah wah"</text>
  </g>
}

view Bubble(words: Str) {
  <g class="bubble" transform="translate(26 -186)">
    <path class="white" d="M14 0 h122 a14 14 0 0 1 0 28 h-118 l-20 12 l8 -14 a14 14 0 0 1 8 -26 Z"/>
    <text x="75" y="19">{words}</text>
  </g>
}
