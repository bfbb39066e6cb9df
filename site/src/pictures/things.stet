// What may be in the way. Each is drawn with the origin on the pair's line, at the thing's middle.
import ../rules/station { Thing }

pub view Drawing(thing: Thing) {
  match thing {
    :nothing => {}
    :usual_way => <PawPrints/>
    :sausage => <Sausage/>
    :pigeon => <Pigeon/>
    :wet_floor => <WetFloor/>
    :luggage => <Luggage/>
    :ladder => <Ladder/>
    :cart => <Cart/>
    :barrier => <Barrier/>
    :drop => <Drop/>
  }
}

view PawPrints() {
  for step in 0..6 {
    <g transform="translate({step * 22 - 190} {step % 2 * 7 - step * 9 - 6}) rotate(-25) scale(1 0.7)">
      <ellipse class="shaded-fur" rx="6" ry="5.5"/>
      for toe in -1..=1 {
        <circle class="shaded-fur" cx={10 - toe.abs() * 2} cy={toe * 6} r="2.6"/>
      }
    </g>
  }
}

view Sausage() {
  <g transform="translate(22 20)">
    <path
      class="halo"
      d="M-48 -6 h-14 M48 -6 h14 M-38 -26 l-10 -9 M38 -26 l10 -9 M-40 12 l-11 6 M40 12 l11 6"
    />
    <path
      class="smell"
      d="M-12 -18 q-9 -11 0 -22 t0 -22 M2 -16 q-9 -13 0 -26 t0 -28 M16 -18 q-9 -11 0 -22 t0 -22"
    />
    <path class="meat" d="M-27 -14 Q0 -2 27 -14 a8 8 0 0 1 7 14 Q0 16 -34 0 a8 8 0 0 1 7 -14 Z"/>
    <path class="fine" d="M-14 -5 l-3 6 M0 -3 l-2 6 M14 -5 l-1 6"/>
  </g>
}

view Pigeon() {
  <g transform="translate(34 28)">
    <path class="fine" d="M-3 -10 V0 h-6 M6 -10 V0 h-6"/>
    <path
      class="mid"
      d="M-19 -42 a8 8 0 0 1 15 2 q1 8 12 10 l26 12 l-18 3 q-10 9 -24 4 q-14 -7 -10 -25 Z"
    />
    <path class="dark" d="M-4 -26 q16 -4 26 8 q-20 6 -26 -8 Z"/>
    <path class="gold" d="M-19 -42 l-8 4 l9 2 Z"/>
    <circle class="white" cx="-13" cy="-41" r="2.6"/>
  </g>
}

view WetFloor() {
  <path
    class="water"
    d="M-66 0 q-8 -14 24 -17 q22 -12 56 -6 q50 -4 56 12 q14 14 -24 19 q-30 11 -62 4 q-46 3 -50 -12 Z"
  />
  <path class="gleam" d="M-44 -4 h26 M-28 4 h40 M-8 -13 h20"/>
  <path class="shaded-fur" d="M40 -74 L62 -14 h-14 Z"/>
  <path class="gold" d="M24 -74 h18 L50 -8 H10 Z"/>
  <path
    class="fine"
    d="M25 -52 q3 -6 5 0 t5 0 t4 0 M21 -38 q3 -6 6 0 t6 0 t8 0 M19 -25 q3 -6 6 0 t6 0"
  />
}

view Luggage() {
  <path class="pole" d="M14 -66 v-26 h20 v26"/>
  <rect class="coat" x="2" y="-68" width="44" height="64" rx="8"/>
  <path class="gleam" d="M15 -56 v40 M33 -56 v40"/>
  <circle class="dark" cx="11" cy="-3" r="4"/>
  <circle class="dark" cx="37" cy="-3" r="4"/>
  <rect class="meat" x="-48" y="-28" width="58" height="32" rx="5"/>
  <path class="fine" d="M-36 -28 v32 M-3 -28 v32"/>
  <path class="pole" d="M-30 -48 q9 -14 18 0"/>
  <rect class="gold" x="-42" y="-50" width="42" height="22" rx="10"/>
}

view Ladder() {
  <path class="pole" d="M22 -6 L46 -178 L76 -6 M27 -40 H70 M32 -74 H64 M36 -108 H58"/>
  <rect class="gold" x="-62" y="-150" width="150" height="11" rx="2"/>
  <path class="white" d="M-6 -172 h22 l-3 22 h-16 Z"/>
}

view Cart() {
  <rect class="mid" x="34" y="-46" width="92" height="34" rx="3"/>
  <rect class="meat" x="42" y="-76" width="34" height="30" rx="3"/>
  <rect class="white" x="80" y="-68" width="38" height="22" rx="3"/>
  <circle class="skin" cx="6" cy="-84" r="10"/>
  <path class="coat" d="M-6 -50 q0 -24 12 -24 t12 24 Z"/>
  <path class="pole" d="M-26 -52 L-20 -104 M24 -52 V-104"/>
  <rect class="dark" x="-28" y="-110" width="58" height="8" rx="4"/>
  <path class="gold beacon" d="M-6 -110 a7 9 0 0 1 14 0 Z"/>
  <path class="gold" d="M-42 -12 v-24 q0 -18 18 -18 H30 V-12 Z"/>
  for x in [-20, 54, 108] { <circle class="dark" cx={x} cy="-9" r="11"/> }
}

// It runs from the back wall to the front of the picture.
view Barrier() {
  <g transform="translate(14 -4) skewY(42)">
    for x in [-52, 0, 52] { <path class="pole" d="M{x} 0 V-92"/> }
    for y in [-86, -52] {
      <rect class="gold" x="-58" y={y} width="116" height="20"/>
      for stripe in 0..5 {
        <path class="dark" d="M{stripe * 23 - 56} {y + 20} l9 -20 h10 l-9 20 Z"/>
      }
    }
  </g>
}

view Drop() {
  <path class="pit" d="M-30 -60 H200 V50 H20 Z"/>
  <path
    class="rail"
    d="M50 -60 L112 50 M96 -60 L186 50 M48 -48 h66 M60 -26 h74 M74 0 h82 M90 28 h92"
  />
  <g transform="translate(34 -58) scale(0.42)"><Carriage/></g>
}

// The train is seen from its end, with the door open on the side toward the pair.
pub view Carriage() {
  <path class="coat" d="M0 6 V-160 q0 -40 46 -40 h90 q46 0 46 40 V6 Z"/>
  <rect class="lit" x="10" y="-166" width="112" height="168" rx="8"/>
  <rect class="glass" x="132" y="-156" width="40" height="62" rx="8"/>
  <rect class="gold" x="122" y="-62" width="60" height="14"/>
}
