// Mira and Dobson, drawn facing right, with her feet at the origin.
import ./stance { DogPose, HerPose, Stance }

// The line that they walk along.
pub const ground = 250

// The two moves are on separate groups, so that they can take different times and make a curve.
pub view Pair(stance: Stance, children: view()) {
  <g class="across" style.translate="{stance.x}px 0">
    <g class="aside" style.translate="0 {ground + stance.y}px">
      // A new key sets the legs going again.
      <g class="pair" class.back={stance.faces_back} key={(stance.x / 100, stance.faces_back)}>
        <ellipse class="shadow" cx={if stance.dog == :at_heel { -10 } else { 42 }} rx="72" ry="6"/>
        <Mira pose={stance.her}/>
        if stance.her == :upright { <path class="handle" d={handle(stance.dog)}/> }
        <Dobson pose={stance.dog}/>
      </g>
      children()
    </g>
  </g>
}

table handle(pose: DogPose) -> Str {
  :sitting => "M22 -76 L60 -44"
  :pulling => "M22 -76 L82 -40"
  _        => "M22 -76 L70 -52"
}

view Mira(pose: HerPose) {
  <g class="mira {pose.name}">
    <g class="leg far"><path class="dark" d="M-9 -60 h10 v53 l8 3 v4 h-18 Z"/></g>
    <g class="leg"><path class="dark" d="M0 -60 h10 v53 l8 3 v4 h-18 Z"/></g>
    if pose == :reaching {
      <path class="coat" d="M4 -122 L56 -108 L54 -99 L2 -108 Z"/>
      <circle class="skin" cx="59" cy="-102" r="5.5"/>
    }
    if pose == :with_cane { <path class="cane" d="M22 -76 L76 -2"/> }
    <path class="coat" d="M-11 -124 Q2 -131 13 -122 L21 -50 Q0 -43 -21 -50 Z"/>
    <rect class="mid" x="-28" y="-88" width="22" height="24" rx="4"/>
    <path class="coat sleeve" d="M-4 -118 Q4 -124 8 -116 L12 -97 L25 -82 L18 -75 L2 -92 Z"/>
    <circle class="skin" cx="22" cy="-77" r="5"/>
    <circle class="dark" cx="-13" cy="-152" r="8"/>
    <path class="skin" d="M-10 -142 a13 13 0 0 1 26 -2 l3 6 l-4 2 a13 13 0 0 1 -25 -6 Z"/>
    <path class="dark" d="M-11 -137 a15 15 0 0 1 26 -14 q-12 1 -16 10 q-4 -1 -4 5 Z"/>
    <path class="fine" d="M7 -143 q3 2 6 0"/>
    <path class="gold" d="M-9 -131 q10 5 20 1 l2 7 q-9 4 -18 1 l-9 15 l-7 -4 Z"/>
  </g>
}

view Dobson(pose: DogPose) {
  <g class="dobson {pose.name}">
    if pose == :sitting { <Sitting/> } else { <OnFourFeet/> }
  </g>
}

view OnFourFeet() {
  <g transform="translate(62 0)">
    <g class="tail"><path class="fur" d="M-30 -52 Q-48 -54 -56 -72 Q-58 -48 -33 -41 Z"/></g>
    <g class="leg"><path class="shaded-fur" d="M-24 -36 h11 l-4 30 l4 2 v4 h-12 Z"/></g>
    <g class="leg far"><path class="shaded-fur" d="M12 -34 h10 v28 l4 2 v4 h-13 Z"/></g>
    <g class="leg far"><path class="fur" d="M-35 -42 h18 l-9 22 v14 l4 2 v4 h-13 l-1 -20 Z"/></g>
    <g class="leg"><path class="fur" d="M20 -36 h12 l-2 30 l4 2 v4 h-13 Z"/></g>
    <path
      class="fur"
      d="M-36 -40 Q-37 -55 -20 -54 L12 -55 Q30 -70 40 -54 Q38 -22 16 -23 L-10 -28 Q-35 -24 -36 -40 Z"
    />
    <path class="harness" d="M8 -54 V-25 M8 -41 L36 -39"/>
    <g transform="translate(35 -66)"><Head/></g>
  </g>
}

// He turns to face her, across her path.
view Sitting() {
  <g transform="translate(64 0) scale(-1 1)">
    <g class="tail"><path class="fur" d="M-20 -9 Q-38 -6 -48 -16 Q-44 2 -20 -1 Z"/></g>
    <path class="shaded-fur" d="M6 -30 h10 v24 l4 2 v4 h-13 Z"/>
    <path
      class="fur"
      d="M-24 0 Q-32 -22 -8 -42 L4 -64 L24 -56 Q28 -38 23 -28 V-6 l4 2 v4 h-13 V-20 L4 -6 l4 2 v4 Z"
    />
    <path class="harness" d="M-3 -47 L13 -22 M4 -36 L25 -40"/>
    <g transform="translate(14 -68)"><Head/></g>
  </g>
}

view Head() {
  <g class="head">
    <path
      class="fur"
      d="M-14 0 a14 14 0 0 1 26 -7 l13 3 q5 1 4 7 q-1 9 -12 9 l-14 2 a14 14 0 0 1 -17 -14 Z"
    />
    <ellipse class="dot" cx="27" cy="-1" rx="4" ry="3.2"/>
    <circle class="dot" cx="6" cy="-4" r="2"/>
    <path class="fine" d="M23 7 q-7 2 -12 -1"/>
    <path class="shaded-fur" d="M-10 -11 q9 -3 10 4 q0 14 -7 17 q-9 -6 -3 -21 Z"/>
  </g>
}
