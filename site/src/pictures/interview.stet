// The room at the end of the journey. On Monday he sees three people in it, and she hears three
// voices. After that it has her desk.
import ./pair { Pair }
import ./stance { Stance }

const chairs = [400, 476, 552]

pub view InterviewSeen() {
  <svg class="picture seen" viewBox="0 20 640 260" role="img" aria-label="Three people at a desk">
    <Room/>
    for x in chairs { <Interviewer x={x}/> }
    <Desk/>
    <Arrived/>
  </svg>
}

pub view InterviewImagined() {
  <svg class="picture imagined" viewBox="0 20 640 260" role="img" aria-label="Three voices">
    <g class="backdrop"><Desk/></g>
    <Sounds captions={["brisk", "kind", "has a cold"]} y={120}/>
    <Arrived/>
  </svg>
}

pub view WorkSeen() {
  <svg class="picture seen" viewBox="0 20 640 260" role="img" aria-label="Her desk, and his bowl">
    <Room/>
    <rect class="white" x="500" y="44" width="104" height="70" rx="3"/>
    <path class="joint" d="M510 60 h84 M510 78 h84 M510 96 h84"/>
    <path class="fine" d="M510 54 l30 50 l26 -50 l28 50 M516 104 l36 -50 l30 50"/>
    <Workplace/>
    <Arrived/>
  </svg>
}

pub view WorkImagined() {
  <svg class="picture imagined" viewBox="0 20 640 260" role="img" aria-label="An office's sounds">
    <g class="backdrop"><Workplace/></g>
    <Sounds captions={["typing", "a kettle", "a printer"]} y={88}/>
    <Arrived/>
  </svg>
}

view Room() {
  <rect class="wall" width="640" height="190"/>
  <rect class="pale" y="190" width="640" height="110"/>
  <rect class="sky" x="60" y="40" width="240" height="110"/>
  <path class="pale" d="M60 150 v-34 h40 v-20 h34 v32 h60 v-44 h30 v26 h76 v40 Z"/>
  <path class="trim" d="M60 40 h240 v110 h-240 Z M140 40 v110 M220 40 v110"/>
}

view Sounds(captions: List<Text>, y: Int) {
  for i, caption in captions key i {
    <g class="ripple" transform="translate({chairs[i]} {y})">
      for ring in 1..=3 {
        <circle r={ring * 9} style.animation-delay="{ring * 200 + i * 600}ms"/>
      }
      <text y="-38">{caption}</text>
    </g>
  }
}

view Workplace() {
  <Desk/>
  <path class="dark" d="M392 122 h66 v40 h-28 v6 h12 v4 h-34 v-4 h12 v-6 h-28 Z"/>
  <rect class="glass" x="396" y="126" width="58" height="32"/>
  <path class="white" d="M480 172 v-12 h48 v12 Z"/>
  <path class="coat" d="M552 172 v-18 h16 v3 a6 6 0 0 1 0 12 v3 Z"/>
  <path class="coat" d="M318 266 l6 -16 h36 l6 16 Z"/>
  <ellipse class="water" cx="342" cy="250" rx="18" ry="4"/>
}

view Interviewer(x: Int) {
  <g transform="translate({x} 120)">
    <path class={if x == chairs[1] { "mid" } else { "dark" }} d="M-24 60 q0 -44 24 -44 t24 44 Z"/>
    <circle class="skin" r="14"/>
    <path
      class={if x == chairs[1] { "white" } else { "dark" }}
      d="M-14 -3 a14 14 0 1 1 27 8 q-6 -14 -27 -8 Z"
    />
    <circle class="dot" cx="-7" cy="2" r="1.6"/>
  </g>
}

view Desk() {
  <rect class="meat" x="366" y="180" width="220" height="62"/>
  <rect class="shaded-fur" x="354" y="172" width="244" height="11" rx="3"/>
}

view Arrived() {
  <Pair stance={Stance { x: 190, dog: :sitting }}></Pair>
}
