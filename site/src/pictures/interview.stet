// The room at the end of the journey. He sees three people in it, and she hears three voices.
import ./pair { Pair }
import ./stance { Stance }

const chairs = [400, 476, 552]

pub view InterviewSeen() {
  <svg class="picture seen" viewBox="0 20 640 260" role="img" aria-label="Three people at a desk">
    <rect class="wall" width="640" height="190"/>
    <rect class="pale" y="190" width="640" height="110"/>
    <rect class="sky" x="60" y="40" width="240" height="110"/>
    <path class="pale" d="M60 150 v-34 h40 v-20 h34 v32 h60 v-44 h30 v26 h76 v40 Z"/>
    <path class="trim" d="M60 40 h240 v110 h-240 Z M140 40 v110 M220 40 v110"/>
    for x in chairs { <Interviewer x={x}/> }
    <Desk/>
    <Arrived/>
  </svg>
}

pub view InterviewImagined() {
  <svg class="picture imagined" viewBox="0 20 640 260" role="img" aria-label="Three voices">
    <g class="backdrop"><Desk/></g>
    for i, voice in ["brisk", "kind", "has a cold"] key i {
      <g class="ripple" transform="translate({chairs[i]} 120)">
        for ring in 1..=3 {
          <circle r={ring * 9} style.animation-delay="{ring * 200 + i * 600}ms"/>
        }
        <text y="-38">{voice}</text>
      </g>
    }
    <Arrived/>
  </svg>
}

view Interviewer(x: Int) {
  <g transform="translate({x} 120)">
    <path class={if x == chairs[1] { "mid" } else { "dark" }} d="M-24 60 q0 -44 24 -44 t24 44 Z"/>
    <circle class="skin" r="14"/>
    <path
      class={if x == chairs[1] { "white" } else { "dark" }}
      d="M-14 -3 a14 14 0 1 1 27 8 q-6 -14 -27 -8 Z"
    />
    <circle class="dot" cx="-7" cy="2" r="1.6"/>
  </g>
}

view Desk() {
  <rect class="meat" x="366" y="180" width="220" height="62"/>
  <rect class="shaded-fur" x="354" y="172" width="244" height="11" rx="3"/>
}

view Arrived() {
  <Pair stance={Stance { x: 190, dog: :sitting }}></Pair>
}
