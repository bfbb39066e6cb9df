// The seven places, as backdrops to a picture that's 640 by 300, whose floor begins at 190.
import ../rules/station { Place }

pub view Backdrop(place: Place) {
  <g class="backdrop">
    <rect class="wall" width="640" height="190"/>
    match place {
      :forecourt => <Forecourt/>
      :ticket_hall => <TicketHall/>
      :concourse => <Concourse/>
      :fork => <Fork/>
      :stairs => <Stairs/>
      :platform | :train => <Canopy has_bench={place == :platform}/>
    }
    <Floor/>
    if place == :platform { <Studs d="M0 203 H640"/> }
    if place == :train { <Studs d="M384 192 L430 300"/> }
  </g>
}

view Floor() {
  <rect class="floor" x="-5" y="190" width="650" height="115"/>
  <path class="joint" d="M0 216 H640 M0 256 H640"/>
  for tile in -2..=10 {
    <path class="joint" d="M{tile * 80} 190 L{tile * 116 - 144} 300"/>
  }
}

view Studs(d: Str) {
  <path class="strip" d={d}/>
  <path class="studs" d={d}/>
}

view Arch(x: Int, width: Int, top: Int, bottom: Int, fill: Literal) {
  <path
    class={fill}
    d="M{x} {bottom} V{top + width / 2} a{width / 2} {width / 2} 0 0 1 {width} 0 V{bottom} Z"
  />
}

view Forecourt() {
  <rect class="sky" width="640" height="190"/>
  <path class="white" d="M60 56 a16 16 0 0 1 26 -16 a22 22 0 0 1 42 2 a13 13 0 0 1 10 14 Z"/>
  <path class="pale" d="M0 190 V120 h44 v-24 h50 v40 h40 v-26 h56 v80 Z"/>
  <path class="wall" d="M210 190 V50 H450 L540 6 L630 50 H640 V190 Z"/>
  <rect class="pale" x="204" y="46" width="436" height="9"/>
  for x in [236, 316, 396] {
    <Arch x={x} width={48} top={96} bottom={166} fill="glass"/>
  }
  <Arch x={490} width={100} top={74} bottom={190} fill="mid"/>
  <circle class="white" cx="540" cy="38" r="17"/>
  <path class="fine" d="M540 26 v12 h-9"/>
}

view TicketHall() {
  for x in [30, 130, 230, 430, 530] {
    <Arch x={x} width={64} top={10} bottom={78} fill="glass"/>
  }
  <rect class="pale" y="90" width="640" height="7"/>
  for x in [20, 74, 250] {
    <rect class="mid" x={x} y="112" width="44" height="78" rx="5"/>
    <rect class="glass" x={x + 7} y="122" width="30" height="24" rx="2"/>
  }
  for x in [500, 545, 620] {
    <rect class="mid" x={x} y="140" width="16" height="50" rx="7"/>
  }
  <path class="glass" d="M516 152 h29 v20 h-29 Z M561 152 h24 v20 h-24 Z M596 152 h24 v20 h-24 Z"/>
}

view Concourse() {
  <path
    class="joint"
    d="M0 70 Q160 -50 320 70 Q480 -50 640 70 M0 40 Q160 -80 320 40 Q480 -80 640 40"
  />
  for x in [20, 250, 480] {
    <rect class="mid" x={x + 6} y="100" width="128" height="90"/>
    <rect class="lit" x={x + 14} y="104" width="112" height="46"/>
    <rect class="pale" x={x} y="150" width="140" height="8"/>
    for stripe in 0..7 {
      <path
        class={if stripe % 2 == 0 { "white" } else { "glass" }}
        d="M{x + stripe * 20} 82 h20 v22 a10 9 0 0 1 -20 0 Z"
      />
    }
    for cup in 0..3 {
      <path class="white" d="M{x + 30 + cup * 32} 136 h14 l-2 14 h-10 Z"/>
    }
  }
}

view Fork() {
  <rect class="pale" y="128" width="640" height="10"/>
  for x in [290, 490] {
    <Arch x={x - 10} width={140} top={62} bottom={190} fill="pale"/>
    <Arch x={x} width={120} top={72} bottom={190} fill="mid"/>
    <Arch x={x + 36} width={48} top={128} bottom={190} fill="lit"/>
  }
  <rect class="mid" x="20" y="14" width="200" height="66" rx="5"/>
  <path class="lights" d="M32 30 H208 M32 47 H180 M32 64 H200"/>
}

view Stairs() {
  <path class="pale" d="M0 96 L330 190 H0 Z"/>
  <path class="trim" d="M0 62 L300 148 V182 M100 91 v33 M200 120 v33"/>
  <path
    class="mid"
    d="M450 190 v-16 h24 v-16 h24 v-16 h24 v-16 h24 v-16 h24 v-16 h24 v-16 h24 v-16 h22 V190 Z"
  />
  <path class="trim" d="M456 174 V128 L640 6 M552 110 V64"/>
}

view Canopy(has_bench: Bool) {
  <rect class="sky" width="640" height="190"/>
  <path
    class="pale"
    d="M0 190 V150 h70 v-22 h60 v32 h90 v-44 h40 v30 h110 v-16 h80 v26 h90 v-36 h100 V190 Z"
  />
  for x in [50, 290, 570] {
    <rect class="mid" x={x} y="20" width="12" height="170"/>
    <path class="trim" d="M{x - 40} 28 q44 4 46 46 q2 -42 46 -46"/>
  }
  for board in 0..32 {
    <path class="white" d="M{board * 20} 0 h20 v22 l-10 10 l-10 -10 Z"/>
  }
  if has_bench {
    <path class="trim" d="M330 152 h80 M330 162 h80 M326 172 h88 M338 152 v38 M402 152 v38"/>
  }
}
