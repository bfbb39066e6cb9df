/* The drawings name their materials, and each picture decides what those look like. */
.picture { display: block; flex: none; width: 100%; height: auto; stroke-linecap: round; stroke-linejoin: round; }
.picture text { font: 600 13px var(--font-sans); text-anchor: middle; stroke: none; }

.picture :is(.fine, .pole, .trim, .joint, .gleam, .rail, .halo, .smell, .scribble, .lights, .strip, .studs, .handle, .harness, .cane) {
  fill: none;
}

.seen text { fill: var(--navy); }
.seen .sky { fill: #cfe2f3; }
.seen .wall { fill: #ece6cf; }
.seen .floor { fill: #d9d3bb; }
.seen .pale { fill: #c3cbd3; }
.seen .glass { fill: #a9c8e8; }
.seen .lit { fill: #fdf0b4; }
.seen .white { fill: #fffdf4; }
.seen .mid { fill: #8698b3; }
.seen :is(.dark, .dot) { fill: var(--navy); }
.seen .pit { fill: #18233a; }
.seen .coat { fill: #3c69ad; }
.seen .sleeve { fill: #2f5591; }
.seen .skin { fill: #a98a55; }
.seen .gold { fill: #f9cf2f; }
.seen .meat { fill: #96701f; }
.seen .water { fill: #8fc0ee; }
.seen .fur { fill: #efb94a; }
.seen .shaded-fur { fill: #cb9428; }
.seen .shadow { fill: var(--navy); opacity: 0.13; }

.seen .fine { stroke: var(--navy); stroke-width: 1.6; }
.seen .pole { stroke: var(--navy); stroke-width: 4.5; }
.seen .trim { stroke: #8698b3; stroke-width: 4; }
.seen .joint { stroke: #c6bfa4; stroke-width: 1.5; }
.seen .gleam { stroke: #fff; stroke-width: 2.5; opacity: 0.8; }
.seen .rail { stroke: #66799a; stroke-width: 3; }
.seen :is(.halo, .smell) { stroke: #d79c0c; stroke-width: 3; }
.seen .scribble { stroke: #fffdf4; stroke-width: 1.6; }
.seen .lights { stroke: #fbe37a; stroke-width: 6; stroke-dasharray: 5 3 12 3 3 9; stroke-linecap: butt; }
.seen .strip { stroke: #f4d968; stroke-width: 15; stroke-linecap: butt; }
.seen .studs { stroke: #c9a62c; stroke-width: 5; stroke-dasharray: 0 11; }
.seen .harness { stroke: #fffdf4; stroke-width: 4.5; }
.seen :is(.bubble, .loudspeaker) .white { stroke: var(--navy); stroke-width: 1.5; }
.seen :is(.handle, .cane) { stroke: var(--navy); stroke-width: 3; }
