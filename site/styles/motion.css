/* How the pair and the things move. It's the same in both pictures. */
.across { transition: translate 1.5s ease-in-out; animation: enter 1.3s ease-out; }
.aside { transition: translate 0.7s ease-in-out; }
/* He's already sitting in these pictures, so the pair doesn't walk in. */
:is(.cover, .ending) :is(.across, .leg) { animation: none; }
@keyframes enter { from { translate: -130px 0; } }

.pair.back { scale: -1 1; }

.leg { transform-box: fill-box; transform-origin: 50% 5%; animation: stride 0.5s linear 3; }
.leg.far { animation-direction: reverse; }
@keyframes stride { 25% { rotate: 16deg; } 75% { rotate: -16deg; } }

.tail { transform-box: fill-box; transform-origin: 100% 85%; animation: wag 0.6s ease-in-out infinite alternate; }
@keyframes wag { from { rotate: -8deg; } to { rotate: 10deg; } }

.dobson, .mira, .head { transition: translate 0.4s, rotate 0.4s; }
.dobson.alert .tail { animation: none; rotate: -25deg; }
.dobson.alert .head { rotate: -10deg; }
.dobson.pulling { translate: 10px 8px; rotate: 4deg; }
.dobson.at_heel { translate: -92px 10px; }
.dobson.sitting .head { rotate: -28deg; }
.dobson.nose_down .head { translate: 9px 20px; rotate: 58deg; }
.dobson.nose_down .tail { animation-duration: 0.12s; }
.dobson.ashamed .head { translate: 2px 12px; rotate: 26deg; }
.dobson.ashamed .tail { animation: none; rotate: -80deg; }
.mira.stumbling { animation: stumble 0.5s 1s both; }
@keyframes stumble { to { rotate: -24deg; translate: 22px -2px; } }

.thing { transition: translate 1.2s 0.7s ease-in, opacity 0.4s 1.4s; }
.thing.gone { opacity: 0; }
.thing.gone.pigeon { translate: 130px -240px; }
.thing.gone.cart { translate: -90px 150px; transition-delay: 0s, 1s; }

.smell, .beacon { animation: flicker 0.9s ease-in-out infinite alternate; }
@keyframes flicker { to { opacity: 0.3; } }

.bubble { animation: fade 0.4s 0.5s both; }
@keyframes fade { from { opacity: 0; } }
