/* The drawings in src/art. */
.art { display: block; stroke: var(--ink); stroke-width: 3; stroke-linecap: round; stroke-linejoin: round }
.art .line { fill: none }
.art .enamel { fill: #fff }
.art .pupil { fill: var(--ink); stroke: none }

.face .line { stroke-width: 4 }
.face .skin { fill: #f0bb8f }
.face .hair { fill: #6b3f2a }
.face.spikes .hair { fill: #d9822b }
.face.pigtails .hair { fill: #a2492a }
.face.parting .hair { fill: #4b3a3f }
.face .shirt { fill: var(--side) }
.face .cheek { fill: #ee3557; stroke: none; transition: r .5s .3s, opacity .5s .3s }
.face .pupil { translate: calc(var(--facing) * 3px) 0 }
.face .mouth { fill: #5c1c34 }
.face .tongue { fill: #ee6f86; stroke: none }
.face .gum { fill: #f58fa1; stroke-width: 2 }
.face .steady { fill: #f3ebdc }
.face .glint { stroke: #b9e2f7 }
.face .glasses { fill: #ffffff55; stroke-width: 4 }
.face .ice { fill: #8fd3f4 }
.face .frost { stroke: #fff }
.face .head { transform-origin: 120px 210px; transition: rotate .4s }
.face.sly .head { rotate: calc(var(--facing) * 5deg) }
.face.hurting .head { animation: wince .12s 6 alternate }
.face .ice-pack { transform-origin: 192px 170px; animation: pop .3s .4s backwards }

.fairy .wings { fill: #d5f0ff; transform-origin: 60px 92px; animation: flutter .9s ease-in-out infinite alternate }

/* A looser tooth hangs lower, and swings further. */
.face .wobbly {
  transform-origin: 133px 140px;
  translate: 0 calc(var(--looseness) * 7px);
  transition: translate .5s .3s;
  animation: wobble .55s ease-in-out infinite alternate;
}

.face .wobbly.out { animation: fly-out 1s .3s cubic-bezier(.3, -.5, .4, 1.2) both }

@keyframes wobble {
  from { rotate: calc(-3deg - var(--looseness) * 26deg) }
  to { rotate: calc(2deg + var(--looseness) * 12deg) }
}

@keyframes fly-out { to { translate: 76px -122px; rotate: 380deg; filter: drop-shadow(0 0 8px var(--gold)) } }
@keyframes flutter { to { scale: .88 1 } }
@keyframes wince { from { rotate: -3deg } to { rotate: 3deg } }
@keyframes pop { from { scale: .3; opacity: 0 } }
