/* The saucer of buttons, and the doubling cube. */
.stake { display: grid; grid-template-columns: minmax(0, 1fr); align-content: center; padding: 8px; text-align: center; overflow-wrap: anywhere }
.stake svg { overflow: visible; width: 100%; max-height: max(21vh, 100px) }
.stake .amount { font: 700 1.15rem var(--font-heading) }
.race-number, .holder { color: var(--soft-ink); font-size: .85rem }
.race-number { font-weight: 700 }

.pot { transition: translate .8s .4s }
.pot.won { translate: calc(var(--facing) * -54px) }
.pot.won .saucer { fill: #fff0c2 }
.saucer { fill: #f1ebfb }
.saucer-rim { fill: none; stroke: #b7a2e0; stroke-dasharray: 0 8 }
.wager .ridge { fill: none; stroke-width: 1.5; opacity: .4 }
.wager .holes { stroke-width: 4.5 }
.wager.proposed { fill-opacity: .2; stroke-dasharray: 3 6; animation: beckon .6s infinite alternate }
.dye-0 { fill: #f2708c }
.dye-1 { fill: #56c2a8 }
.dye-2 { fill: #ffcb47 }
.dye-3 { fill: #6fb1ee }
.dye-4 { fill: #b18cf0 }

.cube { fill: var(--gold); stroke-width: 2.5; translate: 0 66px; transition: translate .5s, scale .3s, rotate .3s }
.cube.held-left { translate: -86px 50px }
.cube.held-right { translate: 86px 50px }
.cube.offered { scale: 1.2; rotate: -10deg }
.cube .top { fill: #ffe49a }
.cube .flank { fill: #dfa21a }
.cube text { fill: var(--ink); stroke: none; font-size: 22px; font-weight: 700; text-anchor: middle }

@keyframes beckon { to { opacity: .45 } }
