/* The chart of a race. */
.chart { display: grid; gap: 16px }
.plot { position: relative; height: 220px }
.plot svg { overflow: visible; width: 100%; height: 100% }
.plot stop { stop-color: var(--side-tint) }
.plot polyline { fill: none; stroke: var(--ink); stroke-width: 3; stroke-linecap: round; stroke-linejoin: round; vector-effect: non-scaling-stroke }
.guides { stroke: #382a4530; stroke-dasharray: 4 4; vector-effect: non-scaling-stroke }
.edge { position: absolute; left: 0; color: var(--side); font-size: .8rem }
.edge.left { top: 2px }
.edge.right { bottom: 2px }

.pin {
  display: grid;
  flex: none;
  place-items: center;
  width: 24px;
  height: 24px;
  border: 2px solid var(--tone);
  border-radius: 50%;
  color: #fff;
  background: var(--tone);
  font: 700 .8rem var(--font-sans);
}

.pin.hollow { color: var(--tone); background: var(--sheet) }
.stem { position: absolute; border-left: 2px dotted var(--tone); translate: -1px }
.stem.left { top: -16px; bottom: calc(100% - var(--y)) }
.stem.right { top: var(--y); bottom: -16px }
.marker { position: absolute; translate: -50% -50% }
.marker .tag { position: absolute; bottom: 28px; left: 50%; border: 1px solid; translate: -50% }
.marker.high .tag { top: 28px; bottom: auto }

.strip { display: grid; grid-template-columns: repeat(var(--columns), minmax(0, 1fr)); row-gap: 2px; font-size: .8rem }
.strip strong { grid-column: 1 / -1; color: var(--side) }
.strip.right strong { grid-row: 2 }
.strip .advice { font-weight: 700; line-height: 22px; text-align: center }

.advice { border: 1.5px solid transparent; border-radius: 6px }
.advice.barred { border: 1.5px dashed #c9bda9; color: var(--soft-ink) }
.advice.wait { background: #dfd2fa }
.advice.close { background: linear-gradient(135deg, #dfd2fa 50%, #8fe0b5 0) border-box }
.advice.raise { background: #8fe0b5 }
.advice.collect { color: #fff; background: var(--good) }

.chart figcaption { display: flex; flex-wrap: wrap; gap: 4px 16px; margin: 0; color: var(--soft-ink); font-size: .85rem }
.chart figcaption span { display: flex; align-items: center; gap: 6px }
.chart figcaption i { width: 22px; height: 16px }
