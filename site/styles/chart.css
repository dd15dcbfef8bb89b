/* The chart of a race. */
.chart { display: grid; grid-template-columns: minmax(0, 1fr); gap: 16px }

/* A turn's column is never narrower than a pin, with a little to spare. */
.course { display: grid; grid-template-columns: minmax(calc(var(--columns) * 1.75rem), 1fr); gap: 16px; overflow-x: auto }

.plot { position: relative; height: 13.75rem; container-type: inline-size }
.plot svg { overflow: visible; width: 100%; height: 100% }
.plot stop { stop-color: var(--side-tint) }
.plot polyline { fill: none; stroke: var(--ink); stroke-width: 3; stroke-linecap: round; stroke-linejoin: round; vector-effect: non-scaling-stroke }
.guides { stroke: #382a4530; stroke-dasharray: 4 4; vector-effect: non-scaling-stroke }
.edge { position: absolute; left: 0; color: var(--side); font-size: .8rem }
.edge.left { top: 2px }
.edge.right { bottom: 2px }

.pin {
  display: grid;
  flex: none;
  place-items: center;
  width: 1.5rem;
  height: 1.5rem;
  border: 2px solid var(--tone);
  border-radius: 50%;
  color: #fff;
  background: var(--tone);
  font: 700 .8rem var(--font-sans);
}

.pin.hollow { color: var(--tone); background: var(--sheet) }
.stem { position: absolute; border-left: 2px dotted var(--tone); translate: -1px }
.stem.left { top: -16px; bottom: calc(100% - var(--y)) }
.stem.right { top: var(--y); bottom: -16px }
.marker { position: absolute; translate: -50% -50% }
.marker .tag { border: 1px solid }

.marker .room {
  position: absolute;
  bottom: 1.75rem;
  left: 50%;
  display: flex;
  justify-content: center;
  width: calc(100cqw * var(--room) / var(--columns));
  translate: -50%;
  container-type: inline-size;
}

.marker.high .room { top: 1.75rem; bottom: auto }

/* A label that has too little room stands on end. "Just right" needs more than "Early" or "Late". */
@container (width < 3.4rem) { .marker .tag { padding: 9px 0; writing-mode: vertical-rl } }
@container (width < 5.5rem) { .marker.good .tag { padding: 9px 0; writing-mode: vertical-rl } }

.strip { display: grid; grid-template-columns: repeat(var(--columns), minmax(0, 1fr)); row-gap: 2px; font-size: .8rem }
.strip strong { position: sticky; left: 0; grid-column: 1 / -1; justify-self: start; color: var(--side) }
.strip.right strong { grid-row: 2 }
.strip .advice { font-weight: 700; line-height: 1.375rem; text-align: center }

.advice { border: 1.5px solid transparent; border-radius: 6px }
.advice.barred { border: 1.5px dashed #c9bda9; color: var(--soft-ink) }
.advice.wait { background: #dfd2fa }
.advice.close { background: linear-gradient(135deg, #dfd2fa 50%, #8fe0b5 0) border-box }
.advice.raise { background: #8fe0b5 }
.advice.collect { color: #fff; background: var(--good) }

.chart figcaption { display: flex; flex-wrap: wrap; gap: 4px 16px; margin: 0; color: var(--soft-ink); font-size: .85rem }
.chart figcaption span { display: flex; align-items: center; gap: 6px }
.chart figcaption i { flex: none; width: 22px; height: 16px }
