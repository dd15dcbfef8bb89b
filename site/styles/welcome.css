/* The first screen. */
.pitch { text-align: center }
.pitch h2 { font-size: clamp(1.6rem, 4.4vw, 2.6rem); line-height: 1.15 }
.pitch p { margin-top: 6px; color: var(--soft-ink); font-size: 1.1rem }

.basics { display: grid; grid-template-columns: repeat(auto-fit, minmax(260px, 1fr)); gap: 12px 24px; margin-block: 10px }
.basics > div { display: grid; grid-template-columns: 64px 1fr; align-items: center; gap: 12px }

.times-two {
  display: grid;
  place-items: center;
  width: 52px;
  height: 52px;
  margin: auto;
  border: 3px solid;
  border-radius: 10px;
  background: var(--gold);
  font-size: 1.4rem;
  font-weight: 700;
  rotate: -8deg;
}

.setup { display: grid; gap: 14px; max-width: none; padding: clamp(12px, 2vw, 20px) }
.setup h2 { font-size: 1.25rem }
.rivals { display: grid; grid-template-columns: repeat(4, minmax(0, 1fr)); gap: 12px }

button.rival {
  display: grid;
  align-content: start;
  justify-items: center;
  justify-content: stretch;
  gap: 2px;
  padding: 10px;
  border: 2px solid var(--rule);
  border-radius: 14px;
  text-align: center;
  white-space: normal;
}

button.rival:hover { border-color: var(--side) }
button.rival[aria-pressed="true"] { border-color: var(--ink); background: var(--side-tint); box-shadow: 0 4px 0 var(--ink) }
.rival .face { width: min(70%, 150px); margin-bottom: 6px }
.rival strong { font: 700 1.05rem var(--font-heading) }
.rival span { color: var(--soft-ink); font-size: .85rem }

.details { display: flex; flex-wrap: wrap; align-items: end; gap: 12px }
.details label { flex: 0 1 150px }
.details .limit { flex-basis: 90px }
.length { display: grid; justify-items: start; gap: 6px }
.length .segmented { flex-wrap: wrap }
.length small { color: var(--soft-ink); font-size: .85rem }
.details .chunky { margin-inline-start: auto }
