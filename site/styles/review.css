/* The coach's review. */
.summary {
  display: grid;
  grid-template-columns: 1fr 1fr;
  gap: 14px;
  padding: clamp(10px, 2vw, 20px);
  border: var(--outline);
  border-radius: 18px;
  background:
    radial-gradient(#ffffff50 1px, transparent 2px) 10px 6px / 97px 61px,
    radial-gradient(#ffcb4770 1.5px, transparent 2.5px) 50px 40px / 151px 113px,
    linear-gradient(#2c2259, #4a3585);
}

.summary > header { display: flex; grid-column: 1 / -1; flex-wrap: wrap; align-items: center; justify-content: center; gap: 10px 20px }
.summary .fairy { width: 124px; padding: 8px 6px 0; border-radius: 50%; background: #fff3cf }
.verdict { flex: 1 1 280px; color: #fff }
.verdict, .report h3, .report dt, .race h2, .scene, .call header { overflow-wrap: anywhere }
.verdict h2 { font-size: clamp(1.4rem, 3vw, 2rem) }
.verdict p { margin-top: 4px; color: #e6dcff; font-size: 1.1rem }
.units { grid-column: 1 / -1; color: #e6dcff; font-size: .9rem; text-align: center }

.report { display: grid; grid-template-rows: auto 1fr auto; gap: 8px; padding: 12px 16px }
.report h3 { color: var(--side); font-size: 1.25rem }
.report .calls { display: flex; flex-wrap: wrap; align-content: start; gap: 4px }
.report .tag, .call .tag { white-space: normal }
.report dl { display: block }
.report dl div { display: flex; justify-content: space-between; font-variant-numeric: tabular-nums }
.report dt { color: inherit }
.report .total { margin-top: 4px; padding-top: 4px; border-top: var(--outline); font-weight: 700 }

.races { padding: 8px clamp(10px, 2vw, 20px) 20px }
.races [role="tablist"] { flex-wrap: wrap; row-gap: 0 }
.race { display: grid; grid-template-columns: minmax(0, 1fr); gap: 14px; padding-top: 16px }
.race h2 { font-size: 1.3rem }

.moment { display: grid; grid-template-columns: 13.75rem 1fr 1fr; gap: 14px; padding-top: 14px; border-top: 2px dotted var(--rule) }
.moment h3 { display: flex; align-items: center; gap: 8px; font-size: 1rem }
.snapshot { margin-top: 8px; font-size: .85rem }
.snapshot strong { color: var(--side) }
.snapshot .bar { overflow: hidden; height: 8px; border-radius: 4px; background: var(--side-tint) }
.snapshot .bar div { height: 100%; background: var(--side) }

.call { display: grid; grid-template-rows: auto 1fr auto; gap: 8px; padding: 12px; border-radius: 12px; background: var(--tone-tint) }
.call:nth-child(2):last-child { grid-column: 2 / -1 }
.call em { font-style: normal; font-weight: 700 }
.call header { display: flex; flex-wrap: wrap; align-items: center; gap: 4px 8px }
.call .tag { color: #fff; background: var(--tone) }

.options { display: flex; flex-wrap: wrap; gap: 8px }
.options div { display: flex; gap: 8px; padding: 2px 10px; border: 2px dashed #382a4530; border-radius: 8px }
.options .chosen { border: 2px solid var(--tone); background: var(--sheet) }
.options dt { color: inherit }
.options dd { font-weight: 700 }

.race summary { font: 700 1.1rem var(--font-heading) }
.log { margin-bottom: 8px }
.log tr { --row-background: var(--sheet) }
.log td, .log .tag { white-space: normal }
.log .numeric { white-space: nowrap }
.log [data-label="Sibling"] { overflow-wrap: anywhere }
.log .tag { display: inline-block; margin-inline-end: 4px }
