/* The coach's review. */
.early { --tone: #6b46b8; --tone-tint: #ebe2fd }
.late { --tone: #8a5d00; --tone-tint: #fff0c2 }

.races { padding: 8px clamp(10px, 2vw, 20px) 20px }
.race { display: grid; grid-template-columns: minmax(0, 1fr); gap: 14px }
.race h2 { font-size: 1.3rem }

.moment { display: grid; grid-template-columns: 220px 1fr 1fr; gap: 14px; padding-top: 14px; border-top: 2px dotted var(--rule) }
.moment h3 { display: flex; align-items: center; gap: 8px; font-size: 1rem }
.snapshot { margin-top: 8px; font-size: .85rem }
.snapshot strong { color: var(--side) }
.snapshot .bar { overflow: hidden; height: 8px; border-radius: 4px; background: var(--side-tint) }
.snapshot .bar div { height: 100%; background: var(--side) }

.call { display: grid; grid-template-rows: auto 1fr auto; gap: 8px; padding: 12px; border-radius: 12px; background: var(--tone-tint) }
.call:nth-child(2):last-child { grid-column: 2 / -1 }
.call header { display: flex; flex-wrap: wrap; align-items: center; gap: 4px 8px }
.call .tag { color: #fff; background: var(--tone) }

.options { display: flex; flex-wrap: wrap; gap: 8px }
.options div { display: flex; gap: 8px; padding: 2px 10px; border: 2px dashed #382a4530; border-radius: 8px }
.options .chosen { border: 2px solid var(--tone); background: var(--sheet) }
.options dt { color: inherit }
.options dd { font-weight: 700 }

@media (max-width: 800px) {
  .moment { display: flex; flex-direction: column; gap: 10px }
}
