/* The treats and their dice. */
.treats { display: grid; grid-template-columns: repeat(3, minmax(0, 1fr)); gap: 12px }

button.treat {
  --die: clamp(24px, 2.9vw, 34px);
  display: grid;
  grid-template-columns: 54px 1fr;
  align-items: center;
  gap: 5px 8px;
  padding: 12px 14px;
  border: var(--outline);
  border-radius: 18px;
  background: var(--sheet);
  box-shadow: 0 4px 0 var(--ink);
  text-align: start;
  transition: translate .12s, box-shadow .12s, opacity .2s;
}

button.treat:hover { translate: 0 -2px; box-shadow: 0 6px 0 var(--ink) }
button.treat[aria-disabled="true"] { translate: 0 3px; box-shadow: 0 1px 0 var(--ink); opacity: .55; cursor: default }
.treat .treat-picture { grid-row: span 2 }
.treat strong { font: 700 1.15rem var(--font-heading) }
.treat .dice { display: contents }
.risks { display: flex; align-items: start; gap: 4px; min-height: 26px }
.faces { display: flex; grid-column: 1 / -1; align-items: center; gap: 4px }
.faces small { flex: 0 1 max(58px, 3.625rem); color: var(--soft-ink) }

.die {
  display: inline-grid;
  flex: none;
  place-items: center;
  width: var(--die);
  height: var(--die);
  border: 1.5px solid;
  border-radius: 24%;
  font-size: calc(var(--die) * .5);
  font-weight: 700;
  line-height: 1;
}

.die.progress { color: var(--good); background: var(--good-tint) }
.die.sore { color: #b81f45; background: var(--sore-tint) }
.die.ouch { border-color: var(--sore); color: #fff; background: var(--sore) }
