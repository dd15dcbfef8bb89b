/* The siblings, the track, the prompt and the coach's tips. */
.stage { display: grid; grid-template-columns: minmax(0, 1fr) 24% minmax(0, 1fr); overflow: hidden }

.sibling { display: flex; align-items: end; gap: 10px; padding: 14px 14px 0; transition: background-color .4s }
.sibling.right { flex-direction: row-reverse }
.sibling.active { background-color: var(--side-tint) }
.sibling .face { flex: 0 1 min(230px, 29vh); min-width: 0 }
.sibling .facts { flex: 1 0 136px; align-self: center; display: grid; gap: 2px; min-width: 0 }

/* Here and on the track, a name doesn't grow with the font, since more of it would then be cut off. */
.sibling h2 { overflow: hidden; color: var(--side); font-size: min(1.5rem, 24px); text-overflow: ellipsis; white-space: nowrap }
.winnings { font-weight: 700 }

.soreness { margin-block: 12px; color: var(--soft-ink); font-size: .85rem }
.pips { display: flex; gap: 3px; max-width: 136px; margin-top: 2px }
.pips span { flex: 1; height: 14px; border: var(--outline); border-radius: 7px; background: #fff; transition: background .3s .3s }
.pips .lit { background: var(--sore) }

.last-turn { --die: 42px; display: flex; align-items: center; gap: 6px; min-height: var(--die); color: var(--soft-ink) }
.last-turn .treat-picture { width: calc(var(--die) - 6px) }
.last-turn .die { border: var(--outline); box-shadow: 0 3px 0 var(--ink); animation: tumble .5s ease-out }
.last-turn .die.sore { animation-duration: .6s }
.last-turn .die.lost { color: var(--soft-ink); background: linear-gradient(135deg, #eee 47%, var(--sore) 0 53%, #eee 0) }

@keyframes tumble {
  0% { translate: 0 70px; rotate: -400deg; opacity: 0 }
  60% { translate: 0 -12px; opacity: 1 }
}

.track { display: grid; grid-template-columns: fit-content(22%) 1fr 3.6em; gap: 12px 22px; padding: 14px 18px }
.lane { display: grid; grid-column: 1 / -1; grid-template-columns: subgrid; align-items: center }
.lane strong { overflow: hidden; color: var(--side); font-size: min(1em, 16px); text-overflow: ellipsis; white-space: nowrap }
.lane .count { font-weight: 700; text-align: end; white-space: nowrap }

.squares {
  height: 22px;
  border: var(--outline);
  border-radius: 6px;
  background: linear-gradient(90deg, #fff 50%, var(--side-tint) 0) 0 0 / calc(200% / var(--goal));
}

.covered {
  position: relative;
  width: calc(100% * var(--looseness) / var(--goal));
  height: 100%;
  background: color-mix(in srgb, var(--side) 75%, transparent);
  transition: width .5s .3s;
}

.covered svg { position: absolute; top: -8px; right: -17px; width: 34px; max-width: none }

.prompt { display: flex; align-items: center; justify-content: space-between; gap: 8px 16px; min-height: 62px; padding-inline: 4px }
.prompt [role="status"] { overflow-wrap: anywhere }
.prompt h2 { color: var(--side, var(--ink)); font-size: 1.45rem }
.prompt p { font-size: 1rem }
.answers { display: flex; align-items: center; gap: 10px; color: var(--soft-ink) }

.tips { display: flex; flex-wrap: wrap; align-items: center; gap: 6px 14px; margin-top: 4px }
.tips .fairy { width: 56px }
.tip { flex: 1 1 240px }
.tip p { width: fit-content; padding: 6px 14px; border: var(--outline); border-radius: 16px 16px 16px 2px; background: var(--sheet) }
.first-word { display: flex; flex-wrap: wrap; gap: 4px 16px }
.chances { display: flex; flex-wrap: wrap; gap: 0 14px }
.chances.both { flex-direction: column; font-size: .9rem }
.chances strong { color: var(--side) }
