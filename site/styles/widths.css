/* Every change of layout that goes by the window's width, from the widest to the narrowest.

   Here a rem is the browser's own font size. That's usually 16 pixels, and the page has to fit with
   up to 24. So how a width is written says what a larger font does to it:

   - In pixels alone, it stays where it is.
   - As max(pixels, rem), both are about the same width at the usual font. A larger font brings the
     narrow layout in sooner, and a smaller one doesn't hold it back.
   - In rem alone, it follows the font either way. No phone is under 320 pixels, so 19.9rem is only
     reached with a large font.

   test/large_font.py tries large fonts just above 480, 640, 800 and 860 pixels, where the wider
   layout is tightest. The chart's labels go by their own room instead, in chart.css. */

/* The siblings' facts go above their faces, since both no longer fit beside the stake. */
@media (max-width: 860px) {
  .stage { grid-template-columns: minmax(0, 1fr) 30% minmax(0, 1fr) }
  .sibling, .sibling.right { flex-direction: column-reverse; align-items: center; gap: 6px; padding: 8px 6px 0 }
  .sibling .face { flex: none; width: clamp(96px, 22vw, 170px) }
  .sibling .facts { flex: none; gap: 0; width: clamp(96px, 100%, 136px); text-align: center }
  .sibling h2 { font-size: min(1.1rem, 17.6px) }
  .winnings { font-size: .8rem }
  .soreness { margin: 0 4px 6px; font-size: .75rem }
  .pips span { height: 11px }
  .last-turn { --die: 30px; justify-content: center; font-size: .8rem }
  .track { gap: 10px 18px; padding: 10px }
}

/* The treats, the report cards and a moment's cards each go into one column. */
@media (max-width: max(800px, 50rem)) {
  .treats { grid-template-columns: minmax(0, 1fr); gap: 9px }
  button.treat { --die: clamp(22px, 5vw, 1.375rem); grid-template-columns: 34px minmax(0, 1fr) auto; gap: 3px 6px; padding: 7px 9px }
  .treat strong { font-size: .95rem }
  .risks { grid-area: 2 / 2; flex-wrap: wrap; min-height: 0 }
  .risks .tag { padding: 1px 6px; font-size: .72rem }
  .faces { grid-column: 3; gap: 2px }
  .faces small { width: max(58px, 3.625rem) }
  .risks + .faces { grid-row: 1 }

  .summary, .moment { display: flex; flex-direction: column; gap: 10px }
}

/* Stet's data table turns its rows into cards at this width, so it isn't ours to choose. Only a
   card's figures need their labels. */
@media (max-width: 48rem) {
  .log tbody tr {
    display: grid;
    grid-template: "number sibling sibling sibling" "number move move move" "number coach coach coach" "number chance cost luck" / 2em 1fr 1fr 1fr;
    align-items: start;
    gap: 0;
    padding-block: 5px;
  }

  .log tbody td { margin: 0; padding: 0; font-size: .875rem; line-height: 1.25rem }
  .log tbody td::before { content: none }
  .log tbody td + .numeric::before { all: unset; content: attr(data-label) / ""; margin-inline-end: 5px; color: var(--soft-ink) }
  .log [data-label="No."] { grid-area: number }
  .log [data-label="Sibling"] { grid-area: sibling; font-weight: 700 }
  .log [data-label="Move"] { grid-area: move }
  .log [data-label="Coach"] { grid-area: coach }
  .log [data-label="Chance"] { grid-area: chance }
  .log [data-label="Cost"] { grid-area: cost }
  .log [data-label="Luck"] { grid-area: luck }
  .log .tag { padding: 0 7px; font-size: .78rem; vertical-align: top }
}

/* The prompt goes above its answers. Both are words, so they need more room in a large font. */
@media (max-width: max(640px, 40rem)) {
  .prompt { flex-direction: column; gap: 4px; min-height: 112px; text-align: center }
  .prompt h2 { font-size: 1.15rem }
  .prompt p { font-size: .85rem; line-height: 1.2 }
  .answers { min-height: 46px }
  .answers button.chunky { flex: 0 1 auto; padding: 8px 14px; font-size: 1rem; white-space: normal }
}

/* These fit in a large font as they are, so unlike the prompt they go by pixels alone. */
@media (max-width: 640px) {
  .stake { gap: 4px; padding: 4px }
  .stake .amount { font-size: min(.95rem, 5vw) }
  .race-number, .holder { font-size: .75rem; line-height: 1.2 }

  .rivals { grid-template-columns: repeat(2, minmax(0, 1fr)) }
  .details label, .details .chunky { flex-grow: 1 }
  .length button { padding-inline: 8px }
}

/* The labels shrink, to leave room for the dice beside a treat's name. */
@media (max-width: 480px) {
  .faces small { width: 2.625rem; font-size: .75rem }
}

/* The narrowest phones have no room for the dice beside a treat's name, so they go below it. */
@media (max-width: max(359px, 22.4rem)) {
  .treat .treat-picture { grid-row: span 3 }
  .risks { grid-area: 1 / 3; flex-direction: column; align-items: end; gap: 2px }
  .faces { grid-column: 2 / -1 }
  .risks + .faces { grid-row: 2 }
}

/* The title gets its own line. A touch screen has larger buttons, so there it does so sooner. */
@media (max-width: 19.9rem), (pointer: coarse) and (max-width: 21.5rem) {
  .masthead h1 { flex-basis: 100% }
  dialog { padding: 16px }
}

/* In "Every move", a move's figures each take a line. */
@media (max-width: 19.9rem) {
  .log tbody tr { grid-template: "number sibling" "number move" "number coach" "number chance" "number cost" "number luck" / 2em 1fr }
}
