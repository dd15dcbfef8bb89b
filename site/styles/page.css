/* The colors, and the parts that every screen uses. */
:root {
  --ink: #382a45;
  --soft-ink: #6a5c74;
  --paper: #fdf3e1;
  --sheet: #fffdf8;
  --rule: #e6d8c3;
  --gold: #ffcb47;
  --sore: #cf2f55;
  --sore-tint: #ffe1e6;
  --good: #19764f;
  --good-tint: #d9f3e3;
  --outline: 2px solid var(--ink);
  --radius: 12px;
  --font-size: 15px;
  --font-sans: ui-rounded, "Nunito", "Trebuchet MS", "Liberation Sans", sans-serif;
  --font-heading: "Cooper Black", "Rockwell", Georgia, "DejaVu Serif", serif;
}

.left { --side: #1f6fb5; --side-tint: #d9ecfb; --facing: 1 }
.right { --side: #bd5210; --side-tint: #ffe3c7; --facing: -1 }

body {
  min-height: 100dvh;
  color: var(--ink);
  background: radial-gradient(#f1dfc0 1.5px, transparent 2px) 0 0 / 26px 26px var(--paper);
}

h1, h2, h3 { font-family: var(--font-heading); font-weight: 700 }
h1, h2, h3, p, figure, dl, dd { margin: 0 }

.page {
  display: grid;
  grid-template-columns: minmax(0, 1fr);
  gap: 12px;
  max-width: 1080px;
  margin-inline: auto;
  padding: 10px clamp(10px, 2vw, 20px) 20px;
  outline: none;
}

.masthead { display: flex; flex-wrap: wrap; align-items: center; justify-content: end; gap: 2px; min-height: 40px }
.masthead h1 { flex: 1; font-size: clamp(1rem, 3.6vw, 1.5rem) }

.sheet { border: var(--outline); border-radius: 18px; background: var(--sheet) }

button.chunky {
  height: auto;
  padding: 10px 22px;
  border: var(--outline);
  border-radius: 14px;
  color: var(--ink);
  background: var(--sheet);
  box-shadow: 0 4px 0 var(--ink);
  font-size: 1.1rem;
  font-weight: 700;
  transition: translate .1s, box-shadow .1s, opacity .2s;
}

button.chunky.gold { background: var(--gold) }
button.chunky:active { translate: 0 3px; box-shadow: 0 1px 0 var(--ink) }

.tag {
  padding: 2px 9px;
  border-radius: 99px;
  color: var(--tone, var(--soft-ink));
  background: var(--tone-tint, #f0e9de);
  font-size: .82rem;
  font-weight: 700;
  white-space: nowrap;
}

/* The colors of the coach's verdicts, as remarks.tone names them. */
.early { --tone: #6b46b8; --tone-tint: #ebe2fd }
.late { --tone: #8a5d00; --tone-tint: #fff0c2 }
.good { --tone: var(--good); --tone-tint: var(--good-tint) }
.bad { --tone: #b81f45; --tone-tint: var(--sore-tint) }

dialog { border: var(--outline); color: var(--ink); background: var(--sheet) }
dialog.help { width: min(640px, 100vw - 20px); max-width: none }
.help header { display: flex; align-items: center; justify-content: space-between }
.help h3 { margin-block: 14px 2px }
.help .shortcuts { margin-top: 6px }

/* An animation is skipped to its end, and not removed, since its last frame may be the news. */
@media (prefers-reduced-motion: reduce) {
  *, ::before, ::after, ::backdrop { animation-duration: 0s !important; animation-delay: 0s !important; transition: none !important }
}
