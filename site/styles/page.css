/* The colors, and the parts that every screen uses. */
:root {
  --ink: #382a45;
  --soft-ink: #6a5c74;
  --paper: #fdf3e1;
  --sheet: #fffdf8;
  --rule: #e6d8c3;
  --gold: #ffcb47;
  --sore: #cf2f55;
  --sore-tint: #ffe1e6;
  --good: #19764f;
  --good-tint: #d9f3e3;
  --outline: 2px solid var(--ink);
  --radius: 12px;
  --font-sans: ui-rounded, "Nunito", "Trebuchet MS", "Liberation Sans", sans-serif;
  --font-heading: "Cooper Black", "Rockwell", Georgia, "DejaVu Serif", serif;
}

.left { --side: #1f6fb5; --side-tint: #d9ecfb; --facing: 1 }
.right { --side: #bd5210; --side-tint: #ffe3c7; --facing: -1 }

body {
  min-height: 100dvh;
  color: var(--ink);
  background: radial-gradient(#f1dfc0 1.5px, transparent 2px) 0 0 / 26px 26px var(--paper);
}

h1, h2, h3 { font-family: var(--font-heading); font-weight: 700 }

.page {
  display: grid;
  grid-template-columns: minmax(0, 1fr);
  gap: 12px;
  max-width: 1080px;
  margin-inline: auto;
  padding: 10px clamp(10px, 2vw, 20px) 20px;
  outline: none;
}

@media (prefers-reduced-motion: reduce) {
  *, ::before, ::after { animation: none !important; transition: none !important }
}
