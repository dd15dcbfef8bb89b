/* A high-contrast theme takes away fills, and leaves drawings in their own colors. So whatever
   is told by a fill or a line is drawn again here, in the theme's colors. */
@media (forced-colors: active) {
  .pips .lit, .covered, .snapshot .bar div { background: CanvasText }
  .snapshot .bar { border: 1px solid }
  .sibling.active { border-radius: 16px; outline: 3px solid Highlight; outline-offset: -3px }

  /* The rules name the dice by their colors, so they keep them. */
  .die { forced-color-adjust: none }

  button.rival[aria-pressed="true"] { background: Highlight; box-shadow: none }
  .rival[aria-pressed="true"] span { color: inherit }

  .plot polyline { stroke: CanvasText }
  .plot stop { stop-color: var(--side); stop-opacity: .35 }
  .guides { stroke: CanvasText }
  .pin:not(.hollow) { border-color: CanvasText; color: Canvas; background: CanvasText; forced-color-adjust: none }

  /* The stronger the call to double, the more of its box is filled. */
  .chart .advice { border-width: 2px; border-color: CanvasText; color: CanvasText; background: Canvas; forced-color-adjust: none }
  .chart .advice.close { background: linear-gradient(to top, CanvasText 7px, Canvas 0) border-box }
  .chart .advice.raise { box-shadow: inset 0 0 0 3px CanvasText }
  .chart .advice.collect { color: Canvas; background: CanvasText }
}
