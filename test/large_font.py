#!/usr/bin/env python3
"""With the browser's font at up to 24 pixels, every screen fits, and hides nothing."""
from driver.browser import open_tab
from driver.screens import SHORT_RACE, every_screen

OUT_OF_REACH = """() => {
  const dialog = document.querySelector('dialog[open]')
  const wide = [document.documentElement, dialog].filter(it => it?.scrollWidth > it?.clientWidth)
  const off_screen = [...document.querySelectorAll('button, input, select, summary')].filter(it => {
    const { left, right } = it.getBoundingClientRect()
    return it.checkVisibility() && (left < 0 || right > innerWidth)
  })
  return [
    ...wide.map(it => `the ${it.localName} scrolls sideways`),
    ...off_screen.map(it => `"${it.ariaLabel ?? it.textContent}" is off the screen`),
  ]
}"""

# Lists the words that leave their box, are broken in two, or run into other words or marks.
HARD_TO_READ = """names => {
  const screen = document.querySelector('dialog[open]') ?? document.querySelector('main')
  const [found, taken] = [new Set(), []]
  const name_of = element => [element.localName, ...element.classList].join('.')
  const place = (name, rectangle) => {
    const box = rectangle.toJSON()
    for (const [other_name, other] of taken) {
      if (other.bottom < box.top) continue
      const across = Math.min(box.right, other.right) - Math.max(box.left, other.left)
      const down = Math.min(box.bottom, other.bottom) - Math.max(box.top, other.top)
      if (across > 1 && down > 1) found.add(`${name} runs into ${other_name}`)
    }
    taken.push([name, box])
  }
  for (const mark of screen.querySelectorAll('.pips, .squares, .bar, .face, .treat-picture')) {
    place(name_of(mark), mark.getBoundingClientRect())
  }

  const texts = document.createTreeWalker(screen, NodeFilter.SHOW_TEXT)
  while (texts.nextNode()) {
    const [text, element] = [texts.currentNode, texts.currentNode.parentElement]
    if (!element.checkVisibility() || element.closest('svg, .sr-only')) continue
    const size = parseFloat(getComputedStyle(element).fontSize)
    for (const { 0: word, index } of text.data.matchAll(/[^\\s-]+/g)) {
      const range = new Range()
      range.setStart(text, index)
      range.setEnd(text, index + word.length)
      const parts = [...range.getClientRects()]
      const name = `"${word}" in ${name_of(element)}`
      const is_name = names.some(it => word.includes(it))
      if (!is_name && parts.some(part => part.top > parts[0].top)) found.add(`${name} is broken`)

      // A line of text has some room above and below its letters.
      for (const part of parts) {
        const spare = (Math.min(part.height, 1.3 * size) - .75 * size) / 2
        const box = new DOMRect(part.x, part.y + spare, part.width, part.height - 2 * spare)
        let is_cut = false
        for (let frame = element; !frame.matches('body, dialog, .course, .room'); frame = frame.parentNode) {
          const { left, right, top, bottom, width } = frame.getBoundingClientRect()
          const margins = [box.left - left, right - box.right, box.top - top, bottom - box.bottom]
          if (width > 0 && Math.min(...margins) < -1) {
            found.add(`${name} leaves ${name_of(frame)}`)
            is_cut ||= getComputedStyle(frame).overflowX != 'visible'
          }
        }
        if (!is_cut) place(name, box)
      }
    }
  }
  return [...found]
}"""

NAMES = {"left_name": "WWWWWWWWWWWW", "right_name": "Josephine"}

# The fonts to try at each width. The layout is tightest just above a width at which it changes.
FONTS = {324: [17], **{width: [20, 24] for width in [320, 360, 390, 481, 641, 801, 861, 1100]}}

# On a touch screen, the buttons are larger, and all of the text grows with the font.
TOUCH_FONTS = {320: [20, 24], 400: [24], 641: [24]}

faults = []


def check_short_race(tab):
    tab.set_display(width=320, font=24)
    tab.open_match([SHORT_RACE])
    assert tab.run("() => getComputedStyle(document.documentElement).fontSize") == "24px"
    faults.extend(f"the table: {fault}" for fault in tab.run(OUT_OF_REACH))
    for label in ["Coach’s review", "Rules", "Got it", "Back to the match", "New match"]:
        tab.click(label)
        tab.end_movement()
        faults.extend(f"after {label}: {fault}" for fault in tab.run(OUT_OF_REACH))


def check_every_screen(tab, fonts_by_width, is_touch):
    """A larger font may hide only what the usual one does, such as the end of a very wide name."""
    tab.set_display(is_motion_reduced=True)
    for screen in every_screen(tab, **NAMES):
        for width, fonts in fonts_by_width.items():
            usual = None
            for font in [16, *fonts]:
                tab.set_display(width=width, font=font, is_motion_reduced=True, is_touch=is_touch)
                hard = tab.run(HARD_TO_READ, list(NAMES.values()))
                usual = hard if usual is None else usual
                for fault in tab.run(OUT_OF_REACH) + [it for it in hard if it not in usual]:
                    faults.append(f"{screen}{' by touch' * is_touch}, {width} wide, font {font}: {fault}")


with open_tab() as tab:
    check_short_race(tab)
    check_every_screen(tab, FONTS, is_touch=False)
    check_every_screen(tab, TOUCH_FONTS, is_touch=True)

assert not faults, "\n".join(["", *faults])
