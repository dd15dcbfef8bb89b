#!/usr/bin/env python3
"""With the browser's font at up to 24 pixels, every screen fits, and hides nothing."""
from driver.browser import open_tab
from driver.screens import SHORT_RACE

OUT_OF_REACH = """() => {
  const dialog = document.querySelector('dialog[open]')
  const wide = [document.documentElement, dialog].filter(it => it?.scrollWidth > it?.clientWidth)
  const off_screen = [...document.querySelectorAll('button, input, select, summary')].filter(it => {
    const { left, right } = it.getBoundingClientRect()
    return it.checkVisibility() && (left < 0 || right > innerWidth)
  })
  return [
    ...wide.map(it => `the ${it.localName} scrolls sideways`),
    ...off_screen.map(it => `"${it.ariaLabel ?? it.textContent}" is off the screen`),
  ]
}"""

faults = []


def check_short_race(tab):
    tab.set_display(width=320, font=24)
    tab.open_match([SHORT_RACE])
    assert tab.run("() => getComputedStyle(document.documentElement).fontSize") == "24px"
    faults.extend(f"the table: {fault}" for fault in tab.run(OUT_OF_REACH))
    for label in ["Coach’s review", "Rules", "Got it", "Back to the match", "New match"]:
        tab.click(label)
        tab.end_movement()
        faults.extend(f"after {label}: {fault}" for fault in tab.run(OUT_OF_REACH))


with open_tab() as tab:
    check_short_race(tab)

assert not faults, "\n".join(["", *faults])
